// The goose, whose hat comes and goes with the verdict on the first ruling.
import ./cases { Hat }
import ./hats { HatShape }
import ./verdicts { Verdict }

fn caption(hat: Hat, verdict: Verdict) -> Text {
  match verdict {
    :stands => "The goose is wearing the {hat.noun}."
    :fallen => "The goose has lost the {hat.noun}, and is honking."
    :undecided => "The {hat.noun} hovers above the goose, undecided."
  }
}

pub view Goose(hat: Hat, verdict: Verdict) {
  <svg
    class="goose {verdict.name}"
    viewBox="0 0 280 234"
    role="img"
    aria-label={caption(hat, verdict)}
  >
    <circle class="halo" cx="140" cy="132" r="94"/>
    <g class="bird">
      <path class="beak jaw" d="M178 92L212 97Q200 108 174 105Z"/>
      <path
        class="feathers"
        d="M62 180Q90 194 116 186Q148 178 143 140C138 104 128 66 158 65C178 64 188 80 184 98Q181 108 167 112C160 152 198 178 192 212Q190 228 176 232H92Q66 218 62 180Z"
      />
      <path class="wing" d="M92 202Q112 228 150 216Q160 210 156 200M108 204Q120 214 136 211"/>
      <path class="beak" d="M180 80Q198 86 217 96Q198 101 177 97Q176 87 180 80Z"/>
      <circle class="eye" cx="165" cy="86" r="3.6"/>
      <path class="brow" d="M158 78H172"/>
    </g>
    <path class="floor" d="M4 232H276"/>
    <text class="honk" x="220" y="74" transform="rotate(-12 220 74)">"HONK"</text>
    <text class="query" x="212" y="66">"?"</text>
    <g class="hat"><HatShape hat={hat}/></g>
  </svg>
}
