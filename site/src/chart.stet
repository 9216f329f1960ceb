// The pieces of the chart: a card for each ruling, and an arrow for each challenge.
import icons { Icon }
import ./board { Challenge }
import ./cases { Court, eras, first_year, years_in_era }
import ./drawing
import ./game
import ./geometry { Point }
import ./routing { Routed, knob_room }
import ./spreading

// The cloth that the chart lies on. Its styles measure everything in the chart's own units.
pub view Baize(children: view(), ...div) {
  layout = drawing.layout
  <div
    class="chart {layout.name}"
    style.--width={layout.width()}
    style.--height={layout.height()}
    style.--card-width={layout.card_width}
    style.--card-height={layout.card_height}
    style.--knob-room={knob_room}
    ...
  >
    children()
  </div>
}

// Centers its children on a point of the chart.
pub view Pin(at: Point, children: view()) {
  <div class="pin" style.--x={at.x} style.--y={at.y}>children()</div>
}

// If there's a list of challenges that are `lit`, the others fade.
pub view Arrows(lit: List<Challenge>?) {
  <svg
    class="arrows"
    viewBox="0 0 {drawing.layout.width()} {drawing.layout.height()}"
    aria-hidden="true"
  >
    <Axes/>
    for routed in drawing.arrows key (routed.challenge.from, routed.challenge.to) {
      <ChallengeArrow
        routed={routed}
        is_faded={lit is some(chosen) and not chosen.has(routed.challenge)}
      />
    }
  </svg>
}

// Each era and each court is named at the edge, level with its cards.
view Axes() {
  is_wide = drawing.layout == :wide

  <g class="axes">
    for era in 0..eras {
      start = first_year + era * years_in_era
      <AxisLabel
        beside={drawing.layout.cell(era, :high).center}
        is_on_top={is_wide}
        text="{start}–{start + years_in_era - 1}"
      />
    }
    for court in Court.all {
      <AxisLabel
        beside={drawing.layout.cell(0, court).center}
        is_on_top={not is_wide}
        text={court.title}
      />
    }
  </g>
}

view AxisLabel(beside: Point, is_on_top: Bool, text: Str) {
  if is_on_top {
    <text x={beside.x} y="24">{text}</text>
  } else {
    <text transform="translate(24 {beside.y}) rotate(-90)">{text}</text>
  }
}

// An arrow takes the look of the ruling that it comes from, since that decides whether it bites.
view ChallengeArrow(routed: Routed, is_faded: Bool) {
  Routed { challenge, arrow } = routed

  <g
    class="arrow {game.verdicts[challenge.from].name}"
    class.faded={is_faded}
    data-challenge="{game.case.name_of(challenge.from)} → {game.case.name_of(challenge.to)}"
  >
    <path class="shaft" d={arrow.shaft_path()}/>
    <path class="head" d={arrow.head_path()}/>
    if spreading.latest_wave.has(challenge.from) {
      <path class="spark" d={arrow.shaft_path()} pathLength="1"/>
    }
  </g>
}

pub view Card(ruling: Int) {
  details = game.case.rulings[ruling]
  verdict = game.verdicts[ruling]

  <span class="paper {verdict.name}" class.struck={spreading.latest_wave.has(ruling)}>
    <span class="name">{details.name}</span>
    <span class="holding">{details.holding}</span>
    <span class="foot">
      <span class="year">"{details.year}"</span>
      <span class="stamp">{verdict.stamp}</span>
    </span>
    if game.case.petition.wanted_for(ruling) is some(wanted) {
      <span class="seal" class.met={wanted == verdict}>
        <Icon class="lock" name={icons.lock}/>
        if wanted == verdict { <Icon class="tick" name={icons.check}/> }
        {wanted.demand}
      </span>
    }
  </span>
}
