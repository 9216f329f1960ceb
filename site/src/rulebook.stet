// How to play.
import icons { Icon }
import widgets/dialog
import widgets/shortcuts
import ./keys
import ./verdicts { Verdict }

pub view Rulebook(on.close) {
  <dialog.Dialog class="rulebook" aria-label="The rules" on.close={on.close()}>
    <header>
      <h2>"The rules"</h2>
      <button class="ghost icon" aria-label="Close" on.click={on.close()}>
        <Icon name={icons.x}/>
      </button>
    </header>
    <p>
      "The courts of Little Wadding have spent a century on whether a goose may own a hat. Each card is a ruling, and each arrow is its challenge to another. Get the verdicts that your client wants, in as few filings as you can."
    </p>
    <TheLaw/>
    <h3>"Filing an appeal"</h3>
    <ul>
      <li>
        <b>"To add a challenge, "</b>
        "press one ruling and then another, or drag between them. It may point forward in time."
      </li>
      <li>
        <b>"To redirect one, "</b>
        "press the knob on its arrow and then the new target, or drag the knob there."
      </li>
      <li>
        <b>"A ruling with a ribbon is under seal. "</b>
        "You can't aim a challenge at it, or move one off it. It can still challenge others."
      </li>
      <li>
        <b>"Par "</b>
        "is the fewest filings that can win, and earns three feathers. Undoing is free."
      </li>
    </ul>
    <h3>"If you're stuck"</h3>
    <Remedies/>
    <h3>"Knobs"</h3>
    <Knobs/>
    <h3>"Keys"</h3>
    <shortcuts.Sheet commands={keys.commands}/>
  </dialog.Dialog>
}

// The two tests, each beside a picture of it: a challenger, its arrow, and the ruling that it
// decides.
pub view TheLaw() {
  <ul class="law">
    <Clause challenger={:fallen} verdict={:stands}>
      "A ruling "<b>"stands"</b>" when all its challengers have fallen."
    </Clause>
    <Clause challenger={:stands} verdict={:fallen}>
      "It "<b>"falls"</b>" when any challenger stands."
    </Clause>
    <Clause challenger={:undecided} verdict={:undecided}>
      "Anything else is "<b>"undecided"</b>"."
    </Clause>
  </ul>
}

view Clause(challenger: Verdict, verdict: Verdict, children: view()) {
  <li>
    <svg viewBox="0 0 88 28" aria-hidden="true">
      <g class="challenger {challenger.name}" transform="translate(15 14)"><SmallCard/></g>
      <SmallArrow verdict={challenger}/>
      <g class="decided {verdict.name}" transform="translate(73 14)"><SmallCard/></g>
    </svg>
    <span class={verdict.name}>children()</span>
  </li>
}

view Remedies() {
  <ul class="remedies">
    <li>
      <b>"The record "</b>
      "lists your filings in order. Point at one, or Tab to it, to pick out its arrow, unless a later filing has moved that."
    </li>
    <li>
      <b>"Withdraw "</b>
      "any filing for free, and the case is as though you'd made only the others, which may even win it. You can't if a later filing would then be refused. Undo puts it back."
    </li>
    <li>
      <b>"Hint "</b>
      "is gentle at first, and blunt if you ask again. If par is out of reach, even after a win, the clerk says how many filings to withdraw, and then which. With more than eight, he advises Start over."
    </li>
    <li>
      <b>"Why? "</b>
      "has the clerk explain the verdict on any card that you press, for free. Nothing can be filed until you press Why? again, or Escape."
    </li>
  </ul>
}

view Knobs() {
  <ul class="knobs">
    <KnobKind fill="var(--brass)">
      <b>"A brass knob "</b>"is on a challenge that the case began with. You can redirect it."
    </KnobKind>
    <KnobKind fill="var(--filed)">
      <b>"A blue knob "</b>"is on one that you added or redirected. You can move it again."
    </KnobKind>
    <KnobKind fill="none">
      <b>"No knob "</b>"means that the challenge is aimed at a sealed ruling, and can't be moved."
    </KnobKind>
  </ul>
}

view KnobKind(fill: Literal, children: view()) {
  <li>
    <svg viewBox="22 0 44 28" aria-hidden="true">
      <SmallArrow verdict={:stands}/>
      <circle cx="40" cy="14" r="5" style.fill={fill}/>
    </svg>
    <span>children()</span>
  </li>
}

view SmallCard() {
  <g class="slip">
    <rect x="-11" y="-9" width="22" height="18" rx="1.5"/>
    <path d="M-7 -4.5H7"/>
    <rect class="mark" x="-4" y="1" width="12" height="5" rx="1"/>
  </g>
}

// As on the chart, an arrow takes the look of the ruling that it comes from.
view SmallArrow(verdict: Verdict) {
  <g class="shot {verdict.name}">
    <path class="shaft" d="M30 14H48"/>
    <path class="head" d="M58 14L49 9.5V18.5Z"/>
  </g>
}
