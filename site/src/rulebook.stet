// How to play.
import icons { Icon }
import widgets/dialog
import widgets/shortcuts
import ./keys
import ./verdicts { Verdict }

pub view Rulebook(on.close) {
  <dialog.Dialog class="rulebook" aria-label="The rules" on.close={on.close()}>
    <header>
      <h2>"The rules"</h2>
      <button class="ghost icon" aria-label="Close" on.click={on.close()}>
        <Icon name={icons.x}/>
      </button>
    </header>
    <p>
      "The courts of Little Wadding have spent a century on whether a goose may own a hat. Each card is a ruling, and each arrow is its challenge to another. Get the verdicts that your client wants, in as few filings as you can."
    </p>
    <TheLaw/>
    <h3>"Filing an appeal"</h3>
    <ul>
      <li>
        <b>"To add a challenge, "</b>
        "press one ruling and then another, or drag between them. It may point forward in time."
      </li>
      <li>
        <b>"To redirect one, "</b>
        "press the knob on its arrow and then the new target, or drag the knob there."
      </li>
      <li>
        <b>"A ruling with a ribbon is under seal. "</b>
        "You can't aim a challenge at it, or move one off it. It can still challenge others."
      </li>
      <li>
        <b>"Par "</b>
        "is the fewest filings that can win, and earns three feathers. Undoing is free."
      </li>
    </ul>
    <h3>"Keys"</h3>
    <shortcuts.Sheet commands={keys.commands}/>
  </dialog.Dialog>
}

// The two tests, each beside the kind of arrow that such a ruling has.
pub view TheLaw() {
  <ul class="law">
    <Clause verdict={:stands}>
      "A ruling "<b>"stands"</b>" when all its challengers have fallen."
    </Clause>
    <Clause verdict={:fallen}>"It "<b>"falls"</b>" when any challenger stands."</Clause>
    <Clause verdict={:undecided}>"Anything else is "<b>"undecided"</b>"."</Clause>
  </ul>
}

view Clause(verdict: Verdict, children: view()) {
  <li class={verdict.name}>
    <svg viewBox="0 0 52 24" aria-hidden="true">
      <rect x="-3" y="4" width="13" height="16" rx="2"/>
      <path class="shaft" d="M15 12H37"/>
      <path class="head" d="M47 12L37 7V17Z"/>
    </svg>
    <span>children()</span>
  </li>
}
