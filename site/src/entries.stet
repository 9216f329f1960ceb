// The record: an entry for each filing in force, with a button to withdraw it.
import ./appeals { Appeal }
import ./double_press
import ./game
import ./pointing
import ./wording

pub view Record() {
  task reveal_hinted {
    restart on game.hint

    if game.hint?.filing() is some(at) { Window.scroll_into_view("filing-{at}") }
  }

  <section id="record" class="record" tabindex="-1" aria-label="The record">
    <h3 class="kicker">"The record"</h3>
    if game.hearing.appeals.is_empty() {
      <p>"Nothing has been filed."</p>
    } else {
      <ol>
        for at, appeal in game.hearing.appeals key at {
          <Entry at={at} appeal={appeal}/>
        }
      </ol>
    }
  </section>
}

view Entry(at: Int, appeal: Appeal) {
  // Once this filing has gone, its button would be the next one's, so it gives up the focus.
  fn withdraw() {
    count = game.hearing.appeals.size
    game.withdraw(at)
    if game.hearing.appeals.size < count { Window.focus("record") }
  }

  words = wording.entry(game.case, appeal)

  // It can take the focus itself, so that a finger can choose it without withdrawing it.
  <li
    id="filing-{at}"
    tabindex="-1"
    class.hinted={game.hint?.filing() == at}
    class.chosen={pointing.entry == at}
    on.pointermove={pointing.hover(at)}
    on.pointerleave={pointing.leave()}
    on.focusin={pointing.focus(at)}
    on.focusout={pointing.blur()}
  >
    <b class="number">"{at + 1}."</b>
    <span class="words">{words}</span>
    <button
      aria-label="Withdraw filing {at + 1}"
      aria-description={words}
      on.click={if double_press.is_first(event) { withdraw() }}
    >
      "Withdraw"
    </button>
  </li>
}
