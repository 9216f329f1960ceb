// The written opinion, which the court hands down once a petition is granted.
import widgets/dialog
import ./account { Item, account_of }
import ./activity
import ./board { Challenge }
import ./chart { Arrows, Baize, Card, Pin }
import ./drawing
import ./feathers { Feathers }
import ./game
import ./goose { Goose }
import ./honors { feathers_for }
import ./listing { Listing, local_today }
import ./pomp
import ./reasoning { Finding, reason }
import ./wording

live findings = reason(game.hearing)

// This varies the wording from one case to the next.
live turn = game.case.title.size + game.case.board.challenges.size

pub view Opinion() {
  // The paragraph that the exhibit follows. A pointer has to move to choose one, so that a resting
  // mouse doesn't take over when the keys scroll the text under it.
  var chosen: Int? = none

  fn move_by(step: Int) {
    at = (@chosen.map(it => it + step) else 0).clamp(0, @findings.size - 1)
    @chosen = at
    Window.scroll_into_view("finding-{at}")
  }

  <dialog.Dialog
    class="opinion"
    aria-label="Opinion of the Court"
    on.close={activity.close_opinion()}
  >
    <div class="sheets">
      <article tabindex="0" autofocus on.keydown.left={move_by(-1)} on.keydown.right={move_by(1)}>
        <Heading/>
        <p class="preamble">{pomp.preamble(game.case, @turn)}</p>
        <Account/>
        <ol>
          for at, finding in @findings key finding.ruling {
            <li
              id="finding-{at}"
              class.chosen={@chosen == at}
              on.pointermove={@chosen = at}
              on.pointerleave={if @chosen == at { @chosen = none }}
            >
              <Paragraph finding={finding} at={at}/>
            </li>
          }
        </ol>
        <Disposition/>
      </article>
      <Exhibit finding={@chosen.map(at => @findings[at])}/>
    </div>
    <footer>
      <button on.click={activity.close_opinion()}>"Back to the chart"</button>
      <NextCase/>
    </footer>
  </dialog.Dialog>
}

view NextCase() {
  var today = local_today()
  var at_random = Listing.at_random()

  // An opinion can be left open past midnight.
  task follow_date {
    loop {
      await sleep(1s)
      @today = local_today()
    }
  }

  <a class="button primary" href={game.listing.next(@today, @at_random).address()}>"Next case"</a>
}

view Heading() {
  <header>
    <p class="kicker">"In the Supremest Court of Little Wadding"</p>
    <h2>{game.case.title}</h2>
    <p class="granted">
      <b>"Petition granted"</b>
      <Feathers count={feathers_for(game.hearing.appeals.size, game.case.par())}/>
    </p>
    <p class="byline">
      "Chief Justice Plumptre-Wattle delivered the opinion of the Court, at length."
    </p>
  </header>
}

view Account() {
  <section class="account" aria-label="The filings">
    for at, item in account_of(game.hearing) key at {
      <p><b>"Filing {at + 1}"</b>" "<Deed item={item}/>". {pomp.on_effect(item.effect)}"</p>
    }
  </section>
}

view Deed(item: Item) {
  match item.mention {
    :cited(challenge) => {
      "{pomp.before_citing(item.is_redirect)} "<Citations challenges={[challenge]}/>
    }
    :moved(challenger) => "{pomp.on_moved(item.is_redirect, game.case.name_of(challenger))}"
  }
}

view Paragraph(finding: Finding, at: Int) {
  ruling = game.case.rulings[finding.ruling]

  "{pomp.opening(@turn + at, at == 0)} "
  <i>{ruling.name}</i>
  " ({ruling.year}): "
  <q>{ruling.holding}</q>" "
  if not finding.grounds.is_empty() {
    "The record shows that "<Citations challenges={finding.grounds}/>". "
  }
  "{pomp.inference(finding, @turn + at)} "
  <strong class={finding.verdict.name}>{pomp.conclusion(finding.verdict)}</strong>
}

view Citations(challenges: [Challenge]) {
  for at, challenge in challenges key at {
    if at > 0 {
      if at == challenges.size - 1 { ", and that " } else { ", that " }
    }
    <cite>{wording.cite(game.case, challenge)}</cite>
  }
}

view Disposition() {
  <p class="order"><b>"It is so ordered. "</b>{pomp.order(game.case, game.verdicts[0])}</p>
  <p class="counsel">{pomp.on_counsel(game.hearing.appeals.size, game.case.par())}</p>
  <p class="dissent"><b>"Justice Mallard, dissenting. "</b>{pomp.dissent(@turn)}</p>
}

// A small copy of the chart, which picks out what a paragraph is about.
view Exhibit(finding: Finding?) {
  <aside aria-hidden="true">
    <div class="portrait"><Goose hat={game.case.hat} verdict={game.verdicts[0]}/></div>
    <div class="exhibit">
      <Baize>
        <Arrows lit={copy finding?.grounds}/>
        for ruling, card in drawing.cards key ruling {
          is_faded = finding is some(it)
            and it.ruling != ruling
            and not it.grounds.any(c => c.from == ruling)
          <Pin at={card.center}><div class.faded={is_faded}><Card ruling={ruling}/></div></Pin>
        }
      </Baize>
    </div>
    <p>
      <b>"Exhibit A. "</b>"Point at a numbered paragraph, or press ← and →, to see what it cites."
    </p>
  </aside>
}
