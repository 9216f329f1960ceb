// The brief beside the chart: who's asking, what they want, and how it's going.
import icons { Icon }
import ./drawing
import ./entries { Record }
import ./game
import ./goose { Goose }
import ./petition { Request }
import ./rulebook { TheLaw }

pub view Brief() {
  <aside class="brief" aria-label="Your brief">
    <div class="portrait"><Goose hat={game.case.hat} verdict={game.verdicts[0]}/></div>
    <hgroup>
      <p class="kicker">"For {game.case.petitioner}"</p>
      <h2>{game.case.title}</h2>
    </hgroup>
    <p class="story">{game.case.story}</p>
    <ul class="requests" aria-label="The petition">
      for request in game.case.petition.requests key request.ruling {
        <RequestRow request={request}/>
      }
    </ul>
    <Tally/>
    if drawing.is_side_by_side { <Record/> }
    <div class="reminder"><TheLaw/></div>
  </aside>
}

view RequestRow(request: Request) {
  is_met = request.is_met(game.verdicts)

  <li class.met={is_met}>
    <Icon name={if is_met { icons.circle_check } else { icons.circle_dashed }}/>
    <span><i>{game.case.name_of(request.ruling)}</i>" {request.verdict.demand}"</span>
    <span class="sr-only">
      if is_met { " (met)" } else { " (not yet)" }
    </span>
  </li>
}

view Tally() {
  filings = game.hearing.appeals.size

  <dl class="tally">
    <div class.over={filings > game.case.par()}><dt>"Filings"</dt><dd>"{filings}"</dd></div>
    <div><dt>"Par"</dt><dd>"{game.case.par()}"</dd></div>
  </dl>
}
