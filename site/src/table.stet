// The chart that the player works on, where each card and each arrow's knob is a button.
import ./appeals { objection_to }
import ./board { Challenge }
import ./chart { Arrows, Baize, Card, Pin }
import ./drawing
import ./game
import ./remarks

pub view PlayableChart() {
  live lit: List<Challenge> = if game.held is some(:challenge(held)) { [held] } else { [] }

  <Baize
    role="group"
    aria-label="Chart of rulings"
    on.click={if event.target_is_self { game.let_go() }}
  >
    <Arrows lit={@lit}></Arrows>
    for ruling, card in drawing.cards key ruling {
      <Pin at={card.center}><RulingButton ruling={ruling}/></Pin>
    }
    for routed in drawing.arrows key (routed.challenge.from, routed.challenge.to) {
      if game.case.petition.seals(routed.challenge.to) { continue }
      <Pin at={routed.arrow.knob()}><Knob challenge={routed.challenge}/></Pin>
    }
  </Baize>
}

view RulingButton(ruling: Int) {
  live appeal = game.held?.appeal_against(ruling)
  live is_barred =
    @appeal is some(it) and objection_to(it, game.hearing.board, game.case.petition) is not none

  <button
    class="plain ruling"
    class.open={@appeal is not none and not @is_barred}
    class.barred={@is_barred}
    aria-label={game.case.name_of(ruling)}
    aria-description={remarks.describe(
      game.case,
      ruling,
      game.verdicts[ruling],
      game.hearing.board.against(ruling),
    )}
    aria-pressed={game.held == :ruling(ruling)}
    on.click={if game.held is none { game.pick_up(:ruling(ruling)) } else { game.put_down(ruling) }}
  >
    <Card ruling={ruling}/>
  </button>
}

view Knob(challenge: Challenge) {
  live is_held = game.held == :challenge(challenge)

  <button
    class="plain knob"
    class.filed={not game.case.board.has(challenge)}
    aria-label="Redirect: {remarks.cite(game.case, challenge)}"
    aria-pressed={@is_held}
    on.click={if @is_held { game.let_go() } else { game.pick_up(:challenge(challenge)) }}
  ></button>
}
