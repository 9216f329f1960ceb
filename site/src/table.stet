// The chart that the player works on, where each card and each arrow's knob is a button.
import ./activity
import ./appeals { objection_to }
import ./arrow { Arrow }
import ./asking
import ./board { Challenge }
import ./chart { Arrows, Baize, Card, Pin }
import ./dragging
import ./drawing
import ./game
import ./grip { Grip }
import ./pointing
import ./record { arrow_of }
import ./wording

// The arrows that are picked out, or none if they're all alike.
fn picked_arrows() -> List<Challenge>? {
  if pointing.entry is some(at) and arrow_of(game.hearing.appeals, at) is some(made) {
    return [made]
  }

  if activity.held is some(:challenge(held)) { return [held] }
  if activity.inquiry is some(inquiry) { return inquiry.explanation?.arrows() }

  // The hint's arrow mustn't pass for that of an entry which has none.
  if pointing.entry is not none { return none }
  [try arrow_of(game.hearing.appeals, try game.hint?.filing())]
}

pub view PlayableChart() {
  live lit = picked_arrows()

  <Baize
    role="group"
    aria-label="Chart of rulings"
    on.pointermove={dragging.move(event)}
    on.pointerup={dragging.finish(event)}
    on.pointercancel={dragging.cancel()}
    on.pointerleave={dragging.leave()}
  >
    <div class="bare-cloth" role="presentation" on.click={activity.let_go()}></div>
    <Arrows lit={@lit}/>
    for ruling, card in drawing.cards key ruling {
      <Pin at={card.center}><RulingButton ruling={ruling}/></Pin>
    }
    for routed in drawing.arrows key (routed.challenge.from, routed.challenge.to) {
      at = drawing.knobs.get(routed.challenge) else continue
      <Pin at={at}><Knob challenge={routed.challenge}/></Pin>
    }
    <ArrowInHand/>
  </Baize>
}

view RulingButton(ruling: Int) {
  live appeal = activity.held?.appeal_against(ruling)
  live is_barred =
    @appeal is some(it) and objection_to(it, game.hearing.board, game.case.petition) is not none

  fn press() {
    if activity.is_asking {
      asking.about(ruling)
    } else if activity.held is none {
      activity.pick_up(:ruling(ruling))
    } else {
      game.put_down(ruling)
    }
  }

  <Handle
    grip={:ruling(ruling)}
    class="plain ruling"
    class.open={@appeal is not none and not @is_barred}
    class.barred={@is_barred}
    class.hinted={not activity.is_asking and game.hint is some(hint) and hint.names(ruling)}
    class.asked={activity.inquiry?.explanation?.ruling == ruling}
    class.faded={activity.inquiry?.explanation is some(why) and not why.involves(ruling)}
    class.aimed={dragging.target == ruling}
    aria-label={game.case.name_of(ruling)}
    aria-description={wording.describe(
      game.case,
      ruling,
      game.verdicts[ruling],
      game.hearing.board.against(ruling),
    )}
    on.press={press()}
  >
    <Card ruling={ruling}/>
  </Handle>
}

view Knob(challenge: Challenge) {
  grip = Grip.challenge(challenge)

  <Handle
    grip={grip}
    class="plain knob"
    class.filed={not game.case.board.has(challenge)}
    aria-disabled={activity.is_asking}
    aria-label="Redirect: {wording.cite(game.case, challenge)}"
    on.press={if activity.held == grip { activity.let_go() } else { activity.pick_up(grip) }}
  >
    <span class="tack"></span>
  </Handle>
}

// A button that can be dragged as well as pressed. The empty handler makes it keep the pointer
// until that's lifted, even outside the chart.
view Handle(grip: Grip, on.press, children: view(), ...button) {
  <button
    aria-pressed={activity.held == grip}
    on.pointerdown={dragging.begin(grip, event)}
    on.pointermove={}
    on.click={if dragging.is_true_click(event) { on.press() }}
    ...
  >
    children()
  </button>
}

// The challenge that's being aimed, from the edge of its card to the pointer.
view ArrowInHand() {
  card = drawing.cards[activity.held?.challenger() else return]
  tip = dragging.pointer else return

  if card.grown(12.0).contains(tip) { return }

  arrow = Arrow.through([card.edge_toward(tip), tip])

  <svg
    class="in-hand"
    viewBox="0 0 {drawing.layout.width()} {drawing.layout.height()}"
    aria-hidden="true"
  >
    <path d={arrow.shaft_path()}/>
    <path d={arrow.head_path()}/>
  </svg>
}
