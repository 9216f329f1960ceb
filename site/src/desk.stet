// The clerk's desk, below the chart: what the clerk has to say, and the buttons for second
// thoughts.
import icons { Icon }
import ./activity
import ./asking
import ./game

pub view Desk() {
  <div class="desk">
    <p class="kicker speaker">
      if activity.is_asking { <b>"Asking why"</b> } else { "The Clerk" }
    </p>
    <MetCount/>
    <p class="remark" role="status">{game.remark}</p>
    <div class="tools">
      <div class="help">
        if game.is_granted {
          <button class="brass" on.click={activity.open_opinion()}>
            <Icon name={icons.scroll_text}/>"Opinion"
          </button>
        }
        if game.offers_hint or not game.is_granted {
          <button disabled={not game.offers_hint} on.click={game.ask_for_hint()}>
            <Icon name={icons.lightbulb}/>"Hint"
          </button>
        }
        <button
          class.brass={activity.is_asking}
          aria-pressed={activity.is_asking}
          on.click={asking.toggle()}
        >
          <Icon name={icons.message_circle_question_mark}/>"Why?"
        </button>
      </div>
      <div class="steps">
        <button disabled={not game.can_undo} on.click={game.step_back()}>
          <Icon name={icons.undo_2}/>"Undo"
        </button>
        <button disabled={not game.can_redo} on.click={game.step_forward()}>
          <Icon name={icons.redo_2}/>"Redo"
        </button>
        <button disabled={game.hearing.appeals.is_empty()} on.click={game.start_over()}>
          <Icon name={icons.rotate_ccw}/>"Start over"
        </button>
      </div>
    </div>
  </div>
}

// On a small screen the brief scrolls away, and the desk doesn't.
view MetCount() {
  requests = game.case.petition.requests
  met = requests.count(request => request.is_met(game.verdicts))

  <p class="met-count">"{met} of {requests.size} met"</p>
}
