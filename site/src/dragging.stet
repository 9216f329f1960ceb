// Follows the pointer over the chart, and turns a drag into an appeal.
import page
import ./activity
import ./drawing
import ./game
import ./geometry { Point }
import ./grip { Grip }

// A press has to move this many pixels to be a drag, since a click often slips a little.
const slack = 8.0

data Press { grip: Grip, pointer_id: Int, start: Point, is_drag: Bool = false }

var press: Press? = none

// The browser also sends a click after a drag, or after a press that was called off. That mustn't
// pick anything up.
var is_click_due = true

// Where the pointer is, in the chart's units.
pub var pointer: Point? = none

pub live target = if @pointer is some(at) {
  drawing.cards.find_where(card => card.grown(6.0).contains(at))
} else {
  none
}

// A press is aimed at the chart that the player saw. It's off once that changes, once the opinion
// opens over it, or once the player starts or stops asking why.
task forget_press {
  restart on game.listing, game.hearing, activity.is_opinion_open, activity.is_asking

  cancel()
}

pub fn begin(grip: Grip, event: PointerEvent) {
  if event.button != 0 { return }
  cancel()
  @press = Press { grip, pointer_id: event.id, start: on_screen(event) }
  @is_click_due = true
}

// The event has to be measured from the chart itself.
pub fn move(event: PointerEvent) {
  if @press is some(current) and current.pointer_id != event.id { return }
  @pointer = Point { x: event.x, y: event.y }.times(drawing.layout.width() / max(event.width, 1.0))
  current = copy @press else return
  if not is_in_sight(event) { @pointer = none }
  if activity.is_asking { return }
  if not current.is_drag and current.start.distance_to(on_screen(event)) > slack {
    @press = Press { ..current, is_drag: true }
    activity.pick_up(current.grip)
  }
}

pub fn finish(event: PointerEvent) {
  current = copy @press else return
  if current.pointer_id != event.id { return }
  if current.is_drag and @target is some(ruling) { game.put_down(ruling) }
  cancel()
  @is_click_due = not current.is_drag
}

// Ends the press, as when the browser takes it over to scroll.
pub fn cancel() {
  if @press is some(current) {
    if current.is_drag { activity.let_go() }
    @is_click_due = false
  }

  @press = none
  @pointer = none
}

pub fn leave() {
  if @press is none { @pointer = none }
}

// A click that comes from the keyboard has a count of 0, and never follows a drag.
pub fn is_true_click(event: PointerEvent) -> Bool { event.click_count == 0 or @is_click_due }

// A press follows the pointer everywhere, even over the parts of the chart that have scrolled out
// of the window or under the clerk's desk.
fn is_in_sight(event: PointerEvent) -> Bool {
  desk = page.rect(".desk") else panic("the desk is always drawn")
  0.0 <= event.client_y < desk.y
}

fn on_screen(event: PointerEvent) -> Point { Point { x: event.client_x, y: event.client_y } }
