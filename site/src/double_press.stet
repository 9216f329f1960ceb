// Tells the first click of a double click or a double tap from the rest.
//
// Stet drops the rest when another control comes under the pointer, but it misses a double tap if
// the first half keeps the page busy. So this goes by when each click was made.
import ./geometry { Point }

// A click that's this soon after another, and this near to it, is part of the same press.
const within_ms = 600.0
const within_pixels = 24.0

data Click { time_ms: F64, place: Point }

var latest: Click? = none

pub fn is_first(event: PointerEvent) -> Bool {
  // The keyboard's clicks have a count of 0.
  if event.click_count == 0 { return true }
  click = Click { time_ms: event.time_stamp, place: Point { x: event.client_x, y: event.client_y } }
  earlier = replace(edit @latest, click)

  // The browser's count follows the player's own settings, but may leave out taps.
  event.click_count == 1 and not (earlier is some(it) and click.follows(it))
}

fn Click.follows(self, earlier: Click) -> Bool {
  @time_ms - earlier.time_ms < within_ms and @place.distance_to(earlier.place) < within_pixels
}
