// Which case the page's address asks for.
import router
import ./listing { Listing }
import ./progress

// An address that names no case leads here. It stays put after a win, so that Back returns to it.
var home = progress.first_unwon() else Listing.written(1)

pub live listing = Listing.parse(router.query("case"), router.query("circuit")) else @home

// A link scrolls to the top, but if it closes a dialog, the next draw puts the old scroll back.
task open_link_at_top {
  restart on @listing

  if router.arrival == :pushed {
    await next_draw()
    Window.scroll("html", 0, 0)
  }
}
