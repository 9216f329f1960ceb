// Overruled Again: a puzzle about appeals, and about whether a goose may own a hat.
import icons { Icon }
import site
import ./activity
import ./brief { Brief }
import ./desk { Desk }
import ./drawing
import ./entries { Record }
import ./game
import ./hat_stand { HatStand }
import ./keys
import ./opinion { Opinion }
import ./rulebook { Rulebook }
import ./table { PlayableChart }

// The built page works from any folder of a site.
const config = site.Config { base: "./" }

type Book = docket | rules

var open_book: Book? = none

view Page() {
  <div class="courthouse light" on.keydown={keys.press(event)}>
    <header class="masthead">
      <h1>"Overruled " <em>"Again"</em></h1>
      <span class="where">{game.listing.label()}</span>
      <button on.click={@open_book = :rules}><Icon name={icons.scale}/>"Rules"</button>
      <button on.click={@open_book = :docket}><Icon name={icons.library}/>"Docket"</button>
    </header>
    <main key={game.listing.key()}>
      <Brief/>
      <section class="table">
        <div class="cloth" class.asking={activity.is_asking}><PlayableChart/></div>
        // Above the chart, the record would push it down with each filing.
        if not drawing.is_side_by_side { <Record/> }
        <Desk/>
      </section>
    </main>
    match @open_book {
      some(:docket) => <HatStand on.close={@open_book = none}/>
      some(:rules) => <Rulebook on.close={@open_book = none}/>
      none => if activity.is_opinion_open { <Opinion/> }
    }
  </div>
}
