// Overruled Again: a puzzle about appeals, and about whether a goose may own a hat.
import icons { Icon }
import ./brief { Brief }
import ./desk { Desk }
import ./game
import ./hat_stand { HatStand }
import ./opinion { Opinion }
import ./table { PlayableChart }

var is_docket_open = false

view Page() {
  <div class="courthouse light">
    <header class="masthead">
      <h1>"Overruled " <em>"Again"</em></h1>
      <span class="where">{game.listing.label()}</span>
      <button on.click={@is_docket_open = true}><Icon name={icons.library}/>"Docket"</button>
    </header>
    <main key={game.listing.key()}>
      <Brief/>
      <section class="table">
        <div class="cloth"><PlayableChart/></div>
        <Desk/>
      </section>
    </main>
    if @is_docket_open {
      <HatStand on.close={@is_docket_open = false}/>
    } else if game.is_opinion_open {
      <Opinion/>
    }
  </div>
}
