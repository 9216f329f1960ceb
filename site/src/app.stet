// Overruled Again: a puzzle about appeals, and about whether a goose may own a hat.
import ./brief { Brief }
import ./desk { Desk }
import ./game
import ./opinion { Opinion }
import ./table { PlayableChart }

view Page() {
  <div class="courthouse light">
    <header class="masthead"><h1>"Overruled " <em>"Again"</em></h1></header>
    <main>
      <Brief/>
      <section class="table">
        <div class="cloth"><PlayableChart/></div>
        <Desk/>
      </section>
    </main>
    if game.is_opinion_open { <Opinion/> }
  </div>
}
