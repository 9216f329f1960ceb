// Overruled Again: a puzzle about appeals, and about whether a goose may own a hat.
import ./chart { Chart }

view Page() {
  <div class="courthouse light">
    <header class="masthead"><h1>"Overruled " <em>"Again"</em></h1></header>
    <main>
      <section class="table"><Chart/></section>
    </main>
  </div>
}
