// The docket: every case, with the hats that have been won so far.
import icons { Icon }
import storage
import widgets/dialog
import ./docket { written_cases }
import ./feathers { Feathers }
import ./game
import ./hats { HatShape }
import ./honors { feathers_for, most_feathers }
import ./keeping
import ./listing { Listing, local_today, written_listings }
import ./progress

fn feathers_won(listing: Listing) -> Int {
  feathers_for(progress.best(listing) else return 0, listing.to_case().par())
}

pub view HatStand(on.close) {
  live hats = written_listings().count(listing => progress.best(listing) is not none)
  live feathers = written_listings().sum(listing => feathers_won(listing))

  <dialog.Dialog class="docket" aria-label="The docket" on.close={on.close()}>
    <header>
      <hgroup>
        <h2>"The docket"</h2>
        <p class="totals">
          "{@hats} of {written_cases.size} hats, and {@feathers} of {written_cases.size * most_feathers} feathers"
        </p>
      </hgroup>
      <button class="ghost icon" aria-label="Close" on.click={on.close()}>
        <Icon name={icons.x}/>
      </button>
    </header>
    <ol>
      for at, listing in written_listings() key at {
        <li><Peg listing={listing} number={at + 1} on.choose={on.close()}/></li>
      }
    </ol>
    <Circuit on.choose={on.close()}/>
  </dialog.Dialog>
}

view Peg(listing: Listing, number: Int, on.choose) {
  var is_in_progress = keeping.is_in_progress(listing)
  live other_tabs = storage.watch(
    keeping.key_prefix,
    on.outside_change: @is_in_progress = keeping.is_in_progress(listing),
  )

  case = listing.to_case()
  best = progress.best(listing)

  <a
    class="peg"
    class.won={best is not none}
    href={listing.address()}
    aria-current={if listing == game.listing { "page" }}
    on.click={on.choose()}
  >
    <svg viewBox="-54 -68 108 88" aria-hidden="true"><HatShape hat={case.hat}/></svg>
    <b>"{number}. {case.title}"</b>
    <small>
      "Par {case.par()}"
      if best is some(filings) { ", your best {filings}" }
    </small>
    <Feathers count={feathers_won(listing)}/>
    if @is_in_progress { <span class="in-progress">"In progress"</span> }
  </a>
}

view Circuit(on.choose) {
  var today = Listing.of_day(local_today())
  var at_random = Listing.at_random()

  <section class="circuit">
    <p>
      <b>"The circuit. "</b>
      "Out in the villages, the cases never run out. Send one's address to a friend, and they get the same case."
    </p>
    <a class="button" href={@today.address()} on.click={on.choose()}>
      <Icon
        name={if progress.best(@today) is none { icons.calendar } else { icons.calendar_check }}
      />
      "Today's case"
    </a>
    <a class="button" href={@at_random.address()} on.click={on.choose()}>
      <Icon name={icons.dices}/>"Any case"
    </a>
  </section>
}
