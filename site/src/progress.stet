// The player's wins, which are saved in the browser.
import json { Json }
import storage
import ./listing { Listing, written_listings }

data Wins { fewest_filings: Map<Text, Size> = Map() }
Wins is Json

live wins = storage.slot("overruled-again", Wins {})

pub fn best(listing: Listing) -> Size? { @wins.value.fewest_filings.get(listing.key()) }

pub fn record_win(listing: Listing, filings: Size) {
  key = listing.key()
  @wins.change(it => it.fewest_filings[key] = min(filings, it.fewest_filings.get(key) else filings))
}

pub fn first_unwon() -> Listing? {
  written_listings().first_where(listing => best(listing) is none)
}
