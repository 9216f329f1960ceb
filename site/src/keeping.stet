// The filings of half-played cases, which are kept in the browser. Each case has a key of its own,
// apart from the wins, so neither damage nor another tab's save can reach beyond one case.
import json { Json }
import page { Storage }
import ./appeals { Appeal, Hearing }
import ./cases { Case }
import ./listing { Listing }
import ./progress
import ./resuming { resume }

pub const key_prefix = "overruled-again/filings/"

data Kept { filings: List<Appeal> }
Kept is Json { is_saved = true }

fn key_of(listing: Listing) -> Text { key_prefix + listing.key() }

// Saves all that a hearing has to save. Dropping a won case's filings comes first, since that may
// make room for the win.
pub fn save(listing: Listing, hearing: Hearing) {
  keep(listing, hearing)
  if hearing.is_won() { progress.record_win(listing, hearing.appeals.size) }
}

// A fresh hearing and a won one leave nothing to keep. If storage is full or shut off, play goes
// on.
fn keep(listing: Listing, hearing: Hearing) {
  is_half_played = not hearing.appeals.is_empty() and not hearing.is_won()
  text: Text? = if is_half_played { json.encode(Kept { filings: hearing.appeals }) } else { none }
  _ = Storage.set(:local, key_of(listing), text)
}

// The listing's case as it was left, or else a fresh hearing of it.
pub fn reopen(listing: Listing, case: Case) -> Hearing {
  text = Storage.get(:local, key_of(listing)) else return case.open_hearing()

  // A lenient reading would take a redirect with a damaged field for an added challenge.
  kept = json.decode_strict<Kept>(text) catch _ { return case.open_hearing() }
  resume(case.board, case.petition, kept.filings)
}

pub fn is_in_progress(listing: Listing) -> Bool {
  not reopen(listing, listing.to_case()).appeals.is_empty()
}
