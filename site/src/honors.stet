// How well a case was won.

pub const most_feathers = 3

// A win at par earns every feather, and each filing over par costs one. Any win earns one.
pub fn feathers_for(filings: Size, par: Size) -> Int {
  claim 1 <= result <= most_feathers
  claim (result == 3) == (filings <= par)
  claim (result == 2) == (filings == par + 1)
  claim (result == 1) == (filings > par + 1)

  (most_feathers - (Int(filings) - par)).clamp(1, most_feathers)
}

expect [2, 3, 4, 9].map(filings => feathers_for(filings, 2)) == [3, 2, 1, 1]
