// Names each case that can be played, for addresses and for saved wins.
import ./cases { Case }
import ./docket { written_cases }

// The written cases are numbered from 1.
pub type Listing = written(Int)

pub fn written_listings() -> List<Listing> {
  List.filled_by(written_cases.size, at => Listing.written(at + 1))
}

// Reads the parameter of an address.
pub fn Listing.parse(written: Str?) -> Listing? {
  number = try written?.to_int()
  if 1 <= number <= written_cases.size { :written(number) } else { none }
}

pub fn Listing.address(self) -> Href {
  match self {
    :written(number) => "?case={number}"
  }
}

// A written case is saved under its hat, so that the docket can be reordered.
pub fn Listing.key(self) -> Text {
  match self {
    :written(number) => written_cases[number - 1].hat.name
  }
}

pub fn Listing.label(self) -> Text {
  match self {
    :written(number) => "Case {number} of {written_cases.size}"
  }
}

pub fn Listing.to_case(self) -> Case {
  match self {
    :written(number) => written_cases[number - 1]
  }
}

pub fn Listing.next(self) -> Listing? {
  match self {
    :written(number) => if number < written_cases.size { :written(number + 1) } else { none }
  }
}
