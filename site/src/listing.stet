// Names each case that can be played, for addresses and for saved wins.
import locale
import time
import ./cases { Case }
import ./circuit { CircuitNumber, circuit_case }
import ./docket { written_cases }

// The written cases are numbered from 1.
pub type Listing = written(Int) | circuit(CircuitNumber)

pub fn written_listings() -> List<Listing> {
  List.filled_by(written_cases.size, at => Listing.written(at + 1))
}

// Reads the parameters of an address.
pub fn Listing.parse(written: Str?, circuit: Str?) -> Listing? {
  if circuit is some(digits) { return :circuit(try CircuitNumber.of(try digits.to_int())) }
  number = try written?.to_int()
  if 1 <= number <= written_cases.size { :written(number) } else { none }
}

pub fn Listing.address(self) -> Href {
  match self {
    :written(number) => "?case={number}"
    :circuit(number) => "?circuit={number}"
  }
}

// A written case is saved under its hat, so that the docket can be reordered.
pub fn Listing.key(self) -> Text {
  match self {
    :written(number) => written_cases[number - 1].hat.name
    :circuit(number) => "circuit {number}"
  }
}

pub fn Listing.label(self) -> Text {
  match self {
    :written(number) => "Case {number} of {written_cases.size}"
    :circuit(number) => "Circuit case {number}"
  }
}

pub fn Listing.to_case(self) -> Case {
  match self {
    :written(number) => written_cases[number - 1]
    :circuit(number) => circuit_case(number)
  }
}

// Where a win leads. The case of a day that's yet to come is passed over, so as not to spoil it.
pub fn Listing.next(self, today: time.Date, instead: Listing) -> Listing {
  spec is_yet_to_come = any day: time.Date { day > today and Listing.of_day(day) == @following() }
  claim result == if is_yet_to_come { instead } else { @following() }

  following = @following()
  if following.day() is some(day) and day > today { instead } else { following }
}

// The circuit begins where the written cases end.
fn Listing.following(self) -> Listing {
  match self {
    :written(number) => if number < written_cases.size { :written(number + 1) } else { :circuit(1) }
    :circuit(number) => :circuit(CircuitNumber.of(number + 1) else 1)
  }
}

// Everyone gets the same case on the same date. 8 January 2027 has case 20270108.
pub fn Listing.of_day(date: time.Date) -> Listing {
  :circuit(CircuitNumber.of(Int(date.year) * 10_000 + Int(date.month) * 100 + date.day) else 1)
}

// The day whose case this is, if there is one.
fn Listing.day(self) -> time.Date? {
  :circuit(number) = self else return none
  time.Date.of(number / 10_000, number / 100 % 100, number % 100)
}

pub fn Listing.at_random() -> Listing { :circuit(1 + Random.below(99_999)) }

// The date where the player is.
pub fn local_today() -> time.Date { locale.local_date(Clock.now()) else time.date(Clock.now()) }
