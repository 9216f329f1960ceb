import ./docket { written_cases }
import ./helpers { after_filing }

test "following the hints wins every case at par" {
  for case in written_cases {
    var hearing = case.open_hearing()
    for _ in 0..case.par() { hearing.file(next_step(case, hearing) else panic("no hint")) }
    expect hearing.is_won()
  }
}

test "par can be made along the model answer, and not after a stray filing" {
  case = written_cases[4]
  for count in 0..=case.par() {
    expect can_make_par(case, after_filing(case.open_hearing(), case.model_answer[..count]))
  }

  expect not can_make_par(case, after_filing(case.open_hearing(), [Appeal.add(2, 3)]))
}
