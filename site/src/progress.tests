import test_tabs { open_tab }
import ./circuit { circuit_case }
import ./docket { written_cases }
import ./helpers { case_shown, play_model_answer }

with test_tabs

test "two tabs keep each other's wins, and a new visit opens the first case that's left" {
  (first, second) = (open_tab("/"), open_tab("/?case=2"))
  play_model_answer(second, written_cases[1])
  play_model_answer(first, written_cases[0])
  expect case_shown(first) == "Case 1 of 10"
  expect case_shown(open_tab("/")) == "Case 3 of 10"
}

test "wins are saved under the names that earlier visits used" {
  tab = open_tab("/?circuit=2")
  play_model_answer(tab, circuit_case(2))
  tab.visit("/?case=3")
  play_model_answer(tab, written_cases[2])
  expect tab.stored(:local, "overruled-again") == `{"fewest_filings":{"circuit 2":2,"top_hat":1}}`
  expect written_listings().map(listing => listing.key()).join(" ")
    == "bowler bonnet top_hat nightcap fez boater party_hat tricorn toque crown"
}
