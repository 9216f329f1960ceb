import ./circuit { circuit_case }
import ./docket { written_cases }

test "the clerk says to go after a sealed ruling's challengers just when it has some" {
  for case in written_cases + List.filled_by(10, at => circuit_case(at + 1)) {
    for request in case.petition.requests {
      words = on_objection(case, :sealed(request.ruling))
      expect words.starts_with("{case.name_of(request.ruling)} is under seal")
      expect words.contains("Go after") == case.board.challenges.any(c => c.to == request.ruling)
    }
  }
}
