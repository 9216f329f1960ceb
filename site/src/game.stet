// The case that's being played.
import router
import ./docket { written_cases }
import ./verdicts { judge }

pub live case = written_cases.get((router.query("case")?.to_int() else 1) - 1) else written_cases[0]
pub live hearing = @case.open_hearing()
pub live verdicts = judge(@hearing.board).verdicts
