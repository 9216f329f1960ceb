// The verdicts that the player has been asked to get.
import ./board { Board }
import ./verdicts { Verdict, judge }

pub data Request { ruling: Int, verdict: Verdict }

pub data Petition { requests: List<Request> }

// The rulings that a petition names are under seal, so they can only be got at indirectly.
pub fn Petition.seals(self, ruling: Int) -> Bool {
  claim result == any request in @requests { request.ruling == ruling }

  @requests.any(request => request.ruling == ruling)
}

pub fn Petition.wanted_for(self, ruling: Int) -> Verdict? {
  @requests.first_where(request => request.ruling == ruling)?.verdict
}

pub fn Petition.is_granted(self, verdicts: [Verdict]) -> Bool {
  claim result == every request in @requests { verdicts.get(request.ruling) == request.verdict }

  @requests.all(request => request.is_met(verdicts))
}

pub spec fn Petition.is_about(self, size: Int) -> Bool {
  every request in @requests { 0 <= request.ruling < size }
}

pub spec fn Petition.is_granted_on(self, board: Board) -> Bool {
  every request in @requests { judge(board).verdicts.get(request.ruling) == request.verdict }
}

pub fn Request.is_met(self, verdicts: [Verdict]) -> Bool { verdicts.get(@ruling) == @verdict }
