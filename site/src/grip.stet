// What the player has picked up, on the way to filing an appeal.
import ./appeals { Appeal }
import ./board { Challenge }

pub type Grip = ruling(Int) | challenge(Challenge)

// The ruling that will make the new challenge.
pub fn Grip.challenger(self) -> Int {
  match self {
    :ruling(ruling) => ruling
    :challenge(challenge) => challenge.from
  }
}

// The appeal that comes of putting this down on a ruling, or none if that just puts it back.
pub fn Grip.appeal_against(self, target: Int) -> Appeal? {
  match self {
    :ruling(from) if from != target => Appeal.add(from, target)
    :challenge(held) if held.to != target => Appeal.redirect(held.from, held.to, target)
    else => none
  }
}
