// The Speaker's word to one member that a bill will pass, from the vote that it bought onward.
import json { Json }
import ./bills { Bill }
import ./house { Members, Seat }
import ./members { Favors }

pub table Standing | label: Str {
  kept             | "Kept"
  broken           | "Broken"
  void             | "Void"
  open             | "Still open"
}

pub data Pledge {
  // These two say which member it was given to.
  seat: Seat,
  tenure: Int,
  bill: Bill,
  standing: Standing = :open,
  // The favors that its holder cancelled when it was broken.
  cancelled: Favors = 0,
}

pub Pledge is Json

pub fn Pledge.is_holder_sitting(self, members: Members) -> Bool { @tenure == members[@seat].tenure }

// No pledge is struck from the record or changes hands, and one that's settled never changes.
pub spec fn keeps_the_record(before: [Pledge], after: [Pledge]) -> Bool {
  before.size <= after.size and every at, was in before {
    now = after[at]
    (now.seat, now.tenure, now.bill) == (was.seat, was.tenure, was.bill)
      and (was.standing == :open or now == was)
  }
}

// What one vote does to the bills that could be pledged. Those that are lost have fallen, or can no
// longer be heard.
pub data Verdict { passed: Bill?, lost: List<Bill> }

pub fn Pledge.standing_after(self, verdict: Verdict) -> Standing {
  if @standing != :open { return @standing }
  if verdict.passed == @bill { :kept } else if verdict.lost.has(@bill) { :broken } else { :open }
}

pub fn Pledge.is_broken_by(self, verdict: Verdict) -> Bool {
  @standing == :open and @standing_after(verdict) == :broken
}
