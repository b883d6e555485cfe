// How each bill would fare with nothing on offer: its ayes less its noes.
import ./bills { Bill }
import ./casting { motion_for }
import ./game { Game }
import ./house { no_deal }
import ./voting { Mood, Motion, count }

fn unaided_margin(game: Game, motion: Motion) -> Int {
  count(game.house.opinions(motion, no_deal())).margin()
}

// The ayes less the noes, if the bill were put to the vote in this mood with nothing on offer.
spec fn stated_margin(game: Game, bill: Bill, mood: Mood?) -> Int {
  burden = if bill.kind == :tax { 1 } else { 0 }
  motion = Motion { helps: bill.helps, hurts: bill.hurts, burden, mood }
  scores = game.house.opinions(motion, no_deal())
  scores.count(score => score > 0) - scores.count(score => score < 0)
}

pub fn margin_now(game: Game, bill: Bill) -> Int {
  claim result == stated_margin(game, bill, game.mood)

  unaided_margin(game, motion_for(bill, game.mood))
}

// Today's mood will have ended before next session's bills are heard.
pub fn margin_without_mood(game: Game, bill: Bill) -> Int {
  claim result == stated_margin(game, bill, none)

  unaided_margin(game, motion_for(bill))
}

// A bill's margin if the business on the floor passes first.
pub fn margin_after_this(game: Game, bill: Bill) -> Int {
  spec first = game.forecast().motion
  claim result == stated_margin(game, bill, Mood { cheered: first.helps, sore: first.hurts })

  unaided_margin(game, motion_for(bill, game.forecast().motion.aftermath()))
}
