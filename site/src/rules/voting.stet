// How one member makes up their mind, and how the votes are counted.
import json { Json }
import ./bills { Bill }
import ./members { Interest, Member }

pub const project_sway = 2
pub const pledge_sway = 2
pub const grudge_sway = -2

// How much every member holds against a bill, whatever their interests.
pub type Burden = Int where 0 <= it <= 2

// A bill that passes cheers one party and sours another, for the session's next vote.
pub data Mood { cheered: Interest, sore: Interest }

// What the House is asked to vote on.
pub data Motion { helps: Interest, hurts: Interest, burden: Burden, mood: Mood? = none }

// What the Speaker brings to bear on one member. There's no way to write two favors at once. A
// pledge is the Speaker's word that the bill which it names will pass.
pub data Offer { favor: Bool = false, project: Bool = false, pledge: Bill? = none }

pub table Vote | label: Str {
  aye          | "Aye"
  abstain      | "Abstain"
  no           | "No"
}

pub data Tally { ayes: Size, abstentions: Size, noes: Size }

pub Mood is Json
pub Offer is Json

pub fn Motion.aftermath(self) -> Mood { Mood { cheered: @helps, sore: @hurts } }

pub fn mood_of(member: Member, mood: Mood?) -> Int {
  known = mood else return 0
  if member.loves == known.cheered { return 1 }
  if member.loves == known.sore { return -1 }
  0
}

// A member's score as the standing orders explain it. It has its own numbers and calls none of the
// code, so that one slip can't change both.
pub spec fn stated_score(member: Member, motion: Motion, offer: Offer) -> Int {
  stated_worth(member, motion.helps)
    - stated_worth(member, motion.hurts)
    - motion.burden
    + (if motion.mood is some(mood) { stated_cheer(member, mood) } else { 0 })
    + (if offer.project { 2 } else { 0 })
    + (if offer.favor { Int(member.limit) } else { 0 })
    + (if offer.pledge is none { 0 } else { 2 })
    - (if member.has_grudge { 2 } else { 0 })
}

spec fn stated_worth(member: Member, interest: Interest) -> Int {
  if member.loves == interest {
    2
  } else if member.likes == interest {
    1
  } else {
    -Int(member.dislikes == interest)
  }
}

spec fn stated_cheer(member: Member, mood: Mood) -> Int {
  if mood.cheered == member.loves { 1 } else { -Int(mood.sore == member.loves) }
}

pub fn opinion(member: Member, motion: Motion, offer: Offer) -> Int {
  claim result == stated_score(member, motion, offer)

  interests = member.regard_for(motion.helps) - member.regard_for(motion.hurts)
  project = if offer.project { project_sway } else { 0 }
  favor: Int = if offer.favor { member.limit } else { 0 }
  pledge = if offer.pledge is none { 0 } else { pledge_sway }
  grudge = if member.has_grudge { grudge_sway } else { 0 }
  interests - motion.burden + mood_of(member, motion.mood) + project + favor + pledge + grudge
}

pub fn vote_for(score: Int) -> Vote {
  claim (result == :aye) == (score > 0)
  claim (result == :no) == (score < 0)

  if score > 0 { :aye } else if score < 0 { :no } else { :abstain }
}

// How much an offer widens the margin. Turning a no into an aye is worth two.
pub fn swing(member: Member, motion: Motion, offer: Offer) -> Int {
  spec from = vote_for(opinion(member, motion, Offer {}))
  spec to = vote_for(opinion(member, motion, offer))
  claim result == (Int(to == :aye) - Int(to == :no)) - (Int(from == :aye) - Int(from == :no))

  opinion(member, motion, offer).clamp(-1, 1) - opinion(member, motion, Offer {}).clamp(-1, 1)
}

pub fn count(opinions: [Int]) -> Tally {
  claim result.ayes == opinions.count(score => score > 0)
  claim result.noes == opinions.count(score => score < 0)
  claim result.ayes + result.abstentions + result.noes == opinions.size

  Tally {
    ayes: opinions.count(score => vote_for(score) == :aye),
    abstentions: opinions.count(score => vote_for(score) == :abstain),
    noes: opinions.count(score => vote_for(score) == :no),
  }
}

pub fn Tally.passes(self) -> Bool {
  // A bill needs more than half of the votes cast, and an abstention isn't cast.
  claim result == (2 * @ayes > @ayes + @noes)

  @ayes > @noes
}

pub fn Tally.margin(self) -> Int { Int(@ayes) - @noes }

// Two members who show the same interests, limit and grudge think alike, whatever else differs.
pub proof fn nothing_hidden_sways(one: Member, other: Member, motion: Motion, offer: Offer) {
  require one.loves == other.loves and one.likes == other.likes and one.dislikes == other.dislikes
  require one.limit == other.limit or not offer.favor
  require one.has_grudge == other.has_grudge
  claim opinion(one, motion, offer) == opinion(other, motion, offer)
}

pub proof fn a_favor_has_its_limit(member: Member, motion: Motion, offer: Offer) {
  spec unasked = opinion(member, motion, Offer { ..offer, favor: false })
  spec asked = opinion(member, motion, Offer { ..offer, favor: true })
  claim asked == unasked + member.limit

  // Nobody who objects by more than their limit is moved, and asking never loses a supporter.
  claim if unasked < -member.limit { vote_for(asked) == :no }
  claim if vote_for(unasked) == :aye { vote_for(asked) == :aye }
}
