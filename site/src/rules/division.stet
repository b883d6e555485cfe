// One vote of the House, whether it's been taken or is only being forecast.
import json { Json }
import ./bills { Work, work_burden }
import ./casting { Proposal, motion_for }
import ./house { Deal, House, Seat, seat_count }
import ./voting { Mood, Motion, Tally, count, stated_score }

pub type Business = bill(Proposal) | work(Work)

// The House is as it stood when the vote was called.
pub data Division { business: Business, motion: Motion, house: House, deal: Deal }

pub Division is Json

pub fn Business.title(self) -> Text {
  match self {
    :bill(proposal) => proposal.bill.title
    :work(work) => work.title
  }
}

pub fn Business.motion(self, mood: Mood?) -> Motion {
  match self {
    :bill(proposal) => motion_for(proposal.bill, mood)
    :work(work) => Motion { helps: work.helps, hurts: work.hurts, burden: work_burden, mood }
  }
}

// What passing it adds to the treasury, which is negative for the great work.
pub fn Business.revenue(self) -> Int {
  claim if self is :bill(proposal) { result == proposal.bill.revenue and result > 0 }
  claim if self is :work(work) { result + work.cost == 0 }

  match self {
    :bill(proposal) => proposal.bill.revenue
    :work(work) => -Int(work.cost)
  }
}

pub fn Business.sponsors(self) -> List<Seat> {
  claim if self is :bill(proposal) { result == proposal.sponsors } else { result.is_empty() }

  match self {
    :bill(proposal) => proposal.sponsors
    :work(_) => []
  }
}

pub fn Division.opinions(self) -> List<Int> {
  claim result.size == 40
  claim every seat in 0..seat_count {
    result[seat] == stated_score(@house.members[seat], @motion, @deal[seat])
  }

  @house.opinions(@motion, @deal)
}

pub fn Division.tally(self) -> Tally {
  claim result.ayes == @opinions().count(score => score > 0)
  claim result.noes == @opinions().count(score => score < 0)
  claim result.ayes + result.abstentions + result.noes == 40

  count(@opinions())
}

pub fn Division.passes(self) -> Bool {
  spec ayes = @opinions().count(score => score > 0)
  spec noes = @opinions().count(score => score < 0)
  claim result == (2 * ayes > ayes + noes)

  @tally().passes()
}

pub fn Division.cost(self) -> Int { @house.cost_of(@deal) }

pub fn Division.favors_called(self) -> Int { @deal.count(offer => offer.favor) }

pub fn Division.projects(self) -> Int { @deal.count(offer => offer.project) }

pub fn Division.pledges(self) -> Int { @deal.count(offer => offer.pledge is not none) }
