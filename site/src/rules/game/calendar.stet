// Going on from one vote to the next, through the sessions and the elections to the ending.
part of game

// Which of the session's votes is being debated, or has just been taken.
pub fn Game.vote_number(self) -> Int { votes_per_session - @votes_left + Int(@stage is :debate) }

pub fn ends_in_election(session: Int) -> Bool {
  claim if session >= 1 { result == (session is 2 | 4 | 6) }

  session % 2 == 0 and session < session_count
}

// On election night, that session's election has been held already.
pub fn Game.is_election_ahead(self) -> Bool {
  claim result == (@session < 6 or (@session == 6 and @stage is not :election(_)))

  first = @session + Int(@stage is :election(_))
  any session in first..=session_count { ends_in_election(session) }
}

// Goes on from the result of a vote or an election to whatever comes next.
pub fn Game.proceed(edit self) {
  spec before = old self
  spec goes_on = before.stage is (:result(_) | :election(_)) and not before.is_work_passed()
  spec ends_session = goes_on and before.votes_left == 0
  spec polls = ends_session and before.stage is :result(_) and before.session is 2 | 4 | 6

  claim if before.stage is (:debate | :retired | :stuck) { self == before }
  claim (@stage is :retired) == before.is_work_passed()

  // A session runs until its votes are used. Elections follow sessions 2, 4 and 6, and the eighth
  // is the last.
  claim if goes_on and not ends_session { self == Game { ..before, stage: :debate } }
  claim (@stage is :election(_)) == polls
  claim if ends_session and before.session == 8 { @stage is :stuck }
  claim if ends_session and before.session < 8 and not polls {
    @stage is :debate
      and @session == before.session + 1
      and @votes_left == 3
      and @paper.size == 4
      and @mood is none
  } else {
    @session == before.session and @votes_left == before.votes_left
  }

  // Going on makes no offer and moves no business. Only a new session changes the order paper.
  claim @deal == before.deal and @is_work_on_floor == before.is_work_on_floor
  claim if @session == before.session { @paper == before.paper }

  // The bills that were shown for next session are the ones that are dealt.
  claim if @session != before.session { @paper.map(it => it.bill) == before.next_bills() }
  claim if @session == before.session { @next_bills() == before.next_bills() }

  // They're all different, and the one that was displaced is never heard.
  claim if @session != before.session and before.has_no_repeats() {
    @paper.all_distinct(it => it.bill)
      and (if before.held is some(bill) { not @is_ahead(before.displaced_by(bill)) } else { true })
  }

  // A choice lasts through an election, and changes only one session's bills.
  claim @held == (if @session == before.session { before.held } else { none })

  // The House changes only at an election, and then just as election night tells it.
  claim if @stage is not :election(_) { @house == old @house }
  claim if @stage is :election(defeats) {
    goes_by_the_risks(old @house, random.stream(@seed, @session), defeats)
  }

  claim if @stage is :election(defeats) { names_the_losers(old @house, defeats) }
  claim if @stage is :election(defeats) { fills_the_seats(old @house, @house, defeats) }
  claim if @stage is :election(defeats) { voids_the_losers_pledges(old @house, @house, defeats) }
  claim if @stage is :election(defeats) { writes_off_the_losers(old @house, @house, defeats) }

  if @stage is not (:result(_) | :election(_)) { return }
  if @is_work_passed() {
    @stage = :retired
  } else if @votes_left > 0 {
    @stage = :debate
  } else if @session == session_count {
    @stage = :stuck
  } else if @stage is :result(_) and ends_in_election(@session) {
    @hold_election()
  } else {
    @open_next_session()
  }
}

// The seed decides the luck, so reloading the page can't change the outcome.
fn Game.hold_election(edit self) {
  proved require @stage is not :debate

  var rng = random.stream(@seed, @session)
  @stage = :election(election.hold(edit @house, edit rng))
}

fn Game.open_next_session(edit self) {
  proved require @stage is not :debate and @votes_left == 0 and @session < session_count

  proof holding_repeats_nothing(@seed, @session + 1, @held)
  @session += 1
  @paper = order_paper(@seed, @session, @house, held: @held)
  @held = none
  @votes_left = votes_per_session
  @mood = none
  @stage = :debate
}
