// What a fair round is, in terms of the saved interviews, the roster and who is online. These are
// the terms of the schedule's claims, so they don't call the code that plans a round.
part of schedule

spec fn Schedule.turns(self, name: Name) -> Int { @interviews.count_in(:under(name)) }

spec fn is_seeking(roster: Roster, online: Set<Name>, name: Name) -> Bool {
  online.has(name) and roster.students.has(name) and roster.adviser_of(name) is none
}

spec fn is_hosting(roster: Roster, online: Set<Name>, name: Name) -> Bool {
  online.has(name) and roster.load(name) < roster.places_offered(name)
}

pub spec fn Schedule.has_met_since_matching(self, name: Name, other: Name) -> Bool {
  any round: Int {
    round > @round_at_matching and @partner_in(name, round) == other
  }
}

spec fn Schedule.could_meet(
  self,
  roster: Roster,
  online: Set<Name>,
  student: Name,
  adviser: Name,
) -> Bool {
  is_seeking(roster, online, student)
    and is_hosting(roster, online, adviser)
    and not @has_met_since_matching(student, adviser)
}

// The first student has had fewer interviews than the second, or as many and didn't join later.
spec fn Schedule.is_ahead(self, roster: Roster, first: Name, second: Name) -> Bool {
  @turns(first) < @turns(second)
    or (@turns(first) == @turns(second) and roster.arrival_of(first) <= roster.arrival_of(second))
}

// Nobody sits out this round while an adviser whom they could have seen is free, or is with a
// student who isn't ahead of them. `before` is the schedule just before the round began.
spec fn Schedule.has_fair_turns(self, before: Schedule, roster: Roster, online: Set<Name>) -> Bool {
  every student: Name {
    every adviser: Name {
      if before.could_meet(roster, online, student, adviser)
          and @partner_in(student, @round) is none {
        @partner_in(adviser, @round) is some(other) and before.is_ahead(roster, other, student)
      }
    }
  }
}

// Each interview that was added is in this round, is saved for both sides, and is between two who
// could meet. None was changed or lost.
spec fn Schedule.adds_only_pairs(
  self,
  before: Schedule,
  roster: Roster,
  online: Set<Name>,
) -> Bool {
  every name: Name {
    every round: Int {
      @partner_in(name, round) == before.partner_in(name, round)
        or (round == @round
          and before.partner_in(name, round) is none
          and @partner_in(name, round) is some(other)
          and @partner_in(other, round) == name
          and before.partner_in(other, round) is none
          and (before.could_meet(roster, online, name, other)
            or before.could_meet(roster, online, other, name)))
    }
  }
}

pub spec fn Schedule.is_next_round(
  self,
  before: Schedule,
  roster: Roster,
  online: Set<Name>,
) -> Bool {
  @round == before.round + 1
    and @has_fair_turns(before, roster, online)
    and @adds_only_pairs(before, roster, online)
}

// The students who have an interview in this round are just those in `seats`.
spec fn Schedule.adds_turns_for(self, before: Schedule, roster: Roster, seats: Seats) -> Bool {
  every name: Name {
    every round: Int {
      roster.advisers.has(name)
        or @has_interview(name, round)
          == (before.has_interview(name, round)
            or (round == @round and seating.is_seated(seats, name)))
    }
  }
}

pub spec fn Schedule.has_interview(self, name: Name, round: Int) -> Bool {
  @partner_in(name, round) is not none
}

pub spec fn Schedule.has_a_pair(self, roster: Roster, online: Set<Name>) -> Bool {
  any student: Name {
    any adviser: Name { @could_meet(roster, online, student, adviser) }
  }
}

pub spec fn Schedule.has_stopped_at(self, before: Schedule) -> Bool {
  @phase is :ranking(_) and @round == before.round and identical(@interviews, before.interviews)
}

// There's a new round if any two could meet, and otherwise it's time to rank.
pub spec fn Schedule.goes_on_from(
  self,
  before: Schedule,
  roster: Roster,
  online: Set<Name>,
) -> Bool {
  if before.has_a_pair(roster, online) {
    @phase is :interviewing(..) and @is_next_round(before, roster, online)
  } else {
    @has_stopped_at(before)
  }
}

// The series that's on has just begun, and is as long as the chair asked.
pub spec fn Schedule.has_begun(self, plan: Plan) -> Bool {
  @phase is :interviewing(current, last) and current == plan and last - @round + 1 == plan.rounds
}

// After a matching, those who have met may meet again.
pub spec fn Schedule.with_fresh_start(self) -> Schedule {
  Schedule { ..self, round_at_matching: @round }
}

// Nothing tells these two apart but who is with whom, so an interview can't say why it was given.
pub spec fn Schedule.differs_only_in_partners(self, other: Schedule) -> Bool {
  identical(self, Schedule { ..other, interviews: @interviews }) and every key: (Name, Int) {
    @interviews.row(key)?.partner != other.interviews.row(key)?.partner
      or identical(@interviews.row(key), other.interviews.row(key))
  }
}

// Whoever I'm interviewing is interviewing me, in every round.
pub spec fn Schedule.is_mutual(self) -> Bool {
  every name: Name {
    every round: Int {
      if @partner_in(name, round) is some(other) { @partner_in(other, round) == name }
    }
  }
}

// ## Dropping in

// A round is on, and these two could meet, and neither has an interview in it.
spec fn Schedule.could_meet_now(
  self,
  roster: Roster,
  online: Set<Name>,
  student: Name,
  adviser: Name,
) -> Bool {
  @phase is :interviewing(..)
    and @could_meet(roster, online, student, adviser)
    and not @has_interview(student, @round)
    and not @has_interview(adviser, @round)
}

// This student could see this adviser now, and nobody who has had fewer interviews could.
pub spec fn Schedule.may_drop_in(
  self,
  roster: Roster,
  online: Set<Name>,
  student: Name,
  adviser: Name,
) -> Bool {
  @could_meet_now(roster, online, student, adviser) and every other: Name {
    if @could_meet_now(roster, online, other, adviser) { @turns(student) <= @turns(other) }
  }
}

// If `student` got this adviser, they'd pass `other`, who is waiting and has had fewer interviews.
spec fn Schedule.would_pass(
  self,
  roster: Roster,
  online: Set<Name>,
  student: Name,
  other: Name,
  adviser: Name,
) -> Bool {
  @phase is :interviewing(..)
    and is_seeking(roster, online, other)
    and not @has_interview(other, @round)
    and not @has_met_since_matching(other, adviser)
    and @turns(other) < @turns(student)
}

// This schedule is `before` with these two together in this round, and with nothing else changed.
pub spec fn Schedule.pairs_just(self, before: Schedule, student: Name, adviser: Name) -> Bool {
  identical(self, Schedule { ..before, interviews: @interviews })
    and @partner_in(student, @round) == adviser
    and @partner_in(adviser, @round) == student
    and every name: Name {
      every round: Int {
        @partner_in(name, round) == before.partner_in(name, round)
          or (round == @round and (name == student or name == adviser))
      }
    }
}
