// Who has met whom, and when.
part of schedule

pub spec fn Schedule.partner_in(self, name: Name, round: Int) -> Name? {
  @interviews.row((name, round))?.partner
}

pub spec fn Schedule.is_meeting(self, name: Name, other: Name) -> Bool {
  @phase is :interviewing(..) and @partner_in(name, @round) == other
}

pub spec fn Schedule.has_met(self, name: Name, other: Name) -> Bool {
  any round: Int { @partner_in(name, round) == other }
}

// Returns whom this person is in an interview with now.
pub fn Schedule.partner(self, name: Name) -> Name? {
  if @phase is :interviewing(..) { @interviews.get((name, @round))?.partner } else { none }
}

pub fn Schedule.interview_count(self, name: Name) -> Size { @interviews.count_under(name) }

pub fn Schedule.total_interviews(self) -> Size { @interviews.size() / 2 }

pub fn Schedule.latest_round_of(self, name: Name) -> Int? {
  [(_, round)] = @interviews.all().under(name).reversed().limit(1).keys() else return none
  round
}

// Whether there was an interview, and its round came after the latest matching.
fn Schedule.is_since_matching(self, round: Int?) -> Bool {
  round is some(it) and it > @round_at_matching
}

pub fn Schedule.has_interview_since_matching(self, name: Name) -> Bool {
  @is_since_matching(@latest_round_of(name))
}

// Everyone whom this person has met, or is meeting now, in the order of their first interviews.
pub fn Schedule.met(self, name: Name) -> Set<Name> {
  claim every other: Name { result.has(other) == @has_met(name, other) }

  rows = @interviews.all().under(name).to_list()
  prove every (key, interview) in rows { @partner_in(name, key.1) == interview.partner }
  prove every round: Int {
    if @interviews.row((name, round)) is not none { rows.map(row => row.0).has((name, round)) }
  }

  Set.of(rows.map(((_, interview)) => interview.partner))
}

// The round in which a student last met each adviser.
pub fn Schedule.latest_meetings(self, student: Name) -> Map<Name, Int> {
  claim every name, round in result { @partner_in(student, round) == name }
  claim every round: Int {
    if @partner_in(student, round) is some(name) {
      result.get(name) is some(latest) and round <= latest
    }
  }

  var last_met = Map<Name, Int>()
  rows = @interviews.all().under(student).to_list()
  prove every round: Int {
    if @interviews.row((student, round)) is not none {
      rows.map(row => row.0).has((student, round))
    }
  }

  for at, ((_, round), interview) in rows {
    invariant every name, earlier in last_met { @partner_in(student, earlier) == name }
    invariant every i in 0..at {
      last_met.get(rows[i].1.partner) is some(known) and rows[i].0.1 <= known
    }

    edit latest = last_met.get_or_insert(interview.partner, round)
    latest = max(latest, round)
  }

  last_met
}

fn Schedule.record(edit self, seats: Seats) {
  claim every adviser, student in seats {
    @partner_in(adviser, @round) == student
      and @partner_in(student, @round) == adviser
      and (old self).partner_in(adviser, @round) is none
      and (old self).partner_in(student, @round) is none
  }

  claim every name: Name {
    every round: Int {
      @partner_in(name, round) == (old self).partner_in(name, round)
        or (round == @round and (seats.has(name) or seating.is_seated(seats, name)))
    }
  }

  for adviser, student in seats {
    invariant every host, guest in seats {
      _rest.has(host)
        or (@partner_in(host, @round) == guest
          and @partner_in(guest, @round) == host
          and (old self).partner_in(host, @round) is none
          and (old self).partner_in(guest, @round) is none)
    }

    invariant every name: Name {
      every round: Int {
        @partner_in(name, round) == (old self).partner_in(name, round)
          or (round == @round
            and (old self).partner_in(name, round) is none
            and (seats.has(name) or seating.is_seated(seats, name)))
      }
    }

    @interviews.insert((student, @round), Interview { partner: adviser })
    @interviews.insert((adviser, @round), Interview { partner: student })
  }
}
