// Plans one round, by giving `seating` the students who want an interview and their options.
part of schedule

// Returns false, and changes nothing, if no two people who are online can be paired.
fn Schedule.begin_round(edit self, roster: Roster, online: Set<Name>, requests: Requests) -> Bool {
  claim result == (old self).has_a_pair(roster, online)
  claim if result { @is_next_round(old self, roster, online) } else { identical(self, old self) }

  // Who gets an interview is decided without the requests.
  claim if result {
    @adds_turns_for(old self, roster, seating.seat_students((old self).seekers(roster, online)))
  }

  seekers = @seekers(roster, online)
  usual = seating.seat_students(seekers)
  seats = seating.grant_requests(seekers, usual, @wanted(requests, usual))
  prove every adviser, student in seats { @could_meet(roster, online, student, adviser) }
  prove every student: Name {
    every adviser: Name {
      if @could_meet(roster, online, student, adviser) {
        seating.is_seated(seats, student)
          or (seats.get(adviser) is some(other) and @is_ahead(roster, other, student))
      }
    }
  }

  if seats.is_empty() { return false }

  @round += 1
  @record(seats)
  true
}

// Only the requests of those who get an interview are read, so a refused START can't be timed to
// learn whether anyone has some.
fn Schedule.wanted(self, requests: Requests, usual: Seats) -> Wanted {
  var wanted = Wanted()
  for _, student in usual {
    list = requests.list_of(student, self)
    wanted[student] = list.map(request => if request.is_done { none } else { request.adviser })
  }

  wanted
}

fn Schedule.seekers(self, roster: Roster, online: Set<Name>) -> Map<Name, Seeker> {
  claim every name: Name { result.has(name) == is_seeking(roster, online, name) }
  claim every student, seeker in result { seeker.arrival == roster.arrival_of(student) }
  claim every student, seeker in result {
    seeker.interviews == @turns(student) and every adviser: Name {
      seeker.options.has(adviser) == @could_meet(roster, online, student, adviser)
    }
  }

  hosts = @hosts(roster, online)
  var seekers = Map<Name, Seeker>()
  for (name, student) in roster.students.all().to_list() {
    if not online.has(name) or not roster.is_looking(name) { continue }
    seekers[name] = Seeker {
      interviews: @interview_count(name),
      arrival: student.arrival,
      options: @options(name, student.interests, hosts),
    }
  }

  seekers
}
