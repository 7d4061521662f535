// Adds one interview to a round that has already been planned.
part of schedule

// Gives a student an interview for the rest of the round that's on, and returns the adviser.
pub fn Schedule.drop_in(edit self, student: Name, roster: Roster, online: Set<Name>) -> Name
    fails Refusal {
  claim succeeds == any adviser: Name { (old self).may_drop_in(roster, online, student, adviser) }
  claim if succeeds {
    (old self).may_drop_in(roster, online, student, result)
      and @pairs_just(old self, student, result)
  } else {
    identical(self, old self)
  }

  interests = roster.students.get(student)?.interests else fail Refusal.not_joined
  if not @is_waiting(student, roster, online) { fail Refusal.wait }

  idle = @hosts(roster, online).filter(host => @partner(host.name) is none)
  available = @options(student, interests, idle)
  adviser = @fair_options(student, available, roster, online).first() else fail Refusal.wait
  @record(Map.of_pairs([(adviser, student)]))
  adviser
}

// Whether a round is on, and this student is here and wants an interview, but has none in it.
fn Schedule.is_waiting(self, student: Name, roster: Roster, online: Set<Name>) -> Bool {
  @phase is :interviewing(..)
    and online.has(student)
    and roster.is_looking(student)
    and @partner(student) is none
}

// Leaves out each adviser who could see a waiting student who has had fewer interviews.
fn Schedule.fair_options(
  self,
  student: Name,
  take advisers: List<Name>,
  roster: Roster,
  online: Set<Name>,
) -> List<Name> {
  claim every adviser: Name {
    result.has(adviser)
      == ((old advisers).has(adviser)
        and every other: Name { not @would_pass(roster, online, student, other, adviser) })
  }

  turns = @interview_count(student)
  others = roster.students.all().keys()
  for at, other in others {
    invariant every adviser: Name {
      advisers.has(adviser)
        == ((old advisers).has(adviser)
          and every i in 0..at { not @would_pass(roster, online, student, others[i], adviser) })
    }

    if advisers.is_empty() { break }
    if not @is_waiting(other, roster, online) or @interview_count(other) >= turns { continue }
    last_met = @latest_meetings(other)
    advisers.retain(adviser => @is_since_matching(last_met.get(adviser)))
  }

  advisers
}
