// Decides who interviews whom in one round. Students are seated in order of fewest interviews, and
// one who is seated may be moved to another adviser to make room, but never loses their turn.
part granting, proofs/seating

import ./people { Name }

// A student who wants an interview.
pub data Seeker {
  interviews: Size,     // How many they've had.
  arrival: Size,        // This breaks ties.
  options: List<Name>,  // The advisers whom they could see, best first.
}

// Each busy adviser's student.
pub type Seats = Map<Name, Name>

pub spec fn is_seated(seats: Seats, student: Name) -> Bool {
  any _, seated in seats { seated == student }
}

spec fn seats_all_of(seats: Seats, earlier: Seats) -> Bool {
  every student: Name {
    if is_seated(earlier, student) { is_seated(seats, student) }
  }
}

// Each student sees one of their own options, and at most one.
spec fn is_possible(seekers: Map<Name, Seeker>, seats: Seats) -> Bool {
  every adviser, student in seats {
    seekers.get(student) is some(seeker)
      and seeker.options.has(adviser)
      and every other, seated in seats { other == adviser or seated != student }
  }
}

spec fn is_busy_ahead_of(
  seekers: Map<Name, Seeker>,
  seats: Seats,
  adviser: Name,
  waiting: Seeker,
) -> Bool {
  seats.get(adviser) is some(student)
    and seekers.get(student) is some(seeker)
    and (seeker.interviews < waiting.interviews
      or (seeker.interviews == waiting.interviews and seeker.arrival <= waiting.arrival))
}

// **Fair turns.** A student only sits out if every adviser whom they could see is busy, with
// someone who has had fewer interviews than they have, or as many and joined first.
spec fn is_fair(seekers: Map<Name, Seeker>, seats: Seats) -> Bool {
  every student, seeker in seekers {
    is_seated(seats, student)
      or every adviser in seeker.options { is_busy_ahead_of(seekers, seats, adviser, seeker) }
  }
}

pub fn seat_students(seekers: Map<Name, Seeker>) -> Seats {
  claim is_possible(seekers, result)
  claim is_fair(seekers, result)

  // Any other way to seat those students is fair too, and has no room for one more.
  claim every other: Seats {
    if is_possible(seekers, other) and seats_all_of(other, result) {
      is_fair(seekers, other) and seats_all_of(result, other)
    }
  }

  queue = seekers.entry_list().sorted_by(entry => (entry.value.interviews, entry.value.arrival))

  // A search that failed would fail again at the same advisers, so later ones leave them alone.
  var seats = Seats(), dead_ends = Set<Name>()
  for at, entry in queue {
    invariant is_possible(seekers, seats)
    invariant every adviser in dead_ends { is_confined(seekers, seats, adviser, dead_ends) }
    invariant every _, student in seats {
      any i in 0..at { queue[i].key == student }
    }

    invariant every i in 0..at {
      is_seated(seats, queue[i].key) or is_shut_out(seekers, seats, queue[i].key, queue[i].value)
    }

    prove every adviser, _ in seats { is_busy_ahead_of(seekers, seats, adviser, entry.value) }

    spec before = seats
    var tried = copy dead_ends
    if not find_seat(seekers, edit seats, edit tried, entry.key) {
      dead_ends = tried
      prove every adviser in dead_ends { is_confined(seekers, before, adviser, dead_ends) }
      proof dead_ends_shut_out(seekers, before, dead_ends, entry.key, entry.value)
    }

    prove seats_all_of(seats, before)
    prove every i in 0..at {
      is_seated(seats, queue[i].key) or is_shut_out(seekers, seats, queue[i].key, queue[i].value)
    } by {
      stays_shut_out(seekers, before, seats, queue[i].key, queue[i].value)
    }
  }

  prove every student, seeker in seekers {
    is_seated(seats, student) or is_shut_out(seekers, seats, student, seeker)
  }

  seats
}

// Gives a student their best free adviser. If there's none, it takes a busy one who hasn't been
// tried, as long as that adviser's student can be seated somewhere else.
fn find_seat(
  seekers: Map<Name, Seeker>,
  edit seats: Seats,
  edit tried: Set<Name>,
  student: Name,
) -> Bool {
  proved require is_possible(seekers, seats)
  proved require seekers.has(student) and not is_seated(seats, student)
  proved require every adviser in tried { seats.has(adviser) }
  claim is_possible(seekers, seats)
  claim every adviser in tried { seats.has(adviser) }
  claim every adviser in old tried {
    tried.has(adviser) and seats.get(adviser) == (old seats).get(adviser)
  }

  claim if result {
    every other: Name {
      is_seated(seats, other) == (other == student or is_seated(old seats, other))
    }
  } else {
    seats == old seats and every adviser in seekers[student].options { tried.has(adviser) }
  }

  claim result or every adviser in tried {
    (old tried).has(adviser) or is_confined(seekers, seats, adviser, tried)
  }

  options = seekers[student].options
  if options.first_where(adviser => not seats.has(adviser)) is some(free) {
    seats[free] = student
    return true
  }

  for at, adviser in options {
    invariant seats == old seats
    invariant every each in tried { seats.has(each) }
    invariant every each in old tried { tried.has(each) }
    invariant every i in 0..at { tried.has(options[i]) }
    invariant every each in tried {
      (old tried).has(each) or is_confined(seekers, seats, each, tried)
    }

    if not tried.add(adviser) { continue }
    moved = replace(edit seats[adviser], student)

    // allow(may-not-terminate): each level tries another adviser, so it's no deeper than their number.
    if find_seat(seekers, edit seats, edit tried, moved) { return true }
    seats[adviser] = moved
    prove is_confined(seekers, seats, adviser, tried)
  }

  false
}
