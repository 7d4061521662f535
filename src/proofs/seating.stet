// Why no other way to seat the same students has room for one more, or lets one jump the line.
part of seating

// This adviser is busy with a student who has no option outside `group`.
spec fn is_confined(
  seekers: Map<Name, Seeker>,
  seats: Seats,
  adviser: Name,
  group: Set<Name>,
) -> Bool {
  seats.get(adviser) is some(student)
    and seekers.get(student) is some(seeker)
    and every option in seeker.options { group.has(option) }
}

// However those in `seats` are seated, all of this student's options go to others who are ahead.
spec fn is_shut_out(
  seekers: Map<Name, Seeker>,
  seats: Seats,
  student: Name,
  seeker: Seeker,
) -> Bool {
  every other: Seats {
    if is_possible(seekers, other) and seats_all_of(other, seats) {
      not is_seated(other, student)
        and every adviser in seeker.options { is_busy_ahead_of(seekers, other, adviser, seeker) }
    }
  }
}

// A group of advisers whose students have no other options has just enough places for them.
proof fn group_keeps_its_students(
  seekers: Map<Name, Seeker>,
  seats: Seats,
  other: Seats,
  group: Set<Name>,
) {
  require is_possible(seekers, seats), is_possible(seekers, other), seats_all_of(other, seats)
  require every adviser in group { is_confined(seekers, seats, adviser, group) }
  claim every adviser in group {
    any earlier in group { other.get(adviser) == seats.get(earlier) }
  }

  prove every adviser in group {
    group.has(moved_to(seats, other, adviser))
      and other.get(moved_to(seats, other, adviser)) == seats.get(adviser)
  }

  pigeonhole(group.keys(), adviser => moved_to(seats, other, adviser), group.keys())
}

// Whom this adviser's student sees in `other`.
spec fn moved_to(seats: Seats, other: Seats, adviser: Name) -> Name {
  claim if seats.get(adviser) is some(student) and is_seated(other, student) {
    other.get(result) == student
  }

  other.keys().first_where(host => other.get(host) == seats.get(adviser)) else adviser
}

proof fn dead_ends_shut_out(
  seekers: Map<Name, Seeker>,
  seats: Seats,
  group: Set<Name>,
  student: Name,
  seeker: Seeker,
) {
  require is_possible(seekers, seats), not is_seated(seats, student)
  require seekers.get(student) == seeker
  require every adviser in seeker.options { group.has(adviser) }
  require every adviser in group { is_confined(seekers, seats, adviser, group) }
  require every adviser, _ in seats { is_busy_ahead_of(seekers, seats, adviser, seeker) }
  claim is_shut_out(seekers, seats, student, seeker)

  prove every other: Seats {
    if is_possible(seekers, other) and seats_all_of(other, seats) {
      not is_seated(other, student)
        and every adviser in seeker.options { is_busy_ahead_of(seekers, other, adviser, seeker) }
    }
  } by {
    group_keeps_its_students(seekers, seats, other, group)
  }
}

proof fn stays_shut_out(
  seekers: Map<Name, Seeker>,
  before: Seats,
  after: Seats,
  student: Name,
  seeker: Seeker,
) {
  require seats_all_of(after, before)
  claim if is_shut_out(seekers, before, student, seeker) {
    is_shut_out(seekers, after, student, seeker)
  }
}
