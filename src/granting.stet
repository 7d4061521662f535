// Rearranges a round to grant requests. The same students keep their interviews.
part of seating

// Whom each seated student has asked for, most wanted first. A request that's done is none.
pub type Wanted = Map<Name, List<Name?>>

spec fn has_asked(wanted: Wanted, student: Name, adviser: Name) -> Bool {
  wanted.get(student) is some(list) and list.has(adviser)
}

// `usual` is the round as it would be if nobody had any requests.
pub fn grant_requests(seekers: Map<Name, Seeker>, usual: Seats, wanted: Wanted) -> Seats {
  proved require is_possible(seekers, usual)
  claim is_possible(seekers, result) and seats_all_of(result, usual)

  // The round only differs from the usual one if somebody gets an adviser whom they asked for.
  claim identical(result, usual)
    or any adviser, student in result { has_asked(wanted, student, adviser) }

  var grants = Seats(), seats = copy usual
  for (student, adviser) in in_order(seekers, usual, wanted) {
    // `seats` is always one way to keep the grants so far, and give everyone their interview.
    invariant is_possible(seekers, seats)
    invariant every name: Name { is_seated(seats, name) == is_seated(usual, name) }
    invariant every host, guest in grants {
      seats.get(host) == guest and has_asked(wanted, guest, host)
    }

    if grants.any((host, guest) => host == adviser or guest == student) { continue }
    if not seekers[student].options.has(adviser) { continue }
    seats = with_pair(seekers, seats, grants, student, adviser) else continue
    grants[adviser] = student
  }

  if grants.is_empty() { return usual }
  prove any host, guest in grants { has_asked(wanted, guest, host) }
  seat_around(seekers, seats, grants)
}

// The seated students' first requests in the order of their turns, then their second, and so on.
fn in_order(seekers: Map<Name, Seeker>, usual: Seats, wanted: Wanted) -> List<(Name, Name)> {
  claim every (student, adviser) in result {
    is_seated(usual, student) and has_asked(wanted, student, adviser)
  }

  students = usual.values().sorted_by(name => (seekers[name].interviews, seekers[name].arrival))
  var pairs = List<(Name, Name)>()
  for position in 0..people.max_requests {
    for student in students {
      if wanted[student].get(position) is some(some(adviser)) { pairs.push((student, adviser)) }
    }
  }

  pairs
}

// Moves a student to this adviser, and others who have no grant along to make room. Returns none if
// that would cost someone their interview.
fn with_pair(
  seekers: Map<Name, Seeker>,
  seats: Seats,
  grants: Seats,
  student: Name,
  adviser: Name,
) -> Seats? {
  proved require is_possible(seekers, seats) and is_seated(seats, student)
  proved require seekers[student].options.has(adviser)
  proved require every host, guest in grants {
    seats.get(host) == guest and host != adviser and guest != student
  }

  claim if result is some(after) {
    is_possible(seekers, after)
      and after.get(adviser) == student
      and every host, guest in grants { after.get(host) == guest }
      and every name: Name { is_seated(after, name) == is_seated(seats, name) }
  }

  var moved = copy seats
  moved.retain((_, guest) => guest != student)
  displaced = copy moved.get(adviser)
  moved[adviser] = student

  var tried = Set.of(grants.keys() + [adviser])
  if displaced is some(other) and not find_seat(seekers, edit moved, edit tried, other) {
    return none
  }

  moved
}

// Seats the same students afresh, by the usual rules for all who have no grant.
fn seat_around(seekers: Map<Name, Seeker>, seats: Seats, grants: Seats) -> Seats {
  proved require is_possible(seekers, seats)
  proved require every host, guest in grants { seats.get(host) == guest }
  claim is_possible(seekers, result) and seats_all_of(result, seats)
  claim every host, guest in grants { result.get(host) == guest }

  chosen = narrowed(seekers, seats, grants)
  prove every host, guest in seats {
    grants.get(host) == guest or not (grants.has(host) or is_seated(grants, guest))
  }

  prove every host, guest in seats { chosen.get(guest) is some(it) and it.options.has(host) }

  // `seats` shows that there's room for them all, so none of them is left out.
  prove is_possible(chosen, seats)
  afresh = seat_students(chosen)
  prove seats_all_of(seats, afresh)
  prove seats_all_of(afresh, seats)
  afresh
}

// Just the students in `seats`. One with a grant has no other option, and nobody else has that one.
fn narrowed(seekers: Map<Name, Seeker>, seats: Seats, grants: Seats) -> Map<Name, Seeker> {
  claim every student: Name { result.has(student) == is_seated(seats, student) }
  claim every student, seeker in result {
    every adviser: Name {
      seeker.options.has(adviser)
        == (seekers.get(student) is some(it)
          and it.options.has(adviser)
          and (grants.get(adviser) == student
            or not (grants.has(adviser) or is_seated(grants, student))))
    }
  }

  var chosen = Map<Name, Seeker>()
  for _, student in seats {
    seeker = seekers[student]
    has_grant = grants.any((_, guest) => guest == student)
    options = seeker.options.filter(adviser => {
      if grants.get(adviser) is some(guest) { guest == student } else { not has_grant }
    })

    chosen[student] = Seeker { ..seeker, options }
  }

  chosen
}
