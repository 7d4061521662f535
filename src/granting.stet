// Rearranges a round to grant requests. The same students keep their interviews.
part of seating

// Whom each seated student has asked for, most wanted first. A request that's done is none.
pub type Wanted = Map<Name, List<Name?>>

// `usual` is the round as it would be if nobody had any requests.
pub fn grant_requests(seekers: Map<Name, Seeker>, usual: Seats, wanted: Wanted) -> Seats {
  grants = choose_grants(seekers, usual, wanted)
  if grants.is_empty() { usual } else { seat_students(narrowed(seekers, usual, grants)) }
}

// The seated students' first requests in the order of their turns, then their second, and so on.
fn in_order(seekers: Map<Name, Seeker>, usual: Seats, wanted: Wanted) -> List<(Name, Name)> {
  students = usual.values().sorted_by(name => (seekers[name].interviews, seekers[name].arrival))
  var pairs = List<(Name, Name)>()
  for position in 0..people.max_requests {
    for student in students {
      if wanted[student].get(position) is some(some(adviser)) { pairs.push((student, adviser)) }
    }
  }

  pairs
}

fn choose_grants(seekers: Map<Name, Seeker>, usual: Seats, wanted: Wanted) -> Seats {
  // `seats` is always one way to keep the grants so far, and give everyone their interview.
  var grants = Seats(), seats = copy usual
  for (student, adviser) in in_order(seekers, usual, wanted) {
    if grants.any((host, guest) => host == adviser or guest == student) { continue }
    if not seekers[student].options.has(adviser) { continue }
    seats = with_pair(seekers, seats, grants, student, adviser) else continue
    grants[adviser] = student
  }

  grants
}

// Moves a student to this adviser, and others who have no grant along to make room. Returns none if
// that would cost someone their interview.
fn with_pair(
  seekers: Map<Name, Seeker>,
  seats: Seats,
  grants: Seats,
  student: Name,
  adviser: Name,
) -> Seats? {
  var moved = copy seats
  moved.retain((_, guest) => guest != student)
  displaced = copy moved.get(adviser)
  moved[adviser] = student

  var tried = Set.of(grants.keys() + [adviser])
  if displaced is some(other) and not find_seat(seekers, edit moved, edit tried, other) {
    return none
  }

  moved
}

// Just the students in `usual`. One with a grant has no other option, and nobody else has that one.
fn narrowed(seekers: Map<Name, Seeker>, usual: Seats, grants: Seats) -> Map<Name, Seeker> {
  var chosen = Map<Name, Seeker>()
  for _, student in usual {
    seeker = seekers[student]
    has_grant = grants.any((_, guest) => guest == student)
    options = seeker.options.filter(adviser => {
      if grants.get(adviser) is some(guest) { guest == student } else { not has_grant }
    })

    chosen[student] = Seeker { ..seeker, options }
  }

  chosen
}
