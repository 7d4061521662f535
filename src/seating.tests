import random
import ./helpers { name_of, names }

// Each student is their number of interviews and their options. They're named s0, s1 and so on.
fn seekers_of(students: [(Size, Text)]) -> Map<Name, Seeker> {
  var seekers = Map<Name, Seeker>()
  for arrival, (interviews, advisers) in students {
    seekers[name_of("s{arrival}")] = Seeker { interviews, arrival, options: names(advisers) }
  }

  seekers
}

fn shown(seats: Seats) -> Text {
  seats.map((adviser, student) => "{student}:{adviser}").sorted().join(" ")
}

fn seated(students: [(Size, Text)]) -> Text { shown(seat_students(seekers_of(students))) }

expect seated([]) == ""

test "fewer interviews come first, and then earlier arrival" {
  expect seated([(2, "x"), (1, "x"), (1, "x")]) == "s1:x"
}

test "the student who comes first gets their best option" {
  expect seated([(1, "y x"), (0, "y x")]) == "s0:x s1:y"
}

test "students move along to make room for one who has only one option" {
  expect seated([(0, "x y"), (0, "y z"), (5, "x")]) == "s0:y s1:z s2:x"
}

// Tries every way to seat the students, and returns the most that fit.
fn most_seats(options: [List<Name>], busy: List<Name>) -> Int {
  first = options.first() else return 0
  var most = most_seats(options[1..], busy)
  for adviser in first {
    if not busy.has(adviser) {
      most = max(most, 1 + most_seats(options[1..], busy + [adviser]))
    }
  }

  most
}

test "a round has as many interviews as it could have" (students: [(u8, [Bool; 4]); 6]) {
  seekers = seekers_of(students.map(((interviews, can_see)) => {
    advisers = List.filled_by(4, i => if can_see[i] { "a{i}" } else { "" })
    (Size(interviews % 3), advisers.join(" "))
  }))

  options = seekers.values().map(seeker => seeker.options)
  expect seat_students(seekers).size == most_seats(options, [])
}

// ## Requests

// Each student has a list of requests, in which "*" is one that's done.
fn granted(students: [(Size, Text)], lists: [Str]) -> Text {
  var wanted = Wanted()
  for i, list in lists {
    wanted[name_of("s{i}")] = list.words().map(word => Name.of(word))
  }

  seekers = seekers_of(students)
  shown(grant_requests(seekers, seat_students(seekers), wanted))
}

test "a first request beats a second, even one behind a request that's done" {
  expect granted([(0, "x y z"), (1, "x y z")], ["* z", "z"]) == "s0:x s1:z"
}

test "within a pass, fewer interviews come first, and then earlier arrival" {
  expect granted([(2, "x y z"), (1, "x y z"), (1, "x y z")], ["z", "z", "z"]) == "s0:y s1:z s2:x"
}

test "a request neither wins an interview nor costs anyone theirs" {
  expect granted([(0, "x"), (0, "x")], ["", "x"]) == "s0:x"
  expect granted([(0, "x y"), (5, "y")], ["y", ""]) == "s0:x s1:y"
}

test "students move along to make room for a request, but not off an earlier grant" {
  students: List<(Size, Text)> = [(0, "x y"), (0, "y z"), (0, "z x")]
  expect granted(students, ["", "", "x"]) == "s0:y s1:z s2:x"
  expect granted(students, ["", "y", "x"]) == "s0:x s1:y s2:z"
}

// The rules for requests as they're worded, with every way to seat the rest tried for each grant.
fn slow_round(seekers: Map<Name, Seeker>, wanted: Wanted) -> Seats {
  var rest = seat_students(seekers).values(), grants = Seats()
  var queue = List<(Int, Size, Size, Name, Name)>()
  for student in rest {
    for position, request in wanted[student] {
      adviser = request else continue
      queue.push(
        (position, seekers[student].interviews, seekers[student].arrival, student, adviser)
      )
    }
  }

  for (_, _, _, student, adviser) in queue.sorted() {
    if not rest.has(student) or grants.has(adviser) { continue }
    others = rest.filter(other => other != student)
    room = most_seats(others.map(other => seekers[other].options), grants.keys() + [adviser])
    if seekers[student].options.has(adviser) and room == others.size {
      grants[adviser] = student
      rest = others
    }
  }

  var seats = seat_students(Map.of(rest, student => {
    options = seekers[student].options.filter(adviser => not grants.has(adviser))
    (student, Seeker { ..seekers[student], options })
  }))

  for adviser, student in grants { seats[adviser] = student }
  seats
}

fn some_advisers(edit rng: random.Rng, count: Int) -> List<Name> {
  var advisers = List.filled_by(count, i => name_of("a{i}"))
  rng.shuffle(edit advisers)
  advisers.truncate(rng.below(6))
  advisers
}

test "requests are granted as a slow model grants them, to the usual students" (seed: u64) {
  var rng = random.new(seed)
  for _ in 0..20 {
    count = 1 + rng.below(7)
    var seekers = Map<Name, Seeker>(), wanted = Wanted()
    for arrival in 0..rng.below(10) {
      student = name_of("s{rng.below(100)}-{arrival}")
      options = some_advisers(edit rng, count)
      seekers[student] = Seeker { interviews: rng.below(3), arrival, options }
      wanted[student] =
        some_advisers(edit rng, count).map(name => if rng.below(5) > 0 { name } else { none })
    }

    usual = seat_students(seekers)
    seats = grant_requests(seekers, usual, wanted)
    expect seats == slow_round(seekers, wanted)
    expect seats.values().sorted() == usual.values().sorted()
  }
}
