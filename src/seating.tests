import ./helpers { name_of, names }

// Each student is their number of interviews and their options. They're named s0, s1 and so on.
fn seekers_of(students: [(Size, Text)]) -> Map<Name, Seeker> {
  var seekers = Map<Name, Seeker>()
  for arrival, (interviews, advisers) in students {
    seekers[name_of("s{arrival}")] = Seeker { interviews, arrival, options: names(advisers) }
  }

  seekers
}

fn seated(students: [(Size, Text)]) -> Text {
  seats = seat_students(seekers_of(students))
  seats.map((adviser, student) => "{student}:{adviser}").sorted().join(" ")
}

expect seated([]) == ""

test "fewer interviews come first, and then earlier arrival" {
  expect seated([(2, "x"), (1, "x"), (1, "x")]) == "s1:x"
}

test "the student who comes first gets their best option" {
  expect seated([(1, "y x"), (0, "y x")]) == "s0:x s1:y"
}

test "students move along to make room for one who has only one option" {
  expect seated([(0, "x y"), (0, "y z"), (5, "x")]) == "s0:y s1:z s2:x"
}

// Tries every way to seat the students, and returns the most that fit.
fn most_seats(options: [List<Name>], busy: List<Name>) -> Int {
  first = options.first() else return 0
  var most = most_seats(options[1..], busy)
  for adviser in first {
    if not busy.has(adviser) {
      most = max(most, 1 + most_seats(options[1..], busy + [adviser]))
    }
  }

  most
}

test "a round has as many interviews as it could have" (students: [(u8, [Bool; 4]); 6]) {
  seekers = seekers_of(students.map(((interviews, can_see)) => {
    advisers = List.filled_by(4, i => if can_see[i] { "a{i}" } else { "" })
    (Size(interviews % 3), advisers.join(" "))
  }))

  options = seekers.values().map(seeker => seeker.options)
  expect seat_students(seekers).size == most_seats(options, [])
}
