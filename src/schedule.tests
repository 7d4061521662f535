import ./helpers { name_of, names, roster_of }

fn plan_of(rounds: RoundCount) -> Plan { Plan { rounds, minutes: 10 } }

// Runs a whole series, and returns the students' interviews in each round.
fn series(roster: Roster, online: Str, rounds: RoundCount) -> List<Text> {
  var schedule = Schedule(), log = List<Text>()
  here = Set.of(names(online))
  schedule.start(plan_of(rounds), roster, here, Requests())
  while schedule.phase is :interviewing(..) {
    students = roster.students.all().keys()
    log.push(students.filter_map(name => "{name}:{try schedule.partner(name)}").join(" "))
    schedule.end_round(schedule.round, roster, here, Requests())
  }

  log
}

test "students see those who share their interests first, and then the least busy" {
  roster = roster_of(["a logic", "b music art"], ["x art", "y logic", "z art music"])
  expect series(roster, "a b x y z", 2) == ["a:y b:z", "a:x b:y"]
}

test "those who sat out go next, and the series ends early when everyone has met" {
  roster = roster_of(["c", "b", "a"], ["x", "y"])
  expect series(roster, "a b c x y", 9) == ["b:y c:x", "a:x c:y", "a:y b:x"]
}

test "people who are away, and advisers with no places, get no interviews" {
  var roster = roster_of(["a", "b"], ["x", "y", "z"])
  roster.set_places("y", 0)
  expect series(roster, "b y z stranger", 9) == ["b:z"]
  expect series(roster, "a b y", 9) fails :nobody
}

test "a latecomer goes ahead of those who have had interviews" {
  roster = roster_of(["a", "b", "late"], ["x", "y"])
  var schedule = Schedule()
  schedule.start(plan_of(2), roster, Set.of(names("a b x y")), Requests())
  schedule.end_round(1, roster, Set.of(names("a b late x")), Requests())
  expect schedule.partner("x") == name_of("late")
}

test "a round can't be ended twice, or a series started during one" {
  roster = roster_of(["a"], ["x", "y", "z"])
  here = Set.of(names("a x y z"))
  var schedule = Schedule()
  expect schedule.end_round(0, roster, here, Requests()) fails :round
  schedule.start(plan_of(3), roster, here, Requests())
  schedule.end_round(1, roster, here, Requests())
  expect schedule.end_round(1, roster, here, Requests()) fails :round
  expect schedule.start(plan_of(3), roster, here, Requests()) fails :interviewing
}

test "after a matching, people may meet again, but new faces come first" {
  roster = roster_of(["a logic"], ["x logic", "y art"])
  here = Set.of(names("a x y"))
  var schedule = Schedule()
  schedule.start(plan_of(2), roster, Set.of(names("a x")), Requests())
  schedule.end_round(1, roster, Set.of(names("a x")), Requests())
  expect schedule.phase is :ranking(_)

  schedule.follow_matching(roster, here, Requests())
  expect schedule.partner("a") == name_of("y")
  schedule.end_round(2, roster, here, Requests())
  expect schedule.partner("a") == name_of("x")
}

test "a drop-in passes over just the advisers who could see someone with fewer interviews" {
  roster = roster_of(["a logic", "b", "c"], ["v", "w", "x logic", "y"])
  var schedule = Schedule()
  schedule.start(plan_of(9), roster, Set.of(names("a v")), Requests())
  for pair in ["a w", "b y", "c v"] {
    schedule.end_round(schedule.round, roster, Set.of(names(pair)), Requests())
  }

  // Student a has had two interviews, and b one, which was with y.
  expect schedule.drop_in("a", roster, Set.of(names("a b c x"))) fails :wait
  (here, adviser) = each(("a b c x y", "y"), ("a c x y", "x"))
  expect schedule.drop_in("a", roster, Set.of(names(here))) == name_of(adviser)
}

test "between students with equally few interviews, whoever drops in first gets the adviser" {
  roster = roster_of(["a", "b", "c"], ["x", "y"])
  here = Set.of(names("a b c x y"))
  var schedule = Schedule()
  schedule.start(plan_of(1), roster, Set.of(names("a x")), Requests())
  expect schedule.drop_in("c", roster, here) == name_of("y")
  expect schedule.drop_in("b", roster, here) fails :wait
}
