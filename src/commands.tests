// Plays random years through the commands, and checks the rules in NOTES.md against a diary of what
// was asked for. The proofs cover the algorithms, and this covers the code around them.
import random
import ./directory
import ./people { Interests, Places }
import ./requests { Request, Requests }
import ./schedule { Plan }
import ./views

const students: List<Name> = ["a", "b", "c", "d", "e"]
const advisers: List<Name> = ["x", "y", "z"]

data Diary {
  joined: List<Name> = [],  // In the order of their first JOIN.
  places: Map<Name, Int> = Map(),
  lists: Map<Name, List<Name>> = Map(),
  interviews: List<(Name, Name)> = [],  // Each is a student and an adviser.
  recent: Set<(Name, Name)> = Set(),    // The ones since the latest matching.
  matches: Map<Name, Name> = Map(),
  releases: Int = 0,
  requests: Map<Name, List<Request>> = Map(),
  swayed_rounds: Int = 0,  // Those that requests made a difference to.
  topics: Map<Name, Interests> = Map(),
  partners: Map<Name, Name> = Map(),  // In the round that's on, for both sides.
  unranked: Set<Name> = Set(),        // Those with an interview since they last sent a list.
  drop_ins: Int = 0,
  held_back: Int = 0,  // How often a DROPIN had to leave an adviser for someone else.
}

fn Diary.free_places(self, adviser: Name) -> Int {
  (@places.get(adviser) else 1) - @matches.count((_, matched) => matched == adviser)
}

// A student with a lower one goes first.
fn Diary.priority(self, student: Name) -> (Int, Int) {
  (@interviews.count(pair => pair.0 == student), @joined.find(student) else panic("they joined"))
}

// Where `name` is in `owner`'s list. Having nobody is better than having someone who isn't in it.
fn Diary.position(self, owner: Name, name: Name?) -> Int {
  other = name else return 50
  (@lists.get(owner) else []).find(other) else 99
}

fn check_matching(edit diary: Diary, state: State, roles: Map<Name, Role>) {
  var fresh = Map<Name, Name>()
  for student in students {
    adviser = state.roster.placements.get(student)?.adviser
    if diary.matches.has(student) {
      expect adviser == diary.matches.get(student)
    } else if adviser is some(name) {
      expect roles.has(student) and roles.has(name)
      expect diary.position(student, name) < 50 and diary.position(name, student) < 50
      fresh[student] = name
    }
  }

  for adviser in advisers {
    taken = students.filter(student => fresh.get(student) == adviser)
    expect taken.size <= diary.free_places(adviser)
    has_room = taken.size < diary.free_places(adviser)
    for student in students {
      if diary.matches.has(student) or not roles.has(student) or not roles.has(adviser) { continue }
      rank = diary.position(adviser, student)
      is_wanted =
        (has_room and rank < 50) or taken.any(other => rank < diary.position(adviser, other))
      would_switch = diary.position(student, adviser) < diary.position(student, fresh.get(student))
      expect not (is_wanted and would_switch)
    }
  }

  for student, adviser in fresh { diary.matches[student] = adviser }
  diary.recent = Set()
}

// A release is accepted just when it's of a match that one of the two has left.
fn check_release(edit diary: Diary, student: Name, roles: Map<Name, Role>, refusal: Refusal?) {
  adviser = diary.matches.get(student) else {
    expect refusal == :not_matched
    return
  }

  if roles.has(student) and roles.has(adviser) {
    expect refusal == :final
  } else {
    expect refusal is none
    diary.matches.swap_remove(student)
    diary.releases += 1
  }
}

fn could_meet(diary: Diary, online: Set<Name>, student: Name, adviser: Name) -> Bool {
  [student, adviser].all(name => online.has(name) and diary.joined.has(name))
    and not diary.matches.has(student)
    and diary.free_places(adviser) > 0
    and not diary.recent.has((student, adviser))
}

// With no round on, this checks that none was possible.
fn check_round(edit diary: Diary, state: State, online: Set<Name>) {
  var pairs = List<(Name, Name)>()
  for student in students {
    if state.schedule.partner(student) is some(adviser) {
      expect could_meet(diary, online, student, adviser)
        and state.schedule.partner(adviser) == student
      pairs.push((student, adviser))
      continue
    }

    for adviser in advisers.filter(name => could_meet(diary, online, student, name)) {
      expect state.schedule.partner(adviser) is some(other)
        and diary.priority(other) < diary.priority(student)
    }
  }

  diary.partners = Map()
  note_interviews(edit diary, pairs)
}

fn note_interviews(edit diary: Diary, pairs: [(Name, Name)]) {
  for (student, adviser) in pairs {
    diary.partners[student] = adviser
    diary.partners[adviser] = student
    diary.unranked.extend([student, adviser])
  }

  diary.interviews.extend(pairs)
  diary.recent.extend(pairs)
  for student, edit list in diary.requests {
    for edit request in list {
      if pairs.has((student, request.adviser)) { request.is_done = true }
    }
  }
}

// `unasked` is what the same command led to with no requests.
fn check_requests(edit diary: Diary, state: State, unasked: State) {
  for name in students {
    expect state.requests.list_of(name, state.schedule) == (diary.requests.get(name) else [])
    expect (state.schedule.partner(name) is none) == (unasked.schedule.partner(name) is none)
    expect state.roster.placements.get(name) == unasked.roster.placements.get(name)
  }

  if students.any(name => state.schedule.partner(name) != unasked.schedule.partner(name)) {
    diary.swayed_rounds += 1
  }
}

// A student who has joined asks for some of the advisers who have.
fn random_ask(edit rng: random.Rng, edit diary: Diary, edit state: State) {
  student = copy (rng.choice(students.filter(name => diary.joined.has(name))) else return)
  var list = advisers.filter(name => diary.joined.has(name))
  rng.shuffle(edit list)
  list.truncate(rng.below(4))

  caller = directory.caller_for_test(student, :student)
  roles = Map.of(advisers, name => (name, Role.adviser))
  run(edit state, caller, :ask(list.map(name => some(name))), Set(), roles)
  diary.requests[student] = list.map(adviser => Request { adviser, is_done: false })
}

fn is_available(diary: Diary, online: Set<Name>, student: Name, adviser: Name) -> Bool {
  is_round_on = not diary.partners.is_empty()
  is_round_on
    and could_meet(diary, online, student, adviser)
    and [student, adviser].all(name => not diary.partners.has(name))
}

// The adviser whom DROPIN should give this student, if any.
fn expected_adviser(edit diary: Diary, online: Set<Name>, student: Name) -> Name? {
  needier = students.filter(other => {
    diary.joined.has(other) and diary.priority(other).0 < diary.priority(student).0
  })

  available = advisers.filter(name => is_available(diary, online, student, name))
  fair =
    available.filter(name => not needier.any(other => is_available(diary, online, other, name)))
  diary.held_back += Int(fair != available)
  fair.min_by(name => {
    shared_topics = diary.topics[name].count(topic => diary.topics[student].has(topic))
    given = diary.interviews.count(pair => pair.1 == name)
    (diary.interviews.has((student, name)), -shared_topics, given, name[..])
  })
}

// A student who has joined sends DROPIN.
fn random_drop_in(edit rng: random.Rng, edit diary: Diary, edit state: State, online: Set<Name>) {
  student = copy (rng.choice(students.filter(name => diary.joined.has(name))) else return)
  caller = directory.caller_for_test(student, :student)
  if expected_adviser(edit diary, online, student) is some(adviser) {
    run(edit state, caller, :drop_in, online, Map())
    note_interviews(edit diary, [(student, adviser)])
    diary.drop_ins += 1
  } else {
    expect run(edit state, caller, :drop_in, online, Map()) fails :wait
  }

  roles = Map.of(diary.joined, name => (name, role_of(name)))
  who = views.answer(state, directory.caller_for_test("chair", :chair), :who, online, roles)
  for name in diary.joined {
    expect state.schedule.partner(name) == diary.partners.get(name)
    is_due = who.lines().any(line => line.starts_with("- {name} ") and line.contains("ranking=due"))
    expect is_due == (diary.unranked.has(name) and state.roster.is_looking(name))
  }
}

fn role_of(name: Name) -> Role {
  if students.has(name) { :student } else if advisers.has(name) { :adviser } else { :chair }
}

fn random_step(edit rng: random.Rng, diary: Diary, state: State) -> (Name, Command) {
  person = rng.choice(students + advisers) else panic("there are people")
  match rng.below(14) {
    0 | 1 => (person, :join([if rng.below(2) == 0 { "logic" } else { "art" }]))
    2 => (advisers[rng.below(3)], :set_places(Places.of(rng.below(4)) else panic("it's in range")))
    3 => ("chair", :start(Plan { rounds: 1 + rng.below(3), minutes: 1 }))
    4 | 5 => ("chair", :end_round(state.schedule.round))
    6 => ("chair", :run_matching)
    7 | 8 => ("chair", :release(person))
    else => {
      var list = (students + advisers).filter(other => {
        diary.interviews.has((person, other)) or diary.interviews.has((other, person))
      })

      rng.shuffle(edit list)
      if rng.below(4) == 0 { _ = list.pop() }
      (person, :rank(list))
    }
  }
}

fn play_year(seed: u64) -> Diary {
  var rng = random.new(seed), state = State {}, diary = Diary {}
  for _ in 0..240 {
    var online = Set<Name>(), roles = Map<Name, Role>()
    for name in students + advisers {
      if rng.below(5) > 0 { online.add(name) }
      if rng.below(12) > 0 { roles[name] = role_of(name) }
    }

    if rng.below(6) == 0 { random_ask(edit rng, edit diary, edit state) }
    if rng.below(2) == 0 { random_drop_in(edit rng, edit diary, edit state, online) }
    (name, command) = random_step(edit rng, diary, state)
    caller = directory.caller_for_test(name, role_of(name))
    var draft = copy state, unasked = State { ..copy state, requests: Requests() }
    run(edit draft, caller, command, online, roles) catch e {
      expect command is not :rank(_) and command is not :join(_)
      if e is :nobody { check_round(edit diary, state, online) }
      if command is :release(some(student)) { check_release(edit diary, student, roles, e) }
      continue
    }

    is_new_round = draft.schedule.round > state.schedule.round
    state = draft
    match command {
      :join(topics) => {
        diary.joined.push_unique(name)
        diary.topics[name] = topics
      }
      :set_places(places) => diary.places[name] = places
      :rank(list) => {
        diary.lists[name] = list
        diary.unranked.swap_remove(name)
      }
      :run_matching => check_matching(edit diary, state, roles)
      :release(student) => check_release(edit diary, student else panic("it's named"), roles, none)
      :end_round(_) => diary.partners = Map()
      :ask(_) | :drop_in | :start(_) => {}
    }

    if is_new_round or command is :run_matching { check_round(edit diary, state, online) }
    run(edit unasked, caller, command, online, roles)
    check_requests(edit diary, state, unasked)
    expect advisers.all(adviser => diary.free_places(adviser) >= 0)
    for student in students {
      expect state.roster.placements.get(student)?.adviser == diary.matches.get(student)
    }
  }

  diary
}

test "every round is fair, and every matching is stable, within places and by consent" (seed: u64) {
  _ = play_year(seed)
}

test "the random years get far enough to match people, and to release some" {
  years = List.filled_by(20, seed => play_year(u64(seed)))
  expect years.sum(year => year.matches.size) >= 40 and years.sum(year => year.releases) >= 10
  expect years.sum(year => year.swayed_rounds) >= 10
}

test "the random years have drop-ins, and some that have to give way" {
  years = List.filled_by(60, seed => play_year(u64(seed)))
  expect years.sum(year => year.drop_ins) >= 50 and years.sum(year => year.held_back) >= 10
}

test "a MATCH that comes too early is refused before anyone's list is tried" {
  var state = State {}
  online = Set.of(students + advisers)
  roles = Map.of(students + advisers, name => (name, role_of(name)))
  steps: List<(Name, Command)> = [
    ("a", :join(["art"])),
    ("x", :join(["art"])),
    ("chair", :start(Plan { rounds: 1, minutes: 1 })),
    ("a", :rank(["x"])),
    ("x", :rank(["a"])),
  ]

  for (name, command) in steps {
    run(edit state, directory.caller_for_test(name, role_of(name)), command, online, roles)
  }

  chair = directory.caller_for_test("chair", :chair)
  expect run(edit state, chair, :run_matching, online, roles) fails :interviewing
  expect state.roster.placements.size() == 0
}
