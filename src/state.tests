// These tests try to break each rule in `State.rules`, which the commands never do.
import ./helpers { roster_of }
import ./matching { Market, Opening }
import ./people { Role }

// Places a student as if the adviser had room, whether or not they do.
fn force(edit roster: Roster, student: Name, adviser: Name) {
  market = Market {
    students: Map.of_pairs([(student, [adviser])]),
    advisers: Map.of_pairs([(adviser, Opening { places: 1, ranking: [student] })]),
  }

  roster.place(matching.deferred_acceptance(market))
}

// Student a has adviser x's only place.
fn matched_roster() -> Roster {
  var roster = roster_of(["a", "b"], ["x", "y"])
  force(edit roster, "a", "x")
  roster
}

fn is_allowed(before: Roster, after: Roster) -> Bool {
  var tx = saved_state.fake_tx("", Moment.epoch())
  saved_state.run_rules(State { roster: copy before }, State { roster: copy after }, edit tx)
  tx.broken_rule is none
}

test "a student can only be added where there's a free place" {
  (adviser, has_room) = each(("y", true), ("x", false), ("stranger", false))
  before = matched_roster()
  var after = copy before
  force(edit after, "b", helpers.name_of(adviser))
  expect is_allowed(before, after) == has_room
}

test "a place that's taken can't be withdrawn" {
  var roster = matched_roster()
  expect roster.set_places("x", 0) fails :taken

  var other = roster_of(["a", "b"], ["x", "y"])
  other.set_places("x", 0)
  force(edit other, "a", "x")
  expect not is_allowed(roster, other)
}

test "without a release, a match can't be undone or moved" {
  var other = roster_of(["a", "b"], ["x", "y"])
  expect not is_allowed(matched_roster(), other)
  force(edit other, "a", "y")
  expect not is_allowed(matched_roster(), other)
}

test "a release excuses the loss of its own student's match, and nothing more" {
  var before = matched_roster()
  force(edit before, "b", "y")
  var after = copy before
  after.release("a", Map())
  expect is_allowed(before, after)

  if each(true, false) { after.release("b", Map()) } else { force(edit after, "a", "y") }
  expect not is_allowed(before, after)
}

test "a release has to be of that match, with one of the two gone" {
  student_role = each(some(Role.student), some(Role.adviser), none)
  adviser_role = each(some(Role.adviser), some(Role.chair), none)
  release = Release { student: "a", adviser: "x", student_role, adviser_role }
  expect frees(release, "a", "x") != (student_role == :student and adviser_role == :adviser)
  expect not frees(release, "b", "x") and not frees(release, "a", "y")
}
