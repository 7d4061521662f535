// The scenes announce each change by itself. These have several come between two announcements.
import ./directory
import ./helpers { name_of, names, roster_of }
import ./matching { Market, Opening }
import ./people { Role }
import ./requests { Requests }
import ./schedule { Plan, Schedule }

// Students a and b are matched with x, and c with y. In the round that's on, d is with z.
fn mid_round() -> Public {
  var roster = roster_of(["a", "b", "c", "d"], ["w", "x", "y", "z"]), schedule = Schedule()
  roster.set_places("x", 2)
  roster.place(matching.deferred_acceptance(Market {
    students: Map.of_pairs([("a", names("x")), ("b", names("x")), ("c", names("y"))]),
    advisers: Map.of_pairs([
      ("x", Opening { places: 2, ranking: names("a b") }),
      ("y", Opening { places: 1, ranking: names("c") }),
    ]),
  }))

  schedule.start(Plan { rounds: 1, minutes: 1 }, roster, Set.of(names("d z")), Requests())
  Public { roster, schedule }
}

// Those who have to be sent this update.
fn News.recipients(self, update: Update) -> Text {
  names("a b c d w x y z chair")
    .filter(name => {
      role: Role = if name == "chair" { :chair } else if name < "w" { :student } else { :adviser }
      @update_for(directory.caller_for_test(name, role)) == update
    })
    .join(" ")
}

test "a release, a drop-in and what follows them are all told, with nobody told less for another" {
  before = mid_round()
  var after = copy before
  expect between(before, after).recipients(:nothing) == "a b c d w x y z chair"

  after.roster.release("a", Map())
  expect after.schedule.drop_in("a", after.roster, Set.of(names("a w"))) == name_of("w")
  expect between(before, after).recipients(:status) == "a b x chair"
  expect between(before, after).recipients(:stage) == "w"

  after.schedule.end_round(1, after.roster, Set(), Requests())
  expect between(before, after).recipients(:status) == "a b x chair"
  expect between(before, after).recipients(:stage) == "c d w y z"

  after.schedule.follow_matching(after.roster, Set(), Requests())
  expect between(before, after).recipients(:status) == "a b c d w x y z chair"
}
