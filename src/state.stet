// All that's saved, and the rules that every change to it has to follow.
import server/saved_state
import server/store
import ./people { Name }
import ./rankings { Rankings }
import ./requests { Requests }
import ./roster { Release, Roster }
import ./schedule { Schedule, Stage }

pub data State {
  roster: Roster = Roster(),
  schedule: Schedule = Schedule(),
  rankings: Rankings = Rankings(),
  requests: Requests = Requests(),
}

pub State is store.Tables

pub const database = saved_state.Database<State>.new()

// The State without the rankings or the requests. It's all that most code is given.
pub data Public { roster: Roster, schedule: Schedule }

pub fn State.public(self) -> Public {
  claim identical(result, Public { roster: @roster, schedule: @schedule })

  Public { roster: copy @roster, schedule: copy @schedule }
}

pub fn latest() -> Public fails nothing uses saved_state.Store {
  claim last saved_state.Database<State>.state(_) returned saved
    and identical(result, saved.public())

  database.state().public()
}

// There's news whenever this changes.
pub data Progress { stage: Stage, releases: Size, interviews: Size }

pub fn Public.progress(self) -> Progress {
  Progress {
    stage: @schedule.stage(),
    releases: @roster.releases.size(),
    interviews: @schedule.total_interviews(),
  }
}

pub fn watch_progress(known: Progress) -> saved_state.Watch uses saved_state.Store, tasks, Clock {
  database.watch(state => {
    claim succeeds and result == (state.public().progress() != known)

    state.public().progress() != known
  })
}

pub State is saved_state.Stored {
  // This runs after every change, and nothing is saved if a rule is broken.
  fn rules(before: State, after: State, edit tx: saved_state.Tx) {
    kept_matches = tx.keeps_rule(
      "a match is only undone by its release, once one of the two has left",
      keeps_matches(before.roster, after.roster),
    )
    proved require kept_matches

    kept_places = keeps_places(before.roster, after.roster)
    tx.guard_rule("no adviser exceeds their places", kept_places)
    if not tx.skips_proof {
      proved require if before.is_valid() { after.is_valid() }
      proved require if before.is_valid() { kept_places }
      proved require if before.is_valid() { keeps_order(before.roster, after.roster) }
    }
  }
}

// **Places.** No adviser has more students than the places that they offered, over all matchings.
// And an interview has just two people, who agree on whom they're with. And whoever joins next will
// come after every student who has.
spec fn State.is_valid(self) -> Bool {
  every name: Name { @roster.load(name) <= @roster.places_offered(name) }
    and @schedule.is_mutual()
    and every name: Name {
      if @roster.students.has(name) { @roster.arrival_of(name) < @roster.students.count_in(:all) }
    }
}

pub proof fn new_state_is_valid() { claim State {}.is_valid() }

// **First come.** A student keeps their place in line, and is ahead of all who join later.
spec fn keeps_order(before: Roster, after: Roster) -> Bool {
  every student: Name {
    if before.students.has(student) {
      after.students.has(student)
        and after.arrival_of(student) == before.arrival_of(student)
        and every other: Name {
          before.students.has(other) or after.arrival_of(student) < after.arrival_of(other)
        }
    }
  }
}

// **Matches stand.**
fn keeps_matches(before: Roster, after: Roster) -> Bool {
  release = after.releases.get(before.releases.size())  // This change's, if it made one.
  after.placements.all_changes(before.placements, (student, was, now) => {
    adviser = was?.adviser else return true
    now is none and release is some(it) and frees(it, student, adviser)
  })
}

fn frees(release: Release, student: Name, adviser: Name) -> Bool {
  release.student == student
    and release.adviser == adviser
    and (release.student_role != :student or release.adviser_role != :adviser)
}

// The rule can be broken by adding a student, or by taking a place away.
fn keeps_places(before: Roster, after: Roster) -> Bool {
  after.placements.all_new_values(before.placements, it => it.adviser, name => fits(after, name))
    and after.advisers.all_changes(before.advisers, (name, _, _) => fits(after, name))
}

fn fits(roster: Roster, adviser: Name) -> Bool {
  roster.places_taken(adviser) <= (roster.advisers.get(adviser)?.places else 0)
}
