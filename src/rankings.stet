// Everyone's private ranking. No other module can read the table, so keep this one small: whatever
// it returns is all that can ever be shown.
import server/store
import ./cutoffs { Cutoff }
import ./directory { Caller }
import ./matching { Market, Match, Opening }
import ./people { Name, Role }
import ./refusal { Refusal }
import ./roster { Roster }
import ./schedule { Schedule }

data Ranking {
  names: List<Name>,  // Best first.
  cutoff: Cutoff,
}

Ranking is store.Row { cutoff as "round" }

pub type Rankings { lists: store.Table<Name, Ranking> = store.Table() }

pub Rankings is store.Tables

pub fn Rankings.new() -> Rankings { Rankings {} }

// Only claims can call this.
pub spec fn Rankings.saved_ranking(self, name: Name) -> List<Name>? { @lists.row(name)?.names }

// The viewer has the same ranking in both. Everyone else's may differ in all but its cutoff.
pub spec fn Rankings.looks_like(self, other: Rankings, viewer: Name) -> Bool {
  @saved_ranking(viewer) == other.saved_ranking(viewer)
    and every name: Name { @lists.row(name)?.cutoff == other.lists.row(name)?.cutoff }
}

// Replaces the caller's ranking. Whether it's accepted doesn't depend on anyone else's.
pub fn Rankings.submit(edit self, caller: Caller, names: [Name], schedule: Schedule) fails Refusal {
  // Any list of different people whom the caller has met is accepted, and no other.
  claim succeeds
    == (names.all_distinct(name => name)
      and every name in names { schedule.has_met(caller.name, name) })

  met = schedule.met(caller.name)
  if not names.all(name => met.has(name)) { fail Refusal.not_met }
  if Set.of(names).size < names.size { fail Refusal.repeated }
  @lists.put(caller.name, Ranking { names: copy names, cutoff: schedule.round })
}

pub fn Rankings.note_drop_in(edit self, name: Name, round: Size) {
  claim every other: Name {
    @saved_ranking(other) == (old self).saved_ranking(other)
      and if other == name and (old self).cutoff_of(name) is some(cutoff) {
        @cutoff_of(name) == min(cutoff, round - 1)
      } else {
        @cutoff_of(other) == (old self).cutoff_of(other)
      }
  }

  _ = @lists.update(name, list => { list.cutoff = cutoffs.after_drop_in(list.cutoff, round) })
}

// This takes a Caller and not a name, so a ranking is only given to whoever showed its owner's
// token.
pub fn Rankings.own_ranking(self, caller: Caller) -> List<Name> {
  claim result == (@saved_ranking(caller.name) else [])

  @ranking_of(caller.name)
}

// This is none if they haven't sent a ranking.
pub fn Rankings.cutoff_of(self, name: Name) -> Cutoff? { @lists.get(name)?.cutoff }

fn Rankings.ranking_of(self, name: Name) -> List<Name> { @lists.get(name)?.names else [] }

// ## Matching

// This person's saved ranking has `other`, and ahead of `than` if there is one.
spec fn Rankings.prefers(self, name: Name, other: Name, than: Name?) -> Bool {
  list = @saved_ranking(name) else return false
  list.has(other)
    and (if than is some(worse) {
      matching.position(list, other) < matching.position(list, worse)
    } else {
      true
    })
}

// A matching that turned `before` into `after` left these two wanting each other: the student has
// nobody they like as much, and the adviser has a place free or gave one to someone they like less.
spec fn Rankings.would_pair_off(
  self,
  before: Roster,
  after: Roster,
  student: Name,
  adviser: Name,
) -> Bool {
  @prefers(student, adviser, after.adviser_of(student))
    and @prefers(adviser, student, none)
    and (after.load(adviser) < after.places_offered(adviser) or any other: Name {
      before.adviser_of(other) is none
        and after.adviser_of(other) == adviser
        and @prefers(adviser, student, other)
    })
}

// No such pair is left, among all who have joined, are in the people file, and had no adviser.
pub spec fn Rankings.leaves_stable(
  self,
  before: Roster,
  after: Roster,
  roles: Map<Name, Role>,
) -> Bool {
  every student: Name {
    every adviser: Name {
      if applies(before, roles, student) and recruits(before, roles, adviser) {
        not @would_pair_off(before, after, student, adviser)
      }
    }
  }
}

// Each new match is between two who took part, and is in both of their saved rankings.
pub spec fn Rankings.has_consent(
  self,
  before: Roster,
  after: Roster,
  roles: Map<Name, Role>,
) -> Bool {
  every student: Name {
    if before.adviser_of(student) is none and after.adviser_of(student) is some(adviser) {
      applies(before, roles, student)
        and recruits(before, roles, adviser)
        and @prefers(student, adviser, none)
        and @prefers(adviser, student, none)
    }
  }
}

spec fn applies(roster: Roster, roles: Map<Name, Role>, name: Name) -> Bool {
  roster.students.has(name) and roles.get(name) == :student and roster.adviser_of(name) is none
}

spec fn recruits(roster: Roster, roles: Map<Name, Role>, name: Name) -> Bool {
  roster.advisers.has(name) and roles.get(name) == :adviser
}

pub fn Rankings.run_matching(self, edit roster: Roster, roles: Map<Name, Role>) {
  claim roster.adds_just(old roster, @new_matches(old roster, roles))
  claim @leaves_stable(old roster, roster, roles) and @has_consent(old roster, roster, roles)

  spec before = roster
  spec market = @market(roster, roles)
  matches = @new_matches(roster, roles)
  roster.place(matches)
  prove every student: Name {
    every adviser: Name {
      if applies(before, roles, student)
          and recruits(before, roles, adviser)
          and @would_pair_off(before, roster, student, adviser) {
        matching.student_would_switch(market, matches, student, adviser)
          and matching.adviser_would_take(market, matches, student, adviser)
      }
    }
  }
}

// Matches the students who have no adviser to the places that are left. `roles` is the people file
// as it is now, so that nobody is matched with someone who has left the department.
pub fn Rankings.new_matches(self, roster: Roster, roles: Map<Name, Role>) -> List<Match> {
  // **Consent,** in terms of the saved rankings.
  claim every pair in result {
    @ranking_of(pair.student).has(pair.adviser) and @ranking_of(pair.adviser).has(pair.student)
  }

  // It's the stable matching of the saved rankings that's best for the students.
  claim matching.is_stable_matching(@market(roster, roles), result)
  claim matching.is_best_for_students(@market(roster, roles), result)
  claim matching.is_in_name_order(result)

  // **Places,** in terms of the saved matches.
  claim every name: Name {
    matching.load(result, name) == 0
      or roster.load(name) + matching.load(result, name) <= roster.places_offered(name)
  }

  matching.deferred_acceptance(@market(roster, roles))
}

fn Rankings.market(self, roster: Roster, roles: Map<Name, Role>) -> Market {
  // Everyone who should take part does, with the ranking that they sent, and nobody else.
  claim every name: Name {
    result.students.has(name)
      == (roster.students.has(name)
        and roles.get(name) == :student
        and not roster.placements.has(name))
  }

  claim every name: Name {
    result.advisers.has(name) == (roster.advisers.has(name) and roles.get(name) == :adviser)
  }

  claim every name, list in result.students { list == @ranking_of(name) }
  claim every name, opening in result.advisers {
    opening.ranking == @ranking_of(name)
      and opening.places == roster.places_offered(name) - roster.load(name)
  }

  var market = Market { students: Map(), advisers: Map() }
  for name, _ in roles {
    if roster.has_student(name, roles) and not roster.placements.has(name) {
      market.students[name] = @ranking_of(name)
    } else if roster.has_adviser(name, roles) {
      market.advisers[name] = Opening {
        places: roster.free_places(name),
        ranking: @ranking_of(name),
      }
    }
  }

  market
}
