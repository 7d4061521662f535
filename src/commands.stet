// The commands that write. Each edits a draft of the State, which is discarded if it's refused.
import ./directory { Caller }
import ./people { Name, Role }
import ./protocol { Command }
import ./refusal { Refusal }
import ./state { State }

pub fn run(
  edit state: State,
  caller: Caller,
  command: Command,
  online: Set<Name>,
  roles: Map<Name, Role>,
) fails Refusal {
  // MATCH saves that matching, whole, and no other command places anyone.
  claim if command is :run_matching {
    if succeeds {
      state.roster.adds_just(
        old state.roster,
        (old state).rankings.new_matches(old state.roster, roles),
      )
    }
  } else {
    identical(state.roster.placements, old state.roster.placements)
  }

  match command {
    :join(interests) => state.roster.join(caller.name, caller.role, interests)
    :set_places(places) => state.roster.set_places(caller.name, places)
    :rank(names) => state.rankings.submit(caller, names, state.schedule)
    :start(plan) => state.schedule.start(plan, state.roster, online)
    :end_round(round) => state.schedule.end_round(round, state.roster, online)
    :run_matching => {
      state.roster.place(state.rankings.new_matches(state.roster, roles))
      state.schedule.follow_matching(state.roster, online)
    }
  }
}
