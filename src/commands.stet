// The commands that write. Each edits a draft of the State, which is discarded if it's refused.
import ./directory { Caller }
import ./people { Name, Role }
import ./protocol { Command }
import ./rankings { Rankings }
import ./refusal { Refusal }
import ./state { State }

pub fn run(
  edit state: State,
  caller: Caller,
  command: Command,
  online: Set<Name>,
  roles: Map<Name, Role>,
) fails Refusal {
  // **Stable, and by consent,** in terms of the saved rankings and the saved matches alone.
  claim if command is :run_matching and succeeds {
    (old state).rankings.leaves_stable(old state.roster, state.roster, roles)
      and (old state).rankings.has_consent(old state.roster, state.roster, roles)
  }

  // MATCH saves the whole result of deferred acceptance, RELEASE undoes just the match that it
  // names, and no other command touches a match.
  claim if command is :run_matching {
    if succeeds {
      state.roster.adds_just(
        old state.roster,
        (old state).rankings.new_matches(old state.roster, roles),
      )
    }
  } else if command is :release(some(student)) and succeeds {
    state.roster.drops_just(old state.roster, student)
  } else {
    identical(state.roster.placements, old state.roster.placements)
  }

  // RELEASE is accepted just when one of the two has left, and leaves the rounds and lists alone.
  claim if command is :release(name) {
    succeeds == (name is some(student) and (old state).roster.is_stranded(student, roles))
      and identical(state, State { ..old state, roster: state.roster })
  }

  // A refusal leaves no trace, so it could be timed over and over to learn what the rankings say.
  claim if fails { Rankings.ranking_of never called }

  // A ranking only changes when its owner sends one, and is then just what they sent.
  claim every name: Name {
    if name == caller.name and command is :rank(names) and succeeds {
      state.rankings.saved_ranking(name) is some(list) and list == names
    } else {
      state.rankings.saved_ranking(name) == (old state).rankings.saved_ranking(name)
    }
  }

  // The same goes for requests, and sending them changes nothing else. A student's DROPIN only
  // makes theirs count as sent before that interview.
  claim every name: Name {
    if name == caller.name and command is :ask(names) and succeeds {
      state.requests.holds(name, names, state.schedule.round)
    } else if name == caller.name and command is :drop_in and succeeds {
      state.requests.is_cut_off_before(old state.requests, name, state.schedule.round)
    } else {
      state.requests.is_same_for(old state.requests, name)
    }
  }

  claim if command is :ask(_) {
    identical(state, State { ..old state, requests: state.requests })
  }

  // Once an adviser has joined, their places only change by their own PLACES, to just that number.
  claim every name: Name {
    if name == caller.name and command is :set_places(places) and succeeds {
      state.roster.places_offered(name) == places
    } else if (old state).roster.advisers.has(name) {
      state.roster.places_offered(name) == (old state).roster.places_offered(name)
    } else {
      state.roster.places_offered(name) <= 1
    }
  }

  // **Fair turns.** Whichever command begins a round, it's a fair one for the roster that's saved.
  claim if succeeds and state.schedule.round != old state.schedule.round {
    before = if command is :run_matching {
      (old state).schedule.with_fresh_start()
    } else {
      old state.schedule
    }

    state.schedule.is_next_round(before, state.roster, online)
  }

  // DROPIN is accepted just when there's an idle adviser whom it's fair to give the sender, and
  // adds just that interview.
  claim if command is :drop_in {
    succeeds == any adviser: Name {
      (old state).schedule.may_drop_in(state.roster, online, caller.name, adviser)
    }
  }

  claim if command is :drop_in and succeeds {
    state.schedule.partner(caller.name) is some(adviser)
      and (old state).schedule.may_drop_in(state.roster, online, caller.name, adviser)
      and state.schedule.pairs_just(old state.schedule, caller.name, adviser)
  }

  // No ranking that either of the two has already sent counts as sent after their interview began.
  claim every name: Name {
    if command is :drop_in
        and succeeds
        and state.rankings.cutoff_of(name) is some(cutoff)
        and (name == caller.name or state.schedule.is_meeting(caller.name, name)) {
      cutoff < state.schedule.round
    }
  }

  // No command takes away or changes an interview that has begun.
  claim every name: Name {
    every round: Int {
      if (old state).schedule.partner_in(name, round) is some(other) {
        state.schedule.partner_in(name, round) == other
      }
    }
  }

  // START begins the series that was asked for, and MATCH another like it for those left unmatched.
  claim if command is :start(plan) and succeeds { state.schedule.has_begun(plan) }
  claim if command is :run_matching and succeeds and old state.schedule.phase is :ranking(plan) {
    state.schedule.goes_on_from((old state).schedule.with_fresh_start(), state.roster, online)
      and (state.schedule.phase is :ranking(_) or state.schedule.has_begun(plan))
  }

  // Once a series is over, MATCH is never refused.
  claim if command is :run_matching { succeeds == (old state.schedule.phase is :ranking(_)) }

  match command {
    :join(interests) => state.roster.join(caller.name, caller.role, interests)
    :set_places(places) => state.roster.set_places(caller.name, places)
    :rank(names) => state.rankings.submit(caller, names, state.schedule)
    :ask(names) => state.requests.submit(caller, names, state.schedule.round, state.roster, roles)
    :drop_in => {
      adviser = state.schedule.drop_in(caller.name, state.roster, online)
      state.requests.note_drop_in(caller.name, state.schedule.round)
      state.rankings.note_drop_in(caller.name, state.schedule.round)
      state.rankings.note_drop_in(adviser, state.schedule.round)
    }
    :start(plan) => state.schedule.start(plan, state.roster, online, state.requests)
    :end_round(round) => state.schedule.end_round(round, state.roster, online, state.requests)
    :run_matching => {
      _ = state.schedule.finished_series()  // Any refusal has to come before the rankings are read.
      state.rankings.run_matching(edit state.roster, roles)
      state.schedule.follow_matching(state.roster, online, state.requests)
    }
    :release(student) => state.roster.release(student else fail Refusal.not_matched, roles)
  }
}
