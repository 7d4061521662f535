// The commands that write. Each edits a draft of the State, which is discarded if it's refused.
import ./directory { Caller }
import ./people { Name, Role }
import ./protocol { Command }
import ./rankings { Rankings }
import ./refusal { Refusal }
import ./state { State }

// The claims give all that each command promises, and then what holds whatever the command. A name
// in bold is that of the rule in NOTES.md that the claim gives.
pub fn run(
  edit state: State,
  caller: Caller,
  command: Command,
  online: Set<Name>,
  roles: Map<Name, Role>,
) fails Refusal {
  spec before = old state

  // ## PLACES, RANK and ASK save just what was sent

  claim if command is :set_places(places) and succeeds {
    state.roster.places_offered(caller.name) == places
  }

  claim if command is :rank(names) and succeeds {
    state.rankings.saved_ranking(caller.name) is some(ranking) and ranking == names
  }

  // **Requests stand,** and sending them changes nothing else.
  claim if command is :ask(names) {
    identical(state, State { ..before, requests: state.requests })
      and (fails or state.requests.holds(caller.name, names, state.schedule.round))
  }

  // ## DROPIN

  // **Fair turns.** It's accepted just when there's an idle adviser whom it's fair to give the
  // sender.
  claim if command is :drop_in {
    succeeds == any adviser: Name {
      before.schedule.may_drop_in(state.roster, online, caller.name, adviser)
    }
  }

  // **One interview a round.** It adds just one, with such an adviser.
  claim if command is :drop_in and succeeds {
    state.schedule.partner(caller.name) is some(adviser)
      and before.schedule.may_drop_in(state.roster, online, caller.name, adviser)
      and state.schedule.pairs_just(before.schedule, caller.name, adviser)
  }

  // **Requests stand.** The sender's stay the same. They and both rankings now count as sent before
  // that interview.
  claim if command is :drop_in and succeeds {
    state.requests.is_cut_off_before(before.requests, caller.name, state.schedule.round)
      and every name: Name {
        if state.rankings.cutoff_of(name) is some(cutoff)
            and (name == caller.name or state.schedule.is_meeting(caller.name, name)) {
          cutoff < state.schedule.round
        }
      }
  }

  // ## START begins the series that was asked for

  claim if command is :start(plan) and succeeds { state.schedule.has_begun(plan) }

  // ## MATCH

  // It's accepted just when a series is over.
  claim if command is :run_matching { succeeds == (before.schedule.phase is :ranking(_)) }

  // **Stable. Consent.** These are in terms of the saved rankings and the saved matches alone.
  claim if command is :run_matching and succeeds {
    before.rankings.leaves_stable(before.roster, state.roster, roles)
      and before.rankings.has_consent(before.roster, state.roster, roles)
  }

  // **Students apply. Matches stand.** It adds the whole result of deferred acceptance, and no
  // more.
  claim if command is :run_matching and succeeds {
    state.roster.adds_just(before.roster, before.rankings.new_matches(before.roster, roles))
  }

  // **Fair turns.** Those who are left get another series like the last, in which they may meet
  // again.
  claim if command is :run_matching and succeeds and before.schedule.phase is :ranking(plan) {
    state.schedule.goes_on_from(before.schedule.with_fresh_start(), state.roster, online)
      and (state.schedule.phase is :ranking(_) or state.schedule.has_begun(plan))
  }

  // ## RELEASE

  // **Matches stand.** It's accepted just when one of the two has left. It undoes just the match
  // that it names, and leaves the rounds and the lists alone.
  claim if command is :release(name) {
    succeeds == (name is some(student) and before.roster.is_stranded(student, roles))
      and identical(state, State { ..before, roster: state.roster })
  }

  claim if command is :release(some(student)) and succeeds {
    state.roster.drops_just(before.roster, student)
  }

  // ## Whatever the command
  // Each of these leaves out just the cases that are claimed above.

  // **Matches stand.**
  claim command is :run_matching
    or (command is :release(_) and succeeds)
    or identical(state.roster.placements, before.roster.placements)

  // **Places.** An adviser's start at 1, and nobody else can change them.
  claim every name: Name {
    (name == caller.name and command is :set_places(_) and succeeds)
      or if before.roster.advisers.has(name) {
        state.roster.places_offered(name) == before.roster.places_offered(name)
      } else {
        state.roster.places_offered(name) <= 1
      }
  }

  // **Consent.** A ranking only changes when its owner sends one.
  claim every name: Name {
    (name == caller.name and command is :rank(_) and succeeds)
      or state.rankings.saved_ranking(name) == before.rankings.saved_ranking(name)
  }

  // **Private rankings.** A refusal leaves no trace, so it could be timed over and over to learn
  // what they say.
  claim if fails { Rankings.ranking_of never called }

  // **Requests stand.**
  claim every name: Name {
    (name == caller.name and command is :ask(_) | :drop_in and succeeds)
      or state.requests.is_same_for(before.requests, name)
  }

  // **Fair turns.** A round that begins, as by START or END, is fair for the roster that's saved.
  claim if succeeds
      and command is not :run_matching
      and state.schedule.round != before.schedule.round {
    state.schedule.is_next_round(before.schedule, state.roster, online)
  }

  // **One interview a round.** None that has begun is taken away or changed.
  claim every name: Name {
    every round: Int {
      if before.schedule.partner_in(name, round) is some(other) {
        state.schedule.partner_in(name, round) == other
      }
    }
  }

  match command {
    :join(interests) => state.roster.join(caller.name, caller.role, interests)
    :set_places(places) => state.roster.set_places(caller.name, places)
    :rank(names) => state.rankings.submit(caller, names, state.schedule)
    :ask(names) => state.requests.submit(caller, names, state.schedule.round, state.roster, roles)
    :drop_in => {
      adviser = state.schedule.drop_in(caller.name, state.roster, online)
      state.requests.note_drop_in(caller.name, state.schedule.round)
      state.rankings.note_drop_in(caller.name, state.schedule.round)
      state.rankings.note_drop_in(adviser, state.schedule.round)
    }
    :start(plan) => state.schedule.start(plan, state.roster, online, state.requests)
    :end_round(round) => state.schedule.end_round(round, state.roster, online, state.requests)
    :run_matching => {
      _ = state.schedule.finished_series()  // Any refusal has to come before the rankings are read.
      state.rankings.run_matching(edit state.roster, roles)
      state.schedule.follow_matching(state.roster, online, state.requests)
    }
    :release(student) => state.roster.release(student else fail Refusal.not_matched, roles)
  }
}
