// Proves that nobody's ranking or requests show in what anyone else is told. Nothing calls this
// code.
//
// Take two years that differ only in other people's rankings. They look alike to me at the start,
// every command keeps them alike unless a matching comes out differently, and while they're alike
// I'm told the same in both. The claims are about every Query and Command, so they cover new ones.
// main.stet keeps the rankings and the requests from all other code.
import ./commands
import ./directory { Caller }
import ./people { Name, Role }
import ./protocol { Command, Query }
import ./refusal { Refusal }
import ./rooms
import ./state { State }
import ./views

spec fn differ_only_in_others_rankings(a: State, b: State, viewer: Name) -> Bool {
  identical(a, State { ..b, rankings: a.rankings }) and a.rankings.looks_like(b.rankings, viewer)
}

// ## Replies and notices

pub proof fn notices_hide_rankings(
  a: State,
  b: State,
  viewer: Caller,
  time_left: Duration,
  roles: Map<Name, Role>,
) {
  require differ_only_in_others_rankings(a, b, viewer.name)
  claim views.outcome_notice(a.public(), viewer, roles)
    == views.outcome_notice(b.public(), viewer, roles)
  claim views.stage_notice(a.public(), viewer, time_left)
    == views.stage_notice(b.public(), viewer, time_left)
}

pub proof fn replies_hide_rankings(
  a: State,
  b: State,
  viewer: Caller,
  query: Query,
  online: Set<Name>,
  roles: Map<Name, Role>,
) {
  require differ_only_in_others_rankings(a, b, viewer.name)
  claim views.answer(a, viewer, query, online, roles)
    == views.answer(b, viewer, query, online, roles)
}

fn hearers(state: State, speaker: Name, room: rooms.Room) -> (List<Name>, Refusal?) {
  (rooms.audience(state.public(), speaker, room) catch refusal { return ([], refusal) }, none)
}

pub proof fn rooms_hide_rankings(
  a: State,
  b: State,
  viewer: Name,
  speaker: Name,
  room: rooms.Room,
) {
  require differ_only_in_others_rankings(a, b, viewer)
  claim hearers(a, speaker, room) == hearers(b, speaker, room)
}

// ## Commands

fn refusal_of(
  edit state: State,
  sender: Caller,
  command: Command,
  online: Set<Name>,
  roles: Map<Name, Role>,
) -> Refusal? {
  commands.run(edit state, sender, command, online, roles) catch refusal { return refusal }
  none
}

// Whoever sends a command, it gets the same answer in both years and leaves them alike. For MATCH,
// that's as long as it pairs the same people.
pub fn commands_hide_rankings(
  edit a: State,
  edit b: State,
  viewer: Name,
  sender: Caller,
  command: Command,
  online: Set<Name>,
  roles: Map<Name, Role>,
) -> ProofOnly<Bool> fails nothing {
  claim result

  if command is :run_matching {
    ours = a.rankings.new_matches(a.roster, roles)
    theirs = b.rankings.new_matches(b.roster, roles)
    if not ours.all(pair => theirs.has(pair)) or not theirs.all(pair => ours.has(pair)) {
      return proof_only(true)
    }

    proof same_members_sorted(ours, theirs, (x, y) => x.student < y.student)
  }

  spec were_alike = differ_only_in_others_rankings(a, b, viewer)
  first = refusal_of(edit a, sender, command, online, roles)
  second = refusal_of(edit b, sender, command, online, roles)
  prove if were_alike { first == second }
  prove if were_alike { identical(a.schedule, b.schedule) }
  prove if were_alike { identical(a.requests, b.requests) }
  prove if were_alike { a.rankings.looks_like(b.rankings, viewer) }
  proof_only(not were_alike or (first == second and differ_only_in_others_rankings(a, b, viewer)))
}

// The years also stay alike if someone else has one ranking accepted in the first, and another in
// the second.
pub fn sending_hides_ranking(
  edit a: State,
  edit b: State,
  viewer: Name,
  sender: Caller,
  lists: (List<Name>, List<Name>),
  online: Set<Name>,
  roles: Map<Name, Role>,
) -> ProofOnly<Bool> fails nothing {
  claim result

  spec were_alike = differ_only_in_others_rankings(a, b, viewer)
  first = refusal_of(edit a, sender, :rank(lists.0), online, roles)
  second = refusal_of(edit b, sender, :rank(lists.1), online, roles)
  if sender.name == viewer or first is not none or second is not none { return proof_only(true) }
  proof_only(not were_alike or differ_only_in_others_rankings(a, b, viewer))
}

// ## Requests
// The argument is the same, for as long as the two years have the same interviews. An ASK that's
// sent in just one of them leaves them alike too, by the claims on `commands.run`.

spec fn differ_only_in_requests(a: State, b: State) -> Bool {
  identical(a, State { ..b, requests: a.requests })
}

pub proof fn views_hide_requests(
  a: State,
  b: State,
  viewer: Caller,
  query: Query,
  online: Set<Name>,
  roles: Map<Name, Role>,
) {
  require differ_only_in_requests(a, b), a.requests.is_same_for(b.requests, viewer.name)
  claim views.answer(a, viewer, query, online, roles)
    == views.answer(b, viewer, query, online, roles)

  // The notices and the rooms are given nothing else.
  claim identical(a.public(), b.public())
}

// Whoever sends a command, it gets the same answer in both years, leaves the same matches and
// rankings, and gives the same students an interview. If those are with the same advisers, the
// years are still alike.
pub fn commands_hide_requests(
  edit a: State,
  edit b: State,
  viewer: Name,
  sender: Caller,
  command: Command,
  online: Set<Name>,
  roles: Map<Name, Role>,
) -> Bool fails nothing {
  spec were_alike = differ_only_in_requests(old a, old b)
  claim if were_alike { result }
  claim if were_alike {
    identical(a.roster, b.roster) and identical(a.rankings, b.rankings)
  }

  claim if were_alike and (old a).requests.is_same_for(old b.requests, viewer) {
    a.requests.is_same_for(b.requests, viewer)
  }

  claim if were_alike { a.schedule.differs_only_in_partners(b.schedule) }

  // **Requests cost nobody a turn.**
  claim if were_alike {
    every name: Name {
      every round: Int {
        a.roster.advisers.has(name)
          or a.schedule.has_interview(name, round) == b.schedule.has_interview(name, round)
      }
    }
  }

  first = refusal_of(edit a, sender, command, online, roles)
  second = refusal_of(edit b, sender, command, online, roles)
  first == second
}
