// Proves that nobody's ranking or requests show in what anyone else is told. Nothing calls this
// code.
//
// **Private rankings.** Take two years that differ only in other people's rankings. They look alike
// to me at the start, every command keeps them alike unless a matching comes out differently, and
// while they're alike I'm told the same in both. The claims are about every Query and Command, so
// they cover new ones. main.stet keeps the rankings and the requests from all other code.
import ./commands
import ./directory { Caller }
import ./matching { Match }
import ./people { Name, Role }
import ./protocol { Command, Query }
import ./refusal { Refusal }
import ./rooms
import ./state { State }
import ./views

spec fn differ_only_in_others_rankings(a: State, b: State, viewer: Name) -> Bool {
  identical(a, State { ..b, rankings: a.rankings }) and a.rankings.looks_like(b.rankings, viewer)
}

// ## Replies and notices

pub proof fn notices_hide_rankings(
  a: State,
  b: State,
  viewer: Caller,
  time_left: Duration,
  roles: Map<Name, Role>,
) {
  require differ_only_in_others_rankings(a, b, viewer.name)
  claim views.outcome_notice(a.public(), viewer, roles)
    == views.outcome_notice(b.public(), viewer, roles)
  claim views.stage_notice(a.public(), viewer, time_left)
    == views.stage_notice(b.public(), viewer, time_left)
}

pub proof fn replies_hide_rankings(
  a: State,
  b: State,
  viewer: Caller,
  query: Query,
  online: Set<Name>,
  roles: Map<Name, Role>,
) {
  require differ_only_in_others_rankings(a, b, viewer.name)
  claim views.answer(a, viewer, query, online, roles)
    == views.answer(b, viewer, query, online, roles)
}

fn hearers(state: State, speaker: Name, room: rooms.Room) -> (List<Name>, Refusal?) {
  (rooms.audience(state.public(), speaker, room) catch refusal { return ([], refusal) }, none)
}

pub proof fn rooms_hide_rankings(
  a: State,
  b: State,
  viewer: Name,
  speaker: Name,
  room: rooms.Room,
) {
  require differ_only_in_others_rankings(a, b, viewer)
  claim hearers(a, speaker, room) == hearers(b, speaker, room)
}

// ## Commands
// A claim can't make a call that edits its argument. So each proof about commands is an ordinary
// function, which runs one in both years, and whose claims compare them afterward.

fn refusal_of(
  edit state: State,
  sender: Caller,
  command: Command,
  online: Set<Name>,
  roles: Map<Name, Role>,
) -> Refusal? {
  commands.run(edit state, sender, command, online, roles) catch refusal { return refusal }
  none
}

spec fn has_same_pairs(ours: [Match], theirs: [Match]) -> Bool {
  ours.all(pair => theirs.has(pair)) and theirs.all(pair => ours.has(pair))
}

// Whoever sends a command, it gets the same answer in both years and leaves them alike. For MATCH,
// that's as long as it pairs the same people. Returns whether the answers were the same.
pub fn commands_hide_rankings(
  edit a: State,
  edit b: State,
  viewer: Name,
  sender: Caller,
  command: Command,
  online: Set<Name>,
  roles: Map<Name, Role>,
) -> Bool fails nothing {
  spec were_alike = differ_only_in_others_rankings(old a, old b, viewer)
    and (command is not :run_matching
      or has_same_pairs(
        (old a).rankings.new_matches(old a.roster, roles),
        (old b).rankings.new_matches(old b.roster, roles),
      ))
  claim if were_alike { result and differ_only_in_others_rankings(a, b, viewer) }

  if command is :run_matching {
    ours = a.rankings.new_matches(a.roster, roles)
    theirs = b.rankings.new_matches(b.roster, roles)
    prove if were_alike { ours == theirs } by {
      same_members_sorted(ours, theirs, (x, y) => x.student < y.student)
    }
  }

  first = refusal_of(edit a, sender, command, online, roles)
  second = refusal_of(edit b, sender, command, online, roles)
  prove if were_alike { first == second }
  prove if were_alike { identical(a.schedule, b.schedule) }
  prove if were_alike { identical(a.requests, b.requests) }
  prove if were_alike { a.rankings.looks_like(b.rankings, viewer) }
  first == second
}

// The years also stay alike if someone else has one ranking accepted in the first, and another in
// the second. Returns whether both were accepted.
pub fn sending_hides_ranking(
  edit a: State,
  edit b: State,
  viewer: Name,
  sender: Caller,
  rankings: (List<Name>, List<Name>),
  online: Set<Name>,
  roles: Map<Name, Role>,
) -> Bool fails nothing {
  spec were_alike = differ_only_in_others_rankings(old a, old b, viewer)
  claim if were_alike and result and sender.name != viewer {
    differ_only_in_others_rankings(a, b, viewer)
  }

  first = refusal_of(edit a, sender, :rank(rankings.0), online, roles)
  second = refusal_of(edit b, sender, :rank(rankings.1), online, roles)
  first is none and second is none
}

// ## Requests
// **Private requests.** The argument is the same, for as long as the two years have the same
// interviews. An ASK that's sent in just one of them leaves them alike too, by the claims on
// `commands.run`.

spec fn differ_only_in_requests(a: State, b: State) -> Bool {
  identical(a, State { ..b, requests: a.requests })
}

// Everyone but the advisers has an interview in just the same rounds of both years.
spec fn gives_same_turns(a: State, b: State) -> Bool {
  every name: Name {
    every round: Int {
      a.roster.advisers.has(name)
        or a.schedule.has_interview(name, round) == b.schedule.has_interview(name, round)
    }
  }
}

pub proof fn views_hide_requests(
  a: State,
  b: State,
  viewer: Caller,
  query: Query,
  online: Set<Name>,
  roles: Map<Name, Role>,
) {
  require differ_only_in_requests(a, b), a.requests.is_same_for(b.requests, viewer.name)
  claim views.answer(a, viewer, query, online, roles)
    == views.answer(b, viewer, query, online, roles)

  // The notices and the rooms are given nothing else.
  claim identical(a.public(), b.public())
}

// Whoever sends a command, it gets the same answer in both years, leaves the same matches and
// rankings, and gives the same students an interview. If those are with the same advisers, the
// years are still alike. Returns whether the answers were the same.
pub fn commands_hide_requests(
  edit a: State,
  edit b: State,
  viewer: Name,
  sender: Caller,
  command: Command,
  online: Set<Name>,
  roles: Map<Name, Role>,
) -> Bool fails nothing {
  spec were_alike = differ_only_in_requests(old a, old b)
  claim if were_alike { result }
  claim if were_alike {
    identical(a.roster, b.roster) and identical(a.rankings, b.rankings)
  }

  claim if were_alike and (old a).requests.is_same_for(old b.requests, viewer) {
    a.requests.is_same_for(b.requests, viewer)
  }

  claim if were_alike { a.schedule.differs_only_in_partners(b.schedule) }

  // **Requests cost nobody a turn.**
  claim if were_alike { gives_same_turns(a, b) }

  first = refusal_of(edit a, sender, command, online, roles)
  second = refusal_of(edit b, sender, command, online, roles)
  prove if were_alike { first == second }
  prove if were_alike { identical(a.roster, b.roster) }

  // Only three commands plan a round. The search is far shorter if it takes them one at a time.
  prove if were_alike and command is not :start(_) | :end_round(_) | :run_matching {
    identical(a.schedule, b.schedule)
  }

  prove if were_alike and command is :start(_) { gives_same_turns(a, b) }
  prove if were_alike and command is :end_round(_) { gives_same_turns(a, b) }
  prove if were_alike and command is :run_matching { gives_same_turns(a, b) }
  first == second
}
