// What people are shown of the saved state.
import unicode
import ./cutoffs { Cutoff }
import ./directory { Caller }
import ./people { Name, Role }
import ./protocol { Query }
import ./refusal { Refusal }
import ./requests { Request }
import ./roster { Roster }
import ./schedule { Schedule }
import ./state { Public, State }

// The notices that say where one person stands.
pub fn status(state: Public, caller: Caller, roles: Map<Name, Role>, time_left: Duration) -> Text {
  outcome_notice(state, caller, roles) + stage_notice(state, caller, time_left)
}

// The notice that says how the matchings so far have turned out for a person.
pub fn outcome_notice(state: Public, caller: Caller, roles: Map<Name, Role>) -> Text {
  if state.schedule.matchings == 0 { return "" }
  if caller.role is :chair { return totals_notice(state.roster, roles) }
  if state.roster.role_of(caller.name) is none { return "" }

  adviser = state.roster.placements.get(caller.name)?.adviser else caller.name
  students = state.roster.students_of(adviser)
  if students.is_empty() { return "* UNMATCHED you have no match so far\n" }
  "* MATCHED #{adviser}: {students.join(" ")}\n"
}

fn totals_notice(roster: Roster, roles: Map<Name, Role>) -> Text {
  matched = roster.placements.size()
  looking = roles.keys().filter(name => roster.has_person(name, roles) and roster.is_looking(name))
  unmatched = looking.count(name => roster.students.has(name))
  free_places = looking.sum(name => roster.free_places(name))
  "* TOTALS matched={matched} unmatched={unmatched} free_places={free_places}\n"
}

// The notice that says what a person can do now. `time_left` is for the round, if one is on.
pub fn stage_notice(state: Public, caller: Caller, time_left: Duration) -> Text {
  // Whoever is given an interview hears of every stage from then until the next matching.
  claim every other: Name {
    if state.schedule.has_met_since_matching(caller.name, other) { result.size > 0 }
  }

  if caller.role is not :chair and state.roster.role_of(caller.name) is none {
    next = if caller.role is :student { ", then see ADVISERS and ASK to meet some" } else { "" }
    return "* WELCOME JOIN with your research interests{next}, or ask for HELP\n"
  }

  is_done = caller.role is not :chair
    and not state.roster.is_looking(caller.name)
    and not state.schedule.has_interview_since_matching(caller.name)
  if is_done and state.schedule.matchings > 0 { return "" }

  match state.schedule.phase {
    :not_started => "* WAITING the interviews haven't started\n"
    :ranking(_) if caller.role is :chair =>
      "* RANKING WHO shows whose ranking is due, and MATCH runs the matching\n"
    :ranking(_) => "* RANKING MET lists whom you've met, and RANK takes their names, best first\n"
    :interviewing(..) => {
      round = "{state.schedule.round} {time_left.ms().ceil_div(1000)}s"
      other = state.schedule.partner(caller.name) else return "* ROUND {round}\n"
      "* INTERVIEW {round} {other}: {topics(state, other)}\n"
    }
  }
}

// The whole reply to a query.
pub fn answer(
  state: State,
  caller: Caller,
  query: Query,
  online: Set<Name>,
  roles: Map<Name, Role>,
) -> Text {
  match query {
    :advisers(search) => advisers(state.public(), caller, search, online, roles)
    :met => met(state.public(), caller)
    :own_ranking => own_ranking(state, caller)
    :own_requests => own_requests(state, caller, roles)
    :who => who(state, online, roles)
    :help => listing(protocol.help(caller.role))
  }
}

fn advisers(
  state: Public,
  caller: Caller,
  search: Str,
  online: Set<Name>,
  roles: Map<Name, Role>,
) -> Text {
  has_joined = state.roster.role_of(caller.name) is not none
  own_topics = if has_joined { Set.of(state.roster.interests(caller.name)) } else { Set() }
  known = state.schedule.met(caller.name)

  // Lower case isn't enough for part of a word, since a sigma has another form at the end of one.
  wanted = unicode.fold_simple(search)
  var scored = List<(Int, Name, Text)>()
  for (name, adviser) in state.roster.advisers.all().to_list() {
    if not state.roster.has_adviser(name, roles) { continue }
    if not adviser.interests.any(topic => unicode.fold_simple(topic).contains(wanted)) { continue }
    presence = if online.has(name) { "here" } else { "away" }
    mark = if known.has(name) { " met" } else { "" }
    line = "{name} {presence} free={state.roster.free_places(name)}{mark}: {topics(state, name)}"
    scored.push((-adviser.interests.count(topic => own_topics.has(topic)), name, line))
  }

  listing(scored.sorted().map(((_, _, line)) => line))
}

fn met(state: Public, caller: Caller) -> Text {
  listing(state.schedule.met(caller.name).keys().map(name => "{name}: {topics(state, name)}"))
}

fn own_ranking(state: State, caller: Caller) -> Text {
  listing(state.rankings.own_ranking(caller).map(name => "{name}"))
}

fn own_requests(state: State, caller: Caller, roles: Map<Name, Role>) -> Text {
  if not state.roster.students.has(caller.name) { return Refusal.not_joined.line() }
  list = state.requests.list_of(caller.name, state.schedule)
  listing(list.map(request => "{request.adviser} {request_state(request, state.roster, roles)}"))
}

fn request_state(request: Request, roster: Roster, roles: Map<Name, Role>) -> Text {
  if request.is_done { return "done" }
  if not roster.has_adviser(request.adviser, roles) { return "left" }
  if roster.free_places(request.adviser) == 0 { "full" } else { "waiting" }
}

// The chair's list of all who have joined.
fn who(state: State, online: Set<Name>, roles: Map<Name, Role>) -> Text {
  names = state.roster.advisers.all().keys() + state.roster.students.all().keys()
  joined = names.map(name => (name, state.rankings.cutoff_of(name)))
  roll(state.roster, state.schedule, online, roles, joined)
}

// This isn't given the rankings, so all that it can show of them is each one's cutoff.
fn roll(
  roster: Roster,
  schedule: Schedule,
  online: Set<Name>,
  roles: Map<Name, Role>,
  joined: [(Name, Cutoff?)],
) -> Text {
  var lines = List<Text>()
  for (name, cutoff) in joined {
    has_left = not roster.has_person(name, roles)
    presence = if has_left { "left" } else if online.has(name) { "here" } else { "away" }
    is_due = not has_left and roster.is_looking(name) and not is_up_to_date(schedule, name, cutoff)
    ranking = if is_due { " ranking=due" } else { "" }
    summary = "{presence} interviews={schedule.interview_count(name)}{ranking}"
    if roster.advisers.get(name) is some(adviser) {
      free = if has_left { 0 } else { roster.free_places(name) }
      lines.push("{name} adviser {summary} places={adviser.places} free={free}")
    } else {
      placed = roster.placements.get(name).map(it => " adviser={it.adviser}") else ""
      lines.push("{name} student {summary}{placed}")
    }
  }

  listing(lines)
}

// Whether this person has sent a ranking, even an empty one, since their latest interview began.
fn is_up_to_date(schedule: Schedule, name: Name, cutoff: Cutoff?) -> Bool {
  latest = schedule.latest_round_of(name) else return true
  cutoff is some(it) and not cutoffs.was_sent_before(it, latest)
}

fn topics(state: Public, name: Name) -> Text { state.roster.interests(name).join(", ") }

fn listing(lines: [Text]) -> Text { lines.map(line => "- {line}\n").join("") + "OK\n" }
