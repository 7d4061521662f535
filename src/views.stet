// What people are shown of the saved state.
import ./directory { Caller }
import ./people { Name }
import ./state { State }

// The notice that says what a person can do now. `time_left` is for the round, if one is on.
pub fn stage_notice(state: State, caller: Caller, time_left: Duration) -> Text {
  if caller.role is not :chair and state.roster.role_of(caller.name) is none {
    return "* WELCOME JOIN with your research interests\n"
  }

  match state.schedule.phase {
    :not_started => "* WAITING the interviews haven't started\n"
    :ranking(_) if caller.role is :chair => "* RANKING WHO shows whose ranking is due\n"
    :ranking(_) => "* RANKING MET lists whom you've met, and RANK takes their names, best first\n"
    :interviewing(..) => {
      round = "{state.schedule.round} {time_left.ms().ceil_div(1000)}s"
      partner = state.schedule.partner(caller.name) else return "* ROUND {round}\n"
      "* INTERVIEW {round} {partner}: {topics(state, partner)}\n"
    }
  }
}

pub fn met(state: State, caller: Caller) -> Text {
  listing(state.schedule.met(caller.name).keys().map(name => "{name}: {topics(state, name)}"))
}

pub fn own_list(state: State, caller: Caller) -> Text {
  listing(state.rankings.own_list(caller).map(name => "{name}"))
}

// The chair's list of all who have joined.
pub fn who(state: State, online: Set<Name>) -> Text {
  var lines = List<Text>()
  for (name, adviser) in state.roster.advisers.all().to_list() {
    lines.push("{name} adviser {progress(state, online, name)} places={adviser.places}")
  }

  for name in state.roster.students.all().keys() {
    lines.push("{name} student {progress(state, online, name)}")
  }

  listing(lines)
}

fn progress(state: State, online: Set<Name>, name: Name) -> Text {
  presence = if online.has(name) { "here" } else { "away" }
  ranking = if state.rankings.is_up_to_date(name, state.schedule) { "" } else { " ranking=due" }
  "{presence} interviews={state.schedule.interview_count(name)}{ranking}"
}

fn topics(state: State, name: Name) -> Text { state.roster.interests(name).join(", ") }

fn listing(lines: [Text]) -> Text { lines.map(line => "- {line}\n").join("") + "OK\n" }
