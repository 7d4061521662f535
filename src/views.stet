// What people are shown of the saved state.
import ./directory { Caller }
import ./people { Name }
import ./state { State }

// The notice that says what a person can do now. `time_left` is for the round, if one is on.
pub fn stage_notice(state: State, caller: Caller, time_left: Duration) -> Text {
  if caller.role is not :chair and state.roster.role_of(caller.name) is none {
    return "* WELCOME JOIN with your research interests\n"
  }

  match state.schedule.phase {
    :not_started => "* WAITING the interviews haven't started\n"
    :ranking(_) => "* RANKING the rounds are over, and it's time to rank\n"
    :interviewing(..) => {
      round = "{state.schedule.round} {time_left.ms().ceil_div(1000)}s"
      partner = state.schedule.partner(caller.name) else return "* ROUND {round}\n"
      "* INTERVIEW {round} {partner}: {state.roster.interests(partner).join(", ")}\n"
    }
  }
}

// The chair's list of all who have joined.
pub fn who(state: State, online: Set<Name>) -> Text {
  var lines = List<Text>()
  for (name, adviser) in state.roster.advisers.all().to_list() {
    lines.push(
      "{name} adviser {presence(online, name)} places={adviser.places}: {adviser.interests.join(", ")}"
    )
  }

  for (name, student) in state.roster.students.all().to_list() {
    lines.push("{name} student {presence(online, name)}: {student.interests.join(", ")}")
  }

  listing(lines)
}

fn presence(online: Set<Name>, name: Name) -> Str {
  if online.has(name) { "here" } else { "away" }
}

fn listing(lines: [Text]) -> Text { lines.map(line => "- {line}\n").join("") + "OK\n" }
