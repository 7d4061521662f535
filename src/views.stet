// What people are shown of the saved state.
import ./people { Name }
import ./state { State }

// The chair's list of all who have joined.
pub fn who(state: State, online: Set<Name>) -> Text {
  var lines = List<Text>()
  for (name, adviser) in state.roster.advisers.all().to_list() {
    lines.push(
      "{name} adviser {presence(online, name)} places={adviser.places}: {adviser.interests.join(", ")}"
    )
  }

  for (name, student) in state.roster.students.all().to_list() {
    lines.push("{name} student {presence(online, name)}: {student.interests.join(", ")}")
  }

  listing(lines)
}

fn presence(online: Set<Name>, name: Name) -> Str {
  if online.has(name) { "here" } else { "away" }
}

fn listing(lines: [Text]) -> Text { lines.map(line => "- {line}\n").join("") + "OK\n" }
