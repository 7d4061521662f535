// Short ways for tests to write people and their lists.
import ./people { Interests, Name, Role, Topic }
import ./roster { Roster }

pub fn name_of(text: Str) -> Name { Name.of(text) else panic("not a name") }

pub fn names(text: Str) -> List<Name> { text.words().list().map(name_of) }

// Each person is a name and then their topics, as in "ada logic music".
pub fn roster_of(students: [Str], advisers: [Str]) -> Roster {
  var roster = Roster()
  for person in students { add_person(edit roster, person, :student) }
  for person in advisers { add_person(edit roster, person, :adviser) }
  roster
}

fn add_person(edit roster: Roster, person: Str, role: Role) {
  (name, rest) = person.cut(' ')
  topics = (rest else "anything").words().list().map(word => Topic.of(word) else panic("no topic"))
  roster.join(name_of(name), role, Interests.of(topics) else panic("too many topics"))
}
