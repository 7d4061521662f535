// Plays the example in README.md, so that it can't drift from what the relay does.
import server/scenarios
import ./helpers { people_file, receive, send, with_people }

with scenarios

const readme: [u8] = embed "../../README.md"

test "the example in README.md runs as shown" {
  with_people(people_file, _ => {
    var unread = Map<Text, Text>(), commands = 0
    for line in readme.utf8_lossy().lines() {
      (name, rest) = (line.strip_prefix("    ") else continue).cut(' ')
      if name is not "ada" | "knuth" | "chair" { continue }
      shown = (rest else "").trim()
      edit arrived = unread.get_or_insert(name, "")
      if shown.strip_prefix("> ") is some(typed) {
        expect arrived == ""
        arrived = send(name, typed.replace("TOKEN", "token-of-the-person-{name}"))
        commands += 1
      } else {
        arrived.add(receive(name))
        expect arrived.starts_with("{shown}\n")
        arrived = copy arrived.trim_prefix("{shown}\n")
      }
    }

    expect commands > 0
    for name, arrived in unread { expect arrived + receive(name) == "" }
  })
}
