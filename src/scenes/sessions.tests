// Logging in, and being connected.
import server/scenarios { checkpoint, close, send_sigterm, set_disk_fault, write_bytes }
import ../refusal { Refusal }
import ./helpers { log_in, people_file, receive, send, with_everyone, with_people }

with scenarios

test "students and advisers log in and join, but the chair can't join" {
  with_people(people_file, _ => {
    expect log_in("ada")
      == "OK ada student\n* WELCOME JOIN with your research interests, then see ADVISERS and ASK to "
        + "meet some, or ask for HELP\n"
    expect log_in("knuth")
      == "OK knuth adviser\n* WELCOME JOIN with your research interests, or ask for HELP\n"
    expect log_in("chair") == "OK chair chair\n* WAITING the interviews haven't started\n"
    for name in ["ada", "knuth"] { expect send(name, "JOIN algorithms") == "OK\n" }
    expect send("chair", "JOIN budgets").starts_with("ERR role:")
  })
}

test "a stranger gets one line, and the ones after it aren't run" {
  (line, reason) = each(("LOGIN guess", "token"), ("JOIN algorithms", "login"))
  with_people(people_file, _ => {
    reply = write_bytes("stranger", "{line}\nLOGIN token-of-the-person-ada\n", 1s)
    expect reply.bytes().starts_with("ERR {reason}:") and not reply.bytes().contains("OK")
    expect reply.is_closed()
  })
}

test "someone who hasn't joined gets each command's own answer, and still hasn't joined" {
  with_everyone(() => {
    for line in ["RANK", "MET", "UNRANK"] { expect send("ada", line) == "OK\n" }
    for (line, refusal) in [
      ("ASK", Refusal.not_joined),
      ("RANK knuth", Refusal.not_met),
      ("SAY knuth hi", Refusal.room),
      ("START", Refusal.plan),
      ("END x", Refusal.round),
      ("END 1", Refusal.role),
      ("RELEASE", Refusal.role),
    ] {
      expect send("ada", line) == refusal.line()
    }

    expect send("chair", "WHO") == "OK\n"
  })
}

test "a write that can't be saved says so" {
  with_everyone(() => {
    set_disk_fault(:full)
    expect send("ada", "JOIN logic") == "ERR down: that wasn't saved\n"
    set_disk_fault(:ok)
    expect send("ada", "JOIN logic") == "OK\n"
  })
}

test "a shutdown doesn't wait for an idle client" {
  with_everyone(() => {
    since = checkpoint()
    send_sigterm()
    expect since.exit_codes() == [0]
    expect checkpoint().at - since.at < 1000
  })
}

test "only the chair sees who has joined, and who is here" {
  with_everyone(() => {
    expect send("knuth", "PLACES 2").starts_with("ERR not_joined:")
    for name in ["ada", "bob", "cy", "knuth"] { _ = send(name, "JOIN Logic, algorithms") }
    expect send("knuth", "PLACES 2") == "OK\n"
    expect send("ada", "PLACES 2").starts_with("ERR role:")
    expect send("knuth", "WHO").starts_with("ERR role:")
    close("bob")
    expect send("cy", "QUIT") == "OK\n"

    expect send("chair", "WHO") == """
      - knuth adviser here interviews=0 places=2 free=2
      - ada student here interviews=0
      - bob student away interviews=0
      - cy student away interviews=0
      OK

      """
  })
}

test "a second login takes over from the first" {
  with_everyone(() => {
    expect send("laptop", "LOGIN token-of-the-person-ada").starts_with("OK ada student\n")
    expect receive("ada") == "* BYE you logged in somewhere else\n"
    expect send("laptop", "JOIN logic").starts_with("OK\n")
    expect send("chair", "WHO").starts_with("- ada student here")
  })
}
