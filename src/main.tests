// These tests run the real main on a simulated network, disk and clock.
import server/scenarios { checkpoint, close, send_sigterm, set_disk_fault, write_bytes }

with scenarios

const flags: [Str; 6] = ["--listen", "127.0.0.1:8090", "--people", "people", "--data", "data"]

const people_file = """
  ada 1 token-of-the-person-ada
  bob 1 token-of-the-person-bob
  cy 1 token-of-the-person-cy
  knuth 2 token-of-the-person-knuth
  liskov 2 token-of-the-person-liskov
  chair 3 token-of-the-person-chair
  """

fn with_server(scenario: fn()) {
  scenarios.run(main, settings: flags, files: [("people", people_file)], scenario)
}

// Sends a line on the named connection, which stays open, and returns what arrives.
fn send(connection: Str, line: Str) -> Text {
  write_bytes(connection, "{line}\n", 10s).bytes().utf8_lossy()
}

fn receive(connection: Str) -> Text { write_bytes(connection, "", 100ms).bytes().utf8_lossy() }

fn log_in(name: Str) -> Text { send(name, "LOGIN token-of-the-person-{name}") }

test "students and advisers log in and join, but the chair can't join" {
  with_server(() => {
    expect log_in("ada") == "OK ada student\n"
    expect log_in("knuth") == "OK knuth adviser\n"
    expect log_in("chair") == "OK chair chair\n"
    for name in ["ada", "knuth"] { expect send(name, "JOIN algorithms") == "OK\n" }
    expect send("chair", "JOIN budgets").starts_with("ERR role:")
  })
}

test "a stranger gets one line, and the ones after it aren't run" {
  (line, reason) = each(("LOGIN guess", "token"), ("JOIN algorithms", "login"))
  with_server(() => {
    reply = write_bytes("stranger", "{line}\nLOGIN token-of-the-person-ada\n", 1s)
    expect reply.bytes().starts_with("ERR {reason}:") and not reply.bytes().contains("OK")
    expect reply.is_closed()
  })
}

test "a bad name or role in the people file stops the relay" {
  file = each("Ada 1 {"a".repeat(16)}\n", "ada 4 {"a".repeat(16)}\n")
  scenarios.run(main, autostart: false, settings: flags, files: [("people", file)], () => {
    since = checkpoint()
    scenarios.start([])
    expect since.exit_codes() == [2]
  })
}

test "a write that can't be saved says so" {
  with_server(() => {
    _ = log_in("ada")
    set_disk_fault(:full)
    expect send("ada", "JOIN logic") == "ERR down: that wasn't saved\n"
    set_disk_fault(:ok)
    expect send("ada", "JOIN logic") == "OK\n"
  })
}

test "a shutdown doesn't wait for an idle client" {
  with_server(() => {
    _ = log_in("ada")
    since = checkpoint()
    send_sigterm()
    expect since.exit_codes() == [0]
    expect checkpoint().at - since.at < 1000
  })
}

test "only the chair sees who has joined, and who is here" {
  with_server(() => {
    for name in ["ada", "bob", "cy", "knuth", "chair"] { _ = log_in(name) }
    expect send("knuth", "PLACES 2").starts_with("ERR not_joined:")
    for name in ["ada", "bob", "cy", "knuth"] { _ = send(name, "JOIN Logic, algorithms") }
    expect send("knuth", "PLACES 2") == "OK\n"
    expect send("ada", "PLACES 2").starts_with("ERR role:")
    expect send("knuth", "WHO").starts_with("ERR role:")
    close("bob")
    expect send("cy", "QUIT") == "OK\n"

    expect send("chair", "WHO") == """
      - knuth adviser here places=2: logic, algorithms
      - ada student here: logic, algorithms
      - bob student away: logic, algorithms
      - cy student away: logic, algorithms
      OK

      """
  })
}

test "a second login takes over from the first" {
  with_server(() => {
    for name in ["ada", "chair"] { _ = log_in(name) }
    expect send("laptop", "LOGIN token-of-the-person-ada").starts_with("OK ada student\n")
    expect receive("ada") == "* BYE you logged in somewhere else\n"
    expect send("laptop", "JOIN logic").starts_with("OK\n")
    expect send("chair", "WHO").starts_with("- ada student here")
  })
}
