// What the scenes in this folder share. A scene runs the real main on a simulated network, disk and
// clock, and each of its connections has a name, which is usually its person's.
import tasks
import server/scenarios {
  Checkpoint, checkpoint, close, kill, power_loss, send_sigterm, start, wait, write_bytes,
  write_file,
}
import ../main

// ## The cast

pub const everyone: [Str; 7] = ["ada", "bob", "cy", "hopper", "knuth", "liskov", "chair"]

pub const people_file = """
  ada 1 token-of-the-person-ada
  bob 1 token-of-the-person-bob
  cy 1 token-of-the-person-cy
  hopper 2 token-of-the-person-hopper
  knuth 2 token-of-the-person-knuth
  liskov 2 token-of-the-person-liskov
  chair 3 token-of-the-person-chair
  """

pub fn everyone_but(names: [Str]) -> List<Str> { everyone.filter(name => not names.has(name)) }

pub fn people_without(names: [Str]) -> Text {
  people_file.lines().filter(line => not names.has(line.cut(' ').0)).join("\n")
}

// ## Starting and stopping

const flags: [Str; 6] = ["--listen", "127.0.0.1:8090", "--people", "people", "--data", "data"]

// The relay is started on this file, which it may refuse. The scenario gets the moment before that.
pub fn with_people(file: [u8], scenario: fn(Checkpoint)) {
  scenarios.run(main.main, autostart: false, settings: flags, files: [("people", file)], () => {
    since = checkpoint()
    start([])
    scenario(since)
  })
}

// The relay starts on new data, and the whole cast logs in.
pub fn with_everyone(scenario: fn()) {
  with_people(people_file, _ => {
    log_in_all(everyone)
    scenario()
  })
}

pub type Stop = shutdown | crash | power_cut | already_stopped

// Starts the relay again on the same data and this people file. Just those who return log in.
pub fn restart(stop: Stop, file: Str = people_file, returning: [Str] = everyone) {
  match stop {
    :shutdown => send_sigterm()
    :crash => kill()
    :power_cut => power_loss()
    :already_stopped => {}
  }

  skip_notices()  // `close` only takes a connection that has been used.
  for name in everyone { close(name) }
  write_file("people", file)
  start([])
  log_in_all(returning)
}

// The people file loses these people, and everyone else logs in again.
pub fn carry_on_without(gone: [Str]) {
  restart(:shutdown, people_without(gone), everyone_but(gone))
}

// ## Clients

// Sends a line on the named connection, which stays open, and returns what arrives.
pub fn send(connection: Str, line: Str) -> Text {
  write_bytes(connection, "{line}\n", 10s).bytes().utf8_lossy()
}

pub fn receive(connection: Str) -> Text { write_bytes(connection, "", 100ms).bytes().utf8_lossy() }

pub fn log_in(name: Str) -> Text { send(name, "LOGIN token-of-the-person-{name}") }

pub fn log_in_all(names: [Str]) {
  for name in names { expect log_in(name).starts_with("OK ") }
}

pub fn skip_notices() {
  for name in everyone { _ = receive(name) }
}

pub fn expect_no_notices() {
  for name in everyone { expect receive(name) == "" }
}

pub fn quit(name: Str) {
  expect send(name, "QUIT").ends_with("OK\n")
  close(name)
}

// Ada sends Liskov 50 KB at a time, as fast as she may. Returns how many messages were confirmed.
pub fn talk_at_liskov(bursts: Int) -> Int {
  var confirmed = 0
  for _ in 0..bursts {
    confirmed += send("ada", "SAY liskov {"x".repeat(1000)}\n".repeat(50)).count("OK liskov")
    wait(10s)
  }

  confirmed
}

// Each sends their line at the same moment, in every order that the relay could take them in.
pub fn send_at_once(lines: [(Str, Str)]) -> List<Text> {
  simulate(only: [], () => tasks.map(lines, ((name, line)) => send(name, line)))
}

// A shutdown waits for a line that has begun to arrive. This one ends once the shutdown is under
// way, and has hung up on those in `sent_away`.
pub fn send_during_shutdown(name: Str, line: Str, sent_away: [Str] = []) -> Text {
  _ = write_bytes(name, line, 10ms)
  (_, reply) = tasks.all(
    () => send_sigterm(),
    () => {
      wait(100ms)
      for other in sent_away { expect send(other, "MET").contains("* BYE") }
      send(name, "")
    },
  )

  reply
}

// ## What people are told

pub const ranking_notice =
  "* RANKING MET lists whom you've met, and RANK takes their names, best first\n"

pub const unmatched_notice = "* UNMATCHED you have no match so far\n"

pub const chairs_ranking_notice =
  "* RANKING WHO shows whose ranking is due, and MATCH runs the matching\n"

// The saved matches, such as "ada adviser=liskov", and nothing else that WHO shows.
pub fn saved_matches() -> Text {
  lines = send("chair", "WHO").lines().filter(line => line.contains("adviser="))
  lines
    .map(line => "{line.words().list()[1]} {line.words().list().last() else ""}")
    .sorted()
    .join(", ")
}

// The adviser whom each of these students is with now, or "-" for one who has no interview.
pub fn partners(students: [Str]) -> Text {
  students
    .map(name => {
      _ = receive(name)
      notice = send(name, "STATUS").cut_text("* INTERVIEW ").1 else return "-"
      "{notice.words().list()[2].trim_suffix(":")}"
    })
    .join(" ")
}

// A test that takes its commands from HELP tries new ones too.
pub fn verbs_in(help: Str) -> List<Text> {
  help.lines().filter_map(item => "{(try item.strip_prefix("- ")).cut(' ').0}")
}

// All that these people are sent, as they try each verb with each of the arguments.
pub fn try_each(names: [Str], verbs: [Text], arguments: [Str]) -> Text {
  var seen = ""
  for verb in verbs {
    for name in names {
      seen.add(send(name, arguments.map(it => "{verb} {it}").join("\n")))
      wait(1s)  // so that nobody is refused for going too fast
    }
  }

  seen
}

// ## Stages of a year

pub fn join_with_logic(names: [Str]) {
  for name in names { expect send(name, "JOIN logic").ends_with("OK\n") }
}

// The three students join, and so do knuth and liskov.
pub fn gather() {
  for (name, topic) in [
    ("ada", "types"),
    ("bob", "algorithms"),
    ("cy", "types"),
    ("knuth", "algorithms"),
    ("liskov", "types"),
  ] {
    expect send(name, "JOIN {topic}") == "OK\n"
  }
}

// Afterward, ada is with liskov, bob is with knuth, and cy is sitting out.
pub fn begin_first_round() {
  gather()
  _ = send("chair", "START 3 10")
  skip_notices()
}

// Afterward, every student has met both advisers.
pub fn finish_interviews() {
  begin_first_round()
  for round in 1..=3 { expect send("chair", "END {round}").starts_with("OK\n") }
  skip_notices()
}

// Afterward, ada and bob fill Knuth's two places, cy has Liskov's one, and the rounds are over.
pub fn match_everyone() {
  finish_interviews()
  _ = send("knuth", "PLACES 2\nRANK ada bob cy")
  _ = send("liskov", "RANK cy ada bob")
  for name in ["ada", "bob", "cy"] { _ = send(name, "RANK liskov knuth") }
  expect send("chair", "MATCH").contains("* TOTALS matched=3 ")
}
