// These tests run the real main on a simulated network, disk and clock.
import codec
import sha256
import tasks
import server/scenarios {
  Checkpoint, checkpoint, close, kill, power_loss, send_sigterm, set_disk_fault, start, wait,
  write_bytes, write_file,
}
import ./refusal { Refusal }

with scenarios

const flags: [Str; 6] = ["--listen", "127.0.0.1:8090", "--people", "people", "--data", "data"]

// ## The cast

const everyone: [Str; 7] = ["ada", "bob", "cy", "hopper", "knuth", "liskov", "chair"]

const people_file = """
  ada 1 token-of-the-person-ada
  bob 1 token-of-the-person-bob
  cy 1 token-of-the-person-cy
  hopper 2 token-of-the-person-hopper
  knuth 2 token-of-the-person-knuth
  liskov 2 token-of-the-person-liskov
  chair 3 token-of-the-person-chair
  """

fn everyone_but(names: [Str]) -> List<Str> { everyone.filter(name => not names.has(name)) }

fn people_without(names: [Str]) -> Text {
  people_file.lines().filter(line => not names.has(line.cut(' ').0)).join("\n")
}

// ## Starting and stopping

// The relay is started on this file, which it may refuse. The scenario gets the moment before that.
fn with_people(file: [u8], scenario: fn(Checkpoint)) {
  scenarios.run(main, autostart: false, settings: flags, files: [("people", file)], () => {
    since = checkpoint()
    start([])
    scenario(since)
  })
}

// The relay starts on new data, and the whole cast logs in.
fn with_everyone(scenario: fn()) {
  with_people(people_file, _ => {
    log_in_all(everyone)
    scenario()
  })
}

type Stop = shutdown | crash | power_cut | already_stopped

// Starts the relay again on the same data and this people file. Just those who return log in.
fn restart(stop: Stop, file: Str = people_file, returning: [Str] = everyone) {
  match stop {
    :shutdown => send_sigterm()
    :crash => kill()
    :power_cut => power_loss()
    :already_stopped => {}
  }

  skip_notices()  // `close` only takes a connection that has been used.
  for name in everyone { close(name) }
  write_file("people", file)
  start([])
  log_in_all(returning)
}

// The people file loses these people, and everyone else logs in again.
fn carry_on_without(gone: [Str]) { restart(:shutdown, people_without(gone), everyone_but(gone)) }

// ## Clients

// Sends a line on the named connection, which stays open, and returns what arrives.
fn send(connection: Str, line: Str) -> Text {
  write_bytes(connection, "{line}\n", 10s).bytes().utf8_lossy()
}

fn receive(connection: Str) -> Text { write_bytes(connection, "", 100ms).bytes().utf8_lossy() }

fn log_in(name: Str) -> Text { send(name, "LOGIN token-of-the-person-{name}") }

fn log_in_all(names: [Str]) {
  for name in names { expect log_in(name).starts_with("OK ") }
}

fn skip_notices() {
  for name in everyone { _ = receive(name) }
}

fn expect_no_notices() {
  for name in everyone { expect receive(name) == "" }
}

fn quit(name: Str) {
  expect send(name, "QUIT").ends_with("OK\n")
  close(name)
}

// Each sends their line at the same moment, in every order that the relay could take them in.
fn send_at_once(lines: [(Str, Str)]) -> List<Text> {
  simulate(only: [], () => tasks.map(lines, ((name, line)) => send(name, line)))
}

// A shutdown waits for a line that has begun to arrive. This one ends once the shutdown is under
// way, and has hung up on those in `sent_away`.
fn send_during_shutdown(name: Str, line: Str, sent_away: [Str] = []) -> Text {
  _ = write_bytes(name, line, 10ms)
  (_, reply) = tasks.all(
    () => send_sigterm(),
    () => {
      wait(100ms)
      for other in sent_away { expect send(other, "MET").contains("* BYE") }
      send(name, "")
    },
  )

  reply
}

// ## What people are told

const ranking_notice =
  "* RANKING MET lists whom you've met, and RANK takes their names, best first\n"

const unmatched_notice = "* UNMATCHED you have no match so far\n"

const chairs_ranking_notice =
  "* RANKING WHO shows whose ranking is due, and MATCH runs the matching\n"

// The saved matches, such as "ada adviser=liskov", and nothing else that WHO shows.
fn saved_matches() -> Text {
  lines = send("chair", "WHO").lines().filter(line => line.contains("adviser="))
  lines
    .map(line => "{line.words().list()[1]} {line.words().list().last() else ""}")
    .sorted()
    .join(", ")
}

// The adviser whom each of these students is with now, or "-" for one who has no interview.
fn partners(students: [Str]) -> Text {
  students
    .map(name => {
      _ = receive(name)
      notice = send(name, "STATUS").cut_text("* INTERVIEW ").1 else return "-"
      "{notice.words().list()[2].trim_suffix(":")}"
    })
    .join(" ")
}

// A test that takes its commands from HELP tries new ones too.
fn verbs_in(help: Str) -> List<Text> {
  help.lines().filter_map(item => "{(try item.strip_prefix("- ")).cut(' ').0}")
}

// All that these people are sent, as they try each verb with each of the arguments.
fn try_each(names: [Str], verbs: [Text], arguments: [Str]) -> Text {
  var seen = ""
  for verb in verbs {
    for name in names {
      seen.add(send(name, arguments.map(it => "{verb} {it}").join("\n")))
      wait(1s)  // so that nobody is refused for going too fast
    }
  }

  seen
}

// ## Stages of a year

fn join_with_logic(names: [Str]) {
  for name in names { expect send(name, "JOIN logic").ends_with("OK\n") }
}

// The three students join, and so do knuth and liskov.
fn gather() {
  for (name, topic) in [
    ("ada", "types"),
    ("bob", "algorithms"),
    ("cy", "types"),
    ("knuth", "algorithms"),
    ("liskov", "types"),
  ] {
    expect send(name, "JOIN {topic}") == "OK\n"
  }
}

// Afterward, ada is with liskov, bob is with knuth, and cy is sitting out.
fn begin_first_round() {
  gather()
  _ = send("chair", "START 3 10")
  skip_notices()
}

// Afterward, every student has met both advisers.
fn finish_interviews() {
  begin_first_round()
  for round in 1..=3 { expect send("chair", "END {round}").starts_with("OK\n") }
  skip_notices()
}

// Afterward, ada and bob fill Knuth's two places, cy has Liskov's one, and the rounds are over.
fn match_everyone() {
  finish_interviews()
  _ = send("knuth", "PLACES 2\nRANK ada bob cy")
  _ = send("liskov", "RANK cy ada bob")
  for name in ["ada", "bob", "cy"] { _ = send(name, "RANK liskov knuth") }
  expect send("chair", "MATCH").contains("* TOTALS matched=3 ")
}

// ## Logging in

test "students and advisers log in and join, but the chair can't join" {
  with_people(people_file, _ => {
    expect log_in("ada")
      == "OK ada student\n* WELCOME JOIN with your research interests, then see ADVISERS and ASK to "
        + "meet some, or ask for HELP\n"
    expect log_in("knuth")
      == "OK knuth adviser\n* WELCOME JOIN with your research interests, or ask for HELP\n"
    expect log_in("chair") == "OK chair chair\n* WAITING the interviews haven't started\n"
    for name in ["ada", "knuth"] { expect send(name, "JOIN algorithms") == "OK\n" }
    expect send("chair", "JOIN budgets").starts_with("ERR role:")
  })
}

test "a stranger gets one line, and the ones after it aren't run" {
  (line, reason) = each(("LOGIN guess", "token"), ("JOIN algorithms", "login"))
  with_people(people_file, _ => {
    reply = write_bytes("stranger", "{line}\nLOGIN token-of-the-person-ada\n", 1s)
    expect reply.bytes().starts_with("ERR {reason}:") and not reply.bytes().contains("OK")
    expect reply.is_closed()
  })
}

// ## The people file

const token_a = "aaaaaaaaaaaaaaaa"
const token_b = "bbbbbbbbbbbbbbbb"
const token_t = "9f86d081884c7d659a2feaa0c55ad015"

fn hex_hash(token: Str) -> Text { codec.hex(sha256.sha256(token)) }

fn hashed(token: Str) -> Text { "sha256:{hex_hash(token)}" }

fn was_refused(since: Checkpoint) -> Bool {
  since.exit_codes() == [2] and not since.output().contains("listening")
}

// The error has to give this line, and none of the file's words that could be a name or a token.
fn expect_refused_at(line_number: Int, file: [u8]) {
  with_people(file, since => {
    expect was_refused(since) and since.was_logged("line {line_number} ")
    for word in file.utf8_lossy().words() {
      if word.size > 2 { expect not since.was_logged(word) }
    }
  })
}

test "a bad name, role or token stops the relay, and so do columns that are out of order" {
  line = each(
    "Ada 1 {token_a}",
    "ada 4 {token_a}",
    "ada 1 7391",
    "ada 1 739173917391739",
    "ada 1 {"t".repeat(507)}",
    "7391739173917391 ada 1",
    "ada 7391739173917391 1",
    "ada 7391",
    "{token_t} 1 ada",
    "{token_t} ada 1",
    "ada {token_t} 1",
    "1 ada {token_t}",
    "1 {token_t} ada",
    "{token_t} 4 ada.lovelace-byron",
    "Zm9vYmFyYmF6cXV4MTIzNA== 1 ada.lovelace-byron",
  )

  expect_refused_at(1, "{line}\n")
}

// What someone might type in a column, and the columns that it's right for.
data Typed { word: Text, fits: List<Int> }

const typed_words: List<Typed> = [
  Typed { word: "zqx", fits: [0] },
  Typed { word: "2", fits: [0, 1] },
  Typed { word: "7391", fits: [0] },
  Typed { word: "7391739173917391", fits: [0, 2] },
  Typed { word: token_t, fits: [0, 2] },
  Typed { word: "Zm9vYmFyYmF6cXV4MTIzNA==", fits: [2] },
  Typed { word: hashed(token_t), fits: [2] },
  Typed { word: "sha256:{token_t}", fits: [] },
  Typed { word: token_a, fits: [0] },  // It's the first line's token.
]

test "whatever is typed in whichever column, no error shows any part of it" {
  columns = [each(typed_words), each(typed_words), each(typed_words)]
  file = "ada 1 {token_a}\n{columns.map(typed => typed.word).join(" ")}\n"
  with_people(file, since => {
    if columns[0].fits.has(0) and columns[1].fits.has(1) and columns[2].fits.has(2) {
      expect since.output().contains("listening")
      return
    }

    log = since.log_lines().join("\n")
    for word in file.replace("sha256:", "").words() {
      for end in 3..=word.size { expect not log.contains(word[end - 3..end]) }
    }

    expect was_refused(since) and log.contains("line 2 ")
  })
}

test "an error says what's wrong with its line" {
  (line, fault) = each(
    ("bob 1", "needs just a name, a role and a token"),
    ("bob 1 {token_b} #new", "needs just a name, a role and a token"),
    ("bob\u{c}1 {token_b}", "needs just a name, a role and a token"),
    ("{"b".repeat(33)} 1 {token_b}", "needs a name of 1 to 32 lower-case letters"),
    ("bob +1 {token_b}", "needs a role of 1, 2 or 3"),
    ("bob student {token_b}", "needs a role of 1, 2 or 3"),
    ("bob 1 7391", "needs a token of 16 to 506 bytes"),
    ("bob 1 #{token_b}", "has a token that begins with #"),
    ("bob 1 {token_b}\u{1b}", "has a token that begins with # or has a control character"),
    ("bob 1 {token_b}\u{7f}", "has a token that begins with # or has a control character"),
    ("bob 1 {hashed(token_b)}00", "needs its hash to be 64 hex digits"),
    ("bob 1 sha256:{"z".repeat(64)}", "needs its hash to be 64 hex digits"),
    ("bob 1 {hashed(token_b).upper_ascii()}", "needs its hash to be 64 hex digits"),
    ("ada 2 {token_b}", "repeats an earlier name"),
    ("bob 1 sha256:{hex_hash(token_a).upper_ascii()}", "repeats an earlier token"),
  )

  with_people("ada 1 {token_a}\n{line}\n", since => {
    expect was_refused(since) and since.was_logged("error: line 2 of the people file {fault}")
  })
}

test "a line that isn't UTF-8 is refused by its number, even if it's a comment" {
  expect_refused_at(2, concat(["ada 1 {token_a}\n", each("#", "bob 1 {token_b}"), [0xe9], "\n"]))
}

test "an error gives the first bad line, counting blank lines and comments" {
  lines = ["# students", "", "ada 1 {token_a}", "bob 1 7391", "wei 1 7392", ""]
  expect_refused_at(4, lines.join(each("\n", "\r\n")))
}

test "a second line with someone's name or token stops the relay, and so does a bad role" {
  file = each(
    "wei 1 token-of-the-first-wei\nwei 1 token-of-the-second-wei\n",
    "ada 1 {token_a}\nada 4 {token_b}\n",
    "grace 3 {token_a}\ngrace 0 {token_b}\n",
    "chair 3 {token_a}\nchair 0 {token_b}\n",
    "ada 1 {token_a}\nada 2 {token_b}\n",
    "ada 1 {token_a}\nada 1 {token_b}\n",
    "ada 1 {token_a}\nbob 4 {token_b}\n",
    "ada 1 {token_a}\nbob 1 {token_a}\n",
    "ada 1 {token_a}\nada 4 {hashed(token_b)}\n",
  )

  expect_refused_at(2, file)
}

test "a line that's commented out lists nobody" {
  with_people("ada 1 {token_a}\n#ada 4 {token_b}\n", _ => {
    expect send("first", "LOGIN {token_a}").starts_with("OK ada student\n")
    expect send("second", "LOGIN {token_b}").starts_with("ERR token:")
  })
}

// A line of a people file, whose role may be mistyped.
data Listed { name: Text, code: Int, token: Text, is_hashed: Bool = false }

fn Listed.line(self) -> Text {
  "{@name} {@code} {if @is_hashed { hashed(@token) } else { @token }}\n"
}

fn Listed.role(self) -> Str? { ["student", "adviser", "chair"].get(@code - 1) }

test "the relay starts just when each line is a different person, and a token gives its own line" {
  var lines: List<Listed> = [
    Listed { name: "ada", code: 1, token: token_a },
    Listed { name: "bob", code: 2, token: token_b, is_hashed: true },
  ]
  added = Listed {
    name: each("ada", "bob", "cy"),
    code: each(-1..=4),
    token: each(token_a, token_b, "c".repeat(16)),
    is_hashed: each(false, true),
  }

  lines.insert(each(0..=2), added)

  first_bad = List.filled_by(lines.size, at => at).first_where(at => {
    lines[at].role() is none
      or lines[..at].any(other => other.name == lines[at].name or other.token == lines[at].token)
  })

  with_people(lines.map(listed => listed.line()).join(""), since => {
    expect was_refused(since) == (first_bad is not none)
    if first_bad is some(at) {
      expect since.was_logged("line {at + 1} ")
      return
    }

    expect since.exit_codes().is_empty()
    for listed in lines {
      role = listed.role() else panic("the file is valid")
      expect send(listed.name, "LOGIN {listed.token}").starts_with("OK {listed.name} {role}\n")
    }
  })
}

test "an odd line that's valid is accepted, and its token logs in" {
  (line, name, token) = each(
    // A token that could be a name fits either column, if the other could be a token.
    ("ada 1 {token_t}", "ada", token_t),
    ("{token_t} 1 ada.lovelace-byron", token_t, "ada.lovelace-byron"),
    // A role may have leading zeros, and a token any printable text.
    ("ada 01 a#{token_a}", "ada", "a#{token_a}"),
    ("ada 01 sha512:{token_a}", "ada", "sha512:{token_a}"),
    ("ada 01 {token_a}\u{a0}\u{fffd}", "ada", "{token_a}\u{a0}\u{fffd}"),
    // A token needs 16 bytes, unless it's given by its hash, which can't be measured.
    ("ada 1 7391739173917391", "ada", "7391739173917391"),
    ("ada 1 {hashed("7391".repeat(8))}", "ada", "7391".repeat(8)),
    ("ada 1 {hashed("7391")}", "ada", "7391"),
  )

  with_people("{line}{each("\n", "")}", _ => {
    expect send("ada", "LOGIN {token}").starts_with("OK {name} student\n")
  })
}

test "whatever its size, a token is either refused at the start or can log in" {
  size = each(1..=600)
  letter = each("t", "é")
  token = letter.repeat(size / letter.size) + "t".repeat(size % letter.size)
  with_people("ada 1 {token}\n", since => {
    if not was_refused(since) {
      for connection, end in ["", "\r"] {
        expect send("{connection}", "LOGIN {token}{end}").starts_with("OK ada student\n")
      }
    }

    expect was_refused(since) == not (16 <= size <= 506)
  })
}

test "the hash of a token that's too long is accepted, since it can't be measured" {
  token = "t".repeat(507)
  with_people("ada 1 {hashed(token)}\n", _ => {
    expect send("ada", "LOGIN {token}") == "* BYE that line is too long\n"
  })
}

// Ways to write a people file. `gap` is between a line's words, and `end` follows each line.
data Layout { top: Text = "", indent: Text = "", gap: Text = " ", end: Text = "\n" }

const layouts: List<Layout> = [
  Layout {},
  Layout { top: "\u{feff}# the department\r\n", end: "\r\n" },
  Layout { top: "\n  #cy 1 gone\n", indent: " \t", gap: "\t  ", end: " \u{c}\n\n" },
]

test "however the file is written, the relay starts just when every token has 16 bytes" {
  layout = each(layouts)
  sizes = [each(1, 15, 16), each(15, 16), each(4, 17)]
  listed = ["ada", "knuth", "chair"]
  tokens = ["Q".repeat(sizes[0]), "é".repeat(7) + "Q".repeat(sizes[1] - 14), "Z".repeat(sizes[2])]
  lines = List.filled_by(3, i => [listed[i], "{i + 1}", tokens[i]].join(layout.gap))
  file = layout.top + layout.indent + lines.join(layout.end + layout.indent) + each(layout.end, "")
  with_people(file, since => {
    first_short = sizes.find_where(size => size < 16)
    expect since.exit_codes() == if first_short is none { [] } else { [2] }
    for i, name in listed {
      line_number = 1 + layout.top.count("\n") + i * layout.end.count("\n")
      expect since.was_logged("line {line_number} ") == (first_short == i)
      expect not since.was_logged(name) and not since.was_logged(tokens[i])
      if first_short is none {
        expect send(name, "LOGIN {tokens[i]}").starts_with("OK {name} ")
      }
    }
  })
}

// ## Sessions

test "a write that can't be saved says so" {
  with_everyone(() => {
    set_disk_fault(:full)
    expect send("ada", "JOIN logic") == "ERR down: that wasn't saved\n"
    set_disk_fault(:ok)
    expect send("ada", "JOIN logic") == "OK\n"
  })
}

test "a shutdown doesn't wait for an idle client" {
  with_everyone(() => {
    since = checkpoint()
    send_sigterm()
    expect since.exit_codes() == [0]
    expect checkpoint().at - since.at < 1000
  })
}

test "only the chair sees who has joined, and who is here" {
  with_everyone(() => {
    expect send("knuth", "PLACES 2").starts_with("ERR not_joined:")
    for name in ["ada", "bob", "cy", "knuth"] { _ = send(name, "JOIN Logic, algorithms") }
    expect send("knuth", "PLACES 2") == "OK\n"
    expect send("ada", "PLACES 2").starts_with("ERR role:")
    expect send("knuth", "WHO").starts_with("ERR role:")
    close("bob")
    expect send("cy", "QUIT") == "OK\n"

    expect send("chair", "WHO") == """
      - knuth adviser here interviews=0 places=2 free=2
      - ada student here interviews=0
      - bob student away interviews=0
      - cy student away interviews=0
      OK

      """
  })
}

test "a second login takes over from the first" {
  with_everyone(() => {
    expect send("laptop", "LOGIN token-of-the-person-ada").starts_with("OK ada student\n")
    expect receive("ada") == "* BYE you logged in somewhere else\n"
    expect send("laptop", "JOIN logic").starts_with("OK\n")
    expect send("chair", "WHO").starts_with("- ada student here")
  })
}

// ## Rounds

test "rounds run by the clock, and whoever sat out goes next" {
  with_everyone(() => {
    gather()
    expect send("ada", "START 2 1").starts_with("ERR role:")
    expect send("chair", "START 2 1") == "OK\n* ROUND 1 60s\n"
    expect receive("ada") == "* INTERVIEW 1 60s liskov: types\n"
    expect receive("knuth") == "* INTERVIEW 1 60s bob: algorithms\n"
    expect receive("cy") == "* ROUND 1 60s\n"

    wait(58s)
    expect send("cy", "STATUS") == "* ROUND 1 2s\nOK\n"
    wait(2s)
    expect receive("cy") == "* INTERVIEW 2 60s liskov: types\n"
    wait(1m)
    expect receive("cy") == ranking_notice
  })
}

test "a student who corrects her topics keeps her turn" {
  with_everyone(() => {
    for (name, topic) in [("ada", "logic"), ("bob", "logic"), ("ada", "sets"), ("knuth", "logic")] {
      expect send(name, "JOIN {topic}") == "OK\n"
    }

    _ = send("chair", "START 1 10")
    expect receive("ada") == "* INTERVIEW 1 600s knuth: logic\n"
    expect receive("bob") == "* ROUND 1 600s\n"
  })
}

test "when the chair and the clock both end a round, the next one isn't skipped" {
  with_everyone(() => {
    gather()
    _ = send("chair", "START 3 1")
    set_disk_fault(:slow(2s))
    wait(each(59s, 61s))
    simulate(only: [], () => {
      _ = send("chair", "END 1")
      wait(10s)
    })

    expect send("chair", "STATUS").contains("* ROUND 2 ")
    expect send("chair", "END 1").starts_with("ERR round:")
    expect send("chair", "END 2") == "OK\n* ROUND 3 60s\n"
  })
}

test "after a restart, the round goes on with the same partners and its full time" {
  with_everyone(() => {
    gather()
    _ = send("chair", "START 1 1")
    wait(50s)
    restart(:power_cut, returning: [])
    expect log_in("ada") == "OK ada student\n* INTERVIEW 1 60s liskov: types\n"
    wait(1m)
    expect receive("ada") == ranking_notice
  })
}

test "a round that can't be ended for a full disk ends once there's room" {
  with_everyone(() => {
    gather()
    _ = send("chair", "START 2 1")
    set_disk_fault(:full)
    wait(90s)
    expect send("chair", "STATUS") == "* ROUND 1 0s\nOK\n"
    set_disk_fault(:ok)
    wait(10s)
    expect receive("chair") == "* ROUND 2 60s\n"
  })
}

// ## Talking

test "what's said in an interview reaches the partner and nobody else" {
  with_everyone(() => {
    begin_first_round()
    expect send("ada", "SAY liskov Do you take thesis students?") == "OK liskov\n"
    expect receive("liskov") == "* FROM ada: Do you take thesis students?\n"
    expect send("liskov", "say Ada I do.") == "OK ada\n"
    expect receive("ada") == "* FROM liskov: I do.\n"

    for (name, room) in [("cy", "liskov"), ("ada", "knuth"), ("ada", "bob"), ("ada", "ada")] {
      expect send(name, "SAY {room} psst").starts_with("ERR room:")
    }

    expect_no_notices()
  })
}

test "a line that's sent as the round ends reaches the old partner in time, or nobody" {
  with_everyone(() => {
    begin_first_round()
    reply = send_at_once([("ada", "SAY liskov secret"), ("chair", "END 1")])[0]

    heard = receive("liskov")
    expect heard.starts_with("* FROM ada: secret\n") == reply.contains("OK liskov")
    expect heard.contains("secret") == reply.contains("OK liskov")
    expect not receive("knuth").contains("secret")
    expect send("ada", "SAY liskov late").contains("ERR room:")
  })
}

test "a speaker is told if their partner is away, and can go on when they're back" {
  with_everyone(() => {
    begin_first_round()
    close("liskov")
    wait(1s)
    expect send("ada", "SAY liskov hello?").starts_with("ERR away:")
    expect not log_in("liskov").contains("hello?")
    expect send("ada", "SAY liskov hello!") == "OK liskov\n"
  })
}

// Ada sends Liskov 50 KB at a time, as fast as she may. Returns how many messages were confirmed.
fn talk_at_liskov(bursts: Int) -> Int {
  var confirmed = 0
  for _ in 0..bursts {
    confirmed += send("ada", "SAY liskov {"x".repeat(1000)}\n".repeat(50)).count("OK liskov")
    wait(10s)
  }

  confirmed
}

test "a flood is slowed, and a partner who never reads is dropped without holding up the speaker" {
  with_everyone(() => {
    begin_first_round()
    flood = "SAY liskov {"x".repeat(1000)}\n".repeat(60)
    replies = send("ada", flood)
    expect replies.count("OK liskov") == 50 and replies.count("ERR busy") == 10

    for _ in 0..6 {
      wait(10s)
      _ = send("ada", flood)
    }

    wait(1s)
    expect send("ada", "SAY liskov hello?").starts_with("ERR away:")
    expect receive("liskov").contains("* FROM ada: x")
  })
}

test "someone who was dropped for falling behind is away, and gets no interview" {
  with_everyone(() => {
    begin_first_round()
    expect talk_at_liskov(4) < 200
    expect send("chair", "WHO").contains("- liskov adviser away ")
    _ = send("chair", "END 1")
    expect receive("cy") == "* INTERVIEW 2 600s knuth: algorithms\n"
  })
}

// ## Ranking

test "people rank only those they've met, and a list that's refused leaves the old one" {
  with_everyone(() => {
    begin_first_round()
    expect send("ada", "MET") == "- liskov: types\nOK\n"
    expect send("ada", "RANK liskov") == "OK\n"
    expect send("ada", "RANK liskov {each("knuth", "bob", "ada", "nobody")}")
      .starts_with("ERR not_met:")
    expect send("ada", "RANK liskov liskov").starts_with("ERR repeated:")
    expect send("ada", "RANK") == "- liskov\nOK\n"
    expect send("ada", "UNRANK") == "OK\n"
    expect send("ada", "RANK") == "OK\n"
  })
}

test "the chair sees whose ranking is due, until it's sent and again after a new interview" {
  with_everyone(() => {
    begin_first_round()
    expect send("chair", "WHO").contains("- ada student here interviews=1 ranking=due\n")
    _ = send("ada", "RANK liskov")
    expect send("chair", "WHO").contains("- ada student here interviews=1\n")
    _ = send("chair", "END 1")
    expect send("chair", "WHO").contains("- ada student here interviews=2 ranking=due\n")
  })
}

// Everything that the others can get the relay to say, once `owner` has sent `line`.
fn seen_by_others(owner: Str, line: Str) -> Text {
  expect send(owner, line) == "OK\n"
  var seen = ""
  for name in everyone_but([owner]) {
    seen.add(send(name, "STATUS\nMET\nWHO\nRANK\nRANK {owner}\nRANK\nUNRANK\nMET {owner}"))
  }

  seen
}

test "whatever my list says, everyone else is told the same" {
  (owner, first, second) = each(("ada", "knuth", "liskov"), ("knuth", "ada", "bob"))
  with_everyone(() => {
    finish_interviews()
    _ = seen_by_others(owner, "UNRANK")  // This leaves the others' lists as each later call will.
    seen = seen_by_others(owner, "RANK {first} {second}")
    for line in ["RANK {second} {first}", "RANK {first}", "UNRANK"] {
      expect seen_by_others(owner, line) == seen
    }
  })
}

// What knuth and the chair are sent once ada has sent `line`, as they try each command but MATCH.
fn seen_by_knuth_and_chair(line: Str) -> Text {
  var seen = ""
  with_everyone(() => {
    for name in ["ada", "knuth"] { _ = send(name, "JOIN logic") }
    _ = send("chair", "START 1 10\nEND 1")
    expect send("ada", line).ends_with("OK\n")

    help = send("knuth", "HELP") + send("chair", "HELP")
    verbs = verbs_in(help).filter(verb => verb is not "MATCH" | "QUIT") + ["QUIT"]
    seen.add(help + try_each(["knuth", "chair"], verbs, ["ada", "ada hi", "1", "1 10", ""]))
  })

  seen
}

test "no command tells an adviser or the chair whether a student listed that adviser" {
  seen = seen_by_knuth_and_chair("RANK knuth")
  expect seen == seen_by_knuth_and_chair("UNRANK")
  expect seen.contains("ERR not_matched:") and not seen.contains("ERR busy:")
}

test "whatever fails, a ranking is the old one or the new one, and a confirmed one is kept" {
  with_everyone(() => {
    finish_interviews()
    _ = send("ada", "RANK knuth")
    reply = simulate(() => send("ada", "RANK liskov knuth"))

    _ = send("laptop", "LOGIN token-of-the-person-ada")
    list = send("laptop", "RANK")
    expect list == "- liskov\n- knuth\nOK\n"
      or (list == "- knuth\nOK\n" and not reply.contains("OK"))
  })
}

test "a line from a connection that's been replaced can't undo what the new one did" {
  with_everyone(() => {
    begin_first_round()
    _ = talk_at_liskov(2)  // Her connection is now stuck partway through sending this.
    _ = send("laptop", "LOGIN token-of-the-person-liskov")
    expect send("laptop", "UNRANK") == "OK\n"

    last_lines = simulate(only: [], () => send("liskov", "RANK ada"))
    expect send("laptop", "RANK") == "OK\n"
    expect last_lines.ends_with("x\n* BYE you logged in somewhere else\n")
  })
}

// ## Matching

// Knuth has two places, and Liskov one. She prefers ada to cy, and Knuth has left cy off his list.
fn send_rankings() {
  for (name, line) in [
    ("knuth", "PLACES 2"),
    ("ada", "RANK liskov knuth"),
    ("bob", "RANK knuth"),
    ("cy", "RANK liskov knuth"),
    ("knuth", "RANK ada bob"),
    ("liskov", "RANK ada cy bob"),
  ] {
    expect send(name, line) == "OK\n"
  }
}

test "everyone hears their outcome, and whoever is unmatched gets more interviews" {
  with_everyone(() => {
    finish_interviews()
    send_rankings()
    expect send("knuth", "MATCH").starts_with("ERR role:")
    expect send("chair", "MATCH")
      == "OK\n* TOTALS matched=2 unmatched=1 free_places=1\n* ROUND 4 600s\n"
    for name in ["ada", "liskov"] { expect receive(name) == "* MATCHED #liskov: ada\n" }
    expect receive("bob") == "* MATCHED #knuth: bob\n"
    expect receive("knuth") == "* MATCHED #knuth: bob\n* INTERVIEW 4 600s cy: types\n"
    expect receive("cy")
      == "* UNMATCHED you have no match so far\n* INTERVIEW 4 600s knuth: algorithms\n"

    // The earlier matches stand, whatever anyone's list says now.
    expect send("knuth", "RANK cy ada") == "OK\n"
    expect send("ada", "RANK knuth") == "OK\n"
    _ = send("chair", "END 4")
    expect send("chair", "MATCH").contains("* TOTALS matched=3 unmatched=0 free_places=0\n")
    expect receive("cy") == "{ranking_notice}* MATCHED #knuth: bob cy\n"
    expect receive("ada") == "* MATCHED #liskov: ada\n"
    expect send("chair", "WHO").contains("- cy student here interviews=3 adviser=knuth\n")
  })
}

test "an adviser who withdraws their last place is still told when their interview ends" {
  with_everyone(() => {
    finish_interviews()
    send_rankings()
    _ = send("chair", "MATCH")
    expect receive("knuth").contains("* INTERVIEW 4 ")
    expect send("knuth", "PLACES 1") == "OK\n"
    _ = send("chair", "END 4")
    expect receive("knuth") == ranking_notice
  })
}

test "there's no matching before the interviews, or during them" {
  with_everyone(() => {
    gather()
    expect send("chair", "MATCH").starts_with("ERR not_started:")
    _ = send("chair", "START 1 10")
    _ = send("ada", "RANK liskov")
    _ = send("liskov", "RANK ada")
    expect send("chair", "MATCH").starts_with("ERR interviewing:")
    expect not send("chair", "WHO").contains("adviser=")
  })
}

test "someone who was away is matched, and gets their interviews when they're back" {
  with_everyone(() => {
    finish_interviews()
    send_rankings()
    for name in ["ada", "cy"] {
      _ = send(name, "QUIT")
      close(name)
    }

    expect send("chair", "MATCH").contains("* RANKING")
    expect log_in("ada") == "OK ada student\n* MATCHED #liskov: ada\n"
    expect log_in("cy").contains("* UNMATCHED")
    expect send("chair", "START 1 5") == "OK\n* ROUND 4 300s\n"
    expect receive("cy") == "* INTERVIEW 4 300s knuth: algorithms\n"
  })
}

test "a change that races with the matching counts in full, or comes too late" {
  with_everyone(() => {
    finish_interviews()
    send_rankings()
    replies = send_at_once([("liskov", "PLACES 0"), ("chair", "MATCH"), ("bob", "UNRANK")])

    adviser = if replies[0].contains("ERR taken:") { "liskov" } else { "knuth" }
    expect send("ada", "STATUS").contains("* MATCHED #{adviser}: ada")
  })
}

test "whatever fails, a matching happens whole or not at all, and one that was announced is kept" {
  with_everyone(() => {
    finish_interviews()
    send_rankings()
    heard = simulate(() => send("chair", "MATCH") + receive("ada"))

    _ = send("laptop", "LOGIN token-of-the-person-chair")
    who = send("laptop", "WHO")
    was_saved = who.count("adviser=liskov") == 1 and who.count("adviser=knuth") == 1
    was_dropped = not who.contains("adviser=")
    expect was_saved or (was_dropped and not heard.contains("OK") and not heard.contains("MATCHED"))
  })
}

test "a shutdown doesn't cost anyone their interviews, whatever the chair sends during it" {
  (command, next_round) = each(("END 1", 2), ("MATCH", 4))
  with_everyone(() => {
    if command == "MATCH" { finish_interviews() } else { begin_first_round() }

    reply = send_during_shutdown("chair", command, sent_away: ["knuth", "liskov"])
    expect reply.starts_with("ERR stopping:")

    restart(:already_stopped)
    expect send("chair", command).ends_with("* ROUND {next_round} 600s\n")
  })
}

// ## People who leave

test "a new token keeps all that its name had, and a new name has nothing" {
  others = people_without(["ada"])
  with_people("ada 1 {token_a}\n{others}", _ => {
    _ = send("ada", "LOGIN {token_a}")
    log_in_all(["knuth", "chair"])
    join_with_logic(["ada", "knuth"])
    for line in ["START 1 10", "END 1"] { expect send("chair", line).starts_with("OK\n") }
    for line in ["RANK knuth", "ASK knuth"] { expect send("ada", line).ends_with("OK\n") }

    is_taken_out_first = each(false, true)
    if is_taken_out_first { restart(:shutdown, others, ["chair"]) }
    restart(:shutdown, "ada 1 {token_t}\nada.b 1 {token_b}\n{others}", ["chair"])
    expect send("lost", "LOGIN {token_a}").starts_with("ERR token:")
    expect send("ada", "LOGIN {token_t}").starts_with("OK ada student\n")
    expect send("ada", "RANK") == "- knuth\nOK\n"
    expect send("ada", "ASK") == "- knuth waiting\nOK\n"

    expect send("ada.b", "LOGIN {token_b}").starts_with("OK ada.b student\n")
    join_with_logic(["ada.b"])
    for line in ["RANK", "ASK"] { expect send("ada.b", line) == "OK\n" }
  })
}

test "a name keeps the role that it joined in, and the refusal says what the chair can do" {
  others = people_without(["knuth"])
  with_people("{others}\nknuth 1 token-of-the-person-knuth\n", _ => {
    log_in_all(["ada", "knuth"])
    join_with_logic(["ada", "knuth"])

    restart(:shutdown, "{others}\nknuth {each(2, 3)} token-of-the-person-knuth\n", ["chair"])
    expect log_in("knuth")
      == "ERR changed_role: you joined in another role, so ask the chair to restore it or list you "
        + "under a new name\n"

    restart(:shutdown, "{others}\nknuth 1 token-of-the-person-knuth\n", ["chair"])
    expect log_in("knuth").starts_with("OK knuth student\n")

    restart(:shutdown, "{others}\nd.knuth 2 token-of-the-person-knuth\n", ["chair"])
    expect log_in("knuth").starts_with("OK d.knuth adviser\n* WELCOME ")
    _ = log_in("ada")
    join_with_logic(["knuth"])
    expect send("chair", "WHO") == """
      - d.knuth adviser here interviews=0 places=1 free=1
      - ada student here interviews=0
      - knuth student left interviews=0
      OK

      """

    _ = send("chair", "START 1 10")
    expect receive("ada") == "* INTERVIEW 1 600s d.knuth: logic\n"
  })
}

test "the chair isn't told to count on people who have left" {
  with_everyone(() => {
    finish_interviews()
    _ = send("liskov", "PLACES 5")
    restart(:shutdown, people_without(["ada", "liskov"]), ["chair"])
    expect send("chair", "MATCH").contains("* TOTALS matched=0 unmatched=2 free_places=1\n")
    expect send("chair", "WHO") == """
      - knuth adviser away interviews=3 ranking=due places=1 free=1
      - liskov adviser left interviews=3 places=5 free=0
      - ada student left interviews=2
      - bob student away interviews=2 ranking=due
      - cy student away interviews=2 ranking=due
      OK

      """
  })
}

test "whoever leaves or changes role, the chair's counts are of those whom a matching takes in" {
  gone = each("ada", "cy", "knuth", "liskov")
  is_student = gone is "ada" | "cy"
  new_line = each("", "\n{gone} {if is_student { 2 } else { 1 }} token-of-the-person-{gone}")
  students = 3 - Int(is_student)
  places = 2 * Int(gone != "knuth") + Int(gone != "liskov")
  with_everyone(() => {
    finish_interviews()
    _ = send("knuth", "PLACES 2")
    for name in ["ada", "bob", "cy", "knuth", "liskov"] {
      list = if name is "knuth" | "liskov" { "ada bob cy" } else { "knuth liskov" }
      if name != gone { expect send(name, "RANK {list}") == "OK\n" }
    }

    restart(:shutdown, people_without([gone]) + new_line, ["chair"])
    expect not send("chair", "WHO").contains("due")

    // Everyone who's left would take anyone, so only one side can have any left over.
    matched = min(students, places)
    totals = "matched={matched} unmatched={students - matched} free_places={places - matched}"
    expect send("chair", "MATCH").contains("* TOTALS {totals}\n")
    expect send("chair", "STATUS").contains("* TOTALS {totals}\n")
  })
}

// ## Releases

test "a student whose adviser has left can be released, and is interviewed again" {
  with_everyone(() => {
    match_everyone()
    restart(:shutdown, people_without(["knuth"]), ["ada", "liskov", "chair"])
    expect send("liskov", "PLACES 2") == "OK\n"
    expect send("chair", "START 1 10").starts_with("ERR nobody:")
    expect send("chair", "RELEASE ada").starts_with("OK\n")
    expect send("chair", "START 1 10").starts_with("OK\n")
    expect receive("ada").ends_with("* INTERVIEW 4 600s liskov: types\n")
  })
}

test "RELEASE is refused for the sender's role, and then for a shutdown, whatever it names" {
  line = each("RELEASE ada", "RELEASE", "RELEASE ada bob", "RELEASE #knuth")
  with_everyone(() => {
    match_everyone()
    carry_on_without(["knuth"])
    for name in ["ada", "liskov"] { expect send(name, line).starts_with("ERR role:") }

    expect send_during_shutdown("chair", line).starts_with("ERR stopping:")
  })
}

test "whoever leaves or changes role, the chair can undo all of their matches and no others" {
  gone = ["ada", "cy", "knuth", "liskov"].filter(_ => each(false, true))
  new_role = each(0, 3)
  new_lines = gone.map(name => "\n{name} {new_role} token-of-the-person-{name}").join("")
  with_everyone(() => {
    match_everyone()
    before = saved_matches()
    restart(:shutdown, people_without(gone) + if new_role == 0 { "" } else { new_lines }, ["chair"])
    expect saved_matches() == before

    var kept = List<Text>(), unmatched = 0, free_places = 0
    for (student, adviser) in [("ada", "knuth"), ("bob", "knuth"), ("cy", "liskov")] {
      reply = send("chair", "RELEASE {student}")
      if gone.has(student) or gone.has(adviser) {
        expect reply.starts_with("OK\n")
        unmatched += Int(not gone.has(student))
        free_places += Int(not gone.has(adviser))
      } else {
        expect reply.starts_with("ERR final:")
        kept.push("{student} adviser={adviser}")
      }
    }

    totals = "matched={kept.size} unmatched={unmatched} free_places={free_places}"
    expect send("chair", "STATUS").contains("* TOTALS {totals}\n")
    restart(:shutdown, people_file, ["chair"])
    expect saved_matches() == kept.join(", ")
  })
}

test "a student leaves and then an adviser, and the one who stayed finds another" {
  with_everyone(() => {
    for name in ["ada", "bob", "knuth"] { _ = send(name, "JOIN logic") }
    _ = send("knuth", "PLACES 2")
    _ = send("chair", "START 2 10\nEND 1\nEND 2")
    for name in ["ada", "bob"] { _ = send(name, "RANK knuth") }
    _ = send("knuth", "RANK ada bob")
    _ = send("chair", "MATCH")
    expect receive("ada") == "* MATCHED #knuth: ada bob\n"
    skip_notices()

    // While everyone is in the file, nobody can be released.
    expect send("chair", "RELEASE ada") == Refusal.final.line()
    for line in ["RELEASE", "RELEASE knuth", "RELEASE zed", "RELEASE ada bob"] {
      expect send("chair", line) == Refusal.not_matched.line()
    }

    expect send("ada", "RELEASE ada") == Refusal.role.line()
    expect_no_notices()

    // Bob leaves.
    carry_on_without(["bob"])
    expect send("chair", "RELEASE bob")
      == "OK\n* TOTALS matched=1 unmatched=0 free_places=1\n{chairs_ranking_notice}"
    expect receive("ada") == "* MATCHED #knuth: ada\n"
    expect receive("knuth") == "* MATCHED #knuth: ada\n{ranking_notice}"
    expect receive("hopper") == ""
    who = send("chair", "WHO")
    expect who.contains("- knuth adviser here interviews=2 places=2 free=1\n")
    expect who.contains("- bob student left interviews=1\n")
    expect send("chair", "RELEASE bob").starts_with("ERR not_matched:")
    expect send("chair", "RELEASE ada").starts_with("ERR final:")

    // Knuth leaves too.
    carry_on_without(["bob", "knuth"])
    _ = send("hopper", "JOIN logic")
    expect send("chair", "RELEASE ada")
      == "OK\n* TOTALS matched=0 unmatched=1 free_places=1\n{chairs_ranking_notice}"
    expect receive("ada") == unmatched_notice + ranking_notice
    expect send("ada", "SAY #knuth hi").starts_with("ERR room:")
    expect send("ada", "RANK") == "- knuth\nOK\n"
    _ = send("chair", "START 1 10")
    expect receive("ada") == "* INTERVIEW 3 600s hopper: logic\n"
    _ = send("chair", "END 3")
    _ = send("ada", "RANK knuth hopper")
    _ = send("hopper", "RANK ada")
    _ = send("chair", "MATCH")
    for name in ["ada", "hopper"] { expect receive(name) == "* MATCHED #hopper: ada\n" }

    // They both come back.
    restart(:crash, returning: [])
    expect log_in("ada").contains("* MATCHED #hopper: ada\n")
    for name in ["bob", "knuth"] { expect log_in(name).contains(unmatched_notice) }
    expect log_in("chair").contains("* TOTALS matched=1 unmatched=1 free_places=2\n")
  })
}

test "a release sends the final room and the chair their STATUS, and nobody else anything" {
  (student, room) = each(("ada", "ada bob knuth"), ("cy", "cy liskov"))
  gone = each(student, room.cut_last(' ').1 else room)
  with_everyone(() => {
    match_everyone()
    carry_on_without([gone])
    reply = send("chair", "RELEASE {student}")
    for name in everyone_but([gone]) {
      heard = if name == "chair" { reply.trim_prefix("OK\n") } else { receive(name) }
      is_told = name == "chair" or room.words().has(name)
      expect heard == if is_told { send(name, "STATUS").trim_suffix("OK\n") } else { "" }
    }
  })
}

test "a round goes on through a release, with the same partners and the same clock" {
  with_everyone(() => {
    match_everyone()
    carry_on_without(["knuth"])
    _ = send("liskov", "PLACES 3")
    _ = send("chair", "RELEASE ada\nSTART 2 1")
    skip_notices()
    wait(30s)

    expect send("chair", "RELEASE bob").ends_with("free_places=2\n* ROUND 4 30s\n")
    expect receive("bob") == "{unmatched_notice}* ROUND 4 30s\n"
    expect send("ada", "SAY liskov still there?") == "OK liskov\n"
    expect receive("liskov") == "* FROM ada: still there?\n"
    wait(30s)
    expect receive("bob") == "* INTERVIEW 5 60s liskov: types\n"
  })
}

test "when two chairs release a student who's talking, one does, and the room hears in order" {
  with_everyone(() => {
    match_everyone()
    file = people_without(["knuth"]) + "\ndean 3 token-of-the-person-dean"
    restart(:shutdown, file, ["ada", "bob", "chair", "dean"])
    lines = [("chair", "RELEASE ada"), ("dean", "RELEASE ada"), ("ada", "SAY #knuth bye")]
    replies = send_at_once(lines)

    for i, name in ["chair", "dean"] { expect (replies[i] + receive(name)).count("* TOTALS") == 1 }
    expect replies.count(reply => reply.contains("ERR not_matched:")) == 1
    said = if replies[2].contains("OK bob") { "* ROOM #knuth ada: bye\n" } else { "" }
    expect receive("bob") == "{said}* MATCHED #knuth: bob\n"
  })
}

test "a release that can't be saved isn't announced" {
  with_everyone(() => {
    match_everyone()
    carry_on_without(["knuth"])
    set_disk_fault(:full)
    expect send("chair", "RELEASE ada") == "ERR down: that wasn't saved\n"
    set_disk_fault(:ok)
    expect send("ada", "STATUS") == "* MATCHED #knuth: ada bob\nOK\n"
  })
}

test "whatever fails, a release that was confirmed or announced is kept, and no other match goes" {
  with_everyone(() => {
    match_everyone()
    carry_on_without(["knuth"])
    heard = simulate(() => send("chair", "RELEASE ada") + receive("ada"))

    _ = send("laptop", "LOGIN token-of-the-person-chair")
    lines = send("laptop", "WHO").lines().filter(line => line.contains("adviser="))
    matched = lines.map(line => "{line.words().list()[1]}")
    was_told = heard.contains("OK") or heard.contains("UNMATCHED")
    expect matched == ["bob", "cy"] or (matched == ["ada", "bob", "cy"] and not was_told)
  })
}

// ## Privacy after a matching

// Every list that can be made of these names, from the empty one up.
fn all_lists(names: [Text]) -> List<Text> {
  var lists: List<Text> = [""]
  for first in names {
    for rest in all_lists(names.filter(name => name != first)) { lists.push(" {first}{rest}") }
  }

  lists
}

// All that the others are sent, in order, once each has tried every way to ask or to talk.
fn probe(owner: Str) -> Text {
  others = everyone_but([owner])
  var seen = ""
  for name in others { seen.add("{name}: {receive(name)}") }
  for name in others {
    talk = ["#knuth", "#liskov", owner].map(room => "SAY {room} hello").join("\n")
    seen.add("{name}: {send(name, "STATUS\nMET\nWHO\nRANK\nEND 0\n{talk}")}")
  }

  seen
}

// Plays two matchings and a restart, with the owner's list replaced. Returns each matching's
// result, and all that everyone else was sent.
fn year_with(others_lists: [(Str, Str)], owner: Str, list: Str) -> (Text, Text) {
  var matches = "", seen = ""
  with_everyone(() => {
    finish_interviews()
    for (name, line) in others_lists { expect not send(name, line).contains("ERR") }
    expect send(owner, if list == "" { "UNRANK" } else { "RANK{list}" }) == "OK\n"
    for command in ["MATCH", "END 4\nEND 5\nEND 6\nMATCH"] {
      seen.add(send("chair", command) + probe(owner))
      matches.add("{saved_matches()}\n")
    }

    restart(:power_cut, returning: [])
    for name in everyone_but([owner]) { seen.add(log_in(name)) }
    seen.add(probe(owner))
  })

  (matches, seen)
}

test "two lists that give the same matches give everyone else the same lines, in the same order" {
  set_time_limit(120s)
  owner = each("ada", "cy", "knuth", "liskov")

  // Ada loses Liskov to cy partway through, so the lists change the order in which pairs are found.
  // With one place, somebody is also left over for more interviews.
  others_lists = [
    ("knuth", each("PLACES 2", "PLACES 1")),
    ("ada", "RANK liskov knuth"),
    ("bob", "RANK knuth liskov"),
    ("cy", "RANK liskov knuth"),
    ("knuth", "RANK ada cy bob"),
    ("liskov", "RANK cy ada"),
  ]

  lists = all_lists(if owner is "ada" | "cy" { ["knuth", "liskov"] } else { ["ada", "bob", "cy"] })
  var seen_by_matches = Map<Text, Text>()
  for list in lists {
    (matches, seen) = year_with(others_lists, owner, list)
    expect seen == seen_by_matches.get_or_insert(matches, seen)
  }

  // The list matters, and yet some lists were compared.
  expect 1 < seen_by_matches.size < lists.size
}

// ## Final rooms

test "a final room holds an adviser and their students, apart from any interview" {
  with_everyone(() => {
    finish_interviews()
    send_rankings()
    expect send("knuth", "SAY #knuth anyone?").starts_with("ERR room:")
    _ = send("chair", "MATCH")
    skip_notices()

    // Knuth has bob in his final room, and is interviewing cy.
    expect send("knuth", "SAY #knuth Welcome") == "OK bob\n"
    expect send("knuth", "SAY cy Tell me more") == "OK cy\n"
    expect receive("bob") == "* ROOM #knuth knuth: Welcome\n"
    expect receive("cy") == "* FROM knuth: Tell me more\n"
    for (name, room) in [
      ("cy", "#knuth"),
      ("ada", "#knuth"),
      ("liskov", "#knuth"),
      ("bob", "#bob"),
    ] {
      expect send(name, "SAY {room} psst").starts_with("ERR room:")
    }

    expect_no_notices()

    _ = send("knuth", "RANK cy")
    _ = send("chair", "END 4\nMATCH")
    skip_notices()
    expect send("cy", "SAY #knuth Hello") == "OK bob knuth\n"
    expect receive("bob") == "* ROOM #knuth cy: Hello\n"
  })
}

test "people who talk at once are all heard, in the same order by everyone" {
  with_everyone(() => {
    finish_interviews()
    _ = send("knuth", "PLACES 3\nRANK ada bob cy")
    for name in ["ada", "bob", "cy"] { _ = send(name, "RANK knuth") }
    _ = send("chair", "MATCH")
    skip_notices()

    _ = send_at_once([("ada", "SAY #knuth hi"), ("bob", "SAY #knuth hi")])
    heard = receive("knuth")
    expect heard.trim().lines().sorted() == ["* ROOM #knuth ada: hi", "* ROOM #knuth bob: hi"]
    expect receive("cy") == heard
  })
}

// ## Browsing the advisers

// Afterward, Liskov is away and has no places.
fn introduce_advisers() {
  expect send("hopper", "JOIN compilers, type theory") == "OK\n"
  expect send("knuth", "JOIN algorithms, typesetting\nPLACES 2") == "OK\nOK\n"
  expect send("liskov", "JOIN systems\nPLACES 0\nQUIT") == "OK\nOK\nOK\n"
}

const hopper_item = "- hopper here free=1: compilers, type theory\n"
const knuth_item = "- knuth here free=2: algorithms, typesetting\n"
const liskov_item = "- liskov away free=0: systems\n"

test "anyone can list the advisers, by shared topics and then by name" {
  with_everyone(() => {
    expect send("ada", "ADVISERS") == "OK\n"
    introduce_advisers()
    for name in ["ada", "chair"] {
      expect send(name, "ADVISERS") == "{hopper_item}{knuth_item}{liskov_item}OK\n"
    }

    _ = send("ada", "JOIN algorithms")
    for name in ["ada", "knuth"] {
      expect send(name, "ADVISERS") == "{knuth_item}{hopper_item}{liskov_item}OK\n"
    }
  })
}

test "a search finds part of a topic, apart from case and spacing" {
  with_everyone(() => {
    introduce_advisers()
    _ = send("ada", "JOIN algorithms")
    expect send("ada", "ADVISERS TYPE") == "{knuth_item}{hopper_item}OK\n"
    expect send("ada", "ADVISERS Type   Theory") == "{hopper_item}OK\n"
    for text in ["biology", "knuth", "compilers, type", "\u{1b}", "x".repeat(30_000)] {
      expect send("ada", "ADVISERS {text}") == "OK\n"
    }

    _ = send("hopper", "JOIN Gödel, λογισμός")
    for text in ["GO\u{308}D", "ΛΟΓΙΣ", "Σ"] {
      expect send("ada", "ADVISERS {text}") == "- hopper here free=1: gödel, λογισμός\nOK\n"
    }
  })
}

test "the list marks whom the sender has met, counts free places, and omits those who have left" {
  new_line = each("", "\nliskov 1 token-of-the-person-liskov")
  with_everyone(() => {
    match_everyone()
    _ = send("knuth", "PLACES 5")
    restart(:shutdown, people_without(["liskov"]) + new_line, ["ada", "chair"])
    expect send("ada", "ADVISERS") == "- knuth away free=3 met: algorithms\nOK\n"
    expect send("chair", "ADVISERS") == "- knuth away free=3: algorithms\nOK\n"
  })
}

// ## Requests

test "requests are refused in order, a refusal changes nothing, and nobody gets a notice" {
  with_everyone(() => {
    introduce_advisers()
    for line in ["ASK knuth", "ASK", "UNASK", "ASK ,", "ASK #knuth", "ASK a b c d e f"] {
      expect send("ada", line) == Refusal.not_joined.line()
      for name in ["knuth", "chair"] { expect send(name, line) == Refusal.role.line() }
    }

    for name in ["ada", "cy"] { _ = send(name, "JOIN algorithms") }
    expect send("ada", "ASK Liskov, hopper") == "OK\n"
    for (names, refusal) in [
      ("a b c d e f", Refusal.too_many),
      ("knuth knuth ? ? ? ?", Refusal.too_many),
      ("a b c d e", Refusal.not_adviser),
      ("bob", Refusal.not_adviser),
      ("cy", Refusal.not_adviser),
      ("zed zed", Refusal.not_adviser),
      ("knuth knuth #knuth", Refusal.not_adviser),
      (",", Refusal.not_adviser),
      ("knuth knuth", Refusal.repeated),
    ] {
      expect send("ada", "ASK {names}") == refusal.line()
    }

    expect send("ada", "ASK") == "- liskov full\n- hopper waiting\nOK\n"
    expect send("ada", "RANK hopper") == Refusal.not_met.line()
    for name in everyone_but(["liskov"]) { expect receive(name) == "" }
    expect send("ada", "UNASK\nASK") == "OK\nOK\n"
  })
}

test "only a later interview makes a request done, which comes before left, and that before full" {
  with_everyone(() => {
    begin_first_round()
    expect send("ada", "ASK liskov knuth\nASK") == "OK\n- liskov waiting\n- knuth waiting\nOK\n"
    expect_no_notices()
    expect send("ada", "SAY liskov hi") == "OK liskov\n"

    _ = send("chair", "END 1")
    for name in ["knuth", "liskov"] { _ = send(name, "PLACES 0") }
    skip_notices()
    expect send("ada", "ASK") == "- liskov full\n- knuth done\nOK\n"

    carry_on_without(["knuth", "liskov"])
    expect send("ada", "ASK") == "- liskov left\n- knuth done\nOK\n"
  })
}

test "whatever fails, requests are the old ones or the new ones, and confirmed ones are kept" {
  (line, shown) = each(("ASK liskov knuth", "- liskov waiting\n- knuth waiting\n"), ("UNASK", ""))
  with_everyone(() => {
    gather()
    _ = send("ada", "ASK knuth")
    reply = simulate(() => send("ada", line))

    _ = send("laptop", "LOGIN token-of-the-person-ada")
    list = send("laptop", "ASK")
    expect list == "{shown}OK\n" or (list == "- knuth waiting\nOK\n" and not reply.contains("OK"))
  })
}

test "a request survives a crash, is granted once, and counts again when it's sent again" {
  with_everyone(() => {
    introduce_advisers()
    _ = send("ada", "JOIN algorithms\nASK Liskov, hopper")
    restart(:crash)

    _ = send("chair", "START 2 10")
    expect receive("ada") == "* INTERVIEW 1 600s hopper: compilers, type theory\n"
    expect send("ada", "ASK") == "- liskov full\n- hopper done\nOK\n"
    expect send("ada", "ADVISERS compilers")
      == "- hopper here free=1 met: compilers, type theory\nOK\n"
    for (lines, adviser) in [("END 1", "knuth"), ("END 2\nMATCH", "knuth"), ("END 3", "hopper")] {
      _ = send("chair", lines)
      expect partners(["ada"]) == adviser
    }

    expect send("ada", "ASK hopper\nASK") == "OK\n- hopper waiting\nOK\n"
    _ = send("chair", "END 4\nMATCH")
    expect receive("ada").ends_with("* INTERVIEW 5 600s hopper: compilers, type theory\n")
    expect send("ada", "ASK") == "- hopper done\nOK\n"
  })
}

test "first requests come before second ones, whether the chair or the clock begins the round" {
  by_clock = each(false, true)
  with_everyone(() => {
    join_with_logic(everyone_but(["chair"]))
    for (name, list) in [("ada", "knuth"), ("bob", "knuth liskov"), ("cy", "liskov")] {
      _ = send(name, "ASK {list}")
    }

    _ = send("chair", "START 3 10")
    for i, advisers in ["knuth hopper liskov", "liskov knuth hopper", "hopper liskov knuth"] {
      expect partners(["ada", "bob", "cy"]) == advisers
      if by_clock { wait(10m) } else { _ = send("chair", "END {i + 1}") }
    }
  })
}

test "a request waits if granting it would cost another student their interview" {
  with_everyone(() => {
    join_with_logic(["bob", "hopper"])
    _ = send("chair", "START 1 10\nEND 1")
    join_with_logic(["ada", "knuth"])
    _ = send("ada", "ASK knuth")
    _ = send("chair", "START 2 10")
    expect partners(["ada", "bob"]) == "hopper knuth"
    expect send("ada", "ASK") == "- knuth waiting\nOK\n"
    _ = send("chair", "END 2")
    expect receive("ada") == "* INTERVIEW 3 600s knuth: logic\n"
    expect receive("bob") == "* ROUND 3 600s\n"
  })
}

test "a request for someone who has left is passed over, and UNASK leaves the round alone" {
  with_everyone(() => {
    join_with_logic(["ada", "hopper", "knuth", "liskov"])
    _ = send("ada", "ASK knuth liskov")
    carry_on_without(["knuth"])

    expect send("ada", "ADVISERS")
      == "- hopper here free=1: logic\n- liskov here free=1: logic\nOK\n"
    expect send("ada", "ASK knuth") == Refusal.not_adviser.line()
    expect send("ada", "ASK") == "- knuth left\n- liskov waiting\nOK\n"
    _ = send("chair", "START 1 10")
    expect partners(["ada"]) == "liskov"
    expect send("ada", "UNASK\nASK\nSAY liskov hi") == "OK\nOK\nOK liskov\n"
  })
}

test "requests that race with the start of a round count in it, or are still waiting" {
  with_everyone(() => {
    join_with_logic(["ada", "bob", "hopper", "knuth", "liskov"])
    lines = [("ada", "ASK liskov"), ("chair", "START 1 10"), ("bob", "ASK liskov")]
    _ = send_at_once(lines)

    expect partners(["ada", "bob"]) is "hopper knuth" | "liskov hopper" | "hopper liskov"
    for name in ["ada", "bob"] {
      state = if partners([name]) == "liskov" { "done" } else { "waiting" }
      expect send(name, "ASK") == "- liskov {state}\nOK\n"
    }
  })
}

// All that everyone but bob is sent once he has sent `line`, as they try each command in their HELP
// before, during and after two rounds, apart from those that would change the rounds.
fn seen_around_bob(line: Str) -> Text {
  var seen = ""
  with_everyone(() => {
    join_with_logic(["ada", "bob", "knuth"])
    expect send("bob", line) == "OK\n"
    for (step, notice) in [
      ("WHO", ""),
      ("START 2 10", "* ROUND 1 600s\n"),
      ("END 1", "* INTERVIEW 2 600s knuth: logic\n"),
      ("END 2", "* FROM knuth: hi\n".repeat(2) + ranking_notice),  // SAY is in HELP twice.
    ] {
      seen.add(send("chair", step))
      expect receive("bob") == notice
      for name in everyone_but(["bob"]) {
        help = send(name, "HELP")
        verbs = verbs_in(help).filter(verb => verb is not "JOIN" | "MATCH" | "QUIT")
        seen.add(help + try_each([name], verbs, ["bob", "bob hi", "knuth", ""]))
      }
    }
  })

  seen
}

test "nobody else can tell that a student has a request, if it changes no interview" {
  seen = seen_around_bob("ASK knuth")
  expect seen == seen_around_bob("MET")
  expect seen.contains("* INTERVIEW 1 600s ada: logic\n") and not seen.contains("ERR busy:")
}

// ## Dropping in

// Afterward, ada is with hopper, knuth is idle, and nobody else has joined.
fn begin_with_knuth_idle() {
  join_with_logic(["ada", "hopper"])
  _ = send("knuth", "JOIN algorithms")
  _ = send("chair", "START 2 10")
  skip_notices()
}

test "DROPIN is refused in order, and a refusal changes nothing and sends no notice" {
  with_everyone(() => {
    expect send("ada", "DROPIN") == Refusal.not_joined.line()
    for name in ["knuth", "chair"] { expect send(name, "DROPIN") == Refusal.role.line() }
    join_with_logic(["ada", "hopper"])
    _ = send("knuth", "JOIN algorithms")
    expect send("ada", "DROPIN").starts_with("ERR wait:")
    expect send("ada", "DROPIN knuth") == Refusal.arguments.line()
    expect_no_notices()

    _ = send("chair", "START 2 10")
    skip_notices()
    expect send("ada", "DROPIN") == Refusal.wait.line()
    expect send("bob", "DROPIN") == Refusal.not_joined.line()
    expect_no_notices()
    expect partners(["ada", "knuth"]) == "hopper -"
  })
}

test "a latecomer drops in, and the interview counts like any other, even after a crash" {
  with_everyone(() => {
    begin_with_knuth_idle()
    wait(2s)
    join_with_logic(["bob"])
    expect send("bob", "DROPIN") == "OK\n* INTERVIEW 1 598s knuth: algorithms\n"
    expect receive("knuth") == "* INTERVIEW 1 598s bob: logic\n"
    expect_no_notices()
    expect send("bob", "SAY knuth hi\nMET") == "OK knuth\n- knuth: algorithms\nOK\n"
    expect send("chair", "WHO").contains("- bob student here interviews=1 ranking=due\n")
    join_with_logic(["cy"])
    expect send("cy", "DROPIN") == Refusal.wait.line()

    restart(:crash)
    expect partners(["ada", "bob", "cy"]) == "hopper knuth -"
    expect send("chair", "END 1").starts_with("OK\n")
    expect receive("bob") == "* ROUND 2 600s\n"
    expect partners(["ada", "cy"]) == "knuth hopper"

    // Liskov needs a free place, and has to be online.
    _ = send("liskov", "JOIN systems\nPLACES 0")
    expect send("bob", "DROPIN") == Refusal.wait.line()
    _ = send("liskov", "PLACES 1")
    quit("liskov")
    expect send("bob", "DROPIN") == Refusal.wait.line()
    _ = log_in("liskov")
    expect send("bob", "ASK liskov") == "OK\n"
    expect send("chair", "STATUS") == "* ROUND 2 599s\nOK\n"
    expect send("bob", "DROPIN") == "OK\n* INTERVIEW 2 599s liskov: systems\n"
    expect send("bob", "ASK") == "- liskov done\nOK\n"

    expect send("chair", "END 2") == "OK\n{chairs_ranking_notice}"
    expect send("cy", "DROPIN") == ranking_notice + Refusal.wait.line()
    _ = send("bob", "RANK liskov")
    _ = send("liskov", "RANK bob")
    expect send("chair", "MATCH").ends_with("* ROUND 3 600s\n")
    for name in ["bob", "liskov"] { expect receive(name) == "* MATCHED #liskov: bob\n" }
    expect send("liskov", "PLACES 2") == "OK\n"
    expect send("bob", "DROPIN") == Refusal.wait.line()
  })
}

test "a DROPIN leaves the round's clock and the length of the series alone" {
  with_everyone(() => {
    begin_with_knuth_idle()
    wait(9m)
    join_with_logic(["bob", "liskov"])
    expect send("chair", "STATUS") == "* ROUND 1 59s\nOK\n"
    expect send("bob", "DROPIN") == "OK\n* INTERVIEW 1 59s liskov: logic\n"
    wait(1m)
    expect receive("chair") == "* ROUND 2 600s\n"
    wait(10m)
    expect receive("chair") == chairs_ranking_notice
  })
}

test "a student who's released during a round can drop in, and the two are told only of that" {
  with_everyone(() => {
    match_everyone()
    carry_on_without(["knuth"])
    join_with_logic(["hopper"])
    _ = send("chair", "RELEASE ada\nSTART 1 10\nRELEASE bob")
    _ = send("liskov", "PLACES 2")
    _ = receive("bob")

    expect send("bob", "DROPIN") == "OK\n* INTERVIEW 4 600s liskov: types\n"
    expect receive("liskov") == "* INTERVIEW 4 600s bob: algorithms\n"
    for name in ["cy", "chair"] { expect receive(name) == "" }
  })
}

test "during a shutdown, DROPIN is refused for the sender's role, and then for that" {
  (name, refusal) =
    each(("knuth", Refusal.role), ("bob", Refusal.stopping), ("cy", Refusal.stopping))
  with_everyone(() => {
    begin_with_knuth_idle()
    join_with_logic(["bob"])
    expect send_during_shutdown(name, "DROPIN").starts_with(refusal.line())
  })
}

test "requests play no part in a DROPIN, and two who have met don't meet again" {
  with_everyone(() => {
    join_with_logic(["ada", "hopper"])
    _ = send("knuth", "JOIN algorithms")
    _ = send("liskov", "JOIN systems")
    _ = send("chair", "START 3 10")
    _ = send("bob", "JOIN systems\nASK knuth\nDROPIN")
    expect partners(["ada", "bob"]) == "hopper liskov"
    expect send("bob", "ASK") == "- knuth waiting\nOK\n"

    for name in ["bob", "hopper"] { quit(name) }
    _ = send("chair", "END 1")
    expect partners(["ada"]) == "knuth"
    _ = log_in("bob")
    expect send("bob", "DROPIN") == Refusal.wait.line()
    _ = log_in("hopper")
    expect send("bob", "DROPIN") == "OK\n* INTERVIEW 2 600s hopper: logic\n"
  })
}

test "a DROPIN makes a request done and both rankings due, unless they're sent after it" {
  is_sent_first = each(true, false)
  with_everyone(() => {
    begin_with_knuth_idle()
    join_with_logic(["bob"])
    if not is_sent_first { _ = send("bob", "DROPIN") }
    expect send("bob", "ASK knuth hopper") == "OK\n"
    for name in ["ada", "bob", "hopper", "knuth"] { expect send(name, "UNRANK").ends_with("OK\n") }
    expect send("bob", "DROPIN").starts_with(if is_sent_first { "OK\n" } else { "ERR wait:" })

    restart(:crash)
    (state, due) = if is_sent_first { ("done", " ranking=due") } else { ("waiting", "") }
    expect send("bob", "ASK") == "- knuth {state}\n- hopper waiting\nOK\n"
    expect send("chair", "WHO") == """
      - hopper adviser here interviews=1 places=1 free=1
      - knuth adviser here interviews=1{due} places=1 free=1
      - ada student here interviews=1
      - bob student here interviews=1{due}
      OK

      """
  })
}

test "a DROPIN leaves a request that was done done, and one for an earlier partner waiting" {
  (is_asked_first, state) = each((true, "done"), (false, "waiting"))
  with_everyone(() => {
    join_with_logic(["ada", "bob", "hopper", "knuth"])
    _ = send("knuth", "PLACES 0")
    _ = send("ada", "ASK hopper knuth")
    _ = send("chair", "START 2 10")
    if not is_asked_first { _ = send("ada", "ASK hopper knuth") }
    _ = send("chair", "END 1")
    _ = send("knuth", "PLACES 1")
    _ = send("ada", "DROPIN")
    expect send("ada", "ASK") == "- hopper {state}\n- knuth done\nOK\n"
  })
}

test "a DROPIN can't pass a waiting student who has had fewer interviews" {
  with_everyone(() => {
    join_with_logic(["bob", "ada", "cy", "hopper"])
    _ = send("chair", "START 3 10\nEND 1")
    join_with_logic(["knuth", "liskov"])
    expect partners(["ada", "bob", "cy"]) == "hopper - -"

    // Bob has had one interview, and cy none.
    expect send("bob", "DROPIN") == Refusal.wait.line()
    expect send("cy", each("DROPIN", "QUIT")).starts_with("OK\n")
    expect send("bob", "DROPIN").starts_with("OK\n")
  })
}

test "when two students drop in at once, one gets the idle adviser, who is told once" {
  with_everyone(() => {
    begin_with_knuth_idle()
    join_with_logic(["bob", "cy"])
    replies = send_at_once([("bob", "DROPIN"), ("cy", "DROPIN")])

    expect replies.sorted() == [Refusal.wait.line(), "OK\n* INTERVIEW 1 599s knuth: algorithms\n"]
    winner = if replies[0].starts_with("OK") { "bob" } else { "cy" }
    expect receive("knuth") == "* INTERVIEW 1 599s {winner}: logic\n"
    expect_no_notices()
  })
}

test "a DROPIN that races with the end of the round counts for the next one, or comes too late" {
  with_everyone(() => {
    begin_with_knuth_idle()
    _ = send("bob", "JOIN algorithms")
    lines = [("bob", "DROPIN"), ("chair", "END 1")]
    replies = send_at_once(lines)

    expect partners(["ada", "bob"]) == "knuth hopper"
    first = if replies[0].contains("OK\n") { "- knuth: algorithms\n" } else { "" }
    expect send("bob", "MET") == "{first}- hopper: logic\nOK\n"
  })
}

test "a DROPIN that can't be saved isn't announced" {
  with_everyone(() => {
    begin_with_knuth_idle()
    join_with_logic(["bob"])
    set_disk_fault(:full)
    expect send("bob", "DROPIN") == "ERR down: that wasn't saved\n"
    set_disk_fault(:ok)
    expect_no_notices()
    expect partners(["bob", "knuth"]) == "- -"
  })
}

test "whatever fails, a DROPIN is saved whole or not at all, and one that was confirmed is kept" {
  with_everyone(() => {
    begin_with_knuth_idle()
    _ = send("bob", "JOIN logic\nASK knuth")
    heard = simulate(() => send("bob", "DROPIN") + receive("knuth"))

    _ = send("laptop", "LOGIN token-of-the-person-bob")
    _ = send("desktop", "LOGIN token-of-the-person-knuth")
    shown = send("laptop", "MET\nASK") + send("desktop", "MET")
    was_told = heard.contains("OK") or heard.contains("bob")
    expect shown == "- knuth: algorithms\nOK\n- knuth done\nOK\n- bob: logic\nOK\n"
      or (shown == "OK\n- knuth waiting\nOK\nOK\n" and not was_told)
  })
}
