// Which people files the relay starts on, and what it says of the others.
import codec
import sha256
import server/scenarios { Checkpoint }
import ./helpers { send, with_people }

with scenarios

const token_a = "aaaaaaaaaaaaaaaa"
const token_b = "bbbbbbbbbbbbbbbb"
const token_t = "9f86d081884c7d659a2feaa0c55ad015"

fn hex_hash(token: Str) -> Text { codec.hex(sha256.sha256(token)) }

fn hashed(token: Str) -> Text { "sha256:{hex_hash(token)}" }

fn was_refused(since: Checkpoint) -> Bool {
  since.exit_codes() == [2] and not since.output().contains("listening")
}

// The error has to give this line, and none of the file's words that could be a name or a token.
fn expect_refused_at(line_number: Int, file: [u8]) {
  with_people(file, since => {
    expect was_refused(since) and since.was_logged("line {line_number} ")
    for word in file.utf8_lossy().words() {
      if word.size > 2 { expect not since.was_logged(word) }
    }
  })
}

test "a bad name, role or token stops the relay, and so do columns that are out of order" {
  line = each(
    "Ada 1 {token_a}",
    "ada 4 {token_a}",
    "ada 1 7391",
    "ada 1 739173917391739",
    "ada 1 {"t".repeat(507)}",
    "7391739173917391 ada 1",
    "ada 7391739173917391 1",
    "ada 7391",
    "{token_t} 1 ada",
    "{token_t} ada 1",
    "ada {token_t} 1",
    "1 ada {token_t}",
    "1 {token_t} ada",
    "{token_t} 4 ada.lovelace-byron",
    "Zm9vYmFyYmF6cXV4MTIzNA== 1 ada.lovelace-byron",
  )

  expect_refused_at(1, "{line}\n")
}

// What someone might type in a column, and the columns that it's right for.
data Typed { word: Text, fits: List<Int> }

const typed_words: List<Typed> = [
  Typed { word: "zqx", fits: [0] },
  Typed { word: "2", fits: [0, 1] },
  Typed { word: "7391", fits: [0] },
  Typed { word: "7391739173917391", fits: [0, 2] },
  Typed { word: token_t, fits: [0, 2] },
  Typed { word: "Zm9vYmFyYmF6cXV4MTIzNA==", fits: [2] },
  Typed { word: hashed(token_t), fits: [2] },
  Typed { word: "sha256:{token_t}", fits: [] },
  Typed { word: token_a, fits: [0] },  // It's the first line's token.
]

test "whatever is typed in whichever column, no error shows any part of it" {
  columns = [each(typed_words), each(typed_words), each(typed_words)]
  file = "ada 1 {token_a}\n{columns.map(typed => typed.word).join(" ")}\n"
  with_people(file, since => {
    if columns[0].fits.has(0) and columns[1].fits.has(1) and columns[2].fits.has(2) {
      expect since.output().contains("listening")
      return
    }

    log = since.log_lines().join("\n")
    for word in file.replace("sha256:", "").words() {
      for end in 3..=word.size { expect not log.contains(word[end - 3..end]) }
    }

    expect was_refused(since) and log.contains("line 2 ")
  })
}

test "an error says what's wrong with its line" {
  (line, fault) = each(
    ("bob 1", "needs just a name, a role and a token"),
    ("bob 1 {token_b} #new", "needs just a name, a role and a token"),
    ("bob\u{c}1 {token_b}", "needs just a name, a role and a token"),
    ("{"b".repeat(33)} 1 {token_b}", "needs a name of 1 to 32 lower-case letters"),
    ("bob +1 {token_b}", "needs a role of 1, 2 or 3"),
    ("bob student {token_b}", "needs a role of 1, 2 or 3"),
    ("bob 1 7391", "needs a token of 16 to 506 bytes"),
    ("bob 1 #{token_b}", "has a token that begins with #"),
    ("bob 1 {token_b}\u{1b}", "has a token that begins with # or has a control character"),
    ("bob 1 {token_b}\u{7f}", "has a token that begins with # or has a control character"),
    ("bob 1 {hashed(token_b)}00", "needs its hash to be 64 hex digits"),
    ("bob 1 sha256:{"z".repeat(64)}", "needs its hash to be 64 hex digits"),
    ("bob 1 {hashed(token_b).upper_ascii()}", "needs its hash to be 64 hex digits"),
    ("ada 2 {token_b}", "repeats an earlier name"),
    ("bob 1 sha256:{hex_hash(token_a).upper_ascii()}", "repeats an earlier token"),
  )

  with_people("ada 1 {token_a}\n{line}\n", since => {
    expect was_refused(since) and since.was_logged("error: line 2 of the people file {fault}")
  })
}

test "a line that isn't UTF-8 is refused by its number, even if it's a comment" {
  expect_refused_at(2, concat(["ada 1 {token_a}\n", each("#", "bob 1 {token_b}"), [0xe9], "\n"]))
}

test "an error gives the first bad line, counting blank lines and comments" {
  lines = ["# students", "", "ada 1 {token_a}", "bob 1 7391", "wei 1 7392", ""]
  expect_refused_at(4, lines.join(each("\n", "\r\n")))
}

test "a second line with someone's name or token stops the relay, and so does a bad role" {
  file = each(
    "wei 1 token-of-the-first-wei\nwei 1 token-of-the-second-wei\n",
    "ada 1 {token_a}\nada 4 {token_b}\n",
    "grace 3 {token_a}\ngrace 0 {token_b}\n",
    "chair 3 {token_a}\nchair 0 {token_b}\n",
    "ada 1 {token_a}\nada 2 {token_b}\n",
    "ada 1 {token_a}\nada 1 {token_b}\n",
    "ada 1 {token_a}\nbob 4 {token_b}\n",
    "ada 1 {token_a}\nbob 1 {token_a}\n",
    "ada 1 {token_a}\nada 4 {hashed(token_b)}\n",
  )

  expect_refused_at(2, file)
}

test "a file of no bytes stops the relay, but one with just a comment lists nobody" {
  with_people("", since => {
    expect was_refused(since) and since.was_logged("the file is empty")
  })

  with_people("# nobody\n", _ => {
    expect send("stranger", "LOGIN {token_a}").starts_with("ERR token:")
  })
}

test "a line that's commented out lists nobody" {
  with_people("ada 1 {token_a}\n#ada 4 {token_b}\n", _ => {
    expect send("first", "LOGIN {token_a}").starts_with("OK ada student\n")
    expect send("second", "LOGIN {token_b}").starts_with("ERR token:")
  })
}

// A line of a people file, whose role may be mistyped.
data Listed { name: Text, code: Int, token: Text, is_hashed: Bool = false }

fn Listed.line(self) -> Text {
  "{@name} {@code} {if @is_hashed { hashed(@token) } else { @token }}\n"
}

fn Listed.role(self) -> Str? { ["student", "adviser", "chair"].get(@code - 1) }

test "the relay starts just when each line is a different person, and a token gives its own line" {
  var lines: List<Listed> = [
    Listed { name: "ada", code: 1, token: token_a },
    Listed { name: "bob", code: 2, token: token_b, is_hashed: true },
  ]
  added = Listed {
    name: each("ada", "bob", "cy"),
    code: each(-1..=4),
    token: each(token_a, token_b, "c".repeat(16)),
    is_hashed: each(false, true),
  }

  lines.insert(each(0..=2), added)

  first_bad = List.filled_by(lines.size, at => at).first_where(at => {
    lines[at].role() is none
      or lines[..at].any(other => other.name == lines[at].name or other.token == lines[at].token)
  })

  with_people(lines.map(listed => listed.line()).join(""), since => {
    expect was_refused(since) == (first_bad is not none)
    if first_bad is some(at) {
      expect since.was_logged("line {at + 1} ")
      return
    }

    expect since.exit_codes().is_empty()
    for listed in lines {
      role = listed.role() else panic("the file is valid")
      expect send(listed.name, "LOGIN {listed.token}").starts_with("OK {listed.name} {role}\n")
    }
  })
}

test "an odd line that's valid is accepted, and its token logs in" {
  (line, name, token) = each(
    // A token that could be a name fits either column, if the other could be a token.
    ("ada 1 {token_t}", "ada", token_t),
    ("{token_t} 1 ada.lovelace-byron", token_t, "ada.lovelace-byron"),
    // A role may have leading zeros, and a token any printable text.
    ("ada 01 a#{token_a}", "ada", "a#{token_a}"),
    ("ada 01 sha512:{token_a}", "ada", "sha512:{token_a}"),
    ("ada 01 {token_a}\u{a0}\u{fffd}", "ada", "{token_a}\u{a0}\u{fffd}"),
    // A token needs 16 bytes, unless it's given by its hash, which can't be measured.
    ("ada 1 7391739173917391", "ada", "7391739173917391"),
    ("ada 1 {hashed("7391".repeat(8))}", "ada", "7391".repeat(8)),
    ("ada 1 {hashed("7391")}", "ada", "7391"),
  )

  with_people("{line}{each("\n", "")}", _ => {
    expect send("ada", "LOGIN {token}").starts_with("OK {name} student\n")
  })
}

test "whatever its size, a token is either refused at the start or can log in" {
  size = each(1..=600)
  letter = each("t", "é")
  token = letter.repeat(size / letter.size) + "t".repeat(size % letter.size)
  with_people("ada 1 {token}\n", since => {
    if not was_refused(since) {
      for connection, end in ["", "\r"] {
        expect send("{connection}", "LOGIN {token}{end}").starts_with("OK ada student\n")
      }
    }

    expect was_refused(since) == not (16 <= size <= 506)
  })
}

test "the hash of a token that's too long is accepted, since it can't be measured" {
  token = "t".repeat(507)
  with_people("ada 1 {hashed(token)}\n", _ => {
    expect send("ada", "LOGIN {token}") == "* BYE that line is too long\n"
  })
}

// Ways to write a people file. `gap` is between a line's words, and `end` follows each line.
data Layout { top: Text = "", indent: Text = "", gap: Text = " ", end: Text = "\n" }

const layouts: List<Layout> = [
  Layout {},
  Layout { top: "\u{feff}# the department\r\n", end: "\r\n" },
  Layout { top: "\n  #cy 1 gone\n", indent: " \t", gap: "\t  ", end: " \u{c}\n\n" },
]

test "however the file is written, the relay starts just when every token has 16 bytes" {
  layout = each(layouts)
  sizes = [each(1, 15, 16), each(15, 16), each(4, 17)]
  listed = ["ada", "knuth", "chair"]
  tokens = ["Q".repeat(sizes[0]), "é".repeat(7) + "Q".repeat(sizes[1] - 14), "Z".repeat(sizes[2])]
  lines = List.filled_by(3, i => [listed[i], "{i + 1}", tokens[i]].join(layout.gap))
  file = layout.top + layout.indent + lines.join(layout.end + layout.indent) + each(layout.end, "")
  with_people(file, since => {
    first_short = sizes.find_where(size => size < 16)
    expect since.exit_codes() == if first_short is none { [] } else { [2] }
    for i, name in listed {
      line_number = 1 + layout.top.count("\n") + i * layout.end.count("\n")
      expect since.was_logged("line {line_number} ") == (first_short == i)
      expect not since.was_logged(name) and not since.was_logged(tokens[i])
      if first_short is none {
        expect send(name, "LOGIN {tokens[i]}").starts_with("OK {name} ")
      }
    }
  })
}
