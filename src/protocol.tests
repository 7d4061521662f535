expect parse_login("login abc") == "abc"
expect parse_login("LOGIN") is none
expect parse("DANCE") fails :unknown
expect parse([0xff]) fails :unknown
expect parse("WHO ada") fails :arguments
expect parse("PLACES 0") == :command(:set_places(0))

test "a number of places has to be in range" {
  expect parse("PLACES {each("", "-1", "1001", "two", "9".repeat(30))}") fails :places
}

test "topics are compared without their case or spacing" {
  expect parse("join  Type   Theory,GÖDEL , type theory") is :command(:join(topics))
    and topics.join("|") == "type theory|gödel"
}

test "interests that are missing, too many, too long or unprintable are refused" {
  topics = each("", "a,,b", "a,b,c,d,e,f,g,h,i,j,k", "x".repeat(61), "a\u{1b}[2J")
  expect parse("JOIN {topics}") fails :interests
}

test "a plan needs rounds and minutes that are in range" {
  expect parse("START {each("", "3", "0 5", "3 0", "1001 5", "3 1441", "3 5 7")}") fails :plan
}

test "a message can't be empty, too long, or able to pass for the relay's own line" {
  text = each("", "x".repeat(1001), "hi\r* RANKING", "\u{1b}[1A", "\u{202e}olleh")
  expect parse("SAY ada {text}") fails :message
}

expect parse("RANK Knuth, liskov") == :command(:rank(["knuth", "liskov"]))

// Only UNRANK empties a list, so that a slip can't.
expect parse("RANK") == :query(:own_ranking)
expect parse("RANK ,") fails :not_met

// The same goes for UNASK. A bad name is refused later, once the sender's role has been checked.
expect parse("ASK") == :query(:own_requests)
expect parse("ASK ,") == :command(:ask([none]))
expect parse("ask Knuth,#liskov") == :command(:ask(["knuth", none]))
expect parse("UNASK knuth") fails :arguments

test "HELP lists just the commands for each role" {
  (role, verbs) = each(
    (
      Role.student,
      "JOIN ADVISERS ADVISERS ASK ASK UNASK DROPIN SAY SAY MET RANK RANK UNRANK STATUS QUIT",
    ),
    (Role.adviser, "JOIN PLACES ADVISERS ADVISERS SAY SAY MET RANK RANK UNRANK STATUS QUIT"),
    (Role.chair, "ADVISERS ADVISERS START END WHO MATCH RELEASE STATUS QUIT"),
  )
  expect help(role).map(line => "{first_word(line).0}").join(" ") == verbs
}

test "no line makes the parser panic" (verb: u8, rest: [u8]) {
  example = usage[Int(verb) % usage.size].0
  _ = parse(concat([first_word(example).0, " ", rest])) catch _ { return }
}
