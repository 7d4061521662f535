// Each test changes only one person's ranking or requests, and compares what the others are sent.
import server/scenarios
import ./helpers {
  everyone_but, finish_interviews, join_with_logic, log_in, ranking_notice, receive, restart,
  saved_matches, send, try_each, verbs_in, with_everyone,
}

with scenarios

// ## Rankings, before a matching

// Everything that the others can get the relay to say, once `owner` has sent `line`.
fn seen_by_others(owner: Str, line: Str) -> Text {
  expect send(owner, line) == "OK\n"
  var seen = ""
  for name in everyone_but([owner]) {
    seen.add(send(name, "STATUS\nMET\nWHO\nRANK\nRANK {owner}\nRANK\nUNRANK\nMET {owner}"))
  }

  seen
}

test "whatever my list says, everyone else is told the same" {
  (owner, first, second) = each(("ada", "knuth", "liskov"), ("knuth", "ada", "bob"))
  with_everyone(() => {
    finish_interviews()
    _ = seen_by_others(owner, "UNRANK")  // This leaves the others' lists as each later call will.
    seen = seen_by_others(owner, "RANK {first} {second}")
    for line in ["RANK {second} {first}", "RANK {first}", "UNRANK"] {
      expect seen_by_others(owner, line) == seen
    }
  })
}

// What knuth and the chair are sent once ada has sent `line`, as they try each command but MATCH.
fn seen_by_knuth_and_chair(line: Str) -> Text {
  var seen = ""
  with_everyone(() => {
    for name in ["ada", "knuth"] { _ = send(name, "JOIN logic") }
    _ = send("chair", "START 1 10\nEND 1")
    expect send("ada", line).ends_with("OK\n")

    help = send("knuth", "HELP") + send("chair", "HELP")
    verbs = verbs_in(help).filter(verb => verb is not "MATCH" | "QUIT") + ["QUIT"]
    seen.add(help + try_each(["knuth", "chair"], verbs, ["ada", "ada hi", "1", "1 10", ""]))
  })

  seen
}

test "no command tells an adviser or the chair whether a student listed that adviser" {
  seen = seen_by_knuth_and_chair("RANK knuth")
  expect seen == seen_by_knuth_and_chair("UNRANK")
  expect seen.contains("ERR not_matched:") and not seen.contains("ERR busy:")
}

// ## Rankings, after a matching

// Every list that can be made of these names, from the empty one up.
fn all_lists(names: [Text]) -> List<Text> {
  var lists: List<Text> = [""]
  for first in names {
    for rest in all_lists(names.filter(name => name != first)) { lists.push(" {first}{rest}") }
  }

  lists
}

// All that the others are sent, in order, once each has tried every way to ask or to talk.
fn probe(owner: Str) -> Text {
  others = everyone_but([owner])
  var seen = ""
  for name in others { seen.add("{name}: {receive(name)}") }
  for name in others {
    talk = ["#knuth", "#liskov", owner].map(room => "SAY {room} hello").join("\n")
    seen.add("{name}: {send(name, "STATUS\nMET\nWHO\nRANK\nEND 0\n{talk}")}")
  }

  seen
}

// Plays two matchings and a restart, with the owner's list replaced. Returns each matching's
// result, and all that everyone else was sent.
fn year_with(others_lists: [(Str, Str)], owner: Str, list: Str) -> (Text, Text) {
  var matches = "", seen = ""
  with_everyone(() => {
    finish_interviews()
    for (name, line) in others_lists { expect not send(name, line).contains("ERR") }
    expect send(owner, if list == "" { "UNRANK" } else { "RANK{list}" }) == "OK\n"
    for command in ["MATCH", "END 4\nEND 5\nEND 6\nMATCH"] {
      seen.add(send("chair", command) + probe(owner))
      matches.add("{saved_matches()}\n")
    }

    restart(:power_cut, returning: [])
    for name in everyone_but([owner]) { seen.add(log_in(name)) }
    seen.add(probe(owner))
  })

  (matches, seen)
}

test "two lists that give the same matches give everyone else the same lines, in the same order" {
  set_time_limit(120s)
  owner = each("ada", "cy", "knuth", "liskov")

  // Ada loses Liskov to cy partway through, so the lists change the order in which pairs are found.
  // With one place, somebody is also left over for more interviews.
  others_lists = [
    ("knuth", each("PLACES 2", "PLACES 1")),
    ("ada", "RANK liskov knuth"),
    ("bob", "RANK knuth liskov"),
    ("cy", "RANK liskov knuth"),
    ("knuth", "RANK ada cy bob"),
    ("liskov", "RANK cy ada"),
  ]

  lists = all_lists(if owner is "ada" | "cy" { ["knuth", "liskov"] } else { ["ada", "bob", "cy"] })
  var seen_by_matches = Map<Text, Text>()
  for list in lists {
    (matches, seen) = year_with(others_lists, owner, list)
    expect seen == seen_by_matches.get_or_insert(matches, seen)
  }

  // The list matters, and yet some lists were compared.
  expect 1 < seen_by_matches.size < lists.size
}

// ## Requests

// All that everyone but bob is sent once he has sent `line`, as they try each command in their HELP
// before, during and after two rounds, apart from those that would change the rounds.
fn seen_around_bob(line: Str) -> Text {
  var seen = ""
  with_everyone(() => {
    join_with_logic(["ada", "bob", "knuth"])
    expect send("bob", line) == "OK\n"
    for (step, notice) in [
      ("WHO", ""),
      ("START 2 10", "* ROUND 1 600s\n"),
      ("END 1", "* INTERVIEW 2 600s knuth: logic\n"),
      ("END 2", "* FROM knuth: hi\n".repeat(2) + ranking_notice),  // SAY is in HELP twice.
    ] {
      seen.add(send("chair", step))
      expect receive("bob") == notice
      for name in everyone_but(["bob"]) {
        help = send(name, "HELP")
        verbs = verbs_in(help).filter(verb => verb is not "JOIN" | "MATCH" | "QUIT")
        seen.add(help + try_each([name], verbs, ["bob", "bob hi", "knuth", ""]))
      }
    }
  })

  seen
}

test "nobody else can tell that a student has a request, if it changes no interview" {
  seen = seen_around_bob("ASK knuth")
  expect seen == seen_around_bob("MET")
  expect seen.contains("* INTERVIEW 1 600s ada: logic\n") and not seen.contains("ERR busy:")
}
