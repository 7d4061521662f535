// Finding advisers, and asking to meet them.
import server/scenarios { wait }
import ../refusal { Refusal }
import ./helpers {
  begin_first_round, carry_on_without, everyone_but, expect_no_notices, gather, join_with_logic,
  match_everyone, partners, people_without, receive, restart, send, send_at_once, skip_notices,
  with_everyone,
}

with scenarios

// ## Browsing the advisers

// Afterward, Liskov is away and has no places.
fn introduce_advisers() {
  expect send("hopper", "JOIN compilers, type theory") == "OK\n"
  expect send("knuth", "JOIN algorithms, typesetting\nPLACES 2") == "OK\nOK\n"
  expect send("liskov", "JOIN systems\nPLACES 0\nQUIT") == "OK\nOK\nOK\n"
}

const hopper_item = "- hopper here free=1: compilers, type theory\n"
const knuth_item = "- knuth here free=2: algorithms, typesetting\n"
const liskov_item = "- liskov away free=0: systems\n"

test "anyone can list the advisers, by shared topics and then by name" {
  with_everyone(() => {
    expect send("ada", "ADVISERS") == "OK\n"
    introduce_advisers()
    for name in ["ada", "chair"] {
      expect send(name, "ADVISERS") == "{hopper_item}{knuth_item}{liskov_item}OK\n"
    }

    _ = send("ada", "JOIN algorithms")
    for name in ["ada", "knuth"] {
      expect send(name, "ADVISERS") == "{knuth_item}{hopper_item}{liskov_item}OK\n"
    }
  })
}

test "a search finds part of a topic, apart from case and spacing" {
  with_everyone(() => {
    introduce_advisers()
    _ = send("ada", "JOIN algorithms")
    expect send("ada", "ADVISERS TYPE") == "{knuth_item}{hopper_item}OK\n"
    expect send("ada", "ADVISERS Type   Theory") == "{hopper_item}OK\n"
    for text in ["biology", "knuth", "compilers, type", "\u{1b}", "x".repeat(30_000)] {
      expect send("ada", "ADVISERS {text}") == "OK\n"
    }

    _ = send("hopper", "JOIN Gödel, λογισμός")
    for text in ["GO\u{308}D", "ΛΟΓΙΣ", "Σ"] {
      expect send("ada", "ADVISERS {text}") == "- hopper here free=1: gödel, λογισμός\nOK\n"
    }
  })
}

test "case is only ignored letter for letter" {
  with_everyone(() => {
    _ = send("knuth", "JOIN Maßtheorie, Économie")
    expect send("ada", "ADVISERS ÉCONOMIE") == "- knuth here free=1: maßtheorie, économie\nOK\n"
    expect send("ada", "ADVISERS MASSTHEORIE") == "OK\n"
  })
}

test "the list marks whom the sender has met, counts free places, and omits those who have left" {
  new_line = each("", "\nliskov 1 token-of-the-person-liskov")
  with_everyone(() => {
    match_everyone()
    _ = send("knuth", "PLACES 5")
    restart(:shutdown, people_without(["liskov"]) + new_line, ["ada", "chair"])
    expect send("ada", "ADVISERS") == "- knuth away free=3 met: algorithms\nOK\n"
    expect send("chair", "ADVISERS") == "- knuth away free=3: algorithms\nOK\n"
  })
}

// ## Requests

test "requests are refused in order, a refusal changes nothing, and nobody gets a notice" {
  with_everyone(() => {
    introduce_advisers()
    for line in ["ASK knuth", "ASK", "UNASK", "ASK ,", "ASK #knuth", "ASK a b c d e f"] {
      expect send("ada", line) == Refusal.not_joined.line()
      for name in ["knuth", "chair"] { expect send(name, line) == Refusal.role.line() }
    }

    for name in ["ada", "cy"] { _ = send(name, "JOIN algorithms") }
    expect send("ada", "ASK Liskov, hopper") == "OK\n"
    for (names, refusal) in [
      ("a b c d e f", Refusal.too_many),
      ("knuth knuth ? ? ? ?", Refusal.too_many),
      ("a b c d e", Refusal.not_adviser),
      ("bob", Refusal.not_adviser),
      ("cy", Refusal.not_adviser),
      ("zed zed", Refusal.not_adviser),
      ("knuth knuth #knuth", Refusal.not_adviser),
      (",", Refusal.not_adviser),
      ("knuth knuth", Refusal.repeated),
    ] {
      expect send("ada", "ASK {names}") == refusal.line()
    }

    expect send("ada", "ASK") == "- liskov full\n- hopper waiting\nOK\n"
    expect send("ada", "RANK hopper") == Refusal.not_met.line()
    for name in everyone_but(["liskov"]) { expect receive(name) == "" }
    expect send("ada", "UNASK\nASK") == "OK\nOK\n"
  })
}

test "only a later interview makes a request done, which comes before left, and that before full" {
  with_everyone(() => {
    begin_first_round()
    expect send("ada", "ASK liskov knuth\nASK") == "OK\n- liskov waiting\n- knuth waiting\nOK\n"
    expect_no_notices()
    expect send("ada", "SAY liskov hi") == "OK liskov\n"

    _ = send("chair", "END 1")
    for name in ["knuth", "liskov"] { _ = send(name, "PLACES 0") }
    skip_notices()
    expect send("ada", "ASK") == "- liskov full\n- knuth done\nOK\n"

    carry_on_without(["knuth", "liskov"])
    expect send("ada", "ASK") == "- liskov left\n- knuth done\nOK\n"
  })
}

test "whatever fails, requests are the old ones or the new ones, and confirmed ones are kept" {
  (line, shown) = each(("ASK liskov knuth", "- liskov waiting\n- knuth waiting\n"), ("UNASK", ""))
  with_everyone(() => {
    gather()
    _ = send("ada", "ASK knuth")
    reply = simulate(() => send("ada", line))

    _ = send("laptop", "LOGIN token-of-the-person-ada")
    list = send("laptop", "ASK")
    expect list == "{shown}OK\n" or (list == "- knuth waiting\nOK\n" and not reply.contains("OK"))
  })
}

test "a request survives a crash, is granted once, and counts again when it's sent again" {
  with_everyone(() => {
    introduce_advisers()
    _ = send("ada", "JOIN algorithms\nASK Liskov, hopper")
    restart(:crash)

    _ = send("chair", "START 2 10")
    expect receive("ada") == "* INTERVIEW 1 600s hopper: compilers, type theory\n"
    expect send("ada", "ASK") == "- liskov full\n- hopper done\nOK\n"
    expect send("ada", "ADVISERS compilers")
      == "- hopper here free=1 met: compilers, type theory\nOK\n"
    for (lines, adviser) in [("END 1", "knuth"), ("END 2\nMATCH", "knuth"), ("END 3", "hopper")] {
      _ = send("chair", lines)
      expect partners(["ada"]) == adviser
    }

    expect send("ada", "ASK hopper\nASK") == "OK\n- hopper waiting\nOK\n"
    _ = send("chair", "END 4\nMATCH")
    expect receive("ada").ends_with("* INTERVIEW 5 600s hopper: compilers, type theory\n")
    expect send("ada", "ASK") == "- hopper done\nOK\n"
  })
}

test "first requests come before second ones, whether the chair or the clock begins the round" {
  by_clock = each(false, true)
  with_everyone(() => {
    join_with_logic(everyone_but(["chair"]))
    for (name, list) in [("ada", "knuth"), ("bob", "knuth liskov"), ("cy", "liskov")] {
      _ = send(name, "ASK {list}")
    }

    _ = send("chair", "START 3 10")
    for i, advisers in ["knuth hopper liskov", "liskov knuth hopper", "hopper liskov knuth"] {
      expect partners(["ada", "bob", "cy"]) == advisers
      if by_clock { wait(10m) } else { _ = send("chair", "END {i + 1}") }
    }
  })
}

test "a request waits if granting it would cost another student their interview" {
  with_everyone(() => {
    join_with_logic(["bob", "hopper"])
    _ = send("chair", "START 1 10\nEND 1")
    join_with_logic(["ada", "knuth"])
    _ = send("ada", "ASK knuth")
    _ = send("chair", "START 2 10")
    expect partners(["ada", "bob"]) == "hopper knuth"
    expect send("ada", "ASK") == "- knuth waiting\nOK\n"
    _ = send("chair", "END 2")
    expect receive("ada") == "* INTERVIEW 3 600s knuth: logic\n"
    expect receive("bob") == "* ROUND 3 600s\n"
  })
}

test "a request for someone who has left is passed over, and UNASK leaves the round alone" {
  with_everyone(() => {
    join_with_logic(["ada", "hopper", "knuth", "liskov"])
    _ = send("ada", "ASK knuth liskov")
    carry_on_without(["knuth"])

    expect send("ada", "ADVISERS")
      == "- hopper here free=1: logic\n- liskov here free=1: logic\nOK\n"
    expect send("ada", "ASK knuth") == Refusal.not_adviser.line()
    expect send("ada", "ASK") == "- knuth left\n- liskov waiting\nOK\n"
    _ = send("chair", "START 1 10")
    expect partners(["ada"]) == "liskov"
    expect send("ada", "UNASK\nASK\nSAY liskov hi") == "OK\nOK\nOK liskov\n"
  })
}

test "requests that race with the start of a round count in it, or are still waiting" {
  with_everyone(() => {
    join_with_logic(["ada", "bob", "hopper", "knuth", "liskov"])
    lines = [("ada", "ASK liskov"), ("chair", "START 1 10"), ("bob", "ASK liskov")]
    _ = send_at_once(lines)

    expect partners(["ada", "bob"]) is "hopper knuth" | "liskov hopper" | "hopper liskov"
    for name in ["ada", "bob"] {
      state = if partners([name]) == "liskov" { "done" } else { "waiting" }
      expect send(name, "ASK") == "- liskov {state}\nOK\n"
    }
  })
}
