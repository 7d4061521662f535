// From the rankings to the final rooms.
import server/scenarios { close }
import ./helpers {
  begin_first_round, expect_no_notices, finish_interviews, gather, join_with_logic, log_in,
  ranking_notice, receive, restart, send, send_at_once, send_during_shutdown, skip_notices,
  talk_at_liskov, with_everyone,
}

with scenarios

// ## Ranking

test "people rank only those they've met, and a list that's refused leaves the old one" {
  with_everyone(() => {
    begin_first_round()
    expect send("ada", "MET") == "- liskov: types\nOK\n"
    expect send("ada", "RANK liskov") == "OK\n"
    expect send("ada", "RANK liskov {each("knuth", "bob", "ada", "nobody")}")
      .starts_with("ERR not_met:")
    expect send("ada", "RANK liskov liskov").starts_with("ERR repeated:")
    expect send("ada", "RANK") == "- liskov\nOK\n"
    expect send("ada", "UNRANK") == "OK\n"
    expect send("ada", "RANK") == "OK\n"
  })
}

test "the chair sees whose ranking is due, until it's sent and again after a new interview" {
  with_everyone(() => {
    begin_first_round()
    expect send("chair", "WHO").contains("- ada student here interviews=1 ranking=due\n")
    _ = send("ada", "RANK liskov")
    expect send("chair", "WHO").contains("- ada student here interviews=1\n")
    _ = send("chair", "END 1")
    expect send("chair", "WHO").contains("- ada student here interviews=2 ranking=due\n")
  })
}

test "whatever fails, a ranking is the old one or the new one, and a confirmed one is kept" {
  with_everyone(() => {
    finish_interviews()
    _ = send("ada", "RANK knuth")
    reply = simulate(() => send("ada", "RANK liskov knuth"))

    _ = send("laptop", "LOGIN token-of-the-person-ada")
    list = send("laptop", "RANK")
    expect list == "- liskov\n- knuth\nOK\n"
      or (list == "- knuth\nOK\n" and not reply.contains("OK"))
  })
}

test "a line from a connection that's been replaced can't undo what the new one did" {
  with_everyone(() => {
    begin_first_round()
    _ = talk_at_liskov(2)  // Her connection is now stuck partway through sending this.
    _ = send("laptop", "LOGIN token-of-the-person-liskov")
    expect send("laptop", "UNRANK") == "OK\n"

    last_lines = simulate(only: [], () => send("liskov", "RANK ada"))
    expect send("laptop", "RANK") == "OK\n"
    expect last_lines.ends_with("x\n* BYE you logged in somewhere else\n")
  })
}

// ## Matching

// Knuth has two places, and Liskov one. She prefers ada to cy, and Knuth has left cy off his list.
fn send_rankings() {
  for (name, line) in [
    ("knuth", "PLACES 2"),
    ("ada", "RANK liskov knuth"),
    ("bob", "RANK knuth"),
    ("cy", "RANK liskov knuth"),
    ("knuth", "RANK ada bob"),
    ("liskov", "RANK ada cy bob"),
  ] {
    expect send(name, line) == "OK\n"
  }
}

test "everyone hears their outcome, and whoever is unmatched gets more interviews" {
  with_everyone(() => {
    finish_interviews()
    send_rankings()
    expect send("knuth", "MATCH").starts_with("ERR role:")
    expect send("chair", "MATCH")
      == "OK\n* TOTALS matched=2 unmatched=1 free_places=1\n* ROUND 4 600s\n"
    for name in ["ada", "liskov"] { expect receive(name) == "* MATCHED #liskov: ada\n" }
    expect receive("bob") == "* MATCHED #knuth: bob\n"
    expect receive("knuth") == "* MATCHED #knuth: bob\n* INTERVIEW 4 600s cy: types\n"
    expect receive("cy")
      == "* UNMATCHED you have no match so far\n* INTERVIEW 4 600s knuth: algorithms\n"

    // The earlier matches stand, whatever anyone's list says now.
    expect send("knuth", "RANK cy ada") == "OK\n"
    expect send("ada", "RANK knuth") == "OK\n"
    _ = send("chair", "END 4")
    expect send("chair", "MATCH").contains("* TOTALS matched=3 unmatched=0 free_places=0\n")
    expect receive("cy") == "{ranking_notice}* MATCHED #knuth: bob cy\n"
    expect receive("ada") == "* MATCHED #liskov: ada\n"
    expect send("chair", "WHO").contains("- cy student here interviews=3 adviser=knuth\n")
  })
}

test "an adviser who withdraws their last place is still told when their interview ends" {
  with_everyone(() => {
    finish_interviews()
    send_rankings()
    _ = send("chair", "MATCH")
    expect receive("knuth").contains("* INTERVIEW 4 ")
    expect send("knuth", "PLACES 1") == "OK\n"
    _ = send("chair", "END 4")
    expect receive("knuth") == ranking_notice
  })
}

test "there's no matching before the interviews, or during them" {
  with_everyone(() => {
    gather()
    expect send("chair", "MATCH").starts_with("ERR not_started:")
    _ = send("chair", "START 1 10")
    _ = send("ada", "RANK liskov")
    _ = send("liskov", "RANK ada")
    expect send("chair", "MATCH").starts_with("ERR interviewing:")
    expect not send("chair", "WHO").contains("adviser=")
  })
}

test "MATCH doesn't wait for a ranking that's due, and a late one can't win the place back" {
  with_everyone(() => {
    join_with_logic(["ada", "bob", "knuth"])
    _ = send("chair", "START 2 10\nEND 1\nEND 2")
    _ = send("knuth", "RANK ada bob")
    _ = send("bob", "RANK knuth")
    expect send("chair", "WHO").contains("- ada student here interviews=1 ranking=due\n")
    expect send("chair", "MATCH").starts_with("OK\n")
    expect send("ada", "RANK knuth").ends_with("OK\n")
    expect send("chair", "MATCH").starts_with("OK\n")

    skip_notices()
    expect send("bob", "STATUS").contains("* MATCHED #knuth: bob\n")
    expect send("ada", "STATUS").contains("* UNMATCHED you have no match so far\n")
    expect send("chair", "STATUS").contains("* TOTALS matched=1 unmatched=1 free_places=0\n")
  })
}

test "someone who was away is matched, and gets their interviews when they're back" {
  with_everyone(() => {
    finish_interviews()
    send_rankings()
    for name in ["ada", "cy"] {
      _ = send(name, "QUIT")
      close(name)
    }

    expect send("chair", "MATCH").contains("* RANKING")
    expect log_in("ada") == "OK ada student\n* MATCHED #liskov: ada\n"
    expect log_in("cy").contains("* UNMATCHED")
    expect send("chair", "START 1 5") == "OK\n* ROUND 4 300s\n"
    expect receive("cy") == "* INTERVIEW 4 300s knuth: algorithms\n"
  })
}

test "a change that races with the matching counts in full, or comes too late" {
  with_everyone(() => {
    finish_interviews()
    send_rankings()
    replies = send_at_once([("liskov", "PLACES 0"), ("chair", "MATCH"), ("bob", "UNRANK")])

    adviser = if replies[0].contains("ERR taken:") { "liskov" } else { "knuth" }
    expect send("ada", "STATUS").contains("* MATCHED #{adviser}: ada")
  })
}

test "whatever fails, a matching happens whole or not at all, and one that was announced is kept" {
  with_everyone(() => {
    finish_interviews()
    send_rankings()
    heard = simulate(() => send("chair", "MATCH") + receive("ada"))

    _ = send("laptop", "LOGIN token-of-the-person-chair")
    who = send("laptop", "WHO")
    was_saved = who.count("adviser=liskov") == 1 and who.count("adviser=knuth") == 1
    was_dropped = not who.contains("adviser=")
    expect was_saved or (was_dropped and not heard.contains("OK") and not heard.contains("MATCHED"))
  })
}

test "a shutdown doesn't cost anyone their interviews, whatever the chair sends during it" {
  (command, next_round) = each(("END 1", 2), ("MATCH", 4))
  with_everyone(() => {
    if command == "MATCH" { finish_interviews() } else { begin_first_round() }

    reply = send_during_shutdown("chair", command, sent_away: ["knuth", "liskov"])
    expect reply.starts_with("ERR stopping:")

    restart(:already_stopped)
    expect send("chair", command).ends_with("* ROUND {next_round} 600s\n")
  })
}

// ## Final rooms

test "a final room holds an adviser and their students, apart from any interview" {
  with_everyone(() => {
    finish_interviews()
    send_rankings()
    expect send("knuth", "SAY #knuth anyone?").starts_with("ERR room:")
    _ = send("chair", "MATCH")
    skip_notices()

    // Knuth has bob in his final room, and is interviewing cy.
    expect send("knuth", "SAY #knuth Welcome") == "OK bob\n"
    expect send("knuth", "SAY cy Tell me more") == "OK cy\n"
    expect receive("bob") == "* ROOM #knuth knuth: Welcome\n"
    expect receive("cy") == "* FROM knuth: Tell me more\n"
    for (name, room) in [
      ("cy", "#knuth"),
      ("ada", "#knuth"),
      ("liskov", "#knuth"),
      ("bob", "#bob"),
    ] {
      expect send(name, "SAY {room} psst").starts_with("ERR room:")
    }

    expect_no_notices()

    _ = send("knuth", "RANK cy")
    _ = send("chair", "END 4\nMATCH")
    skip_notices()
    expect send("cy", "SAY #knuth Hello") == "OK bob knuth\n"
    expect receive("bob") == "* ROOM #knuth cy: Hello\n"
  })
}

test "people who talk at once are all heard, in the same order by everyone" {
  with_everyone(() => {
    finish_interviews()
    _ = send("knuth", "PLACES 3\nRANK ada bob cy")
    for name in ["ada", "bob", "cy"] { _ = send(name, "RANK knuth") }
    _ = send("chair", "MATCH")
    skip_notices()

    _ = send_at_once([("ada", "SAY #knuth hi"), ("bob", "SAY #knuth hi")])
    heard = receive("knuth")
    expect heard.trim().lines().sorted() == ["* ROOM #knuth ada: hi", "* ROOM #knuth bob: hi"]
    expect receive("cy") == heard
  })
}
