// Beginning an interview partway through a round.
import server/scenarios { set_disk_fault, wait }
import ../refusal { Refusal }
import ./helpers {
  carry_on_without, chairs_ranking_notice, expect_no_notices, join_with_logic, log_in,
  match_everyone, partners, quit, ranking_notice, receive, restart, send, send_at_once,
  send_during_shutdown, skip_notices, with_everyone,
}

with scenarios

// Afterward, ada is with hopper, knuth is idle, and nobody else has joined.
fn begin_with_knuth_idle() {
  join_with_logic(["ada", "hopper"])
  _ = send("knuth", "JOIN algorithms")
  _ = send("chair", "START 2 10")
  skip_notices()
}

test "DROPIN is refused in order, and a refusal changes nothing and sends no notice" {
  with_everyone(() => {
    expect send("ada", "DROPIN") == Refusal.not_joined.line()
    for name in ["knuth", "chair"] { expect send(name, "DROPIN") == Refusal.role.line() }
    join_with_logic(["ada", "hopper"])
    _ = send("knuth", "JOIN algorithms")
    expect send("ada", "DROPIN").starts_with("ERR wait:")
    expect send("ada", "DROPIN knuth") == Refusal.arguments.line()
    expect_no_notices()

    _ = send("chair", "START 2 10")
    skip_notices()
    expect send("ada", "DROPIN") == Refusal.wait.line()
    expect send("bob", "DROPIN") == Refusal.not_joined.line()
    expect_no_notices()
    expect partners(["ada", "knuth"]) == "hopper -"
  })
}

test "a latecomer drops in, and the interview counts like any other, even after a crash" {
  with_everyone(() => {
    begin_with_knuth_idle()
    wait(2s)
    join_with_logic(["bob"])
    expect send("bob", "DROPIN") == "OK\n* INTERVIEW 1 598s knuth: algorithms\n"
    expect receive("knuth") == "* INTERVIEW 1 598s bob: logic\n"
    expect_no_notices()
    expect send("bob", "SAY knuth hi\nMET") == "OK knuth\n- knuth: algorithms\nOK\n"
    expect send("chair", "WHO").contains("- bob student here interviews=1 ranking=due\n")
    join_with_logic(["cy"])
    expect send("cy", "DROPIN") == Refusal.wait.line()

    restart(:crash)
    expect partners(["ada", "bob", "cy"]) == "hopper knuth -"
    expect send("chair", "END 1").starts_with("OK\n")
    expect receive("bob") == "* ROUND 2 600s\n"
    expect partners(["ada", "cy"]) == "knuth hopper"

    // Liskov needs a free place, and has to be online.
    _ = send("liskov", "JOIN systems\nPLACES 0")
    expect send("bob", "DROPIN") == Refusal.wait.line()
    _ = send("liskov", "PLACES 1")
    quit("liskov")
    expect send("bob", "DROPIN") == Refusal.wait.line()
    _ = log_in("liskov")
    expect send("bob", "ASK liskov") == "OK\n"
    expect send("chair", "STATUS") == "* ROUND 2 599s\nOK\n"
    expect send("bob", "DROPIN") == "OK\n* INTERVIEW 2 599s liskov: systems\n"
    expect send("bob", "ASK") == "- liskov done\nOK\n"

    expect send("chair", "END 2") == "OK\n{chairs_ranking_notice}"
    expect send("cy", "DROPIN") == ranking_notice + Refusal.wait.line()
    _ = send("bob", "RANK liskov")
    _ = send("liskov", "RANK bob")
    expect send("chair", "MATCH").ends_with("* ROUND 3 600s\n")
    for name in ["bob", "liskov"] { expect receive(name) == "* MATCHED #liskov: bob\n" }
    expect send("liskov", "PLACES 2") == "OK\n"
    expect send("bob", "DROPIN") == Refusal.wait.line()
  })
}

test "a DROPIN leaves the round's clock and the length of the series alone" {
  with_everyone(() => {
    begin_with_knuth_idle()
    wait(9m)
    join_with_logic(["bob", "liskov"])
    expect send("chair", "STATUS") == "* ROUND 1 59s\nOK\n"
    expect send("bob", "DROPIN") == "OK\n* INTERVIEW 1 59s liskov: logic\n"
    wait(1m)
    expect receive("chair") == "* ROUND 2 600s\n"
    wait(10m)
    expect receive("chair") == chairs_ranking_notice
  })
}

test "a student who's released during a round can drop in, and the two are told only of that" {
  with_everyone(() => {
    match_everyone()
    carry_on_without(["knuth"])
    join_with_logic(["hopper"])
    _ = send("chair", "RELEASE ada\nSTART 1 10\nRELEASE bob")
    _ = send("liskov", "PLACES 2")
    _ = receive("bob")

    expect send("bob", "DROPIN") == "OK\n* INTERVIEW 4 600s liskov: types\n"
    expect receive("liskov") == "* INTERVIEW 4 600s bob: algorithms\n"
    for name in ["cy", "chair"] { expect receive(name) == "" }
  })
}

test "during a shutdown, DROPIN is refused for the sender's role, and then for that" {
  (name, refusal) =
    each(("knuth", Refusal.role), ("bob", Refusal.stopping), ("cy", Refusal.stopping))
  with_everyone(() => {
    begin_with_knuth_idle()
    join_with_logic(["bob"])
    expect send_during_shutdown(name, "DROPIN").starts_with(refusal.line())
  })
}

test "requests play no part in a DROPIN, and two who have met don't meet again" {
  with_everyone(() => {
    join_with_logic(["ada", "hopper"])
    _ = send("knuth", "JOIN algorithms")
    _ = send("liskov", "JOIN systems")
    _ = send("chair", "START 3 10")
    _ = send("bob", "JOIN systems\nASK knuth\nDROPIN")
    expect partners(["ada", "bob"]) == "hopper liskov"
    expect send("bob", "ASK") == "- knuth waiting\nOK\n"

    for name in ["bob", "hopper"] { quit(name) }
    _ = send("chair", "END 1")
    expect partners(["ada"]) == "knuth"
    _ = log_in("bob")
    expect send("bob", "DROPIN") == Refusal.wait.line()
    _ = log_in("hopper")
    expect send("bob", "DROPIN") == "OK\n* INTERVIEW 2 600s hopper: logic\n"
  })
}

test "a DROPIN makes a request done and both rankings due, unless they're sent after it" {
  is_sent_first = each(true, false)
  with_everyone(() => {
    begin_with_knuth_idle()
    join_with_logic(["bob"])
    if not is_sent_first { _ = send("bob", "DROPIN") }
    expect send("bob", "ASK knuth hopper") == "OK\n"
    for name in ["ada", "bob", "hopper", "knuth"] { expect send(name, "UNRANK").ends_with("OK\n") }
    expect send("bob", "DROPIN").starts_with(if is_sent_first { "OK\n" } else { "ERR wait:" })

    restart(:crash)
    (state, due) = if is_sent_first { ("done", " ranking=due") } else { ("waiting", "") }
    expect send("bob", "ASK") == "- knuth {state}\n- hopper waiting\nOK\n"
    expect send("chair", "WHO") == """
      - hopper adviser here interviews=1 places=1 free=1
      - knuth adviser here interviews=1{due} places=1 free=1
      - ada student here interviews=1
      - bob student here interviews=1{due}
      OK

      """
  })
}

test "a DROPIN leaves a request that was done done, and one for an earlier partner waiting" {
  (is_asked_first, state) = each((true, "done"), (false, "waiting"))
  with_everyone(() => {
    join_with_logic(["ada", "bob", "hopper", "knuth"])
    _ = send("knuth", "PLACES 0")
    _ = send("ada", "ASK hopper knuth")
    _ = send("chair", "START 2 10")
    if not is_asked_first { _ = send("ada", "ASK hopper knuth") }
    _ = send("chair", "END 1")
    _ = send("knuth", "PLACES 1")
    _ = send("ada", "DROPIN")
    expect send("ada", "ASK") == "- hopper {state}\n- knuth done\nOK\n"
  })
}

test "a DROPIN can't pass a waiting student who has had fewer interviews" {
  with_everyone(() => {
    join_with_logic(["bob", "ada", "cy", "hopper"])
    _ = send("chair", "START 3 10\nEND 1")
    join_with_logic(["knuth", "liskov"])
    expect partners(["ada", "bob", "cy"]) == "hopper - -"

    // Bob has had one interview, and cy none.
    expect send("bob", "DROPIN") == Refusal.wait.line()
    expect send("cy", each("DROPIN", "QUIT")).starts_with("OK\n")
    expect send("bob", "DROPIN").starts_with("OK\n")
  })
}

test "when two students drop in at once, one gets the idle adviser, who is told once" {
  with_everyone(() => {
    begin_with_knuth_idle()
    join_with_logic(["bob", "cy"])
    replies = send_at_once([("bob", "DROPIN"), ("cy", "DROPIN")])

    expect replies.sorted() == [Refusal.wait.line(), "OK\n* INTERVIEW 1 599s knuth: algorithms\n"]
    winner = if replies[0].starts_with("OK") { "bob" } else { "cy" }
    expect receive("knuth") == "* INTERVIEW 1 599s {winner}: logic\n"
    expect_no_notices()
  })
}

test "a DROPIN that races with the end of the round counts for the next one, or comes too late" {
  with_everyone(() => {
    begin_with_knuth_idle()
    _ = send("bob", "JOIN algorithms")
    lines = [("bob", "DROPIN"), ("chair", "END 1")]
    replies = send_at_once(lines)

    expect partners(["ada", "bob"]) == "knuth hopper"
    first = if replies[0].contains("OK\n") { "- knuth: algorithms\n" } else { "" }
    expect send("bob", "MET") == "{first}- hopper: logic\nOK\n"
  })
}

test "a DROPIN that can't be saved isn't announced" {
  with_everyone(() => {
    begin_with_knuth_idle()
    join_with_logic(["bob"])
    set_disk_fault(:full)
    expect send("bob", "DROPIN") == "ERR down: that wasn't saved\n"
    set_disk_fault(:ok)
    expect_no_notices()
    expect partners(["bob", "knuth"]) == "- -"
  })
}

test "whatever fails, a DROPIN is saved whole or not at all, and one that was confirmed is kept" {
  with_everyone(() => {
    begin_with_knuth_idle()
    _ = send("bob", "JOIN logic\nASK knuth")
    heard = simulate(() => send("bob", "DROPIN") + receive("knuth"))

    _ = send("laptop", "LOGIN token-of-the-person-bob")
    _ = send("desktop", "LOGIN token-of-the-person-knuth")
    shown = send("laptop", "MET\nASK") + send("desktop", "MET")
    was_told = heard.contains("OK") or heard.contains("bob")
    expect shown == "- knuth: algorithms\nOK\n- knuth done\nOK\n- bob: logic\nOK\n"
      or (shown == "OK\n- knuth waiting\nOK\nOK\n" and not was_told)
  })
}
