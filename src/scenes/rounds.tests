// Rounds of interviews, and what people say in them.
import server/scenarios { close, set_disk_fault, wait }
import ./helpers {
  begin_first_round, chairs_ranking_notice, expect_no_notices, gather, log_in, log_in_all,
  ranking_notice, receive, restart, send, send_at_once, talk_at_liskov, with_everyone,
}

with scenarios

// ## Rounds

test "rounds run by the clock, and whoever sat out goes next" {
  with_everyone(() => {
    gather()
    expect send("ada", "START 2 1").starts_with("ERR role:")
    expect send("chair", "START 2 1") == "OK\n* ROUND 1 60s\n"
    expect receive("ada") == "* INTERVIEW 1 60s liskov: types\n"
    expect receive("knuth") == "* INTERVIEW 1 60s bob: algorithms\n"
    expect receive("cy") == "* ROUND 1 60s\n"

    wait(58s)
    expect send("cy", "STATUS") == "* ROUND 1 2s\nOK\n"
    wait(2s)
    expect receive("cy") == "* INTERVIEW 2 60s liskov: types\n"
    wait(1m)
    expect receive("cy") == ranking_notice
  })
}

test "a student who corrects her topics keeps her turn" {
  with_everyone(() => {
    for (name, topic) in [("ada", "logic"), ("bob", "logic"), ("ada", "sets"), ("knuth", "logic")] {
      expect send(name, "JOIN {topic}") == "OK\n"
    }

    _ = send("chair", "START 1 10")
    expect receive("ada") == "* INTERVIEW 1 600s knuth: logic\n"
    expect receive("bob") == "* ROUND 1 600s\n"
  })
}

test "when the chair and the clock both end a round, the next one isn't skipped" {
  with_everyone(() => {
    gather()
    _ = send("chair", "START 3 1")
    set_disk_fault(:slow(2s))
    wait(each(59s, 61s))
    simulate(only: [], () => {
      _ = send("chair", "END 1")
      wait(10s)
    })

    expect send("chair", "STATUS").contains("* ROUND 2 ")
    expect send("chair", "END 1").starts_with("ERR round:")
    expect send("chair", "END 2") == "OK\n* ROUND 3 60s\n"
  })
}

test "after a restart, the round goes on with the same partners and its full time" {
  with_everyone(() => {
    gather()
    _ = send("chair", "START 1 1")
    wait(50s)
    restart(:power_cut, returning: [])
    expect log_in("ada") == "OK ada student\n* INTERVIEW 1 60s liskov: types\n"
    wait(1m)
    expect receive("ada") == ranking_notice
  })
}

test "a series ends if nobody has dialed back in when an interrupted round runs out" {
  with_everyone(() => {
    gather()
    _ = send("chair", "START 3 1")
    restart(:crash, returning: ["chair"])
    wait(1m)
    expect receive("chair") == chairs_ranking_notice
    log_in_all(["cy", "knuth"])
    expect send("chair", "START 2 1") == "OK\n* ROUND 2 60s\n"
  })
}

test "a round that can't be ended for a full disk ends once there's room" {
  with_everyone(() => {
    gather()
    _ = send("chair", "START 2 1")
    set_disk_fault(:full)
    wait(90s)
    expect send("chair", "STATUS") == "* ROUND 1 0s\nOK\n"
    set_disk_fault(:ok)
    wait(10s)
    expect receive("chair") == "* ROUND 2 60s\n"
  })
}

// ## Talking

test "what's said in an interview reaches the partner and nobody else" {
  with_everyone(() => {
    begin_first_round()
    expect send("ada", "SAY liskov Do you take thesis students?") == "OK liskov\n"
    expect receive("liskov") == "* FROM ada: Do you take thesis students?\n"
    expect send("liskov", "say Ada I do.") == "OK ada\n"
    expect receive("ada") == "* FROM liskov: I do.\n"

    for (name, room) in [("cy", "liskov"), ("ada", "knuth"), ("ada", "bob"), ("ada", "ada")] {
      expect send(name, "SAY {room} psst").starts_with("ERR room:")
    }

    expect_no_notices()
  })
}

test "each line of a pasted message is a command" {
  with_everyone(() => {
    begin_first_round()
    expect send("liskov", "SAY ada Good to meet you.\nJoin us on Friday") == "OK ada\nOK\n"
    expect send("ada", "MET") == "* FROM liskov: Good to meet you.\n- liskov: us on friday\nOK\n"
  })
}

test "a line that's sent as the round ends reaches the old partner in time, or nobody" {
  with_everyone(() => {
    begin_first_round()
    reply = send_at_once([("ada", "SAY liskov secret"), ("chair", "END 1")])[0]

    heard = receive("liskov")
    expect heard.starts_with("* FROM ada: secret\n") == reply.contains("OK liskov")
    expect heard.contains("secret") == reply.contains("OK liskov")
    expect not receive("knuth").contains("secret")
    expect send("ada", "SAY liskov late").contains("ERR room:")
  })
}

test "a speaker is told if their partner is away, and can go on when they're back" {
  with_everyone(() => {
    begin_first_round()
    close("liskov")
    wait(1s)
    expect send("ada", "SAY liskov hello?").starts_with("ERR away:")
    expect not log_in("liskov").contains("hello?")
    expect send("ada", "SAY liskov hello!") == "OK liskov\n"
  })
}

test "a flood is slowed, and a partner who never reads is dropped without holding up the speaker" {
  with_everyone(() => {
    begin_first_round()
    flood = "SAY liskov {"x".repeat(1000)}\n".repeat(60)
    replies = send("ada", flood)
    expect replies.count("OK liskov") == 50 and replies.count("ERR busy") == 10

    for _ in 0..6 {
      wait(10s)
      _ = send("ada", flood)
    }

    wait(1s)
    expect send("ada", "SAY liskov hello?").starts_with("ERR away:")
    expect receive("liskov").contains("* FROM ada: x")
  })
}

test "someone who was dropped for falling behind is away, and gets no interview" {
  with_everyone(() => {
    begin_first_round()
    expect talk_at_liskov(4) < 200
    expect send("chair", "WHO").contains("- liskov adviser away ")
    _ = send("chair", "END 1")
    expect receive("cy") == "* INTERVIEW 2 600s knuth: algorithms\n"
  })
}
