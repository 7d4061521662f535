// Changes to the people file during a year, and the matches that they let the chair undo.
import server/scenarios { set_disk_fault, wait }
import ../refusal { Refusal }
import ./helpers {
  carry_on_without, chairs_ranking_notice, everyone_but, expect_no_notices, finish_interviews,
  join_with_logic, log_in, log_in_all, match_everyone, people_file, people_without, ranking_notice,
  receive, restart, saved_matches, send, send_at_once, send_during_shutdown, skip_notices,
  unmatched_notice, with_everyone, with_people,
}

with scenarios

// ## People who leave

test "a new token keeps all that its name had, and a new name has nothing" {
  lost_token = "aaaaaaaaaaaaaaaa"
  new_token = "9f86d081884c7d659a2feaa0c55ad015"
  newcomers_token = "bbbbbbbbbbbbbbbb"
  others = people_without(["ada"])
  with_people("ada 1 {lost_token}\n{others}", _ => {
    _ = send("ada", "LOGIN {lost_token}")
    log_in_all(["knuth", "chair"])
    join_with_logic(["ada", "knuth"])
    for line in ["START 1 10", "END 1"] { expect send("chair", line).starts_with("OK\n") }
    for line in ["RANK knuth", "ASK knuth"] { expect send("ada", line).ends_with("OK\n") }

    is_taken_out_first = each(false, true)
    if is_taken_out_first { restart(:shutdown, others, ["chair"]) }
    restart(:shutdown, "ada 1 {new_token}\nada.b 1 {newcomers_token}\n{others}", ["chair"])
    expect send("lost", "LOGIN {lost_token}").starts_with("ERR token:")
    expect send("ada", "LOGIN {new_token}").starts_with("OK ada student\n")
    expect send("ada", "RANK") == "- knuth\nOK\n"
    expect send("ada", "ASK") == "- knuth waiting\nOK\n"

    expect send("ada.b", "LOGIN {newcomers_token}").starts_with("OK ada.b student\n")
    join_with_logic(["ada.b"])
    for line in ["RANK", "ASK"] { expect send("ada.b", line) == "OK\n" }
  })
}

test "a name keeps the role that it joined in, and the refusal says what the chair can do" {
  others = people_without(["knuth"])
  with_people("{others}\nknuth 1 token-of-the-person-knuth\n", _ => {
    log_in_all(["ada", "knuth"])
    join_with_logic(["ada", "knuth"])

    restart(:shutdown, "{others}\nknuth {each(2, 3)} token-of-the-person-knuth\n", ["chair"])
    expect log_in("knuth")
      == "ERR changed_role: you joined in another role, so ask the chair to restore it or list you "
        + "under a new name\n"

    restart(:shutdown, "{others}\nknuth 1 token-of-the-person-knuth\n", ["chair"])
    expect log_in("knuth").starts_with("OK knuth student\n")

    restart(:shutdown, "{others}\nd.knuth 2 token-of-the-person-knuth\n", ["chair"])
    expect log_in("knuth").starts_with("OK d.knuth adviser\n* WELCOME ")
    _ = log_in("ada")
    join_with_logic(["knuth"])
    expect send("chair", "WHO") == """
      - d.knuth adviser here interviews=0 places=1 free=1
      - ada student here interviews=0
      - knuth student left interviews=0
      OK

      """

    _ = send("chair", "START 1 10")
    expect receive("ada") == "* INTERVIEW 1 600s d.knuth: logic\n"
  })
}

test "a name's role can be changed until it joins" {
  with_people("{people_without(["knuth"])}\nknuth 1 token-of-the-person-knuth\n", _ => {
    expect log_in("knuth").starts_with("OK knuth student\n")
    restart(:shutdown, people_file, ["chair"])
    expect log_in("knuth").starts_with("OK knuth adviser\n")
    join_with_logic(["knuth"])
    expect send("chair", "WHO") == "- knuth adviser here interviews=0 places=1 free=1\nOK\n"
  })
}

test "a student whose interviewer leaves loses that round, even if another adviser is idle" {
  with_everyone(() => {
    join_with_logic(["ada", "hopper", "knuth"])
    _ = send("chair", "START 2 10")
    restart(:shutdown, people_without(["hopper"]), ["knuth", "chair"])
    expect log_in("ada") == "OK ada student\n* INTERVIEW 1 600s hopper: logic\n"
    expect send("ada", "SAY hopper hi") == Refusal.away.line()
    expect send("ada", "DROPIN") == Refusal.wait.line()
    _ = send("chair", "END 1")
    expect receive("ada") == "* INTERVIEW 2 600s knuth: logic\n"
  })
}

test "the chair isn't told to count on people who have left" {
  with_everyone(() => {
    finish_interviews()
    _ = send("liskov", "PLACES 5")
    restart(:shutdown, people_without(["ada", "liskov"]), ["chair"])
    expect send("chair", "MATCH").contains("* TOTALS matched=0 unmatched=2 free_places=1\n")
    expect send("chair", "WHO") == """
      - knuth adviser away interviews=3 ranking=due places=1 free=1
      - liskov adviser left interviews=3 places=5 free=0
      - ada student left interviews=2
      - bob student away interviews=2 ranking=due
      - cy student away interviews=2 ranking=due
      OK

      """
  })
}

test "whoever leaves or changes role, the chair's counts are of those whom a matching takes in" {
  gone = each("ada", "cy", "knuth", "liskov")
  is_student = gone is "ada" | "cy"
  new_line = each("", "\n{gone} {if is_student { 2 } else { 1 }} token-of-the-person-{gone}")
  students = 3 - Int(is_student)
  places = 2 * Int(gone != "knuth") + Int(gone != "liskov")
  with_everyone(() => {
    finish_interviews()
    _ = send("knuth", "PLACES 2")
    for name in ["ada", "bob", "cy", "knuth", "liskov"] {
      list = if name is "knuth" | "liskov" { "ada bob cy" } else { "knuth liskov" }
      if name != gone { expect send(name, "RANK {list}") == "OK\n" }
    }

    restart(:shutdown, people_without([gone]) + new_line, ["chair"])
    expect not send("chair", "WHO").contains("due")

    // Everyone who's left would take anyone, so only one side can have any left over.
    matched = min(students, places)
    totals = "matched={matched} unmatched={students - matched} free_places={places - matched}"
    expect send("chair", "MATCH").contains("* TOTALS {totals}\n")
    expect send("chair", "STATUS").contains("* TOTALS {totals}\n")
  })
}

// ## Releases

test "a student whose adviser has left can be released, and is interviewed again" {
  with_everyone(() => {
    match_everyone()
    restart(:shutdown, people_without(["knuth"]), ["ada", "liskov", "chair"])
    expect send("liskov", "PLACES 2") == "OK\n"
    expect send("chair", "START 1 10").starts_with("ERR nobody:")
    expect send("chair", "RELEASE ada").starts_with("OK\n")
    expect send("chair", "START 1 10").starts_with("OK\n")
    expect receive("ada").ends_with("* INTERVIEW 4 600s liskov: types\n")
  })
}

test "RELEASE is refused for the sender's role, and then for a shutdown, whatever it names" {
  line = each("RELEASE ada", "RELEASE", "RELEASE ada bob", "RELEASE #knuth")
  with_everyone(() => {
    match_everyone()
    carry_on_without(["knuth"])
    for name in ["ada", "liskov"] { expect send(name, line).starts_with("ERR role:") }

    expect send_during_shutdown("chair", line).starts_with("ERR stopping:")
  })
}

test "whoever leaves or changes role, the chair can undo all of their matches and no others" {
  gone = ["ada", "cy", "knuth", "liskov"].filter(_ => each(false, true))
  new_role = each(0, 3)
  new_lines = gone.map(name => "\n{name} {new_role} token-of-the-person-{name}").join("")
  with_everyone(() => {
    match_everyone()
    before = saved_matches()
    restart(:shutdown, people_without(gone) + if new_role == 0 { "" } else { new_lines }, ["chair"])
    expect saved_matches() == before

    var kept = List<Text>(), unmatched = 0, free_places = 0
    for (student, adviser) in [("ada", "knuth"), ("bob", "knuth"), ("cy", "liskov")] {
      reply = send("chair", "RELEASE {student}")
      if gone.has(student) or gone.has(adviser) {
        expect reply.starts_with("OK\n")
        unmatched += Int(not gone.has(student))
        free_places += Int(not gone.has(adviser))
      } else {
        expect reply.starts_with("ERR final:")
        kept.push("{student} adviser={adviser}")
      }
    }

    totals = "matched={kept.size} unmatched={unmatched} free_places={free_places}"
    expect send("chair", "STATUS").contains("* TOTALS {totals}\n")
    restart(:shutdown, people_file, ["chair"])
    expect saved_matches() == kept.join(", ")
  })
}

test "a student leaves and then an adviser, and the one who stayed finds another" {
  with_everyone(() => {
    for name in ["ada", "bob", "knuth"] { _ = send(name, "JOIN logic") }
    _ = send("knuth", "PLACES 2")
    _ = send("chair", "START 2 10\nEND 1\nEND 2")
    for name in ["ada", "bob"] { _ = send(name, "RANK knuth") }
    _ = send("knuth", "RANK ada bob")
    _ = send("chair", "MATCH")
    expect receive("ada") == "* MATCHED #knuth: ada bob\n"
    skip_notices()

    // While everyone is in the file, nobody can be released.
    expect send("chair", "RELEASE ada") == Refusal.final.line()
    for line in ["RELEASE", "RELEASE knuth", "RELEASE zed", "RELEASE ada bob"] {
      expect send("chair", line) == Refusal.not_matched.line()
    }

    expect send("ada", "RELEASE ada") == Refusal.role.line()
    expect_no_notices()

    // Bob leaves.
    carry_on_without(["bob"])
    expect send("chair", "RELEASE bob")
      == "OK\n* TOTALS matched=1 unmatched=0 free_places=1\n{chairs_ranking_notice}"
    expect receive("ada") == "* MATCHED #knuth: ada\n"
    expect receive("knuth") == "* MATCHED #knuth: ada\n{ranking_notice}"
    expect receive("hopper") == ""
    who = send("chair", "WHO")
    expect who.contains("- knuth adviser here interviews=2 places=2 free=1\n")
    expect who.contains("- bob student left interviews=1\n")
    expect send("chair", "RELEASE bob").starts_with("ERR not_matched:")
    expect send("chair", "RELEASE ada").starts_with("ERR final:")

    // Knuth leaves too.
    carry_on_without(["bob", "knuth"])
    _ = send("hopper", "JOIN logic")
    expect send("chair", "RELEASE ada")
      == "OK\n* TOTALS matched=0 unmatched=1 free_places=1\n{chairs_ranking_notice}"
    expect receive("ada") == unmatched_notice + ranking_notice
    expect send("ada", "SAY #knuth hi").starts_with("ERR room:")
    expect send("ada", "RANK") == "- knuth\nOK\n"
    _ = send("chair", "START 1 10")
    expect receive("ada") == "* INTERVIEW 3 600s hopper: logic\n"
    _ = send("chair", "END 3")
    _ = send("ada", "RANK knuth hopper")
    _ = send("hopper", "RANK ada")
    _ = send("chair", "MATCH")
    for name in ["ada", "hopper"] { expect receive(name) == "* MATCHED #hopper: ada\n" }

    // They both come back.
    restart(:crash, returning: [])
    expect log_in("ada").contains("* MATCHED #hopper: ada\n")
    for name in ["bob", "knuth"] { expect log_in(name).contains(unmatched_notice) }
    expect log_in("chair").contains("* TOTALS matched=1 unmatched=1 free_places=2\n")
  })
}

test "a release sends the final room and the chair their STATUS, and nobody else anything" {
  (student, room) = each(("ada", "ada bob knuth"), ("cy", "cy liskov"))
  gone = each(student, room.cut_last(' ').1 else room)
  with_everyone(() => {
    match_everyone()
    carry_on_without([gone])
    reply = send("chair", "RELEASE {student}")
    for name in everyone_but([gone]) {
      heard = if name == "chair" { reply.trim_prefix("OK\n") } else { receive(name) }
      is_told = name == "chair" or room.words().has(name)
      expect heard == if is_told { send(name, "STATUS").trim_suffix("OK\n") } else { "" }
    }
  })
}

test "a round goes on through a release, with the same partners and the same clock" {
  with_everyone(() => {
    match_everyone()
    carry_on_without(["knuth"])
    _ = send("liskov", "PLACES 3")
    _ = send("chair", "RELEASE ada\nSTART 2 1")
    skip_notices()
    wait(30s)

    expect send("chair", "RELEASE bob").ends_with("free_places=2\n* ROUND 4 30s\n")
    expect receive("bob") == "{unmatched_notice}* ROUND 4 30s\n"
    expect send("ada", "SAY liskov still there?") == "OK liskov\n"
    expect receive("liskov") == "* FROM ada: still there?\n"
    wait(30s)
    expect receive("bob") == "* INTERVIEW 5 60s liskov: types\n"
  })
}

test "when two chairs release a student who's talking, one does, and the room hears in order" {
  with_everyone(() => {
    match_everyone()
    file = people_without(["knuth"]) + "\ndean 3 token-of-the-person-dean"
    restart(:shutdown, file, ["ada", "bob", "chair", "dean"])
    lines = [("chair", "RELEASE ada"), ("dean", "RELEASE ada"), ("ada", "SAY #knuth bye")]
    replies = send_at_once(lines)

    for i, name in ["chair", "dean"] { expect (replies[i] + receive(name)).count("* TOTALS") == 1 }
    expect replies.count(reply => reply.contains("ERR not_matched:")) == 1
    said = if replies[2].contains("OK bob") { "* ROOM #knuth ada: bye\n" } else { "" }
    expect receive("bob") == "{said}* MATCHED #knuth: bob\n"
  })
}

test "a release that can't be saved isn't announced" {
  with_everyone(() => {
    match_everyone()
    carry_on_without(["knuth"])
    set_disk_fault(:full)
    expect send("chair", "RELEASE ada") == "ERR down: that wasn't saved\n"
    set_disk_fault(:ok)
    expect send("ada", "STATUS") == "* MATCHED #knuth: ada bob\nOK\n"
  })
}

test "whatever fails, a release that was confirmed or announced is kept, and no other match goes" {
  with_everyone(() => {
    match_everyone()
    carry_on_without(["knuth"])
    heard = simulate(() => send("chair", "RELEASE ada") + receive("ada"))

    _ = send("laptop", "LOGIN token-of-the-person-chair")
    lines = send("laptop", "WHO").lines().filter(line => line.contains("adviser="))
    matched = lines.map(line => "{line.words().list()[1]}")
    was_told = heard.contains("OK") or heard.contains("UNMATCHED")
    expect matched == ["bob", "cy"] or (matched == ["ada", "bob", "cy"] and not was_told)
  })
}
