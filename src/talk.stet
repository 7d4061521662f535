// Handles one connection. A write gets its reply only once it's safely on disk.
import error
import net
import server/listener
import server/rate
import server/rules
import server/saved_state
import ./commands
import ./directory { Caller, Directory }
import ./hub
import ./people { Name, Role }
import ./people_file
import ./protocol { Input, Query }
import ./refusal { Refusal }
import ./state as saved { database, State }
import ./views

const max_login_size = "LOGIN ".size + people_file.max_token_size

// Far more than anyone types. It keeps one person from flooding a partner off the line, or the
// disk.
const pace = rate.Rate { name: "commands", n: 5, burst: 50 }

pub const options: listener.Options = listener.Options {
  shutdown_timeout: 4s,
  files_per_connection: 0,
  memory_per_connection: 256 << 10,
}

pub fn handle_connection(edit connection: listener.Connection, directory: Directory) {
  // Nothing is done for a line unless, after it arrived, its session was still the person's own.
  claim before run(_, _, _) {
    after listener.Connection.read_line_or returned _ { hub.Session.is_current returned true }
  }

  connection.mark_idle()
  first_line = connection.read_line(max_login_size)

  // A stranger gets one try, since they may be guessing, or speaking some other protocol.
  caller = log_in(connection.socket, first_line, directory) catch refusal {
    return connection.send(refusal.line())
  }

  session = hub.connect(caller)
  connection.send("OK {caller.name} {caller.role.name}\n")
  connection.idle_timeout = forever  // People wait for their turn. TCP keepalive drops a dead line.
  loop {
    outbox = session.take_output()
    connection.send(outbox.text)
    if outbox.is_last { return }

    connection.mark_idle()
    line = connection.read_line_or(
      protocol.max_line_size,
      session.signal(),
      () => session.has_output(),
    ) else continue

    // The person may have logged in somewhere else during the waits above.
    if not session.is_current() or line.trim().is_empty() { continue }
    input = protocol.parse(line) catch refusal {
      connection.send(refusal.line())
      continue
    }

    connection.send(reply_to(caller, input, directory))
    if input is :quit { return }
  }
}

fn log_in(socket: net.Conn, line: [u8], directory: Directory) -> Caller fails Refusal {
  caller = directory.log_in(socket, protocol.parse_login(line) else fail Refusal.login)
  if saved.latest().roster.role_of(caller.name) is some(role) and role != caller.role {
    fail Refusal.changed_role
  }

  caller
}

fn reply_to(caller: Caller, input: Input, directory: Directory) -> Text {
  run(caller, input, directory) catch e {
    match e {
      Refusal(refusal) => refusal.line()
      error.Error(failure) => {
        Log.line("can't save a change: {failure}")
        outcome = if failure.had_no_effect() { "wasn't saved" } else { "may not have been saved" }
        "ERR down: that {outcome}\n"
      }
    }
  }
}

fn run(caller: Caller, input: Input, directory: Directory) -> Text {
  // A command is run as it was sent, for its sender, with those whom the hub says are online.
  claim before commands.run(_, sender, sent, here, roles) {
    sender == caller
      and input == :command(sent)
      and identical(roles, directory.roles)
      and (any hub.online() returned names { identical(here, names) })
  }

  // All that's said is what the caller sent, to the room that they named.
  claim before hub.say(speaker, to, text) { speaker == caller and input == :say(to, text) }

  // A ranking is only fetched for the person who asked.
  claim before views.own_ranking(_, owner) { owner == caller }

  // Only the chair starts or ends a round, runs a matching, or releases a student.
  claim before commands.run(_, _, sent, _, _) {
    caller.role is :chair
      or sent is :join(_) | :set_places(_) | :rank(_) | :ask(_)
      or (caller.role is :student and sent is :drop_in)
  }

  // A shutdown sends people away, so interviews that were given out then would leave them out.
  claim before saved_state.Database.change {
    input is :command(:join(_) | :set_places(_) | :rank(_) | :ask(_))
      or last listener.is_stopping returned false
  }

  // The change below is the only one.
  claim saved_state.Database.change.calls.size <= Int(input is :command(_))

  // It's given the rankings, so it returns nothing.
  claim saved_state.Database.change.calls.size == saved_state.Database<State>.change<()>.calls.size

  // **Nothing confirmed is lost.** A command is only confirmed once the store has said that it's
  // saved.
  claim if succeeds and input is :command(_) { saved_state.Database.change returned _ }

  if not input.is_open_to(caller.role) { fail Refusal.role }
  is_paced = caller.role is not :chair and input is not :quit
  if is_paced and not rate.spend(pace, caller.name, 1) { fail Refusal.busy }

  match input {
    :command(command) => {
      if command.is_barred_in_shutdown() and listener.is_stopping() { fail Refusal.stopping }
      online = hub.online()
      database.change(rules.no_caller(), (state, _) => {
        // What's saved is just what the command made of the state, and nothing if it's refused.
        claim before commands.run(given, _, _, _, _) { identical(given, old state) }
        claim if succeeds {
          any commands.run(left, _, _, _, _) returned _ { identical(left, state) }
        } else {
          any commands.run(_, _, _, _, _) failed refusal { fails refusal }
        }

        commands.run(edit state, caller, command, online, directory.roles)
      })

      "OK\n"
    }
    :say(room, message) => "OK {hub.say(caller, room, message).join(" ")}\n"
    :status => hub.status(caller) + "OK\n"
    :query(query) => {
      // The others needn't wait for the hub.
      online = if query is :who | :advisers(_) { hub.online() } else { Set() }
      answer(caller, query, online, directory.roles)
    }
    :quit => "OK\n"
  }
}

// This is given the rankings, so nothing comes out of it but the text that privacy.stet covers.
fn answer(caller: Caller, query: Query, online: Set<Name>, roles: Map<Name, Role>) -> Text
    fails nothing uses saved_state.Store {
  claim last saved_state.Database<State>.state(_) returned latest
    and result == views.answer(latest, caller, query, online, roles)

  views.answer(database.state(), caller, query, online, roles)
}

// The listener calls this whenever a connection ends, unless handle_connection returned normally.
pub fn send_goodbye(socket: net.Conn, reason: listener.EndReason) {
  match reason {
    :full => _ = Net.write(socket, "* BYE the relay is full\n")
    :too_long => _ = Net.write(socket, "* BYE that line is too long\n")
    :draining => _ = Net.write(socket, "* BYE the relay is stopping\n")
    :idle | :stopped(_) | :closed | :aborted => {}
  }
}
