// Handles one connection. A write gets its reply only once it's safely on disk.
import error
import net
import server/listener
import server/rules
import ./directory { Caller, Directory }
import ./protocol { Request }
import ./refusal { Refusal }
import ./state { database }

const max_login_size = 512

pub const options: listener.Options = listener.Options { shutdown_timeout: 4s }

pub fn handle_connection(edit connection: listener.Connection, directory: Directory) {
  connection.mark_idle()
  line = connection.read_line(max_login_size)

  // A stranger gets one try, since they may be guessing, or speaking some other protocol.
  caller = log_in(connection.socket, line, directory) catch refusal {
    return connection.send(refusal.line())
  }

  connection.send("OK {caller.name} {caller.role.name}\n")
  loop {
    connection.mark_idle()
    connection.send(reply_to(caller, connection.read_line(protocol.max_line_size)))
  }
}

fn log_in(socket: net.Conn, line: [u8], directory: Directory) -> Caller fails Refusal {
  caller = directory.log_in(socket, protocol.parse_login(line) else fail Refusal.login)
  if database.state().roster.role_of(caller.name) is some(role) and role != caller.role {
    fail Refusal.changed_role
  }

  caller
}

fn reply_to(caller: Caller, line: [u8]) -> Text {
  run(caller, protocol.parse(line)) catch e {
    match e {
      Refusal(refusal) => refusal.line()
      error.Error(failure) => {
        Log.line("can't save a change: {failure}")
        outcome = if failure.had_no_effect() { "wasn't saved" } else { "may not have been saved" }
        "ERR down: that {outcome}\n"
      }
    }
  }
}

fn run(caller: Caller, request: Request) -> Text {
  match request {
    :join(interests) => database.change(
      rules.no_caller(),
      (state, _) => state.roster.join(caller.name, caller.role, interests),
    )
  }

  "OK\n"
}

// The listener calls this whenever a connection ends, unless handle_connection returned normally.
pub fn send_goodbye(socket: net.Conn, reason: listener.EndReason) {
  match reason {
    :full => _ = Net.write(socket, "* BYE the relay is full\n")
    :too_long => _ = Net.write(socket, "* BYE that line is too long\n")
    :draining => _ = Net.write(socket, "* BYE the relay is stopping\n")
    :idle | :stopped(_) | :closed | :aborted => {}
  }
}
