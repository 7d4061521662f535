// Who is connected, and what each of them has yet to be sent. None of it is saved. Only a person's
// own task writes to their socket, so a slow reader holds up nobody else.
import shared_state { SharedState, Table, Visitor }
import tasks
import ./directory { Caller }
import ./people { Name }

const output_added = tasks.Notify.new()

// If `is_last` is set, the connection ends after this text.
pub data Outbox { text: Text = "", is_last: Bool = false }

data Line { session: Int, outbox: Outbox = Outbox {} }

pub shared port Lines = SharedState<Hub>

pub type Hub { lines: Table<Name, Line> = Table(), sessions: Int = 0 }

fn Hub.visit_tables(edit self, edit visitor: Visitor) { @lines.visit(edit visitor) }

pub fn new() -> SharedState<Hub> { shared_state.new(Hub {}, Hub.visit_tables) }

pub fn online() -> Set<Name> { Set.of(shared_state.read(Lines, hub => hub.lines.keys())) }

// ## Sessions

// However a connection ends, even in a panic, its Session is dropped, and the person goes offline.
pub unique type Session { name: Name, id: Int } cleanup disconnect(name, id)

// A person has one session. The new one wins, since the old one may be on a dead network.
pub fn connect(caller: Caller) -> Session {
  id = shared_state.change(Lines, (hub, tx) => {
    hub.sessions += 1
    hub.lines.put(caller.name, Line { session: hub.sessions })
    tx.wake_all(output_added.derive_from_text(caller.name))
    hub.sessions
  })

  Session { name: caller.name, id }
}

fn disconnect(name: Name, id: Int) {
  shared_state.change(Lines, (hub, _) => {
    if hub.is_current(name, id) { hub.lines.remove(name) }
  })
}

fn Hub.is_current(self, name: Name, id: Int) -> Bool { @lines.get(name)?.session == id }

// What to wait on until `has_output` is true.
pub fn Session.signal(self) -> tasks.Notify { output_added.derive_from_text(@name) }

pub fn Session.has_output(self) -> Bool {
  shared_state.read(
    Lines,
    hub => not hub.is_current(@name, @id) or hub.lines.at(@name).outbox.text != "",
  )
}

pub fn Session.take_output(self) -> Outbox {
  shared_state.change(Lines, (hub, _) => {
    if not hub.is_current(@name, @id) {
      return Outbox { text: "* BYE you logged in somewhere else\n", is_last: true }
    }

    replace(edit hub.lines.at_to_edit(@name).outbox, Outbox {})
  })
}
