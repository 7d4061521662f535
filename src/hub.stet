// Who is connected, and what each of them has yet to be sent. None of it is saved. Only a person's
// own task writes to their socket, so a slow reader holds up nobody else.
import shared_state { SharedState, Table, Tx, Visitor }
import tasks
import ./directory { Caller }
import ./news
import ./people { Name, Role }
import ./refusal { Refusal }
import ./rooms { Message, Room }
import ./schedule { Stage }
import ./state as saved { Progress, Public }
import ./views

const max_outbox_size = 128 << 10  // A client that falls further behind than this is disconnected.
const output_added = tasks.Notify.new()

// If `is_last` is set, the connection ends after this text.
pub data Outbox { text: Text = "", is_last: Bool = false }

data Line { caller: Caller, session: Int, outbox: Outbox = Outbox {} }

pub shared port Lines = SharedState<Hub>

pub type Hub {
  roles: Frozen<Map<Name, Role>>,  // From the people file.
  lines: Table<Name, Line> = Table(),
  sessions: Int = 0,
  announced: Frozen<Public>? = none,  // The latest state that people have been told about.

  // This isn't saved, so a round that a restart interrupts gets its full time again.
  round_ends: MonotonicTime? = none,
}

fn Hub.visit_tables(edit self, edit visitor: Visitor) { @lines.visit(edit visitor) }

pub fn new(roles: Map<Name, Role>) -> SharedState<Hub> {
  shared_state.new(Hub { roles: Frozen.of(roles) }, Hub.visit_tables)
}

// Someone who has been cut off is away, even while their last lines are still being sent.
fn Hub.is_online(self, name: Name) -> Bool {
  @lines.get(name) is some(line) and not line.outbox.is_last
}

fn Hub.online(self) -> Set<Name> {
  // Interviews only go to those whom a message can reach.
  claim every name in result { @is_online(name) }

  // Nobody is left out. The library doesn't claim that `keys` lists every key.
  tested claim every name: Name { result.has(name) or not @is_online(name) }

  Set.of(@lines.keys().filter(name => @is_online(name)))
}

pub fn online() -> Set<Name> { shared_state.read(Lines, hub => hub.online()) }

fn Hub.tell(edit self, edit tx: Tx, name: Name, text: Str) {
  edit outbox = @lines.at_to_edit(name).outbox
  if outbox.is_last { return }
  outbox.is_last = outbox.text.size + text.size > max_outbox_size
  outbox.text.add(if outbox.is_last { "* BYE you fell too far behind\n" } else { text })
  tx.wake_all(output_added.derive_from_text(name))
}

// ## Announcements

// Tells people what has changed since the last announcement. It compares states, so nothing is
// missed if the task that made a change is stopped right after it.
fn Hub.catch_up(edit self, edit tx: Tx, state: Public) {
  // A round keeps its time, whatever else is announced during it.
  claim if (old @announced)?.schedule.stage() == state.schedule.stage() {
    @round_ends == old @round_ends
  }

  if @announced?.progress() == state.progress() { return }
  @set_clock(state.schedule.stage())
  updates = match replace(edit @announced, Frozen.of(copy state)) {
    some(before) => news.between(before, state)
    none => news.for_everyone(:status)
  }

  for name in @lines.keys() {
    caller = @lines.at(name).caller
    notices = match updates.update_for(caller) {
      :nothing => continue
      :stage => views.stage_notice(state, caller, @time_left())
      :status => views.status(state, caller, @roles, @time_left())
    }

    @tell(edit tx, name, notices)
  }
}

// A round's time runs from when it's first announced.
fn Hub.set_clock(edit self, stage: Stage) {
  if @announced?.schedule.stage() == stage { return }
  @round_ends = match stage.phase {
    :interviewing(plan, _) => Clock.monotonic() + 1m * plan.minutes
    :not_started | :ranking(_) => none
  }
}

fn Hub.time_left(self) -> Duration {
  if @round_ends is some(end) { max(end - Clock.monotonic(), 0s) } else { forever }
}

// Returns what has now been announced, and how long its stage has to run.
pub fn announce() -> (Progress, Duration) {
  state = saved.latest()
  shared_state.change(Lines, (hub, tx) => {
    hub.catch_up(edit tx, state)
    (state.progress(), hub.time_left())
  })
}

pub fn status(caller: Caller) -> Text {
  (_, time_left) = announce()
  state = saved.latest()
  roles = shared_state.read(Lines, hub => hub.roles)
  views.status(state, caller, roles, time_left)
}

// ## Talking

// Returns the names of those who were sent the message. Nothing is kept for anyone who's away.
pub fn say(speaker: Caller, room: Room, message: Message) -> List<Name> fails Refusal {
  // **Private rooms.** The message goes to the audience of this room, in the latest saved state.
  claim before Hub.deliver(_, _, names, _) {
    last rooms.audience(seen, from, to) returned allowed
      and from == speaker.name
      and to == room
      and names == allowed
      and (last saved.latest() returned latest and identical(seen, latest))
  }

  claim never uses Hub.tell except [Hub.catch_up, Hub.deliver]

  state = saved.latest()
  audience = rooms.audience(state, speaker.name, room)
  notice = rooms.notice(speaker.name, room, message)
  hearers = shared_state.change(Lines, (hub, tx) => {
    hub.catch_up(edit tx, state)  // People learn of a room before they hear anything in it.
    hub.deliver(edit tx, audience, notice)
  })

  if hearers.is_empty() { fail Refusal.away }
  hearers
}

fn Hub.deliver(edit self, edit tx: Tx, audience: [Name], notice: Str) -> List<Name> {
  claim every name: Name {
    audience.has(name) or identical(@lines.get(name), (old @lines).get(name))
  }

  var reached = List<Name>()
  for name in audience {
    if not @lines.has(name) { continue }
    @tell(edit tx, name, notice)
    if @is_online(name) { reached.push(name) }
  }

  reached
}

// ## Sessions

// However a connection ends, even in a panic, its Session is dropped, and the person goes offline.
pub unique type Session { name: Name, id: Int } cleanup disconnect(name, id)

// A person has one session. The new one wins, since the old one may be on a dead network.
pub fn connect(caller: Caller) -> Session {
  outbox = Outbox { text: status(caller) }
  id = shared_state.change(Lines, (hub, tx) => {
    hub.sessions += 1
    hub.lines.put(caller.name, Line { caller, session: hub.sessions, outbox })
    tx.wake_all(output_added.derive_from_text(caller.name))
    hub.sessions
  })

  Session { name: caller.name, id }
}

fn disconnect(name: Name, id: Int) {
  shared_state.change(Lines, (hub, _) => {
    if hub.is_current(name, id) { hub.lines.remove(name) }
  })
}

fn Hub.is_current(self, name: Name, id: Int) -> Bool { @lines.get(name)?.session == id }

// This is false once the person has logged in somewhere else.
pub fn Session.is_current(self) -> Bool {
  shared_state.read(Lines, hub => hub.is_current(@name, @id))
}

// What to wait on until `has_output` is true.
pub fn Session.signal(self) -> tasks.Notify { output_added.derive_from_text(@name) }

pub fn Session.has_output(self) -> Bool {
  shared_state.read(
    Lines,
    hub => not hub.is_current(@name, @id) or hub.lines.at(@name).outbox.text != "",
  )
}

pub fn Session.take_output(self) -> Outbox {
  shared_state.change(Lines, (hub, _) => hub.take_output(@name, @id))
}

fn Hub.take_output(edit self, name: Name, id: Int) -> Outbox {
  claim every other: Name { @is_online(other) == (old self).is_online(other) }

  if not @is_current(name, id) {
    return Outbox { text: "* BYE you logged in somewhere else\n", is_last: true }
  }

  edit outbox = @lines.at_to_edit(name).outbox
  Outbox { text: replace(edit outbox.text, ""), is_last: outbox.is_last }
}
