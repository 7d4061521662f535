// The advisers whom each student has asked to meet. These are as private as the rankings.
import server/store
import ./cutoffs { Cutoff }
import ./directory { Caller }
import ./people { Name, Role }
import ./refusal { Refusal }
import ./roster { Roster }
import ./schedule { Schedule }

// Which requests are done follows from the interviews, so planning a round never writes here.
data RequestList {
  advisers: List<Name>,  // Most wanted first.
  cutoff: Cutoff,
}

RequestList is store.Row { cutoff as "round" }

pub type Requests { lists: store.Table<Name, RequestList> = store.Table() }

pub Requests is store.Tables

pub fn Requests.new() -> Requests { Requests {} }

// This student's saved list is just these names, and was sent in this round.
pub spec fn Requests.holds(self, student: Name, names: [Name?], round: Int) -> Bool {
  @lists.row(student) is some(list)
    and list.cutoff == round
    and list.advisers.size == names.size
    and every at, adviser in list.advisers { names[at] == adviser }
}

pub spec fn Requests.is_same_for(self, other: Requests, student: Name) -> Bool {
  @lists.row(student) == other.lists.row(student)
}

// This student's list is as it was in `before`, but its cutoff is before this round.
pub spec fn Requests.is_cut_off_before(self, before: Requests, student: Name, round: Int) -> Bool {
  sent = before.lists.row(student) else return @lists.row(student) is none
  @lists.row(student) is some(list)
    and list.advisers == sent.advisers
    and list.cutoff == min(sent.cutoff, round - 1)
}

// Replaces the caller's list. `round` is the latest one, and a none is a word that wasn't a name.
pub fn Requests.submit(
  edit self,
  caller: Caller,
  names: [Name?],
  round: Size,
  roster: Roster,
  roles: Map<Name, Role>,
) fails Refusal {
  // A student who has joined may ask for up to five different advisers who haven't left.
  claim succeeds
    == (roster.students.has(caller.name)
      and names.size <= 5
      and names.all_distinct(name => name)
      and every name in names {
        name is some(it) and roster.advisers.has(it) and roles.get(it) == :adviser
      })

  if not roster.students.has(caller.name) { fail Refusal.not_joined }
  if names.size > people.max_requests { fail Refusal.too_many }

  var advisers = List<Name>()
  for name in names {
    adviser = name else fail Refusal.not_adviser
    if not roster.has_adviser(adviser, roles) { fail Refusal.not_adviser }
    advisers.push(adviser)
  }

  if Set.of(advisers).size < advisers.size { fail Refusal.repeated }
  @lists.put(caller.name, RequestList { advisers, cutoff: round })
}

pub fn Requests.note_drop_in(edit self, student: Name, round: Size) {
  _ = @lists.update(student, list => { list.cutoff = cutoffs.after_drop_in(list.cutoff, round) })
}

pub data Request { adviser: Name, is_done: Bool }

// A student's requests, most wanted first.
pub fn Requests.list_of(self, student: Name, schedule: Schedule) -> List<Request> {
  claim result.map(request => request.adviser) == (@lists.row(student)?.advisers else [])

  // A request is done once an interview between the two has begun after it was sent.
  claim if @lists.row(student) is some(sent) {
    every request in result {
      request.is_done == any round: Int {
        round > sent.cutoff and schedule.partner_in(student, round) == request.adviser
      }
    }
  }

  list = @lists.get(student) else return []
  last_met = schedule.latest_meetings(student)
  list.advisers.map(adviser => {
    is_done = last_met.get(adviser) is some(round) and cutoffs.was_sent_before(list.cutoff, round)
    Request { adviser, is_done }
  })
}
