// The rounds of interviews: which one is on, and who has met whom.
part fair_turns

import server/store
import ./people { Interests, Name }
import ./refusal { Refusal }
import ./requests { Requests }
import ./roster { Roster }
import ./seating { Seats, Seeker, Wanted }

pub type RoundCount = Int where 1 <= it <= 1_000
pub type Minutes = Int where 1 <= it <= 24 * 60

// A series of rounds, as the chair asked for it.
pub data Plan { rounds: RoundCount, minutes: Minutes }

pub type Phase = not_started | interviewing(plan: Plan, last_round: Size) | ranking(plan: Plan)

// Everyone is told where they stand whenever this changes.
pub data Stage { round: Size, phase: Phase, matchings: Size }

data Interview { partner: Name }

pub type Schedule {
  pub readonly phase: Phase = :not_started,
  pub readonly round: Size = 0,  // The latest one. Rounds count from 1, all year.
  pub readonly matchings: Size = 0,
  round_at_matching: Size = 0,  // The latest round before the latest matching.

  // Each interview is here twice, under each person's name and the round.
  interviews: store.Table<(Name, Int), Interview> = store.Table(),
}

pub Schedule is store.Tables

pub fn Schedule.new() -> Schedule { Schedule {} }

pub fn Schedule.stage(self) -> Stage {
  Stage { round: @round, phase: @phase, matchings: @matchings }
}

// ## Who has met whom

pub spec fn Schedule.partner_in(self, name: Name, round: Int) -> Name? {
  @interviews.row((name, round))?.partner
}

pub spec fn Schedule.is_meeting(self, name: Name, other: Name) -> Bool {
  @phase is :interviewing(..) and @partner_in(name, @round) == other
}

pub spec fn Schedule.has_met(self, name: Name, other: Name) -> Bool {
  any round: Int { @partner_in(name, round) == other }
}

// Returns whom this person is in an interview with now.
pub fn Schedule.partner(self, name: Name) -> Name? {
  if @phase is :interviewing(..) { @interviews.get((name, @round))?.partner } else { none }
}

pub fn Schedule.interview_count(self, name: Name) -> Size { @interviews.count_under(name) }

pub fn Schedule.total_interviews(self) -> Size { @interviews.size() / 2 }

pub fn Schedule.latest_round_of(self, name: Name) -> Int? {
  [(_, round)] = @interviews.all().under(name).reversed().limit(1).keys() else return none
  round
}

pub fn Schedule.has_interview_since_matching(self, name: Name) -> Bool {
  @latest_round_of(name) is some(round) and round > @round_at_matching
}

// Everyone whom this person has met, or is meeting now, in the order of their first interviews.
pub fn Schedule.met(self, name: Name) -> Set<Name> {
  claim every other: Name { result.has(other) == @has_met(name, other) }

  rows = @interviews.all().under(name).to_list()
  prove every (key, interview) in rows { @partner_in(name, key.1) == interview.partner }
  prove every round: Int {
    if @interviews.row((name, round)) is not none { rows.map(row => row.0).has((name, round)) }
  }

  Set.of(rows.map(((_, interview)) => interview.partner))
}

// ## Rounds

pub fn Schedule.start(edit self, plan: Plan, roster: Roster, online: Set<Name>, requests: Requests)
    fails Refusal {
  claim succeeds == (old @phase is not :interviewing(..) and (old self).has_a_pair(roster, online))
  claim if succeeds {
    @is_next_round(old self, roster, online) and @has_begun(plan)
  }

  if @phase is :interviewing(..) { fail Refusal.interviewing }
  if not @begin_series(plan, roster, online, requests) { fail Refusal.nobody }
}

// A matching can only be run once a series is over.
pub fn Schedule.finished_series(self) -> Plan fails Refusal {
  match @phase {
    :not_started => fail Refusal.not_started
    :interviewing(..) => fail Refusal.interviewing
    :ranking(plan) => plan
  }
}

// Records a matching, whose results are in `roster`. Those who are still looking get another series
// like the last one. If they aren't online, the chair can start it later.
pub fn Schedule.follow_matching(edit self, roster: Roster, online: Set<Name>, requests: Requests)
    fails Refusal {
  claim succeeds == (old @phase is :ranking(_))
  claim if succeeds { @goes_on_from((old self).with_fresh_start(), roster, online) }

  plan = @finished_series()
  @matchings += 1
  @round_at_matching = @round
  _ = @begin_series(plan, roster, online, requests)
}

// The round is named so that if the clock and the chair both end it, the next one isn't skipped.
pub fn Schedule.end_round(
  edit self,
  round: Int,
  roster: Roster,
  online: Set<Name>,
  requests: Requests,
) fails Refusal {
  claim succeeds == (old @phase is :interviewing(..) and round == old @round)
  claim if succeeds and old @phase is :interviewing(_, last) {
    if round == last { @has_stopped_at(old self) } else { @goes_on_from(old self, roster, online) }
  }

  claim if @phase is :interviewing(..) { @phase == old @phase }

  :interviewing(plan, last_round) = @phase else fail Refusal.round
  if round != @round { fail Refusal.round }
  if round == last_round or not @begin_round(roster, online, requests) { @phase = :ranking(plan) }
}

fn Schedule.begin_series(
  edit self,
  plan: Plan,
  roster: Roster,
  online: Set<Name>,
  requests: Requests,
) -> Bool {
  last_round = @round + plan.rounds
  has_begun = @begin_round(roster, online, requests)
  if has_begun { @phase = :interviewing(plan, last_round) }
  has_begun
}

// Returns false, and changes nothing, if no two people who are online can be paired.
fn Schedule.begin_round(edit self, roster: Roster, online: Set<Name>, requests: Requests) -> Bool {
  claim result == (old self).has_a_pair(roster, online)
  claim if result { @is_next_round(old self, roster, online) } else { identical(self, old self) }

  // Who gets an interview is decided without the requests.
  claim if result {
    @adds_turns_for(old self, roster, seating.seat_students((old self).seekers(roster, online)))
  }

  seekers = @seekers(roster, online)
  usual = seating.seat_students(seekers)
  seats = seating.grant_requests(seekers, usual, @wanted(requests, usual))
  prove every adviser, student in seats { @could_meet(roster, online, student, adviser) }
  prove every student: Name {
    every adviser: Name {
      if @could_meet(roster, online, student, adviser) {
        seating.is_seated(seats, student)
          or (seats.get(adviser) is some(other) and @is_ahead(roster, other, student))
      }
    }
  }

  if seats.is_empty() { return false }

  @round += 1
  @record(seats)
  true
}

// Only the requests of those who get an interview are read, so a refused START can't be timed to
// learn whether anyone has some.
fn Schedule.wanted(self, requests: Requests, usual: Seats) -> Wanted {
  var wanted = Wanted()
  for _, student in usual {
    list = requests.list_of(student, self)
    wanted[student] = list.map(request => if request.is_done { none } else { request.adviser })
  }

  wanted
}

fn Schedule.record(edit self, seats: Seats) {
  claim every adviser, student in seats {
    @partner_in(adviser, @round) == student
      and @partner_in(student, @round) == adviser
      and (old self).partner_in(adviser, @round) is none
      and (old self).partner_in(student, @round) is none
  }

  claim every name: Name {
    every round: Int {
      @partner_in(name, round) == (old self).partner_in(name, round)
        or (round == @round and (seats.has(name) or seating.is_seated(seats, name)))
    }
  }

  for adviser, student in seats {
    invariant every host, guest in seats {
      _rest.has(host)
        or (@partner_in(host, @round) == guest
          and @partner_in(guest, @round) == host
          and (old self).partner_in(host, @round) is none
          and (old self).partner_in(guest, @round) is none)
    }

    invariant every name: Name {
      every round: Int {
        @partner_in(name, round) == (old self).partner_in(name, round)
          or (round == @round
            and (old self).partner_in(name, round) is none
            and (seats.has(name) or seating.is_seated(seats, name)))
      }
    }

    @interviews.insert((student, @round), Interview { partner: adviser })
    @interviews.insert((adviser, @round), Interview { partner: student })
  }
}

// An adviser who can give an interview in this round.
data Host { name: Name, interests: Interests, interviews: Size }

spec fn has_host(hosts: [Host], name: Name) -> Bool {
  any host in hosts { host.name == name }
}

fn Schedule.hosts(self, roster: Roster, online: Set<Name>) -> List<Host> {
  claim every name: Name { has_host(result, name) == is_hosting(roster, online, name) }

  var hosts = List<Host>()
  for (name, adviser) in roster.advisers.all().to_list() {
    if not online.has(name) or roster.free_places(name) == 0 { continue }
    hosts.push(Host { name, interests: adviser.interests, interviews: @interview_count(name) })
  }

  hosts
}

fn Schedule.seekers(self, roster: Roster, online: Set<Name>) -> Map<Name, Seeker> {
  claim every name: Name { result.has(name) == is_seeking(roster, online, name) }
  claim every student, seeker in result { seeker.arrival == roster.arrival_of(student) }
  claim every student, seeker in result {
    seeker.interviews == @turns(student) and every adviser: Name {
      seeker.options.has(adviser) == @could_meet(roster, online, student, adviser)
    }
  }

  hosts = @hosts(roster, online)
  var seekers = Map<Name, Seeker>()
  for (name, student) in roster.students.all().to_list() {
    if not online.has(name) or not roster.is_looking(name) { continue }
    seekers[name] = Seeker {
      interviews: @interview_count(name),
      arrival: student.arrival,
      options: @options(name, student.interests, hosts),
    }
  }

  seekers
}

// The advisers whom a student hasn't met since the latest matching. New faces come first, then
// those with the most shared topics, and then the least busy.
fn Schedule.options(self, student: Name, interests: Interests, hosts: [Host]) -> List<Name> {
  claim every name: Name {
    result.has(name) == (has_host(hosts, name) and not @has_met_since_matching(student, name))
  }

  last_met = @latest_meetings(student)
  topics = Set.of(interests)
  var scored = List<(Bool, Int, Size, Name)>()
  for at, host in hosts {
    invariant every name: Name {
      (any score in scored { score.3 == name })
        == (has_host(hosts[..at], name) and not @has_met_since_matching(student, name))
    }

    if last_met.get(host.name) is some(round) and round > @round_at_matching { continue }
    shared_topics = host.interests.count(topic => topics.has(topic))
    scored.push((last_met.has(host.name), -shared_topics, host.interviews, host.name))
  }

  scored.sorted().map(((_, _, _, name)) => name)
}

// The round in which a student last met each adviser.
pub fn Schedule.latest_meetings(self, student: Name) -> Map<Name, Int> {
  claim every name, round in result { @partner_in(student, round) == name }
  claim every round: Int {
    if @partner_in(student, round) is some(name) {
      result.get(name) is some(latest) and round <= latest
    }
  }

  var last_met = Map<Name, Int>()
  rows = @interviews.all().under(student).to_list()
  prove every round: Int {
    if @interviews.row((student, round)) is not none {
      rows.map(row => row.0).has((student, round))
    }
  }

  for at, ((_, round), interview) in rows {
    invariant every name, earlier in last_met { @partner_in(student, earlier) == name }
    invariant every i in 0..at {
      last_met.get(rows[i].1.partner) is some(known) and rows[i].0.1 <= known
    }

    edit latest = last_met.get_or_insert(interview.partner, round)
    latest = max(latest, round)
  }

  last_met
}

// ## Dropping in

// Gives a student an interview for the rest of the round that's on, and returns the adviser.
pub fn Schedule.drop_in(edit self, student: Name, roster: Roster, online: Set<Name>) -> Name
    fails Refusal {
  claim succeeds == any adviser: Name { (old self).may_drop_in(roster, online, student, adviser) }
  claim if succeeds {
    (old self).may_drop_in(roster, online, student, result)
      and @pairs_just(old self, student, result)
  } else {
    identical(self, old self)
  }

  interests = roster.students.get(student)?.interests else fail Refusal.not_joined
  if not @is_waiting(student, roster, online) { fail Refusal.wait }

  idle = @hosts(roster, online).filter(host => @partner(host.name) is none)
  available = @options(student, interests, idle)
  adviser = @fair_options(student, available, roster, online).first() else fail Refusal.wait
  @record(Map.of_pairs([(adviser, student)]))
  adviser
}

// Whether a round is on, and this student is here and wants an interview, but has none in it.
fn Schedule.is_waiting(self, student: Name, roster: Roster, online: Set<Name>) -> Bool {
  @phase is :interviewing(..)
    and online.has(student)
    and roster.is_looking(student)
    and @partner(student) is none
}

// Leaves out each adviser who could see a waiting student who has had fewer interviews.
fn Schedule.fair_options(
  self,
  student: Name,
  take advisers: List<Name>,
  roster: Roster,
  online: Set<Name>,
) -> List<Name> {
  claim every adviser: Name {
    result.has(adviser)
      == ((old advisers).has(adviser)
        and every other: Name { not @would_pass(roster, online, student, other, adviser) })
  }

  turns = @interview_count(student)
  others = roster.students.all().keys()
  for at, other in others {
    invariant every adviser: Name {
      advisers.has(adviser)
        == ((old advisers).has(adviser)
          and every i in 0..at { not @would_pass(roster, online, student, others[i], adviser) })
    }

    if advisers.is_empty() { break }
    if not @is_waiting(other, roster, online) or @interview_count(other) >= turns { continue }
    last_met = @latest_meetings(other)
    advisers.retain(adviser => last_met.get(adviser) is some(round) and round > @round_at_matching)
  }

  advisers
}
