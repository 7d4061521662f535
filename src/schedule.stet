// The rounds of interviews. This file has what's saved, and how a series of rounds begins and ends.
part schedule/history, schedule/advisers, schedule/planning, schedule/dropping_in
part schedule/fair_turns

import server/store
import ./people { Interests, Name }
import ./refusal { Refusal }
import ./requests { Requests }
import ./roster { Roster }
import ./seating { Seats, Seeker, Wanted }

pub type RoundCount = Int where 1 <= it <= 1_000
pub type Minutes = Int where 1 <= it <= 24 * 60

// A series of rounds, as the chair asked for it.
pub data Plan { rounds: RoundCount, minutes: Minutes }

pub type Phase = not_started | interviewing(plan: Plan, last_round: Size) | ranking(plan: Plan)

// Everyone is told where they stand whenever this changes.
pub data Stage { round: Size, phase: Phase, matchings: Size }

data Interview { partner: Name }

pub type Schedule {
  pub readonly phase: Phase = :not_started,
  pub readonly round: Size = 0,  // The latest one. Rounds count from 1, all year.
  pub readonly matchings: Size = 0,
  round_at_matching: Size = 0,  // The latest round before the latest matching.

  // Each interview is here twice, under each person's name and the round.
  interviews: store.Table<(Name, Int), Interview> = store.Table(),
}

pub Schedule is store.Tables

pub fn Schedule.new() -> Schedule { Schedule {} }

pub fn Schedule.stage(self) -> Stage {
  Stage { round: @round, phase: @phase, matchings: @matchings }
}

pub fn Schedule.start(edit self, plan: Plan, roster: Roster, online: Set<Name>, requests: Requests)
    fails Refusal {
  claim succeeds == (old @phase is not :interviewing(..) and (old self).has_a_pair(roster, online))
  claim if succeeds {
    @is_next_round(old self, roster, online) and @has_begun(plan)
  }

  if @phase is :interviewing(..) { fail Refusal.interviewing }
  if not @begin_series(plan, roster, online, requests) { fail Refusal.nobody }
}

// A matching can only be run once a series is over.
pub fn Schedule.finished_series(self) -> Plan fails Refusal {
  match @phase {
    :not_started => fail Refusal.not_started
    :interviewing(..) => fail Refusal.interviewing
    :ranking(plan) => plan
  }
}

// Records a matching, whose results are in `roster`. Those who are still looking get another series
// like the last one. If they aren't online, the chair can start it later.
pub fn Schedule.follow_matching(edit self, roster: Roster, online: Set<Name>, requests: Requests)
    fails Refusal {
  claim succeeds == (old @phase is :ranking(_))
  claim if succeeds { @goes_on_from((old self).with_fresh_start(), roster, online) }

  plan = @finished_series()
  @matchings += 1
  @round_at_matching = @round
  _ = @begin_series(plan, roster, online, requests)
}

// The round is named so that if the clock and the chair both end it, the next one isn't skipped.
pub fn Schedule.end_round(
  edit self,
  round: Int,
  roster: Roster,
  online: Set<Name>,
  requests: Requests,
) fails Refusal {
  claim succeeds == (old @phase is :interviewing(..) and round == old @round)
  claim if succeeds and old @phase is :interviewing(_, last) {
    if round == last { @has_stopped_at(old self) } else { @goes_on_from(old self, roster, online) }
  }

  claim if @phase is :interviewing(..) { @phase == old @phase }

  :interviewing(plan, last_round) = @phase else fail Refusal.round
  if round != @round { fail Refusal.round }
  if round == last_round or not @begin_round(roster, online, requests) { @phase = :ranking(plan) }
}

fn Schedule.begin_series(
  edit self,
  plan: Plan,
  roster: Roster,
  online: Set<Name>,
  requests: Requests,
) -> Bool {
  last_round = @round + plan.rounds
  has_begun = @begin_round(roster, online, requests)
  if has_begun { @phase = :interviewing(plan, last_round) }
  has_begun
}
