// Everyone's private list. No other module can read the table, so keep this one small: whatever it
// returns is all that can ever be shown.
import server/store
import ./directory { Caller }
import ./people { Name }
import ./refusal { Refusal }
import ./schedule { Schedule }

data Ranking {
  names: List<Name>,  // Best first.
  round: Size,        // The latest round when it was sent.
}

pub type Rankings { lists: store.Table<Name, Ranking> = store.Table() }

pub Rankings is store.Tables

pub fn Rankings.new() -> Rankings { Rankings {} }

// Replaces the caller's list. Whether it's accepted doesn't depend on anyone else's.
pub fn Rankings.submit(edit self, caller: Caller, names: [Name], schedule: Schedule) fails Refusal {
  met = schedule.met(caller.name)
  if not names.all(name => met.has(name)) { fail Refusal.not_met }
  if Set.of(names).size < names.size { fail Refusal.repeated }
  @lists.put(caller.name, Ranking { names: copy names, round: schedule.round })
}

// This takes a Caller and not a name, so a list is only given to whoever showed its owner's token.
pub fn Rankings.own_list(self, caller: Caller) -> List<Name> { @list_of(caller.name) }

// Whether this person has sent a list, even an empty one, since their latest interview began.
pub fn Rankings.is_up_to_date(self, name: Name, schedule: Schedule) -> Bool {
  latest = schedule.latest_round_of(name) else return true
  @lists.get(name) is some(ranking) and ranking.round >= latest
}

fn Rankings.list_of(self, name: Name) -> List<Name> { @lists.get(name)?.names else [] }
