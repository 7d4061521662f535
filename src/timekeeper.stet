// The background task that announces each new stage, release or DROPIN, and ends rounds on time.
import error
import tasks
import server/listener
import server/rules
import server/saved_state
import ./hub
import ./refusal { Refusal }
import ./schedule { Schedule }
import ./state as saved { database, State }

const retry_delay = 5s

// A shutdown sends everyone offline. A round that ended then would look like the last one.
fn should_stop() -> Bool { tasks.is_canceled() or listener.is_stopping() }

pub fn run() {
  claim never uses saved_state.Database.change except [keep_time]

  while not should_stop() {
    tasks.isolated(keep_time) catch failure {
      Log.line("can't move on to the next round: {failure}")
      _ = tasks.sleep(retry_delay)
    }
  }
}

// Returns when there's something new to announce.
fn keep_time() fails error.Error {
  claim before Schedule.end_round(_, _, _, here, _) {
    any hub.online() returned names { identical(here, names) }
  }

  claim before saved_state.Database.change { last listener.is_stopping returned false }
  claim saved_state.Database.change.calls.size <= 1

  // The change is given the rankings, so it returns nothing.
  claim saved_state.Database.change.calls.size == saved_state.Database<State>.change<()>.calls.size

  (progress, time_left) = hub.announce()
  news = saved.watch_progress(progress)
  if news.key.wait_until(time_left, () => news.is_due()) or should_stop() { return }

  online = hub.online()
  database.change(rules.no_caller(), (state, _) => {
    // The clock only ends the round, and leaves the rankings, requests, places and matches alone.
    claim before Schedule.end_round(schedule, _, roster, _, requests) {
      identical(schedule, old state.schedule)
        and identical(roster, old state.roster)
        and identical(requests, old state.requests)
    }

    claim fails == (Schedule.end_round failed _)
    claim if succeeds {
      any Schedule.end_round(schedule, _, _, _, _) returned _ {
        identical(state, State { ..old state, schedule })
      }
    }

    state.schedule.end_round(progress.stage.round, state.roster, online, state.requests)
  }) catch Refusal(_) {}  // The chair has just ended it.
}
