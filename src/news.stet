// Who has to be told what, when the saved state has moved on. It's all found by comparing two
// states, so it doesn't matter which commands came between them, or how many.
import ./directory { Caller }
import ./people { Name }
import ./state { Public }

// What someone has to be sent. Their status is the outcome of the matchings, and then the stage.
pub type Update = nothing | stage | status

pub type News { chairs: Update, named: Map<Name, Update> = Map(), others: Update }

pub fn for_everyone(update: Update) -> News { News { chairs: update, others: update } }

pub fn News.update_for(self, caller: Caller) -> Update {
  if caller.role is :chair { @chairs } else { @named.get(caller.name) else @others }
}

// Whatever this looks at has to move `Public.progress`, or nobody will ask for the news.
pub fn between(before: Public, after: Public) -> News {
  if before.schedule.matchings != after.schedule.matchings { return for_everyone(:status) }

  var news = for_everyone(:stage)
  if before.schedule.stage() == after.schedule.stage() {
    news = for_everyone(:nothing)
    for name in newly_paired(before, after) { news.named[name] = :stage }
  }

  for release in after.roster.releases_since(before.roster) {
    room = [release.student, release.adviser] + after.roster.students_of(release.adviser)
    for name in room { news.named[name] = :status }
    news.chairs = :status
  }

  news
}

// Both sides of each interview that has been added to the round.
fn newly_paired(before: Public, after: Public) -> List<Name> {
  if before.schedule.total_interviews() == after.schedule.total_interviews() { return [] }

  var names = List<Name>()
  for adviser in after.roster.advisers.all().keys() {
    if before.schedule.partner(adviser) is not none { continue }
    if after.schedule.partner(adviser) is some(student) { names.extend([adviser, student]) }
  }

  names
}
