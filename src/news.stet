// Who has to be told what, when the saved state has moved on. It's all found by comparing two
// states, so it doesn't matter which commands came between them, or how many.
import ./directory { Caller }
import ./people { Name }
import ./state { Public }

// What someone has to be sent. Their status is the outcome of the matchings, and then the stage.
pub type Update = nothing | stage | status

pub type News { chairs: Update, named: Map<Name, Update> = Map(), others: Update }

pub fn for_everyone(update: Update) -> News { News { chairs: update, others: update } }

pub fn News.update_for(self, caller: Caller) -> Update {
  if caller.role is :chair { @chairs } else { @named.get(caller.name) else @others }
}

// Whatever this looks at has to move `Public.progress`, or nobody will ask for the news.
pub fn between(before: Public, after: Public) -> News {
  if before.schedule.matchings != after.schedule.matchings { return for_everyone(:status) }
  is_same_stage = before.schedule.stage() == after.schedule.stage()
  var news = for_everyone(if is_same_stage { :nothing } else { :stage })

  // Each interview has one adviser, and so does each final room.
  for adviser in after.roster.advisers.all().keys() {
    if after.schedule.partner(adviser) is some(student)
        and before.schedule.partner(adviser) is none {
      for name in [adviser, student] { _ = news.named.get_or_insert(name, :stage) }
    }

    // Between matchings, a final room can only lose students.
    if after.roster.places_taken(adviser) != before.roster.places_taken(adviser) {
      for name in before.roster.students_of(adviser) + [adviser] { news.named[name] = :status }
      news.chairs = :status
    }
  }

  news
}
