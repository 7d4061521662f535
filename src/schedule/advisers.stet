// Which advisers a student could see, and in what order. Planning and dropping in both use this.
part of schedule

// An adviser who can give an interview in this round.
data Host { name: Name, interests: Interests, interviews: Size }

spec fn has_host(hosts: [Host], name: Name) -> Bool {
  any host in hosts { host.name == name }
}

fn Schedule.hosts(self, roster: Roster, online: Set<Name>) -> List<Host> {
  claim every name: Name { has_host(result, name) == is_hosting(roster, online, name) }

  var hosts = List<Host>()
  for (name, adviser) in roster.advisers.all().to_list() {
    if not online.has(name) or roster.free_places(name) == 0 { continue }
    hosts.push(Host { name, interests: adviser.interests, interviews: @interview_count(name) })
  }

  hosts
}

// The advisers whom a student hasn't met since the latest matching. New faces come first, then
// those with the most shared topics, and then the least busy.
fn Schedule.options(self, student: Name, interests: Interests, hosts: [Host]) -> List<Name> {
  claim every name: Name {
    result.has(name) == (has_host(hosts, name) and not @has_met_since_matching(student, name))
  }

  last_met = @latest_meetings(student)
  topics = Set.of(interests)
  var scored = List<(Bool, Int, Size, Name)>()
  for at, host in hosts {
    invariant every name: Name {
      (any score in scored { score.3 == name })
        == (has_host(hosts[..at], name) and not @has_met_since_matching(student, name))
    }

    if @is_since_matching(last_met.get(host.name)) { continue }
    shared_topics = host.interests.count(topic => topics.has(topic))
    scored.push((last_met.has(host.name), -shared_topics, host.interviews, host.name))
  }

  scored.sorted().map(((_, _, _, name)) => name)
}
