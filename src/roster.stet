// The students and advisers who have joined, and who is matched with whom.
import server/store
import ./matching { Match }
import ./people { Interests, Name, Places, Role }
import ./refusal { Refusal }

pub data Student {
  interests: Interests,
  arrival: Size,  // How many students had joined before this one.
}

pub data Adviser { interests: Interests, places: Places = 1 }

pub data Placement { adviser: Name }
pub data PlacementIndexes { adviser: store.Index<Name> }

pub PlacementIndexes is store.Indexes<Name, Placement> {
  fn add_keys(edit self, _student: Name, placement: Placement) { @adviser.add(placement.adviser) }
}

// A match that was undone, and the role that the people file then gave each of the two, if any.
pub data Release { student: Name, adviser: Name, student_role: Role?, adviser_role: Role? }

pub type Roster {
  pub readonly students: store.Table<Name, Student> = store.Table(),
  pub readonly advisers: store.Table<Name, Adviser> = store.Table(),

  // The matches, by student.
  pub readonly placements: store.Table<Name, Placement, store.InMemory, PlacementIndexes> =
    store.Table(),

  // The releases since the relay started, numbered from 0. Two things depend on these, so none can
  // be removed. `news.between` reads them to find whom to tell. And `State.rules` won't save a
  // change that undoes a match unless it adds one that excuses that, since it isn't given the
  // people file.
  pub readonly releases: store.Table<Int, Release, store.Unsaved> = store.Table(),
}

pub Roster is store.Tables

pub fn Roster.new() -> Roster { Roster {} }

// Returns the role in which a person joined, or none if they haven't.
pub fn Roster.role_of(self, name: Name) -> Role? {
  if @students.has(name) { :student } else if @advisers.has(name) { :adviser } else { none }
}

// Someone has left once the people file no longer has them in the role that they joined in.
fn has_left(name: Name, joined_as: Role, roles: Map<Name, Role>) -> Bool {
  roles.get(name) != joined_as
}

// Whether this is a student who has joined and hasn't left.
pub fn Roster.has_student(self, name: Name, roles: Map<Name, Role>) -> Bool {
  @students.has(name) and not has_left(name, :student, roles)
}

// Whether this is an adviser who has joined and hasn't left.
pub fn Roster.has_adviser(self, name: Name, roles: Map<Name, Role>) -> Bool {
  @advisers.has(name) and not has_left(name, :adviser, roles)
}

pub fn Roster.has_person(self, name: Name, roles: Map<Name, Role>) -> Bool {
  @has_student(name, roles) or @has_adviser(name, roles)
}

// Someone who hasn't joined comes after all who have.
pub spec fn Roster.arrival_of(self, student: Name) -> Int {
  @students.row(student)?.arrival else @students.count_in(:all)
}

// Joining again only replaces the person's interests.
pub fn Roster.join(edit self, name: Name, role: Role, interests: Interests) fails Refusal {
  if @role_of(name) is some(earlier) and earlier != role { fail Refusal.changed_role }
  match role {
    :student => {
      if @students.update(name, student => { student.interests = interests }) { return }
      if @students.size() >= people.max_students { fail Refusal.full }
      @students.insert(name, Student { interests, arrival: @students.size() })
    }
    :adviser => {
      if @advisers.update(name, adviser => { adviser.interests = interests }) { return }
      if @advisers.size() >= people.max_advisers { fail Refusal.full }
      @advisers.insert(name, Adviser { interests })
    }
    :chair => fail Refusal.role
  }
}

pub fn Roster.set_places(edit self, name: Name, places: Places) fails Refusal {
  claim succeeds == (old @advisers.has(name) and places >= old @load(name))
  claim if succeeds { @places_offered(name) == places }

  if places < @places_taken(name) { fail Refusal.taken }
  if not @advisers.update(name, adviser => { adviser.places = places }) { fail Refusal.not_joined }
}

// This is for someone who is known to have joined.
pub fn Roster.interests(self, name: Name) -> Interests {
  @students.get(name)?.interests else @advisers.get(name)?.interests else panic("not in the roster")
}

// ## Matches

pub spec fn Roster.adviser_of(self, student: Name) -> Name? { @placements.row(student)?.adviser }

pub spec fn Roster.places_offered(self, adviser: Name) -> Int {
  @advisers.row(adviser)?.places else 0
}

spec fn Roster.placed_with(self, adviser: Name) -> SpecMap<Name, Placement> {
  @placements.contents().filter((_, placement) => placement.adviser == adviser)
}

// How many students an adviser has, over all matchings. This counts the rows, and not the index.
pub spec fn Roster.load(self, adviser: Name) -> Int { @placed_with(adviser).size() }

pub fn Roster.places_taken(self, adviser: Name) -> Int {
  claim result == min(@load(adviser), 1 << 50)  // The store's counts stop there.

  @placements.count_by(it => it.adviser, adviser)
}

pub fn Roster.students_of(self, adviser: Name) -> List<Name> {
  claim every name: Name { result.has(name) == (@adviser_of(name) == adviser) }

  @placements.all_with_key(it => it.adviser, adviser).keys()
}

// This is 0 for anyone who isn't an adviser.
pub fn Roster.free_places(self, name: Name) -> Size {
  claim result == if @advisers.has(name) { @places_offered(name) - @load(name) } else { 0 }

  adviser = @advisers.get(name) else return 0
  adviser.places - @places_taken(name)
}

// Whether this is a student with no adviser, or an adviser with a free place.
pub fn Roster.is_looking(self, name: Name) -> Bool {
  if @students.has(name) { not @placements.has(name) } else { @free_places(name) > 0 }
}

// This roster is `before` with these matches added, and nothing else changed.
pub spec fn Roster.adds_just(self, before: Roster, matches: [Match]) -> Bool {
  identical(self, Roster { ..before, placements: @placements })
    and every pair in matches {
      before.adviser_of(pair.student) is none and @adviser_of(pair.student) == pair.adviser
    }
    and every name: Name {
      matches.any(pair => pair.student == name)
        or identical(@placements.row(name), before.placements.row(name))
    }
    and every adviser: Name {
      @load(adviser) == before.load(adviser) + matching.load(matches, adviser)
    }
}

// Only deferred acceptance can make a Match, so nothing else can place a student.
pub fn Roster.place(edit self, matches: [Match]) {
  claim @adds_just(old self, matches)

  for at, pair in matches {
    invariant @adds_just(old self, matches[..at])

    @add_placement(pair.student, Placement { adviser: pair.adviser })
  }
}

fn Roster.add_placement(edit self, student: Name, placement: Placement) {
  claim every name: Name {
    @load(name) == (old self).load(name) + Int(name == placement.adviser)
  }

  spec before = self
  @placements.insert(student, placement)
  prove every name: Name {
    @load(name) == before.load(name) + Int(name == placement.adviser)
  } by {
    earlier = before.placed_with(name)
    same_size(
      @placed_with(name),
      if name == placement.adviser { earlier.with_entry(student, placement) } else { earlier },
    )
  }
}

// This student has a match, and the people file no longer has both of the two in their roles.
pub spec fn Roster.is_stranded(self, student: Name, roles: Map<Name, Role>) -> Bool {
  @adviser_of(student) is some(adviser)
    and not (roles.get(student) == :student and roles.get(adviser) == :adviser)
}

// This roster is `before` without this student's match, and with nothing else changed.
pub spec fn Roster.drops_just(self, before: Roster, student: Name) -> Bool {
  identical(self, Roster { ..before, placements: @placements, releases: @releases })
    and @adviser_of(student) is none
    and @placements.differs_only_at(before.placements, student)
    and every name: Name {
      @load(name) == before.load(name) - Int(before.adviser_of(student) == name)
    }
}

// Undoes a student's match, if they or their adviser has left.
pub fn Roster.release(edit self, student: Name, roles: Map<Name, Role>) fails Refusal {
  claim succeeds == (old self).is_stranded(student, roles)
  claim if succeeds { @drops_just(old self, student) } else { identical(self, old self) }

  adviser = @placements.get(student)?.adviser else fail Refusal.not_matched
  if not has_left(student, :student, roles) and not has_left(adviser, :adviser, roles) {
    fail Refusal.final
  }

  spec before = self
  @placements.remove(student)
  prove every name: Name { @load(name) == before.load(name) - Int(name == adviser) } by {
    later = @placed_with(name)
    same_size(
      before.placed_with(name),
      if name == adviser { later.with_entry(student, Placement { adviser }) } else { later },
    )
  }

  (student_role, adviser_role) = (roles.get(student), roles.get(adviser))
  @releases.insert(@releases.size(), Release { student, adviser, student_role, adviser_role })
}

pub fn Roster.releases_since(self, earlier: Roster) -> List<Release> {
  first = earlier.releases.size()
  List.filled_by(@releases.size() - first, at => {
    @releases.get(first + at) else panic("releases are numbered in order")
  })
}

proof fn same_size(a: SpecMap<Name, Placement>, b: SpecMap<Name, Placement>) {
  require every name: Name { a.has(name) == b.has(name) }
  claim a.size() == b.size()
}
