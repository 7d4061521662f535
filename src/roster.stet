// The students and advisers who have joined.
import server/store
import ./people { Interests, Name, Places, Role }
import ./refusal { Refusal }

pub data Student {
  interests: Interests,
  arrival: Size,  // How many students had joined before this one.
}

pub data Adviser { interests: Interests, places: Places = 1 }

pub type Roster {
  pub readonly students: store.Table<Name, Student> = store.Table(),
  pub readonly advisers: store.Table<Name, Adviser> = store.Table(),
}

pub Roster is store.Tables

pub fn Roster.new() -> Roster { Roster {} }

// Returns the role in which a person joined, or none if they haven't.
pub fn Roster.role_of(self, name: Name) -> Role? {
  if @students.has(name) { :student } else if @advisers.has(name) { :adviser } else { none }
}

// Joining again only replaces the person's interests.
pub fn Roster.join(edit self, name: Name, role: Role, interests: Interests) fails Refusal {
  if @role_of(name) is some(earlier) and earlier != role { fail Refusal.changed_role }
  match role {
    :student => {
      if @students.update(name, student => { student.interests = interests }) { return }
      if @students.size() >= people.max_students { fail Refusal.full }
      @students.insert(name, Student { interests, arrival: @students.size() })
    }
    :adviser => {
      if @advisers.update(name, adviser => { adviser.interests = interests }) { return }
      if @advisers.size() >= people.max_advisers { fail Refusal.full }
      @advisers.insert(name, Adviser { interests })
    }
    :chair => fail Refusal.role
  }
}

pub fn Roster.set_places(edit self, name: Name, places: Places) fails Refusal {
  if not @advisers.update(name, adviser => { adviser.places = places }) { fail Refusal.not_joined }
}

// This is for someone who is known to have joined.
pub fn Roster.interests(self, name: Name) -> Interests {
  @students.get(name)?.interests else @advisers.get(name)?.interests else panic("not in the roster")
}
