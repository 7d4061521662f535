// Who hears what. A speaker names the room, so that a line typed just as a round ends can't reach
// their next partner.
import ./people { Name }
import ./refusal { Refusal }
import ./state { Public }

// An interview is named after the other person in it. A final room is named after its adviser, and
// holds them and all of their students.
pub type Room = interview(partner: Name) | final(adviser: Name)

pub type Message = Text where 1 <= it.size <= 1_000 and people.is_printable(it)

// Whether `name` is in the room that `speaker` means. A final room opens with its first student.
pub spec fn is_in(state: Public, speaker: Name, room: Room, name: Name) -> Bool {
  match room {
    :interview(partner) =>
      state.schedule.is_meeting(speaker, partner) and (name == speaker or name == partner)
    :final(adviser) => state.roster.adviser_of(name) == adviser
      or (name == adviser and any student: Name { state.roster.adviser_of(student) == adviser })
  }
}

// Returns the other people in the room, if the speaker is in it.
pub fn audience(state: Public, speaker: Name, room: Room) -> List<Name> fails Refusal {
  // **Private rooms.** Only someone who's in a room can speak in it, and only those in it hear.
  claim succeeds == is_in(state, speaker, room, speaker)
  claim if succeeds {
    every name: Name {
      name == speaker or result.has(name) == is_in(state, speaker, room, name)
    }
  }

  match room {
    :interview(partner) => {
      if state.schedule.partner(speaker) != partner { fail Refusal.room }
      [partner]
    }
    :final(adviser) => {
      students = state.roster.students_of(adviser)
      members = students + [adviser]
      if students.is_empty() or not members.has(speaker) { fail Refusal.room }
      members.filter(member => member != speaker)
    }
  }
}

// What the audience is sent.
pub fn notice(speaker: Name, room: Room, message: Message) -> Text {
  match room {
    :interview(_) => "* FROM {speaker}: {message}\n"
    :final(adviser) => "* ROOM #{adviser} {speaker}: {message}\n"
  }
}
