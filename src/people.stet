// What the relay knows about a person. Each range is part of a type, so it's checked once, where a
// value is read from a client, the people file or the disk.

// Generous sizes for one department. They bound the longest ranking, and the time to match.
pub const max_students = 1_000
pub const max_advisers = 200

pub const max_name_size = 32
pub const max_topics = 10
pub const max_topic_size = 60
pub const max_requests = 5

// The code is how the people file spells the role.
pub table Role | code: Int {
  student      | 1
  adviser      | 2
  chair        | 3
}

pub type Name = Text where is_name(it)
pub type Topic = Text where 1 <= it.size <= max_topic_size and is_printable(it)
pub type Interests = List<Topic> where 1 <= it.size <= max_topics
pub type Places = Int where 0 <= it <= max_students

fn is_name(text: Str) -> Bool {
  1 <= text.size <= max_name_size
    and text.bytes.all(byte => byte is 'a'..='z' | '0'..='9' | '-' | '_' | '.')
}

// With a control character, such as CR or ESC, one person's text could pass for the relay's.
pub fn is_printable(text: Str) -> Bool {
  for char in text.chars {
    if char.is_unsafe_to_print() { return false }
  }

  true
}
