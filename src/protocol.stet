// Reads a client's lines. A line is a verb, in either case, and then its arguments.
import unicode
import ./people { Interests, Topic }
import ./refusal { Refusal }

pub const max_line_size = 1_024

pub type Request = join(Interests)

// Returns the token, if this is a LOGIN line.
pub fn parse_login(line: [u8]) -> Text? {
  [verb, token] = (try line.utf8()).words().list() else return none
  if verb.upper_ascii() == "LOGIN" { token } else { none }
}

pub fn parse(line: [u8]) -> Request fails Refusal {
  (verb, rest) = first_word(line.utf8() else fail Refusal.unknown)
  match verb.upper_ascii() {
    "JOIN" => :join(parse_interests(rest) else fail Refusal.interests)
    else => fail Refusal.unknown
  }
}

fn first_word(text: Str) -> (Str, Str) {
  (word, rest) = text.trim().cut(' ')
  (word, (rest else "").trim())
}

// Case and spacing are evened out, so that two people who name the same topic are seen to share it.
fn parse_interests(text: Str) -> Interests? {
  var topics = List<Topic>()
  for part in text.split(',') {
    topics.push_unique(try Topic.of(unicode.nfc(unicode.lower(unicode.words(part).join(" ")))))
    if topics.size > people.max_topics { return none }
  }

  Interests.of(topics)
}
