// Reads a client's lines. A line is a verb, in either case, and then its arguments.
import unicode
import ./people { Interests, Name, Places, Role, Topic }
import ./refusal { Refusal }
import ./rooms { Message, Room }
import ./schedule { Minutes, Plan, RoundCount }

// This has room for an adviser to rank every student.
pub const max_line_size = 64 + people.max_students * (people.max_name_size + 2)

// A command changes what's saved.
pub type Command =
  | join(Interests)
  | set_places(Places)
  | rank(List<Name>)
  | ask(List<Name?>)  // None for a word that isn't a name. Other refusals come before that.
  | drop_in
  | start(Plan)
  | end_round(Int)
  | run_matching
  | release(student: Name?)  // None if it wasn't given one name. Other refusals come before that.

// A query is answered by `views.answer`.
pub type Query = advisers(search: Text) | met | own_ranking | own_requests | who | help

// Any line that a client can send once it has logged in.
pub type Input = command(Command) | query(Query) | say(Room, Message) | status | quit

pub fn Input.is_open_to(self, role: Role) -> Bool {
  match self {
    :command(:join(_) | :rank(_)) | :say(..) | :query(:met | :own_ranking) => role is not :chair
    :command(:ask(_) | :drop_in) | :query(:own_requests) => role is :student
    :command(:set_places(_)) => role is :adviser
    :command(:start(_) | :end_round(_) | :run_matching | :release(_)) | :query(:who) =>
      role is :chair
    :status | :query(:advisers(_) | :help) | :quit => true
  }
}

// A shutdown sends people away, so they'd miss any interview that began then, or news of a match.
pub fn Command.is_barred_in_shutdown(self) -> Bool {
  match self {
    :drop_in | :start(_) | :end_round(_) | :run_matching | :release(_) => true
    :join(_) | :set_places(_) | :rank(_) | :ask(_) => false
  }
}

// Each line of HELP begins with an example, and goes to those who may send that.
const usage: List<(Text, Text)> = [
  ("JOIN logic, type theory", "gives your research interests"),
  ("PLACES 3", "says how many students you can take in all"),
  ("ADVISERS", "lists the advisers, with those who share the most topics with you first"),
  ("ADVISERS logic", "lists those with a topic that contains that text"),
  ("ASK best next last", "replaces your private requests to meet up to 5 advisers"),
  ("ASK", "shows your requests"),
  ("UNASK", "withdraws your requests"),
  ("DROPIN", "begins an interview with an idle adviser, if you have none in this round"),
  ("SAY name Hello", "talks to your interview partner"),
  ("SAY #adviser Hello", "talks in your final room"),
  ("MET", "lists whom you've met"),
  ("RANK best next last", "replaces your private list, and you can't get anyone you leave off"),
  ("RANK", "shows your list"),
  ("UNRANK", "empties your list"),
  ("START 4 10", "starts 4 rounds of 10 minutes"),
  ("END 2", "ends round 2 early"),
  ("WHO", "lists everyone who has joined"),
  ("MATCH", "runs a matching, which can't be undone"),
  ("RELEASE student", "undoes their match, if they or their adviser has left"),
  ("STATUS", "says where you stand"),
  ("QUIT", "hangs up"),
]

pub fn help(role: Role) -> List<Text> {
  usage.filter_map(((example, meaning)) => {
    input = parse(example) catch _ { panic("an example in HELP isn't a command") }
    if input.is_open_to(role) { "{example.pad_end(25)}{meaning}" } else { none }
  })
}

// Returns the token, if this is a LOGIN line.
pub fn parse_login(line: [u8]) -> Text? {
  [verb, token] = (try line.utf8()).words().list() else return none
  if verb.upper_ascii() == "LOGIN" { token } else { none }
}

pub fn parse(line: [u8]) -> Input fails Refusal {
  (verb, rest) = first_word(line.utf8() else fail Refusal.unknown)
  match verb.upper_ascii() {
    "JOIN" => :command(:join(parse_interests(rest) else fail Refusal.interests))
    "PLACES" => :command(:set_places(parse_places(rest) else fail Refusal.places))
    "RANK" if rest.is_empty() => :query(:own_ranking)
    "RANK" => :command(:rank(parse_names(rest) else fail Refusal.not_met))
    "UNRANK" => alone(:command(:rank([])), rest)
    "ASK" if rest.is_empty() => :query(:own_requests)
    "ASK" => :command(:ask(parse_list(rest)))
    "UNASK" => alone(:command(:ask([])), rest)
    "DROPIN" => alone(:command(:drop_in), rest)
    "START" => :command(:start(parse_plan(rest) else fail Refusal.plan))
    "END" => :command(:end_round(rest.to_int() else fail Refusal.round))
    "MATCH" => alone(:command(:run_matching), rest)
    "RELEASE" => :command(:release(parse_name(rest)))
    "SAY" => {
      (room, text) = first_word(rest)
      message = Message.of(text) else fail Refusal.message
      :say(parse_room(room) else fail Refusal.room, message)
    }
    "STATUS" => alone(:status, rest)
    "ADVISERS" => :query(:advisers(even_out(rest)))
    "MET" => alone(:query(:met), rest)
    "WHO" => alone(:query(:who), rest)
    "HELP" => alone(:query(:help), rest)
    "QUIT" => alone(:quit, rest)
    else => fail Refusal.unknown
  }
}

fn alone(take input: Input, rest: Str) -> Input fails Refusal {
  if rest.is_empty() { input } else { fail Refusal.arguments }
}

fn parse_places(text: Str) -> Places? { Places.of(try text.to_int()) }

fn parse_plan(text: Str) -> Plan? {
  [rounds, minutes] = text.words().list() else return none
  Plan {
    rounds: try RoundCount.of(try rounds.to_int()),
    minutes: try Minutes.of(try minutes.to_int()),
  }
}

fn parse_name(word: Str) -> Name? { Name.of(word.lower_ascii()) }

// Commas alone count as a word that isn't a name, so that a slip can't empty a list.
fn parse_list(text: Str) -> List<Name?> {
  names = text.replace(",", " ").words().map(parse_name)
  if names.is_empty() { [none] } else { names }
}

fn parse_names(text: Str) -> List<Name>? {
  var names = List<Name>()
  for name in parse_list(text) { names.push(try name) }
  names
}

fn parse_room(word: Str) -> Room? {
  if word.strip_prefix("#") is some(adviser) { return :final(try parse_name(adviser)) }
  :interview(try parse_name(word))
}

fn first_word(text: Str) -> (Str, Str) {
  (word, rest) = text.trim().cut(' ')
  (word, (rest else "").trim())
}

// Case and spacing are evened out, so that two people who name the same topic are seen to share it.
fn even_out(text: Str) -> Text { unicode.nfc(unicode.lower(unicode.words(text).join(" "))) }

fn parse_interests(text: Str) -> Interests? {
  var topics = List<Topic>()
  for part in text.split(',') {
    topics.push_unique(try Topic.of(even_out(part)))
    if topics.size > people.max_topics { return none }
  }

  Interests.of(topics)
}
