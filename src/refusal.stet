// Why a command was refused. The client gets "ERR", the case's name and its explanation.
pub table Refusal | explanation: Str {
  unknown         | "that isn't a command, and HELP lists them"
  login           | "begin with LOGIN and your token"
  token           | "that token isn't known"
  busy            | "you're going too fast, so wait a moment"
  role            | "that command isn't for your role"
  changed_role    | "you joined in another role, so ask the chair to restore it or list you under a new name"
  interests       | "give 1 to 10 topics of up to 60 bytes, with commas between them"
  places          | "give a number of places, from 0 to 1000"
  not_joined      | "JOIN first, with your research interests"
  arguments       | "that command takes no arguments"
  plan            | "give the number of rounds, up to 1000, and the minutes in each, up to 1440"
  interviewing    | "wait until the rounds are over"
  not_started     | "there haven't been any interviews yet"
  nobody          | "no student and adviser who are here need an interview with each other"
  round           | "that isn't the round that's on"
  wait            | "you can't be given an interview now"
  room            | "you aren't in that room"
  message         | "give the room, and then up to 1000 bytes of printable text"
  away            | "nobody else in that room is here now, so that wasn't sent"
  not_met         | "you can only rank people whom you've met, and MET lists them"
  too_many        | "you can ask for up to 5 advisers"
  not_adviser     | "you can only ask for those whom ADVISERS lists"
  repeated        | "a name is in that list twice"
  taken           | "you already have more students than that"
  not_matched     | "give the name of one student who has a match"
  final           | "neither of those two has left, so their match stands"
  full            | "the department is full"
  stopping        | "the relay is stopping, so send that again when it's back"
}

pub fn Refusal.line(self) -> Text { "ERR {@name}: {@explanation}\n" }
