// Who may dial in, and in which role. The department lists them in a file.
import codec
import io
import net
import sha256
import system
import server/auth_throttle
import server/config
import ./people { Name, Role }
import ./refusal { Refusal }

const min_token_size = 16  // A shorter one can be guessed.
pub const max_token_size = 506
const hash_prefix = "sha256:"
const column_gap = ascii_set(" \t")

pub type Directory { tokens: config.Tokens, pub readonly roles: Map<Name, Role> }

// Someone who has shown their token. Only this module can make one.
pub type Caller { pub readonly name: Name, pub readonly role: Role }

// Answers a read with a file's contents as they were. A second read could find others, or in a
// pipe, none.
type AlreadyRead { contents: List<u8> }

AlreadyRead is Fs {
  fn read(self, _at: system.At, _max_bytes: Int) -> Fs.read { :ok(@contents) }
  forward begin,
    write,
    list,
    list_with_stat,
    stat_path,
    prefetch,
    mkdir,
    mkdir_above,
    rename,
    remove
}

// What's wrong with a line. The roles aren't spelled out, since someone may be named "chair".
table Fault      | explanation: Literal {
  encoding       | "isn't UTF-8"
  columns        | "needs just a name, a role and a token, with spaces or tabs between them"
  bad_name       | "needs a name of 1 to 32 lower-case letters, digits, dots, dashes or underscores"
  bad_role       | "needs a role of 1, 2 or 3 in its second column"
  token_size     | "needs a token of 16 to 506 bytes in its third column"
  token_text     | "has a token that begins with # or has a control character"
  bad_hash       | "needs its hash to be 64 hex digits, after a prefix in lower case"
  repeated_name  | "repeats an earlier name, and each person needs their own"
  repeated_token | "repeats an earlier token, and each person needs their own"
}

// This holds none of the line's text, since a slip can put a token in any column.
type BadLine { number: Int, fault: Fault }

data Person { name: Name, role: Role, token_hash: List<u8> }

fn parse_token_hash(column: Str) -> List<u8> fails Fault {
  if column.lower_ascii().starts_with(hash_prefix) {
    hex = column.strip_prefix(hash_prefix) else fail Fault.bad_hash
    if hex.size != 64 { fail Fault.bad_hash }
    return codec.from_hex(hex) else fail Fault.bad_hash
  }

  if not (min_token_size <= column.size <= max_token_size) { fail Fault.token_size }
  has_control = column.bytes.any(byte => byte < ' ' or byte == 0x7f)
  if column.starts_with("#") or has_control { fail Fault.token_text }
  copy sha256.sha256(column)[..]
}

// Returns none for a blank line or a comment.
fn parse_person(line: [u8]) -> Person? fails Fault {
  text = (line.utf8() else fail Fault.encoding).trim()
  if text.is_empty() or text.starts_with("#") { return none }

  [name, role, token] =
    text.split_in(column_gap).filter(column => not column.is_empty()) else fail Fault.columns
  code = role.bytes.parse_digits(10)
  Person {
    name: Name.of(name) else fail Fault.bad_name,
    role: Role.all.first_where(known => known.code == code) else fail Fault.bad_role,
    token_hash: parse_token_hash(token),
  }
}

// The library allows any role, a repeated name and a token of any size, and its errors don't say
// which part of a line is wrong. So this refuses those lines first, along with any that it would.
fn read_roles(lines: [[u8]]) -> Map<Name, Role> fails BadLine uses nothing {
  // No two lines have the same name or the same token.
  claim if succeeds {
    every later in 0..lines.size {
      every earlier in 0..later {
        if parse_person(lines[earlier]) is some(one) and parse_person(lines[later]) is some(other) {
          one.name != other.name and one.token_hash != other.token_hash
        }
      }
    }
  }

  // Each name has the role on its own line.
  claim if succeeds {
    every line in lines {
      if parse_person(line) is some(person) { result.get(person.name) == person.role }
    }
  }

  var roles = Map<Name, Role>(), token_hashes = Set<List<u8>>()
  for at, line in lines {
    invariant every earlier in 0..at {
      if parse_person(lines[earlier]) is some(one) {
        roles.get(one.name) == one.role and token_hashes.has(one.token_hash)
      }
    }

    invariant every later in 0..at {
      every earlier in 0..later {
        if parse_person(lines[earlier]) is some(one) and parse_person(lines[later]) is some(other) {
          one.name != other.name and one.token_hash != other.token_hash
        }
      }
    }

    number = at + 1
    person = (parse_person(line) catch fault { fail BadLine { number, fault } }) else continue

    // Two people with one name would share a ranking.
    if roles.has(person.name) { fail BadLine { number, fault: :repeated_name } }
    if not token_hashes.add(person.token_hash) { fail BadLine { number, fault: :repeated_token } }
    roles[person.name] = person.role
  }

  roles
}

pub fn load(file: Path) -> Directory {
  claim if succeeds {
    any read_roles(_) returned checked { identical(result.roles, checked) }
  }

  contents = io.read(file) catch e { fail config.exit_error(2, "can't read the people file: {e}") }
  lines = (contents.strip_prefix("\u{feff}") else contents[..]).split('\n').list()
  roles = read_roles(lines) catch bad {
    fail config.exit_error(2, "line {bad.number} of the people file {bad.fault.explanation}")
  }

  with Fs = AlreadyRead { contents } { Directory { tokens: config.tokens_from_file(file), roles } }
}

pub fn Directory.log_in(self, socket: net.Conn, token: Str) -> Caller fails Refusal {
  // The caller is this token's owner, in the role that they're listed in.
  claim before auth_throttle.verify_token_text(_, tried, _) { tried == token }
  claim if succeeds {
    @roles.get(result.name) == result.role
      and last auth_throttle.verify_token_text returned :valid(owner)
      and owner == result.name
  }

  match auth_throttle.verify_token_text(socket, token, @tokens) {
    :valid(listed) => {
      name = Name.of(listed) else panic("load checked every name")
      Caller { name, role: @roles[name] }
    }
    :invalid => fail Refusal.token
    :try_later => fail Refusal.busy
  }
}
