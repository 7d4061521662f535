// The format of the people file, in which each line has a name, a role and a token.
import codec
import sha256
import ./people { Name, Role }

const min_token_size = 16  // A shorter one can be guessed.

// A stranger's first line may have 512 bytes, and "LOGIN " takes six of them.
pub const max_token_size = 506

const hash_prefix = "sha256:"
const column_gap = ascii_set(" \t")

// What's wrong with a line. The roles aren't spelled out, since someone may be named "chair".
pub table Fault  | explanation: Literal {
  encoding       | "isn't UTF-8"
  columns        | "needs just a name, a role and a token, with spaces or tabs between them"
  bad_name       | "needs a name of 1 to 32 lower-case letters, digits, dots, dashes or underscores"
  bad_role       | "needs a role of 1, 2 or 3 in its second column"
  token_size     | "needs a token of 16 to 506 bytes in its third column"
  token_text     | "has a token that begins with # or has a control character"
  bad_hash       | "needs its hash to be 64 hex digits, after a prefix in lower case"
  repeated_name  | "repeats an earlier name, and each person needs their own"
  repeated_token | "repeats an earlier token, and each person needs their own"
}

// This holds none of the line's text, since a slip can put a token in any column.
pub data BadLine { number: Int, fault: Fault }

data Person { name: Name, role: Role, token_hash: List<u8> }

fn parse_token_hash(column: Str) -> List<u8> fails Fault {
  if column.lower_ascii().starts_with(hash_prefix) {
    hex = column.strip_prefix(hash_prefix) else fail Fault.bad_hash
    if hex.size != 64 { fail Fault.bad_hash }
    return codec.from_hex(hex) else fail Fault.bad_hash
  }

  if not (min_token_size <= column.size <= max_token_size) { fail Fault.token_size }
  has_control = column.bytes.any(byte => byte < ' ' or byte == 0x7f)
  if column.starts_with("#") or has_control { fail Fault.token_text }
  copy sha256.sha256(column)[..]
}

// Returns none for a blank line or a comment.
fn parse_person(line: [u8]) -> Person? fails Fault {
  text = (line.utf8() else fail Fault.encoding).trim()
  if text.is_empty() or text.starts_with("#") { return none }

  [name, role, token] =
    text.split_in(column_gap).filter(column => not column.is_empty()) else fail Fault.columns
  code = role.bytes.parse_digits(10)
  Person {
    name: Name.of(name) else fail Fault.bad_name,
    role: Role.all.first_where(known => known.code == code) else fail Fault.bad_role,
    token_hash: parse_token_hash(token),
  }
}

// An editor may begin the file with a byte order mark.
pub fn split_lines(contents: [u8]) -> List<[u8]> {
  (contents.strip_prefix("\u{feff}") else contents).split('\n').list()
}

// Checks the whole file, and fails at its first bad line. Returns each person's role.
pub fn check_lines(lines: [[u8]]) -> Map<Name, Role> fails BadLine uses nothing {
  // **One name, one line.** No two lines have the same name or the same token.
  claim if succeeds {
    every later in 0..lines.size {
      every earlier in 0..later {
        if parse_person(lines[earlier]) is some(one) and parse_person(lines[later]) is some(other) {
          one.name != other.name and one.token_hash != other.token_hash
        }
      }
    }
  }

  // Each name has the role on its own line.
  claim if succeeds {
    every line in lines {
      if parse_person(line) is some(person) { result.get(person.name) == person.role }
    }
  }

  var roles = Map<Name, Role>(), token_hashes = Set<List<u8>>()
  for at, line in lines {
    invariant every earlier in 0..at {
      if parse_person(lines[earlier]) is some(one) {
        roles.get(one.name) == one.role and token_hashes.has(one.token_hash)
      }
    }

    invariant every later in 0..at {
      every earlier in 0..later {
        if parse_person(lines[earlier]) is some(one) and parse_person(lines[later]) is some(other) {
          one.name != other.name and one.token_hash != other.token_hash
        }
      }
    }

    number = at + 1
    person = (parse_person(line) catch fault { fail BadLine { number, fault } }) else continue

    // Two people with one name would share a ranking.
    if roles.has(person.name) { fail BadLine { number, fault: :repeated_name } }
    if not token_hashes.add(person.token_hash) { fail BadLine { number, fault: :repeated_token } }
    roles[person.name] = person.role
  }

  roles
}
