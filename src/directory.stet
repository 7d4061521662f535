// Who may dial in, and in which role. The department lists them in a file.
import io
import net
import system
import server/auth_throttle
import server/config
import ./people { Name, Role }
import ./refusal { Refusal }

const min_token_size = 16  // A shorter one can be guessed.

pub type Directory { tokens: config.Tokens, pub readonly roles: Map<Name, Role> }

// Someone who has shown their token. Only this module can make one.
pub type Caller { pub readonly name: Name, pub readonly role: Role }

// Answers a read with a file's contents as they were. A second read could find others, or in a
// pipe, none.
type AlreadyRead { contents: List<u8> }

AlreadyRead is Fs {
  fn read(self, _at: system.At, _max_bytes: Int) -> Fs.read { :ok(@contents) }
  forward begin,
    write,
    list,
    list_with_stat,
    stat_path,
    prefetch,
    mkdir,
    mkdir_above,
    rename,
    remove
}

// The library's table can't say which line gave what. It also allows any role and a repeated name,
// and only warns of a short token. So each line is checked here first.
fn read_roles(contents: [u8]) -> Map<Name, Role> {
  var roles = Map<Name, Role>()
  for line in contents.utf8_lossy().lines() {
    [listed, column, token] = line.words().list() else continue
    if listed.starts_with("#") { continue }
    code = column.to_int() else continue

    // One that's given as `sha256:HEX` is always long enough.
    if token.size < min_token_size {
      fail config.exit_error(2, "{listed} needs a token of at least {min_token_size} bytes")
    }

    name = Name.of(listed) else fail config.exit_error(
      2,
      "the name {listed} isn't 1 to 32 lower-case letters, digits, dots, dashes or underscores",
    )
    role = Role.all.first_where(role => role.code == code)
      else fail config.exit_error(2, "{listed} needs one role: 1 student, 2 adviser or 3 chair")

    // Two people with one name would share a ranking.
    if roles.has(name) {
      fail config.exit_error(2, "{listed} is listed twice, and each person needs their own name")
    }

    roles[name] = role
  }

  roles
}

pub fn load(file: Path) -> Directory {
  contents = io.read(file) catch e { fail config.exit_error(2, "can't read the people file: {e}") }
  roles = read_roles(contents)
  with Fs = AlreadyRead { contents } { Directory { tokens: config.tokens_from_file(file), roles } }
}

pub fn Directory.log_in(self, socket: net.Conn, token: Str) -> Caller fails Refusal {
  // The caller is this token's owner, in the role that they're listed in.
  claim before auth_throttle.verify_token_text(_, tried, _) { tried == token }
  claim if succeeds {
    @roles.get(result.name) == result.role
      and last auth_throttle.verify_token_text returned :valid(owner)
      and owner == result.name
  }

  match auth_throttle.verify_token_text(socket, token, @tokens) {
    :valid(listed) => {
      name = Name.of(listed) else panic("load checked every name")
      Caller { name, role: @roles[name] }
    }
    :invalid => fail Refusal.token
    :try_later => fail Refusal.busy
  }
}
