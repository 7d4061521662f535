// Who may dial in, and in which role. The department lists them in the people file.
import io
import net
import system
import server/auth_throttle
import server/config
import ./people { Name, Role }
import ./people_file
import ./refusal { Refusal }

pub type Directory { tokens: config.Tokens, pub readonly roles: Map<Name, Role> }

// Someone who has shown their token. Only this module can make one.
pub type Caller { pub readonly name: Name, pub readonly role: Role }

// The file is parsed twice. A login is checked against a `config.Tokens`, and only
// `config.tokens_from_file` can make one from a file. But that allows any role, a repeated name and
// a token of any size, and its errors don't say which part of a line is wrong. So `check_lines`
// goes first, and leaves it nothing to refuse but a file of no bytes.
//
// Both have to see the same bytes. A second read could find others, or in a pipe, none, so the
// second parse gets them from `AlreadyRead`.
pub fn load(file: Path) -> Directory {
  claim if succeeds {
    any people_file.check_lines(_) returned checked { identical(result.roles, checked) }
  }

  contents = io.read(file) catch e { fail config.exit_error(2, "can't read the people file: {e}") }
  roles = people_file.check_lines(people_file.split_lines(contents)) catch bad {
    fail config.exit_error(2, "line {bad.number} of the people file {bad.fault.explanation}")
  }

  with Fs = AlreadyRead { contents } { Directory { tokens: config.tokens_from_file(file), roles } }
}

// Answers every read with these contents.
type AlreadyRead { contents: List<u8> }

AlreadyRead is Fs {
  fn read(self, _at: system.At, _max_bytes: Int) -> Fs.read { :ok(@contents) }
  forward begin,
    write,
    list,
    list_with_stat,
    stat_path,
    prefetch,
    mkdir,
    mkdir_above,
    rename,
    remove
}

pub fn Directory.log_in(self, socket: net.Conn, token: Str) -> Caller fails Refusal {
  // The caller is this token's owner, in the role that they're listed in.
  claim before auth_throttle.verify_token_text(_, tried, _) { tried == token }
  claim if succeeds {
    @roles.get(result.name) == result.role
      and last auth_throttle.verify_token_text returned :valid(owner)
      and owner == result.name
  }

  match auth_throttle.verify_token_text(socket, token, @tokens) {
    :valid(listed) => {
      name = Name.of(listed) else panic("load checked every name")
      Caller { name, role: @roles[name] }
    }
    :invalid => fail Refusal.token
    :try_later => fail Refusal.busy
  }
}
