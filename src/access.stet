// Who is calling. Whoever runs the server issues the tokens, so a founder can't sign in as an
// investor.
import net
import server/auth_throttle
import server/config
import ./terms { Name }
import ./token_lists

pub type Role = founder | investor
pub data Caller { name: Name, role: Role }

pub type Accounts { founders: config.Tokens, investors: config.Tokens }

pub fn Accounts.from_env() -> Accounts {
  (founders, investors) = token_lists.from_env()
  Accounts { founders, investors }
}

pub fn Accounts.sign_in(self, socket: net.Conn, token: Str) -> auth_throttle.Outcome<Caller> {
  // A caller has the name that this token has in the list for their role.
  claim if result is :valid(caller) {
    any auth_throttle.verify_token_text(_, given, list) returned :valid(name) {
      given == token
        and name == caller.name
        and identical(list, if caller.role is :founder { @founders } else { @investors })
    }
  }

  match verify(socket, token, @investors, :investor) {
    :invalid => verify(socket, token, @founders, :founder)
    :valid(caller) => :valid(caller)
    :try_later => :try_later
  }
}

fn verify(
  socket: net.Conn,
  token: Str,
  tokens: config.Tokens,
  role: Role,
) -> auth_throttle.Outcome<Caller> {
  match auth_throttle.verify_token_text(socket, token, tokens) {
    :valid(name) => :valid(Caller { name: Name.of(name) else panic("checked at startup"), role })
    :invalid => :invalid
    :try_later => :try_later
  }
}
