// Who is calling. Whoever runs the server issues the tokens, so a founder can't sign in as an
// investor.
import json
import net
import settings
import server/auth_throttle
import server/config
import ./terms { Name }

const list_rule: Literal = "it has to be name:token pairs with commas between, or JSON, in UTF-8"
const token_rule: Literal = "each token has to be 16 to 1,000 bytes long, with no white space in it"

pub type Role = founder | investor
pub data Caller { name: Name, role: Role }

pub type Accounts { founders: config.Tokens, investors: config.Tokens }

pub fn Accounts.from_env() -> Accounts {
  founders = read_tokens("FOUNDERS")
  investors = if settings.has("INVESTORS") {
    read_tokens("INVESTORS")
  } else {
    config.empty_tokens()
  }

  if founders.overlaps(investors) or founders.names().any(name => investors.has(name)) {
    fail config.exit_error(2, "FOUNDERS and INVESTORS can't share a name or a token")
  }

  if (founders.names() + investors.names()).any(name => Name.of(name) is none) {
    fail config.exit_error(2, "a name has to be 1 to 32 lower-case letters, digits or hyphens")
  }

  Accounts { founders, investors }
}

// A `config.Tokens` keeps only hashes, so the tokens are checked in the setting's own text.
fn read_tokens(setting: Literal) -> config.Tokens {
  if settings.secret(setting) is some(list) {
    tokens = tokens_in(list.expose().exact_bytes())
      else fail config.invalid(setting, "{list_rule}, and {token_rule}")
    if not tokens.all(is_fit_token) { fail config.invalid(setting, "{token_rule}") }
  }

  config.tokens_from_env(setting)
}

// Returns none unless the list is in one of the two forms that `config.tokens_from_env` reads.
fn tokens_in(bytes: [u8]) -> List<Text>? {
  list = try bytes.utf8()
  if list.trim_start().starts_with("\{") {
    object = try json.parse_object(list)
    return (try object.root().as_object()).map(member => Text(member.name))
  }

  var tokens = List<Text>()
  for pair in list.split(',') { tokens.push(try pair.cut(':').1) }
  tokens
}

// A shorter one could be guessed. The longest leaves room for LOGIN in a line, as one word.
fn is_fit_token(token: Str) -> Bool {
  16 <= token.size <= 1_000 and not token.char_list().any(c => c.is_space())
}

pub fn Accounts.sign_in(self, socket: net.Conn, token: Str) -> auth_throttle.Outcome<Caller> {
  // A caller has the name that this token has in the list for their role.
  claim if result is :valid(caller) {
    any auth_throttle.verify_token_text(_, given, list) returned :valid(name) {
      given == token
        and name == caller.name
        and identical(list, if caller.role is :founder { @founders } else { @investors })
    }
  }

  match verify(socket, token, @investors, :investor) {
    :invalid => verify(socket, token, @founders, :founder)
    :valid(caller) => :valid(caller)
    :try_later => :try_later
  }
}

fn verify(
  socket: net.Conn,
  token: Str,
  tokens: config.Tokens,
  role: Role,
) -> auth_throttle.Outcome<Caller> {
  match auth_throttle.verify_token_text(socket, token, tokens) {
    :valid(name) => :valid(Caller { name: Name.of(name) else panic("checked at startup"), role })
    :invalid => :invalid
    :try_later => :try_later
  }
}
