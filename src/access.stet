// Who is calling. Whoever runs the server issues the tokens, so a founder can't sign in as an
// investor.
import json
import net
import settings
import server/auth_throttle
import server/config
import ./terms { Name }

const min_token_size = 16

const list_rule: Literal = "it has to be name:token pairs with commas between, or JSON, in UTF-8"
const token_rule: Literal = "each token has to be 16 to 1,000 bytes long, with no white space in it"

const colon_rule: Literal =
  "pairs need commas between them, and only JSON can hold a token with a colon"

const order_rule: Literal = "a name of 16 bytes or more needs a token that isn't a valid name"
const order_hint: Literal = "such as one of 33 bytes or more, or the pair could be backwards"

pub type Role = founder | investor
pub data Caller { name: Name, role: Role }

pub type Accounts { founders: config.Tokens, investors: config.Tokens }

pub fn Accounts.from_env() -> Accounts {
  founders = read_tokens("FOUNDERS")
  investors = if settings.has("INVESTORS") {
    read_tokens("INVESTORS")
  } else {
    config.empty_tokens()
  }

  if founders.overlaps(investors) or founders.names().any(name => investors.has(name)) {
    fail config.exit_error(2, "FOUNDERS and INVESTORS can't share a name or a token")
  }

  if (founders.names() + investors.names()).any(name => Name.of(name) is none) {
    fail config.exit_error(2, "a name has to be 1 to 32 lower-case letters, digits or hyphens")
  }

  Accounts { founders, investors }
}

// A `config.Tokens` keeps only hashes, so the tokens are checked in the setting's own text.
fn read_tokens(setting: Literal) -> config.Tokens {
  if settings.secret(setting) is some(list) { check_list(setting, list.expose().exact_bytes()) }
  config.tokens_from_env(setting)
}

fn check_list(setting: Literal, list: [u8]) {
  pairs = pairs_in(list) else fail config.invalid(setting, "{list_rule}, and {token_rule}")
  if not pairs.all(pair => is_fit_token(pair.token)) {
    fail config.invalid(setting, "{token_rule}")
  }

  // A pair that follows anything but a comma is read as part of the token before it.
  if not is_json(list) and pairs.any(pair => pair.token.has(':')) {
    fail config.invalid(setting, "{colon_rule}")
  }

  if pairs.any(could_be_backwards) { fail config.invalid(setting, "{order_rule}, {order_hint}") }
}

fn is_json(list: [u8]) -> Bool { list.trim_start().starts_with("\{") }

data Pair { name: Text, token: Text }

// Returns none unless the list is in one of the two forms that `config.tokens_from_env` reads.
fn pairs_in(bytes: [u8]) -> List<Pair>? {
  list = try bytes.utf8()
  var pairs = List<Pair>()
  if is_json(list) {
    object = try json.parse_object(list)
    for member in try object.root().as_object() {
      pairs.push(Pair { name: try member.value.as_text(), token: member.name })
    }
  } else {
    for pair in list.split(',') {
      (name, token) = pair.cut(':')
      pairs.push(Pair { name, token: try token })
    }
  }

  pairs
}

// Nothing shows which order was meant, and the wrong one would let anyone sign in with the name.
fn could_be_backwards(pair: Pair) -> Bool {
  pair.name.size >= min_token_size and Name.of(pair.token) is not none
}

// A shorter one could be guessed. The longest leaves room for LOGIN in a line, as one word.
fn is_fit_token(token: Str) -> Bool {
  min_token_size <= token.size <= 1_000 and not token.char_list().any(c => c.is_space())
}

pub fn Accounts.sign_in(self, socket: net.Conn, token: Str) -> auth_throttle.Outcome<Caller> {
  // A caller has the name that this token has in the list for their role.
  claim if result is :valid(caller) {
    any auth_throttle.verify_token_text(_, given, list) returned :valid(name) {
      given == token
        and name == caller.name
        and identical(list, if caller.role is :founder { @founders } else { @investors })
    }
  }

  match verify(socket, token, @investors, :investor) {
    :invalid => verify(socket, token, @founders, :founder)
    :valid(caller) => :valid(caller)
    :try_later => :try_later
  }
}

fn verify(
  socket: net.Conn,
  token: Str,
  tokens: config.Tokens,
  role: Role,
) -> auth_throttle.Outcome<Caller> {
  match auth_throttle.verify_token_text(socket, token, tokens) {
    :valid(name) => :valid(Caller { name: Name.of(name) else panic("checked at startup"), role })
    :invalid => :invalid
    :try_later => :try_later
  }
}
