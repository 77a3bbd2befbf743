// Reads the lists of tokens in FOUNDERS and INVESTORS, and stops the server from starting if they
// break a rule.
import json
import settings
import server/config
import ./terms { Name }

// Returns the founders' tokens and the investors'. Every name in them is a valid `Name`.
pub fn from_env() -> (config.Tokens, config.Tokens) {
  founders = read_tokens("FOUNDERS")
  investors = if settings.has("INVESTORS") {
    read_tokens("INVESTORS")
  } else {
    config.empty_tokens()
  }

  if rule_broken_by_both(founders, investors) is some(rule) { fail config.exit_error(2, rule) }
  (founders, investors)
}

// A `config.Tokens` keeps only hashes, so the tokens are checked in the setting's own text.
fn read_tokens(setting: Literal) -> config.Tokens {
  if settings.secret(setting) is some(value)
      and rule_broken_by(value.expose().exact_bytes()) is some(rule) {
    fail config.invalid(setting, rule)
  }

  config.tokens_from_env(setting)
}

// ## The rules
// They're checked in this order, and no message shows any of a list. Between the two functions,
// `config.tokens_from_env` also refuses a token that's listed twice, one with a control character,
// and a double quote in a pair.

const min_token_size = 16
const token_rule: Literal = "each token has to be 16 to 1,000 bytes long, with no white space in it"

fn rule_broken_by(value: [u8]) -> LogLine? {
  TokenList { form, pairs } = parse_list(value)
    else return "it has to be name:token pairs with commas between, or JSON, in UTF-8, and {token_rule}"

  if not pairs.all(pair => is_fit_token(pair.token)) { return "{token_rule}" }

  // A pair that follows anything but a comma is read as part of the token before it.
  if form is :pairs and pairs.any(pair => pair.token.has(':')) {
    return "pairs need commas between them, and only JSON can hold a token with a colon"
  }

  if pairs.any(could_be_backwards) {
    return "a name of 16 bytes or more needs a token that isn't a valid name, such as one of 33 bytes or more, or the pair could be backwards"
  }

  none
}

fn rule_broken_by_both(founders: config.Tokens, investors: config.Tokens) -> LogLine? {
  if founders.overlaps(investors) or founders.names().any(name => investors.has(name)) {
    return "FOUNDERS and INVESTORS can't share a name or a token"
  }

  if (founders.names() + investors.names()).any(name => Name.of(name) is none) {
    return "a name has to be 1 to 32 lower-case letters, digits or hyphens"
  }

  none
}

// A shorter one could be guessed. The longest leaves room for LOGIN in a line, as one word.
fn is_fit_token(token: Str) -> Bool {
  min_token_size <= token.size <= 1_000 and not token.char_list().any(c => c.is_space())
}

// Nothing shows which order was meant, and the wrong one would let anyone sign in with the name.
fn could_be_backwards(pair: Pair) -> Bool {
  pair.name.size >= min_token_size and Name.of(pair.token) is not none
}

// ## The two forms of a list

type Form = pairs | json
data Pair { name: Text, token: Text }
data TokenList { form: Form, pairs: List<Pair> }

// Returns none unless the value is in one of the forms that `config.tokens_from_env` reads.
fn parse_list(value: [u8]) -> TokenList? {
  text = try value.utf8()
  form: Form = if text.trim_start().starts_with("\{") { :json } else { :pairs }
  var pairs = List<Pair>()
  match form {
    :json => {
      object = try json.parse_object(text)
      for member in try object.root().as_object() {
        pairs.push(Pair { name: try member.value.as_text(), token: member.name })
      }
    }
    :pairs => for pair in text.split(',') {
      (name, token) = pair.cut(':')
      pairs.push(Pair { name, token: try token })
    }
  }

  TokenList { form, pairs }
}
