// Which lists in FOUNDERS and INVESTORS the server starts with. The rules are in README.md.
import json
import server/scenarios { checkpoint, close, send_sigterm, start }
import ../main { log_in, open_example_round, with_new_machine, with_server }

with scenarios

const token_rule = "each token has to be 16 to 1,000 bytes long, with no white space in it"

const order_rule =
  "a name of 16 bytes or more needs a token that isn't a valid name, such as one of"
    + " 33 bytes or more, or the pair could be backwards"

const colon_rule = "pairs need commas between them, and only JSON can hold a token with a colon"

// The whole message is compared, so it can't hold any of the list.
fn expect_refused(setting: Str, list: Str, rule: Str) {
  since = checkpoint()
  start(["{setting}={list}"])
  expect since.exit_codes() == [2] and since.output() == ""
  expect since.log_lines() == ["error: {setting}: {rule}"]
}

type ListForm = pairs | json | escaped_json

// Each party is a name and a token.
fn write_list(parties: [(Text, Text)], form: ListForm) -> Text {
  if form is :pairs {
    return parties.map(((name, token)) => "{name}:{token}").join(",")
  }

  members = parties.map(((name, token)) => {
    escapes = token.char_list().map(c => "\\u{Int(c).hex(4)}").join("")
    key = if form is :json { json.quote(token) } else { "\"{escapes}\"" }
    "{key}: {json.quote(name)}"
  })

  " \{ {members.join(", ")} }\n"
}

// ## The form of a list

test "the server doesn't start with a list whose tokens can't be read" {
  with_new_machine(() => {
    list = each(
      "0123456789abcdef",
      "kim:0123456789abcdef,",
      `{"0123456789abcdef":"kim"`,
      `{"0123456789abcdef\ud800":"kim-0123456789abcdef"}`,  // No client can send half a character.
      "\{\"01234567\t89abcdef\":\"kim\"}",
    )

    since = checkpoint()
    start(["FOUNDERS={list}"])
    expect since.exit_codes() == [2] and not since.was_logged("01234567")
    expect since.was_logged("FOUNDERS: it has to be name:token pairs")
    expect since.was_logged("16 to 1,000 bytes long, with no white space")
  })
}

test "a token may have a colon only in JSON, so a semicolon can't pass for a comma" {
  with_new_machine(() => {
    expect_refused("INVESTORS", "ivy:0123456789:abcdef", colon_rule)
    expect_refused("FOUNDERS", "ann:ann-0123456789abcdef;bob:bob-0123456789abcdef", colon_rule)

    start(["FOUNDERS=ann:ann-0123456789abcdef", `INVESTORS={"0123456789:abcdef":"ivy"}`])
    expect log_in("ivy", token: "0123456789:abcdef") == "HELLO ivy investor\nWAITING\n"
  })
}

test "whatever is typed between two pairs, the server starts only if both parties can sign in" {
  with_new_machine(() => {
    ascii = List.filled_by(127, i => "{Char(u8(i + 1))}")
    between = each(each(ascii), each("", ", ", ";;", "\r\n", "，", "；"))
    since = checkpoint()
    start(["FOUNDERS=ann:ann-0123456789abcdef{between}bob:bob-0123456789abcdef"])
    if between != "," and since.exit_codes() == [2] { return }

    for name in ["ann", "bob"] { expect log_in(name) == "HELLO {name} founder\nWAITING\n" }
  })
}

// ## Names

test "the server doesn't start if a token could stand for two parties, or a name is bad" {
  with_server(() => {
    investors = each("ann:eve-0123456789abcdef", "eve:ann-0123456789abcdef", "Eve:0123456789abcdef")
    send_sigterm()
    since = checkpoint()
    start(["INVESTORS={investors}"])
    expect since.exit_codes() == [2]
  })
}

// ## Tokens

test "the server doesn't start with a token that's short enough to guess" {
  with_new_machine(() => {
    (setting, list) = each(
      ("FOUNDERS", "ann:4821"),
      ("FOUNDERS", "ann:0123456789abcde"),
      ("INVESTORS", "eve:eve-0123456789abcdef,ivy:4821"),
      ("INVESTORS", `{"4821":"ivy"}`),
    )
    expect_refused(setting, list, token_rule)
  })
}

test "the server doesn't start with a token that's too long or has white space" {
  with_new_machine(() => {
    phrase = "correct horse battery staple"
    token = each(Text(phrase), phrase.replace(" ", "\t"), "a".repeat(1_001), "a".repeat(1_019))
    expect_refused("FOUNDERS", "ann:{token}", token_rule)
  })
}

test "a token of 16 or 1,000 bytes signs in, and so does one that's listed in JSON" {
  with_new_machine(() => {
    token = each(Text("0123456789abcdef"), "a".repeat(1_000))
    start(["FOUNDERS=ann:{token}", `INVESTORS={"ivy-0123456789abcdef":"ivy"}`])
    expect log_in("ann", token: token) == "HELLO ann founder\nWAITING\n"
    expect log_in("ivy") == "HELLO ivy investor\nWAITING\n"
  })
}

// Lists the token for Kim, before or after a fit one, in each setting and each form.
fn expect_starts_just_if(is_fit: Bool, token: Str) {
  with_new_machine(() => {
    (setting, role) = each(("FOUNDERS", "founder"), ("INVESTORS", "investor"))
    form = each(ListForm.all)

    // Only JSON can hold these.
    if form is :pairs and (token.has(',') or token.has('"')) { return }

    var parties: List<(Text, Text)> = [("lee", "lee-0123456789abcdef")]
    parties.insert(each(0, 1), ("kim", token))
    list = write_list(parties, form)
    if not is_fit { return expect_refused(setting, list, token_rule) }
    if form is :pairs and token.has(':') { return expect_refused(setting, list, colon_rule) }

    start(["{setting}={list}"])
    for (name, given) in parties {
      expect log_in(name, token: "{given}\r") == "HELLO {name} {role}\nWAITING\n"
    }
  })
}

test "the server starts just if every token has 16 to 1,000 bytes, and then each signs in" {
  size = each(0, 1, 15, 16, 1_000, 1_001, 20_000)
  token = each("a".repeat(size), "é".repeat(size / 2) + ":".repeat(size % 2))
  expect_starts_just_if(16 <= size <= 1_000, token)
}

test "the server starts just if no token has white space, and then each signs in" {
  spaces = [" ", "\t", "\n", "\r", "\u{b}", "\u{c}", "\u{a0}", "\u{2028}"]
  mark = each(each(spaces), each(":", ",", "\"", "\\", "\{", "}", "/"))
  rest = "0123456789abcdef"
  token = each("{mark}{rest}", "{rest}{mark}{rest}", "{rest}{mark}")
  expect_starts_just_if(not spaces.has(mark), token)
}

test "a party who is given a new token finds the round as they left it" {
  with_server(() => {
    open_example_round()
    before = log_in("ann", connection: "before")
    send_sigterm()
    expect_refused("FOUNDERS", "ann:4821", token_rule)

    start(["FOUNDERS=ann:fedcba9876543210"])
    expect before.contains("version=6")
    expect log_in("ann", connection: "after", token: "fedcba9876543210") == before
  })
}

// ## Pairs that could be backwards

test "the server doesn't start with a pair that could be backwards" {
  with_new_machine(() => {
    (setting, list) = each(
      ("FOUNDERS", "ann-0123456789abcdef:northwind-ventures"),
      ("INVESTORS", `{"northwind-ventures":"0123456789abcdef"}`),
      ("INVESTORS", "northwind-ventures:0123456789abcdef"),
      ("INVESTORS", "eve:eve-0123456789abcdef,northwind-groups:0123456789abcdef0123456789abcdef"),
    )
    expect_refused(setting, list, order_rule)
  })
}

test "a name may have 16 bytes or more if its token isn't a valid name" {
  with_new_machine(() => {
    (name, token, form) = each(
      ("northwind-group", "0123456789abcdef", ListForm.pairs),
      ("northwind-ventures", "0123456789abcdeF", ListForm.pairs),
      ("northwind-ventures", "0123456789abcdef0123456789abcdef0", ListForm.json),
    )
    start(["INVESTORS={write_list([(name, token)], form)}"])
    expect log_in(name, token: token) == "HELLO {name} investor\nWAITING\n"
  })
}

// Tries a list with this pair after another, and leaves the server stopped.
fn starts_with_pair(name: Str, token: Str, form: ListForm) -> Bool {
  since = checkpoint()
  start(["INVESTORS={write_list([("lee", "lee-0123456789abcdef"), (name, token)], form)}"])
  if since.exit_codes() == [2] { return false }

  expect log_in(name, token: token) == "HELLO {name} investor\nWAITING\n"
  close(name)
  send_sigterm()
  true
}

// Its size is next to a limit for names or tokens, and its last byte may be one that no name has.
fn each_word(letter: Str) -> Text { letter.repeat(each(15, 16, 32, 33) - 1) + each("7", "F") }

fn is_name(word: Str) -> Bool { word.size <= 32 and not word.has('F') }

test "if a list works, the server doesn't start with a name and its token swapped" {
  with_new_machine(() => {
    (name, token, form) = (each_word("n"), each_word("t"), each(ListForm.all))
    works = starts_with_pair(name, token, form)
    if works { expect not starts_with_pair(token, name, form) }

    // No more is refused than README.md says.
    expect works == (is_name(name) and token.size >= 16 and (name.size < 16 or not is_name(token)))
  })
}

// ## Several faults at once

test "the message is for the first fault: in FOUNDERS, then INVESTORS, then the two together" {
  with_new_machine(() => {
    fit = "0123456789abcdef"
    backwards = "northwind-ventures:{fit}"
    (founders, investors, message) = each(
      ("{backwards},bob:{fit}:0,ann:short", "eve", "FOUNDERS: {token_rule}"),
      ("{backwards},bob:{fit}:0", "eve", "FOUNDERS: {colon_rule}"),
      ("{backwards}", "eve", "FOUNDERS: {order_rule}"),
      ("Ann:{fit}", "eve:short", "INVESTORS: {token_rule}"),
      ("Ann:{fit}", "eve:{fit}", "FOUNDERS and INVESTORS can't share a name or a token"),
      ("Ann:{fit}", "eve:{fit}0", "a name has to be 1 to 32 lower-case letters, digits or hyphens"),
    )
    since = checkpoint()
    start(["FOUNDERS={founders}", "INVESTORS={investors}"])
    expect since.exit_codes() == [2] and since.log_lines() == ["error: {message}"]
  })
}
