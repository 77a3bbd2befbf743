// Helpers for the tests in src/scenes/, which has a file for each subject. Those run the real main
// on a simulated network, disk and clock. A connection is named after whoever uses it. Ann and Bob
// are founders, and Eve, Ivy and Joe are investors.
import server/scenarios { close, send_sigterm, start, write_bytes }

with scenarios

// ## Starting the server

const listen = "127.0.0.1:8090"
const founders = "FOUNDERS=ann:ann-0123456789abcdef,bob:bob-0123456789abcdef"

const investors =
  "INVESTORS=eve:eve-0123456789abcdef,ivy:ivy-0123456789abcdef,joe:joe-0123456789abcdef"

pub fn with_server(scenario: fn()) {
  scenarios.run(main, settings: ["--listen", listen, founders, investors], scenario)
}

// Like `with_server`, but INVESTORS isn't set.
pub fn with_only_founders(scenario: fn()) {
  scenarios.run(main, settings: ["--listen", listen, founders], scenario)
}

// Like `with_server`, but the server hasn't been started yet.
pub fn with_new_machine(scenario: fn()) {
  scenarios.run(
    main,
    autostart: false,
    settings: ["--listen", listen, founders, investors],
    scenario,
  )
}

// The journal that the last release without sizes left after README.md's example round and Ivy's
// AGREE 6, less the zeros that pad it.
pub const unsized_round: [(Str, [u8])] = embed "../test/unsized_round/"

// The same, from the last release without LAST lines.
pub const round_without_last: [(Str, [u8])] = embed "../test/round_without_last/"

pub fn start_on(journal: [(Str, [u8])]) {
  for (name, contents) in journal { scenarios.write_file("data/{name}", contents) }
  start([])
}

// ## Talking to it

// Sends a line on the named connection, and returns all that has arrived since the last call.
pub fn send(connection: Str, line: Str) -> Text {
  write_bytes(connection, "{line}\n", 10s).bytes().utf8_lossy()
}

pub fn receive(connection: Str) -> Text { write_bytes(connection, "", 1s).bytes().utf8_lossy() }

// Sends a command, and returns its reply without any figures that came before or after it.
pub fn ask(connection: Str, command: Str) -> Text {
  lines = send(connection, command).lines().map(line => Text(line))
  lines.filter(line => line.starts_with("OK") or line.starts_with("ERR")).join("\n")
}

pub fn token_of(name: Str) -> Text { "{name}-0123456789abcdef" }

// Returns all that the server answers. The connection and the token are the party's own, unless
// others are given.
pub fn log_in(name: Str, connection: Str? = none, token: Str? = none) -> Text {
  send(connection else name, "LOGIN {token else token_of(name)}")
}

// Stops the server cleanly and starts it again, with these parties signed in afresh.
pub fn restart_and_log_in(names: [Str]) {
  send_sigterm()
  start([])
  for name in names {
    close(name)
    _ = log_in(name)
  }
}

// ## Reading a model

// What a party is sent after HELLO if they sign in now, on a connection that's then closed.
pub fn model_of(name: Str) -> Text {
  answer = log_in(name, connection: "visitor")
  close("visitor")
  expect answer.starts_with("HELLO {name} ")
  answer.cut('\n').1 else panic("a greeting has a line")
}

// The names on the rows in what a client was sent.
pub fn row_names(text: Str) -> List<Text> {
  text.lines().filter_map(line => Text((try line.strip_prefix("ROW ")).cut(' ').0))
}

// A party's line in a founder's view.
pub fn row_of(name: Str) -> Text {
  model_of("bob").lines().first_where(line => line.starts_with("ROW {name} "))
    else panic("{name} has no row")
}

pub fn last_lines(text: Str) -> List<Text> {
  text.lines().filter(line => line.starts_with("LAST")).map(line => Text(line))
}

// Sends a command that makes this version, and expects the sender's new model to have the line.
pub fn expect_change(sender: Str, command: Str, version: Int, line: Str) {
  _ = receive(sender)
  answer = send(sender, command)
  expect answer.starts_with("OK {version}\nMODEL version={version} ")
  expect last_lines(answer) == [line] and answer.ends_with("\n{line}\nEND\n")
}

// ## Rounds to start from

// Ann signs in and sends these commands, each of which has to make a version.
pub fn set_up(commands: [Str]) {
  _ = log_in("ann")
  for at, command in commands { expect ask("ann", command) == "OK {at + 1}" }
}

// Ann starts a round with 600 shares, and adds Eve and Ivy. All three are left signed in.
pub fn open_round() {
  for name in ["ann", "eve", "ivy"] { _ = log_in(name) }
  expect ask("ann", "START 8000000 600") == "OK 1"
  expect ask("ann", "ADD eve") == "OK 2"
  expect ask("ann", "ADD ivy") == "OK 3"
  for name in ["eve", "ivy"] { _ = receive(name) }
}

// README.md's example round, once Ivy has agreed to it. She and Ann are left signed in.
pub fn open_example_round() {
  _ = log_in("ivy")
  set_up(["START 11500000 8000000", "ADD eve", "NOTE eve 1000000 20 5000000", "ADD ivy", "POOL 10"])
  for command in ["INVEST 3500000", "AGREE 6"] { expect ask("ivy", command) == "OK 6" }
  _ = receive("ann")
}
