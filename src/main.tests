// These tests run the real main on a simulated network, disk and clock. Each connection is named
// after whoever uses it. Ann and Bob are founders, and the others are investors.
import tasks
import server/scenarios {
  checkpoint, close, power_loss, send_sigterm, set_disk_fault, start, write_bytes,
  write_bytes_until,
}

with scenarios

// ## Starting the server

const listen = "127.0.0.1:8090"
const founders = "FOUNDERS=ann:ann-0123456789abcdef,bob:bob-0123456789abcdef"

const investors =
  "INVESTORS=eve:eve-0123456789abcdef,ivy:ivy-0123456789abcdef,joe:joe-0123456789abcdef"

pub fn with_server(scenario: fn()) {
  scenarios.run(main, settings: ["--listen", listen, founders, investors], scenario)
}

// Like `with_server`, but INVESTORS isn't set.
pub fn with_only_founders(scenario: fn()) {
  scenarios.run(main, settings: ["--listen", listen, founders], scenario)
}

// Like `with_server`, but the server hasn't been started yet.
pub fn with_new_machine(scenario: fn()) {
  scenarios.run(
    main,
    autostart: false,
    settings: ["--listen", listen, founders, investors],
    scenario,
  )
}

// The journal that the last release without sizes left after README.md's example round and Ivy's
// AGREE 6, less the zeros that pad it.
pub const unsized_round: [(Str, [u8])] = embed "../test/unsized_round/"

// The same, from the last release without LAST lines.
pub const round_without_last: [(Str, [u8])] = embed "../test/round_without_last/"

pub fn start_on(journal: [(Str, [u8])]) {
  for (name, contents) in journal { scenarios.write_file("data/{name}", contents) }
  start([])
}

// ## Talking to it

// Sends a line on the named connection, and returns all that has arrived since the last call.
pub fn send(connection: Str, line: Str) -> Text {
  write_bytes(connection, "{line}\n", 10s).bytes().utf8_lossy()
}

pub fn receive(connection: Str) -> Text { write_bytes(connection, "", 1s).bytes().utf8_lossy() }

// Sends a command, and returns its reply without any figures that came before or after it.
pub fn ask(connection: Str, command: Str) -> Text {
  lines = send(connection, command).lines().map(line => Text(line))
  lines.filter(line => line.starts_with("OK") or line.starts_with("ERR")).join("\n")
}

pub fn token_of(name: Str) -> Text { "{name}-0123456789abcdef" }

// Returns all that the server answers. The connection and the token are the party's own, unless
// others are given.
pub fn log_in(name: Str, connection: Str? = none, token: Str? = none) -> Text {
  send(connection else name, "LOGIN {token else token_of(name)}")
}

// Stops the server cleanly and starts it again, with these parties signed in afresh.
pub fn restart_and_log_in(names: [Str]) {
  send_sigterm()
  start([])
  for name in names {
    close(name)
    _ = log_in(name)
  }
}

// ## Reading a model

// What a party is sent after HELLO if they sign in now, on a connection that's then closed.
pub fn model_of(name: Str) -> Text {
  answer = log_in(name, connection: "visitor")
  close("visitor")
  expect answer.starts_with("HELLO {name} ")
  answer.cut('\n').1 else panic("a greeting has a line")
}

// The names on the rows in what a client was sent.
pub fn row_names(text: Str) -> List<Text> {
  text.lines().filter_map(line => Text((try line.strip_prefix("ROW ")).cut(' ').0))
}

// A party's line in a founder's view.
pub fn row_of(name: Str) -> Text {
  model_of("bob").lines().first_where(line => line.starts_with("ROW {name} "))
    else panic("{name} has no row")
}

pub fn last_lines(text: Str) -> List<Text> {
  text.lines().filter(line => line.starts_with("LAST")).map(line => Text(line))
}

// Sends a command that makes this version, and expects the sender's new model to have the line.
pub fn expect_change(sender: Str, command: Str, version: Int, line: Str) {
  _ = receive(sender)
  answer = send(sender, command)
  expect answer.starts_with("OK {version}\nMODEL version={version} ")
  expect last_lines(answer) == [line] and answer.ends_with("\n{line}\nEND\n")
}

// ## Rounds to start from

// Ann starts a round with 600 shares, and adds Eve and Ivy. All three are left signed in.
pub fn open_round() {
  for name in ["ann", "eve", "ivy"] { _ = log_in(name) }
  expect ask("ann", "START 8000000 600") == "OK 1"
  expect ask("ann", "ADD eve") == "OK 2"
  expect ask("ann", "ADD ivy") == "OK 3"
  for name in ["eve", "ivy"] { _ = receive(name) }
}

// README.md's example round, once Ivy has agreed to it. She and Ann are left signed in.
pub fn open_example_round() {
  for name in ["ann", "ivy"] { _ = log_in(name) }
  commands = [
    "START 11500000 8000000",
    "ADD eve",
    "NOTE eve 1000000 20 5000000",
    "ADD ivy",
    "POOL 10",
  ]
  for at, command in commands { expect ask("ann", command) == "OK {at + 1}" }
  for command in ["INVEST 3500000", "AGREE 6"] { expect ask("ivy", command) == "OK 6" }
  _ = receive("ann")
}

// ## Tests

// ## Saying what the last change was

fn expect_last(names: [Str], line: Str) {
  for name in names { expect last_lines(model_of(name)) == [line] }
}

// Each of the next functions carries on from the one before.
fn start_and_set_up() {
  _ = log_in("ann")
  expect send("ann", "START 11500000 8000000") == """
    OK 1
    MODEL version=1 valuation=11500000.00 pool=0.00 raised=0.00 price=1.437500
    ROW ann shares=8000000 percent=100.0000 held=8000000 invested=0.00 bought=0 agreed=no
    TOTAL shares=8000000 held=8000000 issued=0 pool=0 agreed=0/1
    LAST ann START 11500000.00 8000000
    END

    """

  expect_change("ann", "ADD eve", 2, "LAST ann ADD eve")
  expect_change(
    "ann",
    "NOTE eve 1000000 20 5000000",
    3,
    "LAST ann NOTE eve 1000000.00 20.00 5000000.00",
  )
  expect_change("ann", "ADD ivy", 4, "LAST ann ADD ivy")
  expect_change("ann", "POOL 10", 5, "LAST ann POOL 10.00")

  _ = log_in("ivy")
  expect send("ivy", "INVEST 03500000.0") == """
    OK 6
    MODEL version=6 valuation=11500000.00 pool=10.00 raised=3500000.00 price=1.000000
    ROW ivy shares=3500000 percent=23.3333 held=0 invested=3500000.00 bought=3500000 agreed=no
    TOTAL shares=15000000 held=8000000 issued=5500000 pool=1500000 agreed=0/3
    LAST ivy INVEST 3500000.00
    END

    """
  expect last_lines(receive("ann")) == ["LAST ivy INVEST 3500000.00"]
}

fn make_no_version_and_restart() {
  expect ask("ivy", "AGREE 6") == "OK 6"
  expect ask("ann", "POOL 10.0") == "OK 6"
  expect ask("ann", "REMOVE zed") == "ERR no_such_party"
  before = ["ann", "ivy"].map(name => model_of(name))
  for model in before {
    expect model.ends_with(" agreed=1/3\nLAST ivy INVEST 3500000.00\nEND\n")
  }

  send_sigterm()
  start([])
  expect ["ann", "ivy"].map(name => model_of(name)) == before
  for name in ["ann", "ivy"] {
    close(name)
    _ = log_in(name)
  }
}

fn move_the_shared_terms() {
  expect ask("ivy", "VALUATION 9000000") == "OK 7"
  expect_last(["ann", "bob", "ivy"], "LAST ivy VALUATION 9000000.00")

  readers = ["ann", "bob", "eve", "ivy"]
  expect ask("ann", "VALUATION 12000000") == "OK 8"
  expect_last(readers, "LAST ann VALUATION 12000000.00")
  expect ask("ann", "SIZE 3000000") == "OK 9"
  expect_last(readers, "LAST ann SIZE 3000000.00")
  expect ask("ann", "SIZE none") == "OK 10"
  expect_last(readers, "LAST ann SIZE none")
}

fn edit_rows_without_having_one() {
  _ = log_in("bob")
  changes = [
    ("HOLD ann 07000000", "LAST bob HOLD ann 7000000"),
    ("NOTE eve 500000 12.5 none", "LAST bob NOTE eve 500000.00 12.50 none"),
    ("NOTE eve none", "LAST bob NOTE eve none"),
    ("PRORATA ann yes", "LAST bob PRORATA ann yes"),
    ("RESERVE ann 0.5", "LAST bob RESERVE ann 0.50"),
    ("REMOVE eve", "LAST bob REMOVE eve"),
  ]
  for at, (command, line) in changes { expect_change("bob", command, 11 + at, line) }
}

test "a model says who made its version, and by what command" {
  with_server(() => {
    start_and_set_up()
    make_no_version_and_restart()
    move_the_shared_terms()
    edit_rows_without_having_one()
  })
}

test "a round that an earlier release saved has no LAST line until its next change" {
  with_new_machine(() => {
    start_on(each(unsized_round, round_without_last))
    parties = ["ann", "eve", "ivy"]
    for name in parties { expect log_in(name).ends_with(" agreed=1/3\nEND\n") }
    expect ask("ivy", "RETRACT") == "OK 6"
    for name in parties { expect model_of(name).ends_with(" agreed=0/3\nEND\n") }
    expect ask("ann", "POOL 12") == "OK 7"
    expect_last(parties, "LAST ann POOL 12.00")
  })
}

test "an investor is told of a change to their own row, and the others get no LAST line" {
  with_server(() => {
    open_round()
    expect ask("ann", "POOL 5") == "OK 4"  // Ivy is told of this, and mustn't be left with it.
    (sender, command) = each(
      ("eve", "INVEST 5.00"),
      ("ann", "HOLD eve 5"),
      ("ann", "NOTE eve 5.00 20.00 900.00"),
      ("ann", "PRORATA eve yes"),
      ("ann", "RESERVE eve 5.00"),
    )
    _ = receive("ivy")
    expect ask(sender, command) == "OK 5"
    expect_last(["ann", "eve"], "LAST {sender} {command}")
    for model in [receive("ivy"), model_of("ivy")] {
      expect model.starts_with("MODEL version=5 ") and model.ends_with(" agreed=0/3\nEND\n")
    }
  })
}

test "an investor isn't told who else is in the round, or of a founder's own row" {
  with_server(() => {
    open_round()
    (sender, command) = each(
      ("ann", "ADD joe"),
      ("ann", "REMOVE eve"),
      ("eve", "VALUATION 9.00"),
      ("eve", "POOL 5.00"),
      ("ann", "INVEST 5.00"),
      ("ann", "HOLD ann 5"),
    )
    expect ask(sender, command) == "OK 4"
    expect_last(["bob", sender], "LAST {sender} {command}")
    model = receive("ivy")
    expect model.starts_with("MODEL version=4 ") and last_lines(model).is_empty()
  })
}

test "a founder who comes back as an investor is told of their last change as an investor is" {
  with_server(() => {
    open_round()
    command = each("NOTE eve 5.00 20.00 none", "POOL 5.00")
    expect ask("ann", command) == "OK 4"
    before = model_of("ivy")
    send_sigterm()
    start([
      "FOUNDERS=bob:bob-0123456789abcdef",
      "INVESTORS=ann:ann-0123456789abcdef,ivy:ivy-0123456789abcdef",
    ])

    expect_last(["bob"], "LAST ann {command}")
    expect last_lines(model_of("ann")).is_empty() == command.starts_with("NOTE")
    expect model_of("ivy") == before
  })
}

test "when changes race, each model names the one that made its version" {
  with_server(() => {
    open_round()
    _ = log_in("bob")
    commands = [("ann", "POOL 5.00"), ("eve", "POOL 6.00"), ("ivy", "VALUATION 9.00")]
    replies = simulate(only: [], () => tasks.map(commands, ((name, line)) => ask(name, line)))

    models = receive("bob").split_text("END\n").filter(model => not model.is_empty())
    expect models.last()?.starts_with("MODEL version=6 ") == true
    for model in models {
      expect [0, 1, 2].any(i => {
        model.starts_with("MODEL version={replies[i].trim_prefix("OK ")} ")
          and last_lines(model) == ["LAST {commands[i].0} {commands[i].1}"]
      })
    }
  })
}
