// The LAST line, which says who made a model's version and by what command.
import tasks
import server/scenarios { send_sigterm, start }
import ../main {
  ask, expect_change, last_lines, log_in, model_of, open_example_round, open_round, receive,
  restart_and_log_in, round_without_last, send, start_on, unsized_round, with_new_machine,
  with_server,
}

with scenarios

fn expect_last(names: [Str], line: Str) {
  for name in names { expect last_lines(model_of(name)) == [line] }
}

// ## What it says

test "a model repeats the command that made its version, under its sender's name" {
  with_server(() => {
    _ = log_in("ann")
    expect send("ann", "START 11500000 8000000") == """
      OK 1
      MODEL version=1 valuation=11500000.00 pool=0.00 raised=0.00 price=1.437500
      ROW ann shares=8000000 percent=100.0000 held=8000000 invested=0.00 bought=0 agreed=no
      TOTAL shares=8000000 held=8000000 issued=0 pool=0 agreed=0/1
      LAST ann START 11500000.00 8000000
      END

      """

    expect_change("ann", "ADD eve", 2, "LAST ann ADD eve")
    expect_change(
      "ann",
      "NOTE eve 1000000 20 5000000",
      3,
      "LAST ann NOTE eve 1000000.00 20.00 5000000.00",
    )
    expect_change("ann", "ADD ivy", 4, "LAST ann ADD ivy")
    expect_change("ann", "POOL 10", 5, "LAST ann POOL 10.00")

    _ = log_in("ivy")
    expect send("ivy", "INVEST 03500000.0") == """
      OK 6
      MODEL version=6 valuation=11500000.00 pool=10.00 raised=3500000.00 price=1.000000
      ROW ivy shares=3500000 percent=23.3333 held=0 invested=3500000.00 bought=3500000 agreed=no
      TOTAL shares=15000000 held=8000000 issued=5500000 pool=1500000 agreed=0/3
      LAST ivy INVEST 3500000.00
      END

      """
    expect last_lines(receive("ann")) == ["LAST ivy INVEST 3500000.00"]
  })
}

test "a founder with no row is named too, and each edit to a row is spelled in one way" {
  with_server(() => {
    open_example_round()
    _ = log_in("bob")
    changes = [
      ("HOLD ann 07000000", "LAST bob HOLD ann 7000000"),
      ("NOTE eve 500000 12.5 none", "LAST bob NOTE eve 500000.00 12.50 none"),
      ("NOTE eve none", "LAST bob NOTE eve none"),
      ("PRORATA ann yes", "LAST bob PRORATA ann yes"),
      ("RESERVE ann 0.5", "LAST bob RESERVE ann 0.50"),
      ("REMOVE eve", "LAST bob REMOVE eve"),
    ]
    for at, (command, line) in changes { expect_change("bob", command, 7 + at, line) }
  })
}

test "when changes race, each model names the one that made its version" {
  with_server(() => {
    open_round()
    _ = log_in("bob")
    commands = [("ann", "POOL 5.00"), ("eve", "POOL 6.00"), ("ivy", "VALUATION 9.00")]
    replies = simulate(only: [], () => tasks.map(commands, ((name, line)) => ask(name, line)))

    models = receive("bob").split_text("END\n").filter(model => not model.is_empty())
    expect models.last()?.starts_with("MODEL version=6 ") == true
    for model in models {
      expect [0, 1, 2].any(i => {
        model.starts_with("MODEL version={replies[i].trim_prefix("OK ")} ")
          and last_lines(model) == ["LAST {commands[i].0} {commands[i].1}"]
      })
    }
  })
}

// ## How long it lasts

test "an agreement, a refusal or a command that changes nothing leaves the line as it was" {
  with_server(() => {
    open_example_round()
    for (sender, command, reply) in [
      ("ivy", "AGREE 6", "OK 6"),
      ("ann", "POOL 10.0", "OK 6"),
      ("ann", "REMOVE zed", "ERR no_such_party"),
    ] {
      expect ask(sender, command) == reply
      for name in ["ann", "ivy"] {
        expect model_of(name).ends_with(" agreed=1/3\nLAST ivy INVEST 3500000.00\nEND\n")
      }
    }
  })
}

test "the line is the same after a restart, until the next change" {
  with_server(() => {
    open_example_round()
    expect_last(["ann", "ivy"], "LAST ivy INVEST 3500000.00")
    before = ["ann", "ivy"].map(name => model_of(name))
    restart_and_log_in(["ivy"])
    expect ["ann", "ivy"].map(name => model_of(name)) == before

    expect ask("ivy", "VALUATION 9000000") == "OK 7"
    expect_last(["ann", "bob", "ivy"], "LAST ivy VALUATION 9000000.00")
  })
}

test "a round that an earlier release saved has no LAST line until its next change" {
  with_new_machine(() => {
    start_on(each(unsized_round, round_without_last))
    parties = ["ann", "eve", "ivy"]
    for name in parties { expect log_in(name).ends_with(" agreed=1/3\nEND\n") }
    expect ask("ivy", "RETRACT") == "OK 6"
    for name in parties { expect model_of(name).ends_with(" agreed=0/3\nEND\n") }
    expect ask("ann", "POOL 12") == "OK 7"
    expect_last(parties, "LAST ann POOL 12.00")
  })
}

// ## Who is sent it

test "everyone with a row is told of a founder's change to the valuation or the size" {
  with_server(() => {
    open_example_round()
    readers = ["ann", "bob", "eve", "ivy"]
    expect ask("ann", "VALUATION 12000000") == "OK 7"
    expect_last(readers, "LAST ann VALUATION 12000000.00")
    expect ask("ann", "SIZE 3000000") == "OK 8"
    expect_last(readers, "LAST ann SIZE 3000000.00")
    expect ask("ann", "SIZE none") == "OK 9"
    expect_last(readers, "LAST ann SIZE none")
  })
}

test "an investor is told of a change to their own row, and the others get no LAST line" {
  with_server(() => {
    open_round()
    expect ask("ann", "POOL 5") == "OK 4"  // Ivy is told of this, and mustn't be left with it.
    (sender, command) = each(
      ("eve", "INVEST 5.00"),
      ("ann", "HOLD eve 5"),
      ("ann", "NOTE eve 5.00 20.00 900.00"),
      ("ann", "PRORATA eve yes"),
      ("ann", "RESERVE eve 5.00"),
    )
    _ = receive("ivy")
    expect ask(sender, command) == "OK 5"
    expect_last(["ann", "eve"], "LAST {sender} {command}")
    for model in [receive("ivy"), model_of("ivy")] {
      expect model.starts_with("MODEL version=5 ") and model.ends_with(" agreed=0/3\nEND\n")
    }
  })
}

test "an investor isn't told who else is in the round, or of a founder's own row" {
  with_server(() => {
    open_round()
    (sender, command) = each(
      ("ann", "ADD joe"),
      ("ann", "REMOVE eve"),
      ("eve", "VALUATION 9.00"),
      ("eve", "POOL 5.00"),
      ("ann", "INVEST 5.00"),
      ("ann", "HOLD ann 5"),
    )
    expect ask(sender, command) == "OK 4"
    expect_last(["bob", sender], "LAST {sender} {command}")
    model = receive("ivy")
    expect model.starts_with("MODEL version=4 ") and last_lines(model).is_empty()
  })
}

test "a founder who comes back as an investor is told of their last change as an investor is" {
  with_server(() => {
    open_round()
    command = each("NOTE eve 5.00 20.00 none", "POOL 5.00")
    expect ask("ann", command) == "OK 4"
    before = model_of("ivy")
    send_sigterm()
    start([
      "FOUNDERS=bob:bob-0123456789abcdef",
      "INVESTORS=ann:ann-0123456789abcdef,ivy:ivy-0123456789abcdef",
    ])

    expect_last(["bob"], "LAST ann {command}")
    expect last_lines(model_of("ann")).is_empty() == command.starts_with("NOTE")
    expect model_of("ivy") == before
  })
}
