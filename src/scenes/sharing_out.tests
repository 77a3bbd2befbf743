// How a round with a size is shared out. src/allocation.tests tries the rule on random offers.
import tasks
import server/scenarios { start }
import ../main {
  ask, expect_change, log_in, model_of, open_example_round, open_round, receive, restart_and_log_in,
  row_of, send, set_up, start_on, unsized_round, with_new_machine, with_server,
}

with scenarios

// README.md's example round, at version 6, with everyone but Bob signed in. The scenario is run
// once on a new round, and once on a round that was saved before there were sizes.
fn with_example_round(scenario: fn()) {
  with_new_machine(() => {
    if each(false, true) {
      start_on(unsized_round)
      for name in ["ann", "ivy"] { _ = log_in(name) }
    } else {
      start([])
      open_example_round()
    }

    for name in ["eve", "joe"] { _ = log_in(name) }
    scenario()
  })
}

// The same at version 10, where Eve offers $1M, Ivy $3.5M and Joe $1.5M for a size of $3.5M.
fn with_crowded_round(scenario: fn()) {
  with_example_round(() => {
    expect ask("ann", "SIZE 3500000") == "OK 7"
    expect ask("ann", "ADD joe") == "OK 8"
    expect ask("joe", "INVEST 1500000") == "OK 9"
    expect ask("eve", "INVEST 1000000") == "OK 10"
    scenario()
  })
}

// The same at version 12, where Eve has a right and Ivy has a reserve of $2.5M.
fn with_right_and_reserve(scenario: fn()) {
  with_crowded_round(() => {
    expect ask("ann", "PRORATA eve yes") == "OK 11"
    expect ask("ann", "RESERVE ivy 2500000") == "OK 12"
    scenario()
  })
}

// One field of Eve's, Ivy's and Joe's rows.
fn investors_field(field: Str) -> List<Text> {
  ["eve", "ivy", "joe"].map(name => {
    row_of(name).words().filter_map(word => Text(try word.strip_prefix("{field}="))).join(" ")
  })
}

// ## The three steps

test "offers that don't fit the size are cut in proportion" {
  with_example_round(() => {
    expect ask("ann", "SIZE 3500000") == "OK 7"
    expect model_of("bob").contains(" agreed=0/3\n")
    expect ask("ann", "ADD joe") == "OK 8"
    _ = receive("joe")
    expect send("joe", "INVEST 1500000") == """
      OK 9
      MODEL version=9 valuation=11500000.00 pool=10.00 raised=3500000.00 price=1.000000 size=3500000.00 offered=5000000.00
      ROW joe shares=1050000 percent=7.0000 held=0 invested=1050000.00 bought=1050000 agreed=no offered=1500000.00
      TOTAL shares=15000000 held=8000000 issued=5500000 pool=1500000 agreed=0/4
      LAST joe INVEST 1500000.00
      END

      """
    expect investors_field("invested") == ["0.00", "2450000.00", "1050000.00"]
  })
}

test "a party with a right gets their pro rata amount before the rest is split" {
  with_crowded_round(() => {
    expect ask("ann", "PRORATA eve yes") == "OK 11"
    expect investors_field("prorata") == ["700000.00", "", ""]
    expect investors_field("invested") == ["858490.57", "1849056.60", "792452.83"]
  })
}

test "a reserve is handed out after the rights, and before the rest is split" {
  with_crowded_round(() => {
    expect ask("ann", "PRORATA eve yes") == "OK 11"
    _ = receive("eve")
    expect ask("ann", "RESERVE ivy 2500000") == "OK 12"
    expect investors_field("invested") == ["732142.86", "2607142.86", "160714.28"]
    expect row_of("ivy").ends_with(" offered=3500000.00 reserved=2500000.00")
    expect receive("eve") == """
      MODEL version=12 valuation=11500000.00 pool=10.00 raised=3500000.00 price=1.000000 size=3500000.00 offered=6000000.00
      ROW eve shares=2732142 percent=18.2143 held=0 invested=732142.86 bought=732142 agreed=no note=1000000.00 discount=20.00 cap=5000000.00 converted=2000000 by=cap at=0.500000 offered=1000000.00 prorata=700000.00
      TOTAL shares=14999998 held=8000000 issued=5499998 pool=1500000 agreed=0/4
      END

      """
  })
}

test "a right and a reserve may be given before the offers, as in README.md" {
  with_example_round(() => {
    for at, command in ["SIZE 3500000", "ADD joe", "PRORATA eve yes", "RESERVE ivy 2500000"] {
      expect ask("ann", command) == "OK {7 + at}"
    }

    expect ask("joe", "INVEST 1500000") == "OK 11"
    expect_change("eve", "INVEST 1000000", 12, "LAST eve INVEST 1000000.00")
    expect investors_field("invested") == ["732142.86", "2607142.86", "160714.28"]
  })
}

test "reserves that don't fit are cut in proportion, and a reserve of 0 is none" {
  with_right_and_reserve(() => {
    before = row_of("joe")
    expect ask("ann", "RESERVE joe 1500000") == "OK 13"
    expect investors_field("invested") == ["700000.00", "1750000.00", "1050000.00"]
    expect ask("ann", "RESERVE joe 0") == "OK 14"
    expect row_of("joe") == before
  })
}

test "an offer over the size counts as the size, but is shown in full" {
  with_right_and_reserve(() => {
    expect ask("joe", "INVEST 1000000000000") == "OK 13"
    expect model_of("bob").contains(" price=1.000000 size=3500000.00 offered=1000004500000.00\n")
    expect investors_field("invested") == ["718750.00", "2562500.00", "218750.00"]
    expect row_of("joe").ends_with(" offered=1000000000000.00")
  })
}

test "a pro rata amount moves with the valuation, and can take most of another's reserve" {
  with_server(() => {
    set_up([
      "START 11500000 8000000",
      "ADD eve",
      "ADD ivy",
      "NOTE eve 1000000 20 5000000",
      "SIZE 1000000",
      "RESERVE ivy 1000000",
      "PRORATA eve yes",
    ])
    for at, name in ["eve", "ivy"] {
      _ = log_in(name)
      expect ask(name, "INVEST 1000000") == "OK {8 + at}"
    }

    expect row_of("eve").contains(" invested=200000.00 ")
    expect row_of("ivy").contains(" invested=800000.00 ")

    expect ask("eve", "VALUATION 1300000") == "OK 10"
    expect row_of("eve").contains(" invested=961538.46 ")
    expect row_of("eve").ends_with(" prorata=961538.46")
    expect row_of("ivy").contains(" invested=38461.54 ")
  })
}

test "a size is only solved for as far as it's offered, and a right needs shares behind it" {
  with_server(() => {
    set_up(["START 8000000 8000000", "ADD ivy", "POOL 50", "SIZE 9000000"])
    _ = log_in("ivy")
    expect ask("ivy", "INVEST 8000000") == "ERR oversubscribed"
    expect ask("ivy", "INVEST 4000000") == "OK 5"
    expect model_of("ivy").contains(" price=0.250000 ")
    expect row_of("ivy").contains(" bought=16000000 ")

    expect ask("ann", "PRORATA ivy yes") == "OK 6"
    expect row_of("ivy").ends_with(" prorata=0.00")
  })
}

test "a spare cent goes to the earliest row, and not to the earliest offer" {
  with_server(() => {
    for name in ["ann", "eve", "ivy", "joe"] { _ = log_in(name) }
    for command in ["START 1000 1000", "ADD joe", "ADD ivy", "ADD eve", "SIZE 100"] {
      expect ask("ann", command).starts_with("OK")
    }

    for name in ["eve", "ivy", "joe"] { expect ask(name, "INVEST 50").starts_with("OK") }
    expect investors_field("invested") == ["33.33", "33.33", "33.34"]
    expect investors_field("bought") == ["33", "33", "33"]
    expect model_of("bob").contains(" raised=100.00 ")
  })
}

test "offers that race with a size are all kept, and shared out the same in any order" {
  with_server(() => {
    open_round()
    replies = simulate(only: [], () => {
      commands = [("ann", "SIZE 1000"), ("eve", "INVEST 3000"), ("ivy", "INVEST 250")]
      tasks.map(commands, ((name, command)) => ask(name, command))
    })

    expect replies.sorted() == ["OK 4", "OK 5", "OK 6"]
    expect row_of("eve").ends_with(" invested=800.00 bought=0 agreed=no offered=3000.00")
    expect row_of("ivy").ends_with(" invested=200.00 bought=0 agreed=no offered=250.00")
  })
}

// ## What a sized round keeps

// Joe offers far more than the pool leaves room for, and Ivy agrees. Returns a founder's model.
fn agree_to_a_huge_offer() -> Text {
  expect ask("joe", "INVEST 1000000000000") == "OK 13"
  expect ask("ivy", "AGREE 13") == "OK 13"
  model = model_of("bob")
  expect model.contains(" agreed=1/4\n")
  model
}

test "a size, a right or a reserve that's set to what it was changes nothing" {
  with_right_and_reserve(() => {
    before = agree_to_a_huge_offer()
    for command in ["SIZE 3500000.00", "PRORATA eve yes", "RESERVE joe 0"] {
      expect ask("ann", command) == "OK 13"
    }

    expect model_of("bob") == before
  })
}

test "a size, a right or a reserve that's refused changes nothing" {
  with_right_and_reserve(() => {
    before = agree_to_a_huge_offer()
    expect ask("ann", "SIZE none") == "ERR oversubscribed"
    for command in ["SIZE 0", "SIZE 250.000", "PRORATA eve maybe"] {
      expect ask("ann", command) == "ERR bad_arguments"
    }

    expect ask("ann", "RESERVE zed 5") == "ERR no_such_party"
    for command in ["SIZE 5", "PRORATA ivy yes", "RESERVE zed 5"] {
      expect ask("ivy", command) == "ERR forbidden"
    }

    expect model_of("bob") == before
  })
}

test "the size, the offers, the rights and the reserves outlast a restart" {
  with_right_and_reserve(() => {
    before = agree_to_a_huge_offer()
    restart_and_log_in(["joe"])
    expect model_of("bob") == before

    // They're still there when the round is solved again.
    expect ask("joe", "INVEST 1500000") == "OK 14"
    expect investors_field("invested") == ["732142.86", "2607142.86", "160714.28"]
  })
}

fn make_room_for_every_offer() {
  expect ask("joe", "INVEST 0") == "OK 13"
  expect ask("ann", "SIZE 6000000") == "OK 14"
}

test "a party who was cut gets their whole offer once there's room" {
  with_right_and_reserve(() => {
    make_room_for_every_offer()
    expect model_of("bob")
      .contains(" raised=4500000.00 price=0.990000 size=6000000.00 offered=4500000.00\n")
    expect investors_field("invested") == ["1000000.00", "3500000.00", "0.00"]
    expect investors_field("bought") == ["1010101", "3535353", "0"]
    expect investors_field("prorata") == ["1200000.00", "", ""]
  })
}

test "rights and reserves outlast the size, and a right is then a part of what's raised" {
  with_right_and_reserve(() => {
    make_room_for_every_offer()
    shares = investors_field("shares")
    expect ask("ann", "SIZE none") == "OK 15"
    expect investors_field("shares") == shares and row_of("ann").contains(" shares=8000000 ")
    expect not model_of("bob").contains("size=") and not model_of("bob").contains("offered=")
    expect row_of("eve").ends_with(" at=0.500000 prorata=900000.00")
    expect row_of("ivy").ends_with(" agreed=no reserved=2500000.00")
  })
}
