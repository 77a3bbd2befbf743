// Who may give each command, and what they're told if it's refused.
import tasks
import server/scenarios
import ../main { ask, log_in, model_of, open_round, receive, row_names, send, with_server }

with scenarios

test "a founder starts the round, and the other founder is sent it" {
  with_server(() => {
    expect log_in("ann") == "HELLO ann founder\nWAITING\n"
    expect log_in("bob") == "HELLO bob founder\nWAITING\n"
    expect log_in("eve") == "HELLO eve investor\nWAITING\n"
    expect ask("eve", "START 8000000 100") == "ERR forbidden"

    model = """
      MODEL version=1 valuation=8000000.00 pool=0.00 raised=0.00 price=80000.000000
      ROW ann shares=100 percent=100.0000 held=100 invested=0.00 bought=0 agreed=no
      TOTAL shares=100 held=100 issued=0 pool=0 agreed=0/1
      LAST ann START 8000000.00 100
      END

      """
    expect send("ann", "START 8000000 100") == "OK 1\n{model}"
    expect receive("bob") == model
    expect receive("eve") == ""
    expect ask("bob", "START 5 5") == "ERR already_started"
  })
}

test "any party can move the valuation and the pool, and each sets their own investment" {
  with_server(() => {
    open_round()
    expect ask("eve", "VALUATION 7000000") == "OK 4"
    expect ask("ann", "POOL 10") == "OK 5"
    expect ask("eve", "INVEST 1000000") == "OK 6"
    _ = receive("ivy")
    expect send("ivy", "INVEST 2000000") == """
      OK 7
      MODEL version=7 valuation=7000000.00 pool=10.00 raised=3000000.00 price=10000.000000
      ROW ivy shares=200 percent=20.0000 held=0 invested=2000000.00 bought=200 agreed=no
      TOTAL shares=1000 held=600 issued=300 pool=100 agreed=0/3
      LAST ivy INVEST 2000000.00
      END

      """

    _ = log_in("joe")
    for command in ["VALUATION 1", "POOL 1", "INVEST 1"] {
      expect send("joe", command) == "ERR forbidden\n"
    }
  })
}

test "parties who change the terms at once lose none of each other's changes" {
  with_server(() => {
    open_round()
    replies = simulate(only: [], () => {
      tasks.map(["ann", "eve", "ivy"], name => ask(name, "INVEST 1000000"))
    })

    expect replies.sorted() == ["OK 4", "OK 5", "OK 6"]
    expect model_of("bob").contains("version=6 valuation=8000000.00 pool=0.00 raised=3000000.00")
  })
}

test "an investor who is removed as they invest and agree leaves nothing behind" {
  with_server(() => {
    open_round()
    _ = log_in("eve", connection: "eve's phone")
    (removal, offer, agreement) = simulate(only: [], () => {
      tasks.all(
        () => ask("ann", "REMOVE eve"),
        () => ask("eve", "INVEST 1000000"),
        () => ask("eve's phone", "AGREE 3"),
      )
    })

    expect (removal, offer) is ("OK 4", "ERR forbidden") | ("OK 5", "OK 4")
    expect agreement is "OK 3" | "ERR forbidden"
      or (agreement, offer) is ("ERR wrong_version", "OK 4")
    view = model_of("bob")
    expect row_names(view) == ["ann", "ivy"]
    expect view.contains(" raised=0.00 ") and view.contains(" agreed=0/2\n")
  })
}

// ## Refusals

test "a line is read before the round is looked for, and both before its sender's role" {
  with_server(() => {
    for name in ["ann", "eve"] { _ = log_in(name) }
    for command in ["SIZE 0", "RESERVE Zed 5"] { expect ask("eve", command) == "ERR bad_arguments" }
    expect ask("eve", "SIZE 5") == "ERR not_started"

    expect ask("ann", "START 8000000 100") == "OK 1"
    expect ask("eve", "SIZE 0") == "ERR bad_arguments"
    expect ask("eve", "SIZE 5") == "ERR forbidden"
  })
}

test "an investor can't edit the records, or learn from a refusal who is in them" {
  with_server(() => {
    open_round()
    for name in ["eve", "ivy", "joe"] {
      for command in ["ADD {name}", "REMOVE {name}", "HOLD {name} 5", "NOTE {name} 5 0 none"] {
        expect send("eve", command) == "ERR forbidden\n"
      }
    }

    expect receive("ann") == ""
  })
}

test "an investor can't set a size, a right or a reserve, whatever name they give" {
  with_server(() => {
    open_round()
    _ = log_in("joe")
    sender = each("eve", "joe")
    for command in ["SIZE 5", "SIZE none"] { expect send(sender, command) == "ERR forbidden\n" }
    for name in ["eve", "ivy", "joe"] {
      for command in [
        "PRORATA {name} yes",
        "PRORATA {name} no",
        "RESERVE {name} 5",
        "RESERVE {name} 0",
      ] {
        expect send(sender, command) == "ERR forbidden\n"
      }
    }

    expect receive("ann") == ""
  })
}

test "only someone with a row can agree or invest" {
  with_server(() => {
    open_round()
    name = each("bob", "joe")
    _ = log_in(name)
    for command in ["AGREE 3", "AGREE 9", "RETRACT", "INVEST 5", "INVEST 0"] {
      expect ask(name, command) == "ERR forbidden"
    }
  })
}

test "a founder is told why a change to the records can't be made" {
  with_server(() => {
    _ = log_in("bob")
    expect ask("bob", "ADD eve") == "ERR not_started"
    open_round()
    expect ask("bob", "ADD eve") == "ERR already_added"
    expect ask("bob", "ADD Eve") == "ERR bad_arguments"
    expect ask("bob", "HOLD joe 1") == "ERR no_such_party"
    expect ask("bob", "REMOVE joe") == "ERR no_such_party"
  })
}

test "a change that can't be solved is refused, and nobody is sent anything" {
  with_server(() => {
    open_round()
    expect ask("ann", "POOL 50") == "OK 4"
    _ = receive("eve")
    expect send("eve", "INVEST 8000000") == "ERR oversubscribed\n"
    expect send("ann", "REMOVE ann") == "ERR no_shares_held\n"
    expect send("ann", "HOLD ann 1000000000000") == "ERR too_many_shares\n"
    expect receive("eve") == ""
  })
}
