// What an investor is sent of the other parties. last_line.tests covers the LAST line.
import server/scenarios
import ../main { ask, log_in, open_round, receive, row_names, send, with_server }

with scenarios

test "a founder is sent every row, and an investor only their own" {
  with_server(() => {
    open_round()
    expect row_names(send("ann", "HOLD ivy 50")) == ["ann", "eve", "ivy"]
    expect row_names(log_in("bob")) == ["ann", "eve", "ivy"]
    expect row_names(receive("eve")) == ["eve"]
    expect row_names(receive("ivy")) == ["ivy"]
    expect log_in("joe") == "HELLO joe investor\nWAITING\n"
  })
}

test "an investor who is removed is sent nothing more, until they're added again" {
  with_server(() => {
    open_round()
    expect ask("ann", "REMOVE eve") == "OK 4"
    expect receive("eve") == "WAITING\n"
    expect ask("ann", "HOLD ann 700") == "OK 5"
    expect receive("eve") == ""
    expect ask("ann", "ADD eve") == "OK 6"
    expect row_names(receive("eve")) == ["eve"]
  })
}

test "a backer is sent how their note converts, and other investors aren't" {
  with_server(() => {
    open_round()
    expect ask("ann", "NOTE eve 1000000 20 4000000") == "OK 4"
    expect receive("eve").lines()[1]
      == "ROW eve shares=200 percent=25.0000 held=0 invested=0.00 bought=0 agreed=no"
        + " note=1000000.00 discount=20.00 cap=4000000.00 converted=200 by=cap at=5000.000000"
    expect receive("ivy") == """
      MODEL version=4 valuation=8000000.00 pool=0.00 raised=0.00 price=10000.000000
      ROW ivy shares=0 percent=0.0000 held=0 invested=0.00 bought=0 agreed=no
      TOTAL shares=800 held=600 issued=200 pool=0 agreed=0/3
      END

      """

    expect ask("ann", "NOTE eve 1600000 20 none") == "OK 5"
    expect receive("eve").contains(" cap=none converted=200 by=discount at=8000.000000\n")
    expect ask("ann", "NOTE eve none") == "OK 6"
    expect not receive("eve").contains("note=")
  })
}

// ## Rounds that look alike

// Eve's note is a fifth of the capitalization either way, at a valuation above its cap.
const equal_notes: List<Text> = ["NOTE eve 1000000 0 5000000", "NOTE eve 2000000 0 10000000"]

// Opens a round with one of those notes, and returns all that Ivy was sent about it.
fn open_round_with(note: Str) -> Text {
  for name in ["ann", "ivy"] { _ = log_in(name) }
  for command in ["START 20000000 8000000", "ADD eve", "ADD ivy", note] {
    expect ask("ann", command).starts_with("OK")
  }

  receive("ivy")
}

test "an investor is sent the same bytes for two notes that give the same totals" {
  with_server(() => {
    expect open_round_with(equal_notes[each(0, 1)]).ends_with("""
      MODEL version=4 valuation=20000000.00 pool=0.00 raised=0.00 price=2.000000
      ROW ivy shares=0 percent=0.0000 held=0 invested=0.00 bought=0 agreed=no
      TOTAL shares=10000000 held=8000000 issued=2000000 pool=0 agreed=0/3
      END

      """)

    // A command that happens to match the hidden note gets no different reply.
    for note in equal_notes { expect send("ivy", note) == "ERR forbidden\n" }
    expect send("ivy", "VALUATION 20000000") == "OK 4\n"
    expect send("ivy", "INVEST 2000000") == """
      OK 5
      MODEL version=5 valuation=20000000.00 pool=0.00 raised=2000000.00 price=2.000000
      ROW ivy shares=1000000 percent=9.0909 held=0 invested=2000000.00 bought=1000000 agreed=no
      TOTAL shares=11000000 held=8000000 issued=3000000 pool=0 agreed=0/3
      LAST ivy INVEST 2000000.00
      END

      """
  })
}

test "an investor is sent the same bytes whoever holds a place that's kept from them" {
  with_server(() => {
    open_round()
    _ = log_in("joe")
    for command in ["ADD joe", "HOLD eve 200", "SIZE 1000"] {
      expect ask("ann", command).starts_with("OK")
    }

    for name in ["eve", "ivy"] { expect ask(name, "INVEST 625").starts_with("OK") }
    expect ask("ann", each("PRORATA eve yes", "RESERVE eve 250", "RESERVE ivy 250")) == "OK 9"
    _ = receive("joe")
    expect send("joe", "INVEST 500") == """
      OK 10
      MODEL version=10 valuation=8000000.00 pool=0.00 raised=1000.00 price=10000.000000 size=1000.00 offered=1750.00
      ROW joe shares=0 percent=0.0000 held=0 invested=250.00 bought=0 agreed=no offered=500.00
      TOTAL shares=800 held=800 issued=0 pool=0 agreed=0/4
      LAST joe INVEST 500.00
      END

      """
  })
}

test "an investor's refusals don't show where another's note stops taking everything" {
  with_server(() => {
    _ = open_round_with("NOTE eve 1234567.89 0 5000000")

    // At the first valuation Eve's note is the whole company. At the second it's all but a sliver.
    expect send("ivy", "VALUATION 1234567.89") == "ERR oversubscribed\n"
    expect send("ivy", "VALUATION 1234567.90") == "ERR oversubscribed\n"

    // A founder sees the note anyway, and is told which it is.
    expect send("ann", "VALUATION 1234567.89") == "ERR oversubscribed\n"
    expect send("ann", "VALUATION 1234567.90") == "ERR too_many_shares\n"
  })
}

// ## Leaks that README.md warns founders of

test "the step in the totals is one party's investment" {
  with_server(() => {
    open_round()
    expect ask("ann", "INVEST 500000") == "OK 4"
    expect receive("ivy").contains(" raised=500000.00 ")
    expect ask("eve", "INVEST 123456.78") == "OK 5"
    expect receive("ivy").contains(" raised=623456.78 ")
  })
}

test "terms that another's note leaves with no answer are refused, unseen by anyone else" {
  with_server(() => {
    is_large = each(false, true)
    _ = open_round_with(equal_notes[Int(is_large)])
    reply = ask("ivy", "VALUATION 1500000")
    expect reply == if is_large { "ERR oversubscribed" } else { "OK 5" }
    expect receive("ann").is_empty() == is_large
  })
}
