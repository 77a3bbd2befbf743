// How a line, an amount and a percentage have to be written.
import server/scenarios { close, write_bytes }
import ../main {
  ask, expect_change, log_in, model_of, open_example_round, send, set_up, with_server,
}

with scenarios

test "a bad argument is refused, and a line that isn't a command closes the connection" {
  with_server(() => {
    _ = log_in("ann")
    expect send("ann", "\r\nSTART 0 1\r") == "ERR bad_arguments\n"

    reply = write_bytes("ann", "HELP\nSTART 1 1\n", 1s)
    expect reply.bytes() == "ERR unknown_command\n"
    expect reply.is_closed()
    expect log_in("bob") == "HELLO bob founder\nWAITING\n"
  })
}

test "a line may have 1,024 bytes before its ending, and no more" {
  with_server(() => {
    ending = each("\n", "\r\n")
    set_up(["START 8000000 100"])
    expect write_bytes("ann", "POOL 5".pad_end(1_024) + ending, 1s).bytes().starts_with("OK 2\n")

    reply = write_bytes("ann", "POOL 6".pad_end(1_025) + ending, 1s)
    expect reply.bytes() == "ERR line_too_long\n" and reply.is_closed()
    close("ann")
    expect log_in("ann").contains("\nMODEL version=2 valuation=8000000.00 pool=5.00 ")
  })
}

test "an amount that could be misread is refused, and changes nothing" {
  with_server(() => {
    open_example_round()
    before = model_of("bob")
    expect before.contains("version=6 valuation=11500000.00 pool=10.00 raised=3500000.00 ")
    expect before.contains(" agreed=1/3\n")

    for amount in ["250.000", "1e3", "+5", "-0", ".5", "5."] {
      expect send("ivy", "INVEST {amount}") == "ERR bad_arguments\n"
    }

    expect send("ivy", "POOL 1e1") == "ERR bad_arguments\n"
    commands = [
      "NOTE eve 250.000 20 5000000",
      "NOTE eve 1000000 20.000 5000000",
      "NOTE eve 1000000 20 5000000.000",
      "VALUATION 11500000.000",
      "POOL 10.000",
      "START 900.000 100",
    ]
    for command in commands { expect send("ann", command) == "ERR bad_arguments\n" }
    expect model_of("bob") == before

    // Both are still signed in.
    for name in ["ann", "ivy"] { expect send(name, "POOL 10") == "OK 6\n" }
  })
}

test "an amount may have leading zeros, and one or two decimal places" {
  with_server(() => {
    open_example_round()
    for amount in ["3500000.0", "3500000.00", "03500000"] {
      expect send("ivy", "INVEST {amount}") == "OK 6\n"
    }

    expect model_of("bob").contains(" invested=3500000.00 bought=3500000 agreed=yes\n")
    reply = send("ivy", "INVEST 250000.5")
    expect reply.starts_with("OK 7\n") and reply.contains(" raised=250000.50 ")
    expect reply.contains(" agreed=0/3\n")
  })
}

test "a percentage has at most two digits before its point, so half an amount can't pass for one" {
  with_server(() => {
    _ = log_in("ann")
    expect ask("ann", "START 11500000 8000000") == "OK 1"
    expect ask("ann", "ADD joe") == "OK 2"
    for command in ["NOTE joe 250 000 5000000", "NOTE joe 250 050 none", "POOL 010", "POOL 000.5"] {
      expect send("ann", command) == "ERR bad_arguments\n"
    }

    expect model_of("bob").contains("MODEL version=2 ")
    expect_change(
      "ann",
      "NOTE joe 0250000 05 05000000",
      3,
      "LAST ann NOTE joe 250000.00 5.00 5000000.00",
    )
    expect_change("ann", "POOL 09.5", 4, "LAST ann POOL 9.50")
    expect_change("ann", "POOL 00", 5, "LAST ann POOL 0.00")
  })
}
