// An agreement counts for the version that it names, and for no other.
import tasks
import server/scenarios { close, send_sigterm, start }
import ../main { ask, log_in, model_of, open_round, receive, send, set_up, with_server }

with scenarios

test "founders see who has agreed, and an investor sees how many have" {
  with_server(() => {
    open_round()
    expect ask("eve", "AGREE 3") == "OK 3"
    expect send("eve", "AGREE 3") == "OK 3\n"
    seen_by_ivy = receive("ivy")
    expect seen_by_ivy.contains("agreed=no\n") and seen_by_ivy.contains("agreed=1/3\n")
    rows = model_of("bob").lines().filter_map(line => Text(try line.strip_prefix("ROW ")))
    expect rows.map(row => row.ends_with("agreed=yes")) == [false, true, false]

    expect ask("eve", "RETRACT") == "OK 3"
    expect receive("ivy").contains("agreed=0/3\n")
  })
}

test "every kind of change clears everyone's agreement" {
  with_server(() => {
    open_round()
    for name in ["ann", "eve", "ivy"] { expect ask(name, "AGREE 3") == "OK 3" }
    expect model_of("bob").contains("agreed=3/3")

    change = each(
      "VALUATION 9",
      "POOL 1",
      "INVEST 0.01",
      "HOLD eve 1",
      "NOTE eve 1 0 none",
      "ADD joe",
      "REMOVE ivy",
      "SIZE 5",
      "PRORATA eve yes",
      "RESERVE eve 0.01",
    )
    expect ask("ann", change) == "OK 4"
    expect receive("eve").contains("agreed=0/")
    expect not model_of("bob").contains("agreed=yes")
  })
}

test "agreement outlasts a command that changes nothing, but not a change that's undone" {
  with_server(() => {
    open_round()
    expect ask("eve", "AGREE 3") == "OK 3"
    expect ask("ann", "VALUATION 8000000.00") == "OK 3"
    expect ask("ann", "REMOVE ann") == "ERR no_shares_held"
    expect model_of("bob").contains("agreed=1/3")

    expect ask("ann", "POOL 5") == "OK 4"
    expect ask("ann", "POOL 0") == "OK 5"
    for version in [3, 4, 6] { expect ask("eve", "AGREE {version}") == "ERR wrong_version" }
    expect model_of("bob").contains("agreed=0/3")
  })
}

test "a new token doesn't take back an agreement, but its holder can" {
  with_server(() => {
    set_up(["START 8000000 100", "ADD ivy"])
    _ = log_in("ivy")
    expect ask("ivy", "AGREE 2") == "OK 2"
    send_sigterm()
    start(["INVESTORS=ivy:fedcba9876543210", "DATA_THERE=1"])
    close("ivy")

    expect log_in("ivy", connection: "old token") == "ERR bad_token\n"
    model = log_in("ivy", token: "fedcba9876543210")
    expect model.contains(" agreed=yes\nTOTAL ") and model.contains(" agreed=1/2\n")
    answer = send("ivy", "RETRACT")
    expect answer.starts_with("OK 2\n") and answer.contains(" agreed=0/2\n")
  })
}

test "an agreement that races with a change never counts for the new terms" {
  with_server(() => {
    open_round()
    (agreement, change) = simulate(only: [], () => {
      tasks.all(() => ask("eve", "AGREE 3"), () => ask("ann", "POOL 5"))
    })

    expect agreement is "OK 3" | "ERR wrong_version"
    expect change == "OK 4"
    expect model_of("bob").contains("agreed=0/3")
  })
}
