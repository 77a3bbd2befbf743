import ./requests

test "a command's text is read back as that command" (action: Action) {
  sender = if action is :change(:set_offer(name, _)) { name } else { "ann" }
  expect requests.parse_command(command_text(action), sender) == :act(action)
}

expect command_text(:start(1_000_000_000_000, 1_000_000_000_000))
  == "START 1000000000000.00 1000000000000"

expect command_text(:change(:set_held("007", 0))) == "HOLD 007 0"
expect command_text(:change(:set_pool(0.05))) == "POOL 0.05"
