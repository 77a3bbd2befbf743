// These tests run the real main on a simulated network, disk and clock. Each connection is named
// after whoever uses it. Ann and Bob are founders, and the others are investors.
import server/scenarios { checkpoint, power_loss, send_sigterm, start, write_bytes }

with scenarios

const settings: List<Text> = [
  "--listen",
  "127.0.0.1:8090",
  "FOUNDERS=ann:ann-0123456789abcdef,bob:bob-0123456789abcdef",
  "INVESTORS=eve:eve-0123456789abcdef,ivy:ivy-0123456789abcdef,joe:joe-0123456789abcdef",
]

fn with_server(scenario: fn()) {
  scenarios.run(main, settings: settings.map(setting => setting[..]), scenario)
}

// Sends a line on the named connection, and returns all that has arrived since the last call.
fn send(connection: Str, line: Str) -> Text {
  write_bytes(connection, "{line}\n", 10s).bytes().utf8_lossy()
}

fn receive(connection: Str) -> Text { write_bytes(connection, "", 1s).bytes().utf8_lossy() }

fn log_in(name: Str) -> Text { send(name, "LOGIN {name}-0123456789abcdef") }

// Sends a command, and returns its reply without any figures that came before or after it.
fn ask(connection: Str, command: Str) -> Text {
  lines = send(connection, command).lines().map(line => Text(line))
  lines.filter(line => line.starts_with("OK") or line.starts_with("ERR")).join("\n")
}

test "a founder starts the round, and the other founder is sent it" {
  with_server(() => {
    expect log_in("ann") == "HELLO ann founder\nWAITING\n"
    expect log_in("bob") == "HELLO bob founder\nWAITING\n"
    expect log_in("eve") == "HELLO eve investor\nWAITING\n"
    expect ask("eve", "START 8000000 100") == "ERR forbidden"

    model = "MODEL version=1 valuation=8000000.00\nROW ann held=100\nEND\n"
    expect send("ann", "START 8000000 100") == "OK 1\n{model}"
    expect receive("bob") == model
    expect receive("eve") == ""
    expect ask("bob", "START 5 5") == "ERR already_started"
  })
}

test "a connection that doesn't begin with a good token is closed" {
  with_server(() => {
    (first_line, refusal) = each(
      ("START 1 1", "ERR login_first\n"),
      ("LOGIN", "ERR login_first\n"),
      ("LOGIN ann", "ERR bad_token\n"),
      ("LOGIN {"x".repeat(2_000)}", "ERR line_too_long\n"),
    )
    reply = write_bytes("stranger", "{first_line}\nLOGIN ann-0123456789abcdef\n", 1s)
    expect reply.bytes().utf8_lossy() == refusal
    expect reply.is_closed()
  })
}

test "a bad argument is refused, and a line that isn't a command closes the connection" {
  with_server(() => {
    _ = log_in("ann")
    expect send("ann", "\r\nSTART 0 1\r") == "ERR bad_arguments\n"

    reply = write_bytes("ann", "HELP\nSTART 1 1\n", 1s)
    expect reply.bytes() == "ERR unknown_command\n"
    expect reply.is_closed()
    expect log_in("bob") == "HELLO bob founder\nWAITING\n"
  })
}

test "the server doesn't start if a token could stand for two parties, or a name is bad" {
  with_server(() => {
    investors = each("ann:eve-0123456789abcdef", "eve:ann-0123456789abcdef", "Eve:0123456789abcdef")
    send_sigterm()
    since = checkpoint()
    start(["INVESTORS={investors}"])
    expect since.exit_codes() == [2]
  })
}

test "a round survives a power failure" {
  with_server(() => {
    _ = log_in("ann")
    expect ask("ann", "START 8000000 100") == "OK 1"
    power_loss()
    start([])
    expect log_in("bob").contains("MODEL version=1 valuation=8000000.00")
  })
}

test "a shutdown doesn't wait for a party who is only listening" {
  with_server(() => {
    _ = log_in("ann")
    since = checkpoint()
    send_sigterm()
    expect since.exit_codes() == [0]
    expect checkpoint().at - since.at < 1000
  })
}
