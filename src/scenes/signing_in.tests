// Who a connection is for, and how wrong tokens are logged.
import tasks
import server/scenarios { checkpoint, close, send_sigterm, start, write_bytes }
import ../main {
  ask, log_in, model_of, open_round, receive, row_names, send, token_of, with_only_founders,
  with_server,
}
import ../plain_round { Person }

with scenarios

test "a connection that doesn't begin with a good token is closed" {
  with_server(() => {
    (first_line, refusal) = each(
      ("START 1 1", "ERR login_first\n"),
      ("LOGIN", "ERR login_first\n"),
      ("LOGIN ann", "ERR bad_token\n"),
      ("LOGIN {"x".repeat(2_000)}", "ERR line_too_long\n"),
    )
    reply = write_bytes("stranger", "{first_line}\nLOGIN {token_of("ann")}\n", 1s)
    expect reply.bytes().utf8_lossy() == refusal
    expect reply.is_closed()
  })
}

test "a second LOGIN doesn't change who a connection is for" {
  with_server(() => {
    open_round()
    reply = write_bytes("eve", "LOGIN {token_of("ann")}\nREMOVE ivy\n", 1s)
    expect reply.bytes() == "ERR unknown_command\n" and reply.is_closed()
    expect receive("ann") == ""
  })
}

test "after a restart, the settings decide who signs in and what they see" {
  with_server(() => {
    open_round()
    send_sigterm()
    start(["FOUNDERS=bob:bob-0123456789abcdef", "INVESTORS=ann:ann-0123456789abcdef"])
    for name in ["ann", "eve"] { close(name) }

    expect log_in("eve") == "ERR bad_token\n"
    greeting = log_in("ann")
    expect greeting.starts_with("HELLO ann investor\n") and row_names(greeting) == ["ann"]
    expect ask("ann", "HOLD ann 1") == "ERR forbidden"
  })
}

test "a server needs no investors" {
  with_only_founders(() => {
    expect log_in("ann") == "HELLO ann founder\nWAITING\n"
    expect log_in("eve") == "ERR bad_token\n"
  })
}

// ## Logging wrong tokens

fn guess(connection: Str, token: Str) {
  expect log_in(connection, token: token) == "ERR bad_token\n"
  close(connection)
}

// All that was logged is compared, so it can't hold any of a token. Only the store's line about a
// new folder is left out, which comes some time after the start.
fn expect_logged(since: scenarios.Checkpoint, counts: [Int]) {
  expect since.log_lines().filter(line => not line.starts_with("journal: state wasn't in data"))
    == counts.map(count => "sign-ins with a wrong token since the server started: {count}")
}

test "2,000 wrong tokens are logged in four lines, and lock nobody out" {
  with_server(() => {
    since = checkpoint()
    expect log_in("ann") == "HELLO ann founder\nWAITING\n"
    expect send("stranger", "HI") == "ERR login_first\n"
    expect_logged(since, [])

    for i in 0..2_000 { guess("guesser", "guess-{i}-0123456789") }
    expect_logged(since, [1, 10, 100, 1_000])
    expect model_of("ann") == "WAITING\n"
  })
}

type Guesses = Int where 1 <= it <= 60

type Knock =
  | guess(Guesses)
  | near_miss(Person)
  | sign_in(Person)
  | no_login
  | one_too_many
  | restart

test "the log counts just the sign-ins that got bad_token since the start" (knocks: [Knock; 8]) {
  with_server(() => {
    var since = checkpoint(), count = 0
    for knock in knocks {
      match knock {
        :guess(guesses) => for _ in 0..guesses {
          guess("guesser", "x".repeat(count + 1))
          count += 1
        }
        :near_miss(who) => {
          guess("guesser", "{who.name}-0123456789abcdeF")
          count += 1
        }
        :sign_in(who) => expect model_of(who.name) == "WAITING\n"
        :no_login => for line in ["HI", "LOGIN", "LOGIN a b", "LOGIN {"x".repeat(2_000)}"] {
          expect send("stranger", line) is "ERR login_first\n" | "ERR line_too_long\n"
          close("stranger")
        }
        :one_too_many => {
          greetings = List.filled_by(17, i => log_in("joe", connection: "joe {i}"))
          expect greetings[16] == "ERR try_later\n"
          for i in 0..17 { close("joe {i}") }
        }
        :restart => {
          send_sigterm()
          start([])
          (since, count) = (checkpoint(), 0)
        }
      }

      expect_logged(since, [1, 10, 100].filter(power => power <= count))
    }
  })
}

test "guesses that race are each counted once" {
  with_server(() => {
    since = checkpoint()
    simulate(only: [], () => { _ = tasks.map_index(9, i => guess("guesser {i}", "wrong")) })
    expect_logged(since, [1])
    guess("guesser", "wrong")
    expect_logged(since, [1, 10])
  })
}
