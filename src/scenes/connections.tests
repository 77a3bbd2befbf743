// No party's connections keep the others out or hold them up. test/crowding.py fills a real server.
import tasks
import server/scenarios { checkpoint, close, send_sigterm, write_bytes, write_bytes_until }
import ../main { ask, log_in, open_round, receive, row_names, token_of, with_server }
import ../plain_round { Person }

with scenarios

type Ending = hang_up | unknown_command | long_line | half_a_line
type Arrivals = Int where 1 <= it <= 20
type Visit = arrive(Person, Arrivals) | leave(Person, Ending)

fn end_connection(connection: Str, ending: Ending) {
  last_words = match ending {
    :hang_up => return close(connection)
    :unknown_command => "HELP\n"
    :long_line => "x".repeat(2_000)
    :half_a_line => "POOL"
  }

  expect write_bytes_until(connection, last_words, 40s, reply => reply.is_closed()).is_closed()
  close(connection)
}

test "a party is let in just when they have under 16 connections open" (visits: [Visit; 10]) {
  with_server(() => {
    var open = Person.all.map(_ => List<Text>())
    for at, visit in visits {
      match visit {
        :arrive(who, count) => for i in 0..count {
          connection = "{who.name} {at}.{i}"
          reply = write_bytes(connection, "LOGIN {token_of(who.name)}\n", 1s)
          greeting = reply.bytes().utf8_lossy()
          if open[Int(who)].size < 16 {
            expect greeting.starts_with("HELLO {who.name} ")
            open[Int(who)].push(connection)
          } else {
            expect greeting == "ERR try_later\n" and reply.is_closed()
          }
        }
        :leave(who, ending) => end_connection(open[Int(who)].pop() else continue, ending)
      }
    }

    // Those that were let in are still served.
    for connection in open.flatten() { expect ask(connection, "RETRACT") == "ERR not_started" }
  })
}

test "sign-ins that race can't take more than a party's 16 connections" {
  with_server(() => {
    greetings = simulate(only: [], () => {
      tasks.map_index(18, i => log_in("joe", connection: "joe {i}"))
    })

    expect greetings.count(greeting => greeting.starts_with("HELLO")) == 16
    expect greetings.count(greeting => greeting == "ERR try_later\n") == 2
  })
}

test "a party who stops reading holds nobody up, and catches up afterward" {
  with_server(() => {
    open_round()
    changes = List.filled_by(600, i => "VALUATION {i + 1}").join("\n")
    replies =
      write_bytes_until("ann", changes + "\n", 5s, reply => reply.bytes().contains("OK 603"))
    expect replies.bytes().contains("OK 603")

    backlog = receive("eve")
    expect backlog.count("MODEL") < 600 and backlog.contains("MODEL version=603 ")
    expect row_names(backlog).all(name => name == "eve")
  })
}

test "a shutdown doesn't wait for a party who is only listening" {
  with_server(() => {
    _ = log_in("ann")
    since = checkpoint()
    send_sigterm()
    expect since.exit_codes() == [0]
    expect checkpoint().at - since.at < 1000
  })
}
