// Handles one connection. A command gets its reply only once it's on disk, and a client is sent
// only figures that are on disk.
import error
import net
import server/listener
import server/rules
import server/saved_state
import ./access { Accounts, Caller }
import ./refusal { Refusal }
import ./report
import ./requests
import ./seats { Seats }
import ./state { database, State }
import ./wrong_tokens

const max_line_size = 1_024

pub const options: listener.Options = listener.Options {
  request_read_timeout: 30s,
  shutdown_timeout: 4s,
  files_per_connection: 0,
  memory_per_connection: 512 << 10,  // A founder's view of the largest round, and its text.
}

pub fn handle_connection(edit connection: listener.Connection, accounts: Accounts) {
  // The round is followed only as the party whom the token signed in.
  claim before follow_round(_, caller) { Accounts.sign_in returned :valid(caller) }
  claim never uses saved_state.Store except [follow_round]

  connection.mark_idle()
  token = requests.parse_login(connection.read_line(max_line_size))
    else return connection.send("ERR login_first\n")

  match accounts.sign_in(connection.socket, token) {
    :valid(caller) => {
      _seat = Seats.occupy(caller) else return connection.send("ERR try_later\n")
      connection.send("HELLO {caller.name} {caller.role.name}\n")
      follow_round(edit connection, caller)
    }
    :invalid => {
      wrong_tokens.record()
      connection.send("ERR bad_token\n")
    }
    :try_later => connection.send("ERR try_later\n")
  }
}

// Sends the caller's view whenever it differs from the last one sent, and answers their commands in
// between. A client that falls behind skips to the latest view, so nothing queues up for it.
fn follow_round(edit connection: listener.Connection, caller: Caller) {
  // Views are made, and commands are run, only for this connection's caller.
  claim before State.view_for(_, viewer) { viewer == caller }
  claim before run_line(sender, _) { sender == caller }

  // The line that's run is the last one that was read.
  claim before run_line(_, text) {
    last listener.Connection.read_line_or returned received
      and received is some(sent)
      and sent == text
  }

  // Nothing that was sent is still held back while a command waits for the disk.
  claim before run_line(_, _) {
    after listener.Connection.send(_, _) returned _ { listener.Connection.flush returned _ }
  }

  // All that's sent is the text of one of those views, the last command's reply, or a fixed word.
  claim never uses network.io except [
    listener.Connection.send,
    listener.Connection.flush,
    listener.Connection.read_line_or,
  ]
  claim before listener.Connection.send(_, bytes) {
    (any State.view_for(_, _) returned view { bytes == report.render(view) })
      or (last run_line returned reply and bytes == "{reply}\n")
      or Refusal.all.any(reason => bytes == "ERR {reason.name}\n")
      or bytes == "ERR not_saved\n"
      or bytes == "ERR maybe_saved\n"
  }

  connection.idle_timeout = forever  // A party may only listen. TCP keepalive drops a dead one.
  var shown = database.state().view_for(caller)
  connection.send(report.render(shown))

  loop {
    latest = database.state().view_for(caller)
    if latest != shown {
      shown = latest
      connection.send(report.render(shown))
    }

    news = database.watch(state => state.view_for(caller) != shown) catch _ {
      fail listener.EndReason.aborted
    }

    connection.mark_idle()
    line = connection.read_line_or(max_line_size, news.key, () => news.is_due()) else continue
    if line.trim().is_empty() { continue }

    connection.flush()
    reply = run_line(caller, line) catch e {
      match e {
        // The client may be speaking another protocol, so its later lines mustn't run as commands.
        Refusal(:unknown_command) => return connection.send("ERR unknown_command\n")
        Refusal(reason) => "ERR {reason.name}"
        error.Error(failure) => {
          Log.line("can't save a change: {failure}")
          if failure.had_no_effect() { "ERR not_saved" } else { "ERR maybe_saved" }
        }
      }
    }

    connection.send("{reply}\n")
  }
}

fn run_line(caller: Caller, line: [u8]) -> Text {
  // The state is given the command that was sent, in its sender's name.
  claim before State.run(_, sender, command) {
    sender == caller
      and requests.parse_command(line, caller.name) returns parsed
      and parsed == command
  }

  // OK is sent only once the store has confirmed the change.
  claim if succeeds {
    any saved_state.Database<State>.change<Int>(_, _, _) returned version {
      result == "OK {version}"
    }
  }

  // Its number is the version that the command ended at.
  claim if succeeds {
    any State.run(_, _, _) returned version { result == "OK {version}" }
  }

  command = requests.parse_command(line, caller.name)
  version = database.change(rules.no_caller(), (state, _) => state.run(caller, command))
  "OK {version}"
}

pub fn send_goodbye(socket: net.Conn, reason: listener.EndReason) {
  match reason {
    :full => _ = Net.write(socket, "ERR try_later\n")
    :too_long => _ = Net.write(socket, "ERR line_too_long\n")
    :draining | :idle | :stopped(_) | :closed | :aborted => {}
  }
}
