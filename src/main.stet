// funding-round --listen HOST:PORT
//
// Serves one shared model of a funding round. FOUNDERS and INVESTORS hold the parties' tokens, and
// DATA names the folder that the round is saved in. README.md describes the protocol.
must only panic explicitly

import cli
import net
import system
import tasks
import server/listener
import server/saved_state
import ./access { Accounts }
import ./privacy  // Nothing calls it, but only a module that's imported is proved.
import ./state { database }
import ./talk

data Options is cli.Cli {
  listen: net.Address,  // where clients connect
}

fn serve(address: net.Address, accounts: Accounts) {
  has_listened = listener.serve(
    address.host,
    address.port,
    talk.options,
    port => Console.line("listening on {address.line_with_port(port)}"),
    connection => talk.handle_connection(edit connection, accounts),
    talk.send_goodbye,
  )
  if not has_listened { tasks.quit(1) }
}

fn main() {
  system.private_file_modes()  // so that this machine's other users can't read what it saves
  options = cli.read<Options>("funding-round")
  accounts = Accounts.from_env()
  with saved_state.Store = database.open() {
    database.upkeep().run(() => serve(options.listen, accounts))
  }
}
