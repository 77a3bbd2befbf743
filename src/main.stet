// funding-round --listen HOST:PORT
//
// Serves one shared model of a funding round. FOUNDERS and INVESTORS hold the parties' tokens, and
// DATA names the folder that the round is saved in. README.md describes the protocol.
must only panic explicitly

import cli
import net
import system
import tasks
import server/config
import server/listener
import server/saved_state
import ./access { Accounts }
import ./privacy  // Nothing calls it, but only a module that's imported is proved.
import ./round
import ./seats { Seats }
import ./state { database }
import ./talk
import ./wrong_tokens { WrongTokens }
import ./token_lists

// The claims in talk.stet cover every way to see or change the round.
claim never uses talk.follow_round except [talk.handle_connection]
claim never uses saved_state.Database.state except [talk.follow_round]
claim never uses saved_state.Database.watch except [talk.follow_round]
claim never uses state.State.view_for except [talk.follow_round]
claim never uses round.Round.view_for except [state.State.view_for]
claim never uses saved_state.Database.change except [talk.run_line]
claim never uses talk.run_line except [talk.follow_round]
claim never uses round.start except [state.State.run]
claim never uses round.Round.change except [state.State.run]
claim never uses round.Round.agree except [state.State.run]
claim never uses round.Round.retract except [state.State.run]

// Every list of tokens is checked as it's read.
claim never uses config.tokens_from_env except [token_lists.read_tokens]

data Options is cli.Cli {
  listen: net.Address,  // where clients connect
}

fn serve(address: net.Address, accounts: Accounts) {
  has_listened = listener.serve(
    address.host,
    address.port,
    talk.options,
    port => Console.line("listening on {address.line_with_port(port)}"),
    connection => talk.handle_connection(edit connection, accounts),
    talk.send_goodbye,
  )
  if not has_listened { tasks.quit(1) }
}

fn main() {
  system.private_file_modes()  // so that this machine's other users can't read what it saves
  options = cli.read<Options>("funding-round")
  accounts = Accounts.from_env()
  slots = talk.options.effective_max_connections()
  with saved_state.Store = database.open(),
      Seats = seats.new(slots),
      WrongTokens = wrong_tokens.new() {
    database.upkeep().run(() => serve(options.listen, accounts))
  }
}
