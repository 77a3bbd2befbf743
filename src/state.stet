// What's saved, and the commands that change it. Nothing here waits.
import server/saved_state
import server/store
import ./access { Caller }
import ./refusal { Refusal }
import ./round { Round, View }
import ./terms { Change, PositiveMoney, Shares }

pub type State { round: Round? = none }

pub State is store.Tables

pub State is saved_state.Stored {
  fn rules(_before: State, _after: State, edit _tx: saved_state.Tx) {}
}

pub const database = saved_state.Database<State>.new()

pub type Command = start(valuation: PositiveMoney, held: Shares) | change(Change)

// Returns the version of the terms after the command.
pub fn State.run(edit self, caller: Caller, command: Command) -> Int {
  match command {
    :start(valuation, held) => {
      started = round.start(caller, valuation, held)
      if @round is not none { fail Refusal.already_started }
      @round = started
      started.version
    }
    :change(change) => {
      edit current = @round else fail Refusal.not_started
      current.change(caller, change)
      current.version
    }
  }
}

pub fn State.view_for(self, caller: Caller) -> View? { (try @round).view_for(caller) }
