// What's saved, and the commands that change it. Nothing here waits.
import server/saved_state
import server/store
import ./access { Caller }
import ./refusal { Refusal }
import ./round { Round, View }
import ./terms { Change, PositiveMoney, Shares }

pub type State { round: Round? = none }

pub State is store.Tables

pub State is saved_state.Stored {
  fn rules(before: State, after: State, edit tx: saved_state.Tx) {
    // If a version came round twice, a late AGREE could count for terms that its sender never saw.
    tx.guard_rule("the version never goes back", after.version() >= before.version())
  }
}

pub const database = saved_state.Database<State>.new()

pub type Command =
  | start(valuation: PositiveMoney, held: Shares)
  | change(Change)
  | agree(version: Int)
  | retract

fn State.round_to_edit(edit self) -> edit Round fails Refusal {
  edit current = @round else fail Refusal.not_started
  current
}

// Returns the version of the terms after the command.
pub fn State.run(edit self, caller: Caller, command: Command) -> Int {
  match command {
    :start(valuation, held) => {
      started = round.start(caller, valuation, held)
      if @round is not none { fail Refusal.already_started }
      @round = started
    }
    :change(change) => @round_to_edit().change(caller, change)
    :agree(version) => @round_to_edit().agree(caller, version)
    :retract => @round_to_edit().retract(caller)
  }

  @version()
}

// This is 0 until the round is started.
fn State.version(self) -> Int { @round?.version else 0 }

pub fn State.view_for(self, caller: Caller) -> View? { (try @round).view_for(caller) }
