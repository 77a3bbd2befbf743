// What's saved, and the commands that change it. Nothing here waits.
import server/saved_state
import server/store
import ./access { Caller }
import ./refusal { Refusal }
import ./round { Action, Round, View }
import ./terms { Name }

pub type State { pub readonly round: Round? = none }

pub State is store.Tables

pub State is saved_state.Stored {
  fn rules(before: State, after: State, edit tx: saved_state.Tx) {
    // If a version came round twice, a late AGREE could count for terms that its sender never saw.
    moves_on = tx.keeps_rule("the version never goes back", after.version() >= before.version())
    proved require moves_on

    // These are proved for every change that's saved, even one that doesn't go through `run`.
    proved require versions_tell_terms_apart(before, after)
    proved require if before.is_solved() { after.is_solved() }
  }
}

// A round is never dropped, and new terms have a higher version and nobody's agreement.
spec fn versions_tell_terms_apart(before: State, after: State) -> Bool {
  was = before.round else return true
  now = after.round else return false
  now.terms() == was.terms()
    or (now.version > was.version and every name: Name { not now.has_agreed(name) })
}

pub spec fn State.is_solved(self) -> Bool {
  if @round is some(current) { current.is_solved() } else { true }
}

pub proof fn a_new_state_is_solved() { claim State {}.is_solved() }

pub const database = saved_state.Database<State>.new()

// A party either acts on the terms, or answers them.
pub type Command = act(Action) | agree(version: Int) | retract

fn State.round_to_edit(edit self) -> edit Round fails Refusal {
  edit current = @round else fail Refusal.not_started
  current
}

// Why a command is refused, or none if it's accepted.
pub spec fn State.objection(self, caller: Caller, command: Command) -> Refusal? {
  if command is :act(:start(_, held)) {
    if caller.role is :investor { return :forbidden }
    if held == 0 { return :no_shares_held }
    return if @round is none { none } else { :already_started }
  }

  current = @round else return :not_started
  if command is :act(:change(change)) { return current.objection(caller, change) }
  if not current.terms().lists(caller.name) { return :forbidden }
  if command is :agree(version) and version != current.version { :wrong_version } else { none }
}

spec fn is_outcome(before: Round?, caller: Caller, command: Command, now: Round) -> Bool {
  match command {
    :act(:start(valuation, held)) => before is none and now.is_first(caller, valuation, held)
    :act(:change(change)) => before is some(was) and now.is_after_change(was, caller, change)
    :agree(_) => before is some(was) and now.is_after_answer(was, caller.name, true)
    :retract => before is some(was) and now.is_after_answer(was, caller.name, false)
  }
}

// Returns the version of the terms after the command.
pub fn State.run(edit self, caller: Caller, command: Command) -> Int {
  claim if (old self).objection(caller, command) is some(reason) { fails reason } else { succeeds }
  claim if fails { identical(self, old self) }
  claim if succeeds {
    @round is some(now) and is_outcome(old @round, caller, command, now) and result == now.version
  }

  match command {
    :act(:start(valuation, held)) => {
      started = round.start(caller, valuation, held)
      if @round is not none { fail Refusal.already_started }
      @round = started
    }
    :act(:change(change)) => @round_to_edit().change(caller, change)
    :agree(version) => @round_to_edit().agree(caller, version)
    :retract => @round_to_edit().retract(caller)
  }

  @version()
}

// This is 0 until the round is started.
fn State.version(self) -> Int { @round?.version else 0 }

pub fn State.view_for(self, caller: Caller) -> View? {
  claim if @round is some(current) { current.shows(caller, result) } else { result is none }

  (try @round).view_for(caller)
}
