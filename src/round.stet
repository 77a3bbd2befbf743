// The round that everyone shares. Its fields are private, so the only way to see it is `view_for`.
import server/store
import ./access { Caller }
import ./refusal { Refusal }
import ./terms { Change, Party, PositiveMoney, Shares, Terms }

pub type Round {
  pub readonly version: Int,  // Counts from 1, and goes up with each change to the terms.
  terms: Terms,
}

pub Round is store.Row

// Begins a round whose only party is the founder who calls.
pub fn start(caller: Caller, valuation: PositiveMoney, held: Shares) -> Round {
  if caller.role is not :founder { fail Refusal.forbidden }
  Round { version: 1, terms: Terms { valuation, parties: [Party { name: caller.name, held }] } }
}

// ## Changing the terms

// Only founders keep the company's records.
fn may_make(caller: Caller, change: Change) -> Bool {
  match change {
    :add(_) | :remove(_) | :set_held(_, _) => caller.role is :founder
  }
}

// A founder is always admitted, and an investor is while they have a row.
fn Round.admits(self, caller: Caller) -> Bool {
  caller.role is :founder or @terms.has_party(caller.name)
}

pub fn Round.change(edit self, caller: Caller, change: Change) {
  // This comes first, so that a refusal doesn't tell an investor who else is in the round.
  if not @admits(caller) or not may_make(caller, change) { fail Refusal.forbidden }

  changed = @terms.changed(change)
  if changed == @terms { return }
  @terms = changed
  @version += 1
}

// ## What each party sees

// All that one caller is sent.
pub data View { version: Int, valuation: PositiveMoney, held: Int, rows: List<Party> }

// Returns none if the caller may see nothing.
pub fn Round.view_for(self, caller: Caller) -> View? {
  if not @admits(caller) { return none }
  View {
    version: @version,
    valuation: @terms.valuation,
    held: @terms.parties.sum(party => party.held),
    rows: @terms.parties.filter(party => caller.role is :founder or party.name == caller.name),
  }
}
