// The round that everyone shares. Its fields are private, so the only way to see it is `view_for`.
import server/store
import ./access { Caller }
import ./refusal { Refusal }
import ./terms { Party, PositiveMoney, Shares, Terms }

pub type Round {
  pub readonly version: Int,  // Counts from 1, and goes up with each change to the terms.
  terms: Terms,
}

pub Round is store.Row

// Begins a round whose only party is the founder who calls.
pub fn start(caller: Caller, valuation: PositiveMoney, held: Shares) -> Round {
  if caller.role is not :founder { fail Refusal.forbidden }
  Round { version: 1, terms: Terms { valuation, parties: [Party { name: caller.name, held }] } }
}

// All that one caller is sent.
pub data View { version: Int, valuation: PositiveMoney, rows: List<Party> }

// Returns none if the caller may see nothing.
pub fn Round.view_for(self, caller: Caller) -> View? {
  if caller.role is not :founder { return none }
  View { version: @version, valuation: @terms.valuation, rows: @terms.parties }
}
