// The round that everyone shares. Its fields are private, so the only way to see it is `view_for`.
import server/store
import ./access { Caller }
import ./cap_table { CapTable, Price, Row }
import ./refusal { Refusal }
import ./terms { Change, Name, Party, Percent, PositiveMoney, Shares, Terms, Usd }

pub type Round {
  pub readonly version: Int,  // Counts from 1, and goes up with each change to the terms.
  solved: CapTable,           // Saved with its terms, so a later release shows the same figures.
  agreed: Set<Name> = Set(),
}

pub Round is store.Row

// Begins a round whose only party is the founder who calls.
pub fn start(caller: Caller, valuation: PositiveMoney, held: Shares) -> Round {
  if caller.role is not :founder { fail Refusal.forbidden }
  first = Terms { valuation, parties: [Party { name: caller.name, held }] }
  Round { version: 1, solved: cap_table.solve(first) }
}

// ## Changing the terms

fn may_make(caller: Caller, change: Change) -> Bool {
  match change {
    :add(_) | :remove(_) | :set_held(_, _) | :set_note(_, _) => caller.role is :founder
    :set_investment(name, _) => name == caller.name
    :set_valuation(_) | :set_pool(_) => true
  }
}

// A founder is always admitted, and an investor is while they have a row.
fn Round.admits(self, caller: Caller) -> Bool {
  caller.role is :founder or @solved.terms.has_party(caller.name)
}

pub fn Round.change(edit self, caller: Caller, change: Change) {
  // This comes first, so that a refusal doesn't tell an investor who else is in the round.
  if not @admits(caller) or not may_make(caller, change) { fail Refusal.forbidden }

  changed = @solved.terms.changed(change)
  if changed == @solved.terms { return }
  @solved = cap_table.solve(changed)
  @version += 1
  @agreed = Set()
}

// ## Agreeing

// The caller names the version that they saw, since a change may be on its way to them.
pub fn Round.agree(edit self, caller: Caller, version: Int) {
  if not @solved.terms.has_party(caller.name) { fail Refusal.forbidden }
  if version != @version { fail Refusal.wrong_version }
  @agreed.add(caller.name)
}

pub fn Round.retract(edit self, caller: Caller) {
  if not @solved.terms.has_party(caller.name) { fail Refusal.forbidden }
  @agreed.swap_remove(caller.name)
}

// ## What each party sees

// The figures that are the same for everyone. None is about one party.
pub data Summary {
  version: Int,
  valuation: PositiveMoney,
  pool_percent: Percent,
  raised: Usd,
  price: Price,
  held: Int,
  issued: Int,  // For notes and new money together, since a sole backer's total would be their row.
  pool: Shares,
  total: Shares,
  parties: Int,
  agreed: Int,
}

pub data Entry { row: Row, has_agreed: Bool }

// All that one caller is sent.
pub data View { summary: Summary, entries: List<Entry> }

fn Round.summary(self) -> Summary {
  Summary {
    version: @version,
    valuation: @solved.terms.valuation,
    pool_percent: @solved.terms.pool,
    raised: @solved.terms.raised(),
    price: @solved.price,
    held: @solved.rows.sum(row => row.party.held),
    issued: @solved.rows.sum(row => row.converted() + row.bought),
    pool: @solved.pool,
    total: @solved.total,
    parties: @solved.rows.size,
    agreed: @agreed.size,
  }
}

// Returns none if the caller may see nothing.
pub fn Round.view_for(self, caller: Caller) -> View? {
  if not @admits(caller) { return none }
  rows = @solved.rows.filter(row => caller.role is :founder or row.party.name == caller.name)
  entries = rows.map(row => Entry { row, has_agreed: @agreed.has(row.party.name) })
  View { summary: @summary(), entries }
}
