// The round that everyone shares. Its fields are private, so the only way to see it is `view_for`.
import server/store
import ./access { Caller }
import ./cap_table { CapTable, Price, Row }
import ./refusal { Refusal }
import ./terms { Change, Name, Party, Percent, PositiveMoney, Shares, Terms, Usd }

pub type Round {
  pub readonly version: Int,  // Counts from 1, and goes up with each change to the terms.
  solved: CapTable,           // Saved with its terms, so a later release shows the same figures.
  agreed: Set<Name> = Set(),
}
  // Any change to the terms, or to a figure, clears everyone's agreement and has a new version.
  claim every method {
    if @solved != old @solved { @agreed.size == 0 and @version > old @version }
  }

pub Round is store.Row

// Begins a round whose only party is the founder who calls.
pub fn start(caller: Caller, valuation: PositiveMoney, held: Shares) -> Round {
  if caller.role is not :founder { fail Refusal.forbidden }
  first = Terms { valuation, parties: [Party { name: caller.name, held }] }
  Round { version: 1, solved: cap_table.solve(first) }
}

// ## Changing the terms

fn may_make(caller: Caller, change: Change) -> Bool {
  match change {
    :add(_) | :remove(_) | :set_held(_, _) | :set_note(_, _) => caller.role is :founder
    :set_investment(name, _) => name == caller.name
    :set_valuation(_) | :set_pool(_) => true
  }
}

// A founder is always admitted, and an investor is while they have a row.
fn Round.admits(self, caller: Caller) -> Bool {
  caller.role is :founder or @solved.terms.has_party(caller.name)
}

spec fn only_invested(name: Name, before: [Party], after: [Party]) -> Bool {
  after.size == before.size and every i in 0..after.size {
    after[i] == Party { ..before[i], investment: after[i].investment }
      and (after[i].name == name or after[i] == before[i])
  }
}

pub fn Round.change(edit self, caller: Caller, change: Change) {
  spec before = old @solved.terms.parties

  claim if fails { identical(self, old self) }
  claim if succeeds { @solved.terms == (old @solved.terms).changed(change) }
  claim every name: Name {
    if @agreed.has(name) { (old @agreed).has(name) }
  }

  // Nobody is put down for an amount that they didn't offer themselves.
  claim every party in @solved.terms.parties {
    party.name == caller.name or party.investment == 0 or any was in before {
      was.name == party.name and was.investment == party.investment
    }
  }

  // An investor can't add or remove a party, or touch anyone's shares or note, even their own.
  claim if caller.role is :investor { only_invested(caller.name, before, @solved.terms.parties) }

  // This comes first, so that a refusal doesn't tell an investor who else is in the round.
  if not @admits(caller) or not may_make(caller, change) { fail Refusal.forbidden }

  changed = @solved.terms.changed(change)
  if changed == @solved.terms { return }
  @solved = cap_table.solve(changed)
  @version += 1
  @agreed = Set()
}

// ## Agreeing

// The caller names the version that they saw, since a change may be on its way to them.
pub fn Round.agree(edit self, caller: Caller, version: Int) {
  claim succeeds == (version == @version and @solved.terms.has_party(caller.name))
  claim @solved == old @solved and @version == old @version
  claim every name: Name {
    @agreed.has(name) == ((old @agreed).has(name) or (succeeds and name == caller.name))
  }

  if not @solved.terms.has_party(caller.name) { fail Refusal.forbidden }
  if version != @version { fail Refusal.wrong_version }
  @agreed.add(caller.name)
}

pub fn Round.retract(edit self, caller: Caller) {
  claim every name: Name {
    @agreed.has(name) == ((old @agreed).has(name) and not (succeeds and name == caller.name))
  }

  if not @solved.terms.has_party(caller.name) { fail Refusal.forbidden }
  @agreed.swap_remove(caller.name)
}

// ## What each party sees

// The figures that are the same for everyone. None is about one party.
pub data Summary {
  version: Int,
  valuation: PositiveMoney,
  pool_percent: Percent,
  raised: Usd,
  price: Price,
  held: Int,
  issued: Int,  // For notes and new money together.
  pool: Shares,
  total: Shares,
  parties: Int,
  agreed: Int,
}

pub data Entry { row: Row, has_agreed: Bool }

// All that one caller is sent.
pub data View { summary: Summary, entries: List<Entry> }

fn Round.summary(self) -> Summary {
  // An investor who can't see the rows can still check that the totals add up.
  claim result.held + result.issued + result.pool == result.total

  Summary {
    version: @version,
    valuation: @solved.terms.valuation,
    pool_percent: @solved.terms.pool,
    raised: @solved.terms.raised(),
    price: @solved.price,
    held: @solved.rows.sum(row => row.party.held),
    issued: @solved.rows.sum(row => row.converted() + row.bought),
    pool: @solved.pool,
    total: @solved.total,
    parties: @solved.rows.size,
    agreed: @agreed.size,
  }
}

// Returns none if the caller may see nothing.
pub fn Round.view_for(self, caller: Caller) -> View? {
  // A founder sees every row.
  claim if caller.role is :founder {
    result is some(view) and view.entries.map(entry => entry.row) == @solved.rows
  }

  // An investor sees their own row, and nobody else's.
  claim if caller.role is :investor and result is some(view) {
    every entry in view.entries { entry.row.party.name == caller.name }
  }

  claim every row in @solved.rows {
    if row.party.name == caller.name {
      result is some(view) and any entry in view.entries { entry.row == row }
    }
  }

  if not @admits(caller) { return none }
  rows = @solved.rows.filter(row => caller.role is :founder or row.party.name == caller.name)
  entries = rows.map(row => Entry { row, has_agreed: @agreed.has(row.party.name) })
  View { summary: @summary(), entries }
}
