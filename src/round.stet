// The round that everyone shares. Its fields are private, so the only way to see it is `view_for`.
import server/store
import ./access { Caller }
import ./cap_table { CapTable, Price, Row }
import ./formulas { obstacle_to }
import ./refusal { Refusal }
import ./terms { Change, Name, Party, Percent, PositiveMoney, Shares, Terms, Usd }

// A command that sets the terms. Only these can make a version, so only these are saved with one.
pub type Action = start(valuation: PositiveMoney, held: Shares) | change(Change)

// The command that made a version, and who sent it, with the role that they had then.
pub data LastChange { sender: Caller, action: Action }

pub type Round {
  pub readonly version: Int,  // Counts from 1, and goes up with each change to the terms.
  solved: CapTable,           // Saved with its terms, so a later release shows the same figures.
  agreed: Set<Name> = Set(),
  last_change: LastChange? = none,  // This is none if an earlier release made the version.
}
  // A name has one row at most.
  // allow(slow-guard): it's tested when the round is loaded, which has at most 500 parties.
  claim @solved.terms.has_unique_names()

  // Only a party can be counted as agreeing.
  // allow(slow-guard): as above.
  claim every name in @agreed { @solved.terms.lists(name) }

  // Any change to the terms, or to a figure, clears everyone's agreement and has a new version.
  claim every method {
    if @solved != old @solved { @agreed.size == 0 and @version > old @version }
  }

pub Round is store.Row

// Begins a round whose only party is the founder who calls.
pub fn start(caller: Caller, valuation: PositiveMoney, held: Shares) -> Round {
  claim if caller.role is :investor {
    fails :forbidden
  } else if held == 0 {
    fails :no_shares_held
  } else {
    succeeds
  }

  claim if succeeds { result.is_first(caller, valuation, held) }

  if caller.role is not :founder { fail Refusal.forbidden }
  first = Terms { valuation, parties: [Party { name: caller.name, held }] }
  last_change = LastChange { sender: caller, action: :start(valuation, held) }
  Round { version: 1, solved: cap_table.solve(first), last_change }
}

// ## Changing the terms

pub fn Round.change(edit self, caller: Caller, change: Change) {
  spec before = old @solved.terms.parties

  claim if (old self).objection(caller, change) is some(reason) { fails reason } else { succeeds }
  claim if succeeds { @is_after_change(old self, caller, change) }
  claim if fails { identical(self, old self) }

  // The claims below follow from those above, and stay as independent statements of the harm that
  // must never happen. A slip that `allows` shared with `is_permitted` would break only these.
  //
  // Nobody is put down for an amount that they didn't offer themselves.
  claim every party in @solved.terms.parties {
    party.name == caller.name
      or party.offer == 0
      or any was in before { was.name == party.name and was.offer == party.offer }
  }

  // An investor can't add or remove a party, or touch anyone's shares, note, right or reserve, even
  // their own. Nor can they change the size.
  claim if caller.role is :investor {
    differ_only_in_offer_of(caller.name, before, @solved.terms.parties)
      and @solved.terms.size == old @solved.terms.size
  }

  // This comes first, so that a refusal doesn't tell an investor who else is in the round.
  if not @allows(caller, change) { fail Refusal.forbidden }

  changed = @solved.terms.changed(change)
  if changed == @solved.terms { return }
  @solved = cap_table.solve(changed) catch reason {
    // Where one reason gives way to another depends on the notes, so an investor gets just one.
    fail if caller.role is :founder { reason } else { Refusal.oversubscribed }
  }

  @version += 1
  @agreed = Set()
  @last_change = LastChange { sender: caller, action: :change(change) }
}

fn Round.allows(self, caller: Caller, change: Change) -> Bool {
  match change {
    :add(_) | :remove(_) | :set_held(_, _) | :set_note(_, _) => caller.role is :founder
    :set_size(_) | :set_pro_rata(_, _) | :set_reserve(_, _) => caller.role is :founder
    :set_offer(name, _) => name == caller.name and @solved.terms.has_party(name)
    :set_valuation(_) | :set_pool(_) => @admits(caller)
  }
}

// A founder is always admitted, and an investor is while they have a row.
fn Round.admits(self, caller: Caller) -> Bool {
  caller.role is :founder or @solved.terms.has_party(caller.name)
}

// ## Agreeing

// The caller names the version that they saw, since a change may be on its way to them.
pub fn Round.agree(edit self, caller: Caller, version: Int) {
  claim if not @solved.terms.lists(caller.name) {
    fails :forbidden
  } else if version != @version {
    fails :wrong_version
  } else {
    succeeds
  }

  claim if succeeds { @is_after_answer(old self, caller.name, true) }
  claim if fails { identical(self, old self) }

  if not @solved.terms.has_party(caller.name) { fail Refusal.forbidden }
  if version != @version { fail Refusal.wrong_version }
  @agreed.add(caller.name)
}

pub fn Round.retract(edit self, caller: Caller) {
  claim if @solved.terms.lists(caller.name) { succeeds } else { fails :forbidden }
  claim if succeeds { @is_after_answer(old self, caller.name, false) }
  claim if fails { identical(self, old self) }

  if not @solved.terms.has_party(caller.name) { fail Refusal.forbidden }
  @agreed.swap_remove(caller.name)
}

// ## What each party sees

// The figures that are the same for everyone. None is about one party.
pub data Summary {
  version: Int,
  valuation: PositiveMoney,
  pool_percent: Percent,
  raised: Usd,
  price: Price,
  size: PositiveMoney?,
  offered: Usd,  // With no size, this is the same as `raised`.
  held: Int,
  issued: Int,  // For notes and new money together.
  pool: Shares,
  total: Shares,
  parties: Int,
  agreed: Int,
}

pub data Entry { row: Row, has_agreed: Bool }

// All that one caller is sent.
pub data View { summary: Summary, entries: List<Entry>, last_change: LastChange? }

// Returns none if the caller may see nothing.
pub fn Round.view_for(self, caller: Caller) -> View? {
  claim @shows(caller, result)

  // No investor is sent another's row. `shows` covers this, but it stays as an independent
  // statement of SPEC.md's rule, which a slip in `shows` can't weaken.
  claim if caller.role is :investor and result is some(view) {
    every entry in view.entries { entry.row.party.name == caller.name }
  }

  if not @admits(caller) { return none }
  rows = @solved.rows.filter(row => caller.role is :founder or row.party.name == caller.name)
  entries = rows.map(row => Entry { row, has_agreed: @agreed.has(row.party.name) })
  last_change = if @last_change is some(last) and last.is_visible_to(caller) { last } else { none }
  View { summary: @summary(), entries, last_change }
}

fn Round.summary(self) -> Summary {
  claim @is_summed_up_by(result)

  // An investor who can't see the rows can still check that the totals add up.
  claim result.held + result.issued + result.pool == result.total

  proof each_name_counts_one_party(@solved.terms, @agreed)
  Summary {
    version: @version,
    valuation: @solved.terms.valuation,
    pool_percent: @solved.terms.pool,
    raised: @solved.rows.sum(row => row.allocation()),
    price: @solved.price,
    size: @solved.terms.size,
    offered: @solved.terms.offered(),
    held: @solved.rows.sum(row => row.party.held),
    issued: @solved.rows.sum(row => row.converted() + row.bought),
    pool: @solved.pool,
    total: @solved.total,
    parties: @solved.rows.size,
    agreed: @agreed.size,
  }
}

// An investor isn't told of a change to another's row. Nor are they told of another investor's
// change to the shared terms, since its sender's name would show who else has a row.
fn LastChange.is_visible_to(self, reader: Caller) -> Bool {
  if reader.role is :founder { return true }
  :change(change) = @action else return @sender.name == reader.name
  match change {
    :add(name) | :remove(name) | :set_held(name, _) | :set_note(name, _) => name == reader.name
    :set_offer(name, _) | :set_pro_rata(name, _) | :set_reserve(name, _) => name == reader.name
    :set_valuation(_) | :set_pool(_) | :set_size(_) =>
      @sender.role is :founder or @sender.name == reader.name
  }
}

// ## Definitions for claims

// These let other modules' claims read the private fields. Code can't call them.
pub spec fn Round.table(self) -> CapTable { @solved }

pub spec fn Round.terms(self) -> Terms { @solved.terms }

pub spec fn Round.has_agreed(self, name: Name) -> Bool { @agreed.has(name) }

pub spec fn Round.agreed_count(self) -> Int {
  @solved.terms.parties.count(party => @agreed.has(party.name))
}

pub spec fn Round.is_solved(self) -> Bool { @solved.is_solution() }

pub spec fn Round.is_first(self, caller: Caller, valuation: PositiveMoney, held: Shares) -> Bool {
  name = caller.name
  founder = Party { name, held, note: none, offer: 0, has_pro_rata: false, reserve: 0 }
  @solved.terms == Terms { valuation, pool: 0, parties: [founder], size: none }
    and @version == 1
    and @agreed.size == 0
    and @is_solved()
    and @last_change == LastChange { sender: caller, action: :start(valuation, held) }
}

// README.md's table of who may do what. It shares no code with `allows` or `admits`.
pub spec fn is_permitted(caller: Caller, has_row: Bool, change: Change) -> Bool {
  match change {
    :add(_) | :remove(_) | :set_held(_, _) | :set_note(_, _) => caller.role is :founder
    :set_size(_) | :set_pro_rata(_, _) | :set_reserve(_, _) => caller.role is :founder
    :set_valuation(_) | :set_pool(_) => caller.role is :founder or has_row
    :set_offer(name, _) => has_row and name == caller.name
  }
}

// Why a change is refused, or none if it's accepted.
pub spec fn Round.objection(self, caller: Caller, change: Change) -> Refusal? {
  before = @solved.terms
  if not is_permitted(caller, before.lists(caller.name), change) { return :forbidden }
  if before.objection(change) is some(reason) { return reason }
  if before.changed(change) returns after and after != before and obstacle_to(after) is some(why) {
    return if caller.role is :investor { :oversubscribed } else { why }
  }

  none
}

// The change made its edit. Unless that left the terms as they were, they're solved again under the
// next version, which nobody has agreed to, and it's recorded as the caller's.
pub spec fn Round.is_after_change(self, before: Round, caller: Caller, change: Change) -> Bool {
  terms.is_edit(before.solved.terms, change, @solved.terms)
    and if @solved.terms == before.solved.terms {
      identical(self, before)
    } else {
      @is_solved()
        and @version == before.version + 1
        and @agreed.size == 0
        and @last_change == LastChange { sender: caller, action: :change(change) }
    }
}

spec fn differ_only_in_offer_of(name: Name, before: [Party], after: [Party]) -> Bool {
  after.size == before.size and every i in 0..after.size {
    after[i] == Party { ..before[i], offer: after[i].offer }
      and (after[i].name == name or after[i] == before[i])
  }
}

// One party's agreement is given or taken back, and nothing else has changed.
pub spec fn Round.is_after_answer(self, before: Round, party: Name, agrees: Bool) -> Bool {
  @solved == before.solved
    and @version == before.version
    and @last_change == before.last_change
    and every name: Name {
      @agreed.has(name) == if name == party { agrees } else { before.agreed.has(name) }
    }
}

// All that a caller is shown: the summary, every row for a founder or an investor's own, and the
// last change if they're told of it.
pub spec fn Round.shows(self, caller: Caller, visible: View?) -> Bool {
  View { summary, entries, last_change } =
    visible else return caller.role is :investor and not @solved.terms.lists(caller.name)
  has_right_rows = match caller.role {
    :founder => entries.map(entry => entry.row) == @solved.rows
    :investor =>
      entries is [own] and own.row.party.name == caller.name and @solved.rows.has(own.row)
  }

  has_right_rows
    and @is_summed_up_by(summary)
    and last_change == @change_told_to(caller)
    and every entry in entries { entry.has_agreed == @agreed.has(entry.row.party.name) }
}

// Each field is named, so that a new one has to be defined here before anyone is sent it.
spec fn Round.is_summed_up_by(self, summary: Summary) -> Bool {
  Summary {
    version,
    valuation,
    pool_percent,
    raised,
    price,
    size,
    offered,
    held,
    issued,
    pool,
    total,
    parties,
    agreed,
  } = summary

  everyone = @solved.terms.parties
  version == @version
    and valuation == @solved.terms.valuation
    and pool_percent == @solved.terms.pool
    and raised.units == @solved.rows.sum(row => row.allocation().units)
    and price == @solved.price
    and size == @solved.terms.size
    and offered.units == everyone.sum(party => party.offer.units)
    and held == everyone.sum(party => party.held)
    and issued
      == @solved.rows.sum(row => row.conversion?.shares else 0)
        + @solved.rows.sum(row => row.bought)
    and pool == @solved.pool
    and total == @solved.total
    and parties == everyone.size
    and agreed == @agreed_count()
}

// README.md's rule for who is sent the LAST line. It shares no code with `is_visible_to`.
pub spec fn Round.change_told_to(self, reader: Caller) -> LastChange? {
  last = try @last_change
  is_told = reader.role is :founder or match last.action {
    :start(_, _) => last.sender.name == reader.name
    :change(change) => if change.subject() is some(name) {
      name == reader.name
    } else {
      last.sender.role is :founder or last.sender.name == reader.name
    }
  }

  if is_told { last } else { none }
}

// The names and the parties who have them pair off, so neither outnumbers the other.
proof fn each_name_counts_one_party(terms: Terms, names: Set<Name>) {
  require terms.has_unique_names(), every name in names { terms.lists(name) }
  claim names.size == terms.parties.count(party => names.has(party.name))

  spec named = terms.parties.filter(party => names.has(party.name))
  pigeonhole(named, party => party.name, names.keys())
  pigeonhole(names.keys(), name => name, named.map(party => party.name))
}
