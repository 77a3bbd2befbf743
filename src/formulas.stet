// The round's arithmetic as a term sheet would put it, for cap_table's claims. None of this runs,
// and it shares no code with the solver, except that `obstacle_to` calls `allocate`, which has
// claims of its own. Money is in cents, and 100% is 10,000.
import ./allocation
import ./allocation_rules { raised_by }
import ./refusal { Refusal }
import ./solver_proofs
import ./terms { Money, Note, Party, Terms }

// 10,000 times the pre-money valuation less the pool, which is the pool's percentage of the
// post-money valuation. The round's price is this value divided by the capitalization.
pub spec fn value_without_pool(terms: Terms) -> Int {
  pre_money = terms.valuation.units
  post_money = pre_money + raised_by(terms)
  10_000 * pre_money - terms.pool.units * post_money
}

// The whole shares that an amount buys at the round's price.
pub spec fn at_round_price(amount: Money, value: Int, capitalization: Int) -> Int {
  if value <= 0 { return 0 }
  amount.units * 10_000 * capitalization / value
}

// The whole shares that a note buys at the round's price less its discount.
pub spec fn at_discount(note: Note, value: Int, capitalization: Int) -> Int {
  if value <= 0 { return 0 }
  note.amount.units * 100_000_000 * capitalization / (value * (10_000 - note.discount.units))
}

// The whole shares that a note buys at its cap divided by the capitalization.
pub spec fn at_cap(note: Note, capitalization: Int) -> Int {
  cap = note.cap else return 0
  note.amount.units * capitalization / cap.units
}

// The whole shares that a note converts into.
pub spec fn at_better_price(note: Note, value: Int, capitalization: Int) -> Int {
  max(at_discount(note, value, capitalization), at_cap(note, capitalization))
}

pub spec fn converted_for(party: Party, value: Int, capitalization: Int) -> Int {
  note = party.note else return 0
  at_better_price(note, value, capitalization)
}

pub spec fn converted_by(parties: [Party], value: Int, capitalization: Int) -> Int {
  parties.sum(party => converted_for(party, value, capitalization))
}

pub spec fn note_count(parties: [Party]) -> Int { parties.count(party => party.note is not none) }

// The capitalization that sets the prices is the one that those prices produce: the shares held
// and converted, but for the share at most that each note loses by rounding.
pub spec fn is_consistent(parties: [Party], value: Int, capitalization: Int) -> Bool {
  counted = parties.sum(party => party.held) + converted_by(parties, value, capitalization)
  counted <= capitalization <= counted + note_count(parties)
}

// ## Which terms have an answer

// The valuation that a note converts at, in hundred-millionths of a cent.
pub spec fn lower_valuation(note: Note, value: Int) -> Int {
  claim if value > 0 { result > 0 }

  discounted = value * (10_000 - note.discount.units)
  cap = note.cap else return discounted
  min(discounted, cap.units * 100_000_000)
}

// The sum of the notes' fractions of the capitalization is numerator_of / denominator_of.
pub spec fn denominator_of(parties: [Party], value: Int) -> Int {
  claim if value > 0 { result > 0 }

  last = parties.last() else return 1
  earlier = denominator_of(parties[..parties.size - 1], value)
  note = last.note else return earlier
  earlier * lower_valuation(note, value)
}

pub spec fn numerator_of(parties: [Party], value: Int) -> Int {
  claim if value > 0 { result >= 0 }

  last = parties.last() else return 0
  earlier = numerator_of(parties[..parties.size - 1], value)
  note = last.note else return earlier
  earlier * lower_valuation(note, value)
    + note.amount.units * 100_000_000 * denominator_of(parties[..parties.size - 1], value)
}

pub spec fn do_notes_take_everything(parties: [Party], value: Int) -> Bool {
  numerator_of(parties, value) >= denominator_of(parties, value)
}

// The shares held are the part of the capitalization that the notes leave. It's rounded down.
pub spec fn capitalization_of(parties: [Party], value: Int) -> Int {
  if do_notes_take_everything(parties, value) { return 0 }
  denominator = denominator_of(parties, value)
  parties.sum(party => party.held) * denominator / (denominator - numerator_of(parties, value))
}

// Each party's held and converted shares.
pub spec fn stakes_of(parties: [Party], value: Int) -> [Int] {
  require value > 0, not do_notes_take_everything(parties, value)

  claim result.size == parties.size
  claim every stake in result { 0 <= stake <= capitalization_of(parties, value) }
  claim if any party in parties { party.held > 0 } { result.sum() > 0 }

  capitalization = capitalization_of(parties, value)
  proof solver_proofs.solution_is_consistent(
    parties.sum(party => party.held),
    parties,
    value,
    capitalization,
  )
  parties.map(party => party.held + converted_for(party, value, capitalization))
}

// Why the terms can't be solved, or none if they can.
pub spec fn obstacle_to(terms: Terms) -> Refusal? {
  value = value_without_pool(terms)
  if every party in terms.parties { party.held == 0 } { return :no_shares_held }
  if value <= 0 or do_notes_take_everything(terms.parties, value) { return :oversubscribed }

  // The parties' shares have to fit in the part of a trillion that the pool leaves.
  trillion = 1_000_000_000_000
  capitalization = capitalization_of(terms.parties, value)
  if capitalization > trillion { return :too_many_shares }

  stakes = stakes_of(terms.parties, value)
  allocations = allocation.allocate(terms, stakes)
  owned = stakes.sum() + allocations.sum(each => at_round_price(each.amount, value, capitalization))
  if owned * 10_000 > trillion * (10_000 - terms.pool.units) { :too_many_shares } else { none }
}

// ## The figures that are shown

// True if `shown` is the whole number that's nearest to top / bottom, with a half rounded up.
pub spec fn is_nearest(shown: Int, top: Int, bottom: Int) -> Bool {
  (2 * shown - 1) * bottom <= 2 * top < (2 * shown + 1) * bottom
}

// The price of a share is shown in millionths of a dollar, and a cent is 10,000 of those.
pub spec fn is_round_price(shown: Int, value: Int, capitalization: Int) -> Bool {
  is_nearest(shown, value, capitalization)
}

pub spec fn is_discounted_price(shown: Int, note: Note, value: Int, capitalization: Int) -> Bool {
  is_nearest(shown, value * (10_000 - note.discount.units), 10_000 * capitalization)
}

pub spec fn is_capped_price(shown: Int, note: Note, capitalization: Int) -> Bool {
  note.cap is some(cap) and is_nearest(shown, 10_000 * cap.units, capitalization)
}

// True if the cap's exact price is below the discount's. Both are divided by the capitalization.
pub spec fn is_cap_cheaper(note: Note, value: Int) -> Bool {
  note.cap is some(cap) and cap.units * 100_000_000 < value * (10_000 - note.discount.units)
}
