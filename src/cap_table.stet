// Works out who owns what under a set of terms.
//
// Every price is a valuation divided by the *capitalization*, which is the shares already held plus
// those that the notes convert into. Prices are kept as that exact fraction, and are only rounded
// to be shown.
//
// The notes' shares depend on the prices, and the prices on the notes' shares. But the valuations
// don't depend on either, and a note that converts at a valuation gets amount / valuation of the
// capitalization. So one equation settles them all, with no iteration:
//
//     capitalization = held / (1 - the sum of the notes' fractions)
import big { Integer }
import server/store
import ./allocation { Allocation }
import ./formulas {
  at_round_price, capitalization_of, converted_for, denominator_of, do_notes_take_everything,
  is_consistent, lower_valuation, numerator_of, obstacle_to, stakes_of, value_without_pool,
}
import ./refusal { Refusal }
import ./solver_proofs
import ./terms { max_parties, max_shares, Money, Note, Party, Percent, Shares, Terms, Usd }

const whole = 10_000  // 100%, in the units of a Percent.

// A value for the whole capitalization. Its unit is so small that two percentages can be taken off
// an amount of money with no rounding.
const units_per_cent = whole * whole
type Valuation = i128 where 1 <= it <= 10_000_000_000_000_000_000_000

// The valuation that the new money pays, which can still have a discount taken off it exactly.
type RoundValuation = Valuation where it % whole == 0

type PositiveShares = Int where 1 <= it <= max_shares

pub type Price = Decimal(6)  // In dollars for one share.

pub type Basis = discount | cap
pub data Conversion { shares: Shares, basis: Basis, price: Price }

pub data Row {
  party: Party,
  conversion: Conversion?,
  bought: Shares,
  cut: Money = 0,  // The part of their offer that isn't taken. Rounds saved before sizes have none.
  pro_rata: Usd? = none,  // Their pro rata amount, if they have the right.
} where cut <= party.offer

pub fn Row.allocation(self) -> Money { @party.offer - @cut }

pub fn Row.converted(self) -> Shares { @conversion?.shares else 0 }

pub fn Row.shares(self) -> Int {
  // The claims below add up the rows with this function, so it has a claim of its own.
  claim result == @party.held + (@conversion?.shares else 0) + @bought

  @party.held + @converted() + @bought
}

pub type CapTable {
  pub readonly terms: Terms,
  capitalization: PositiveShares,
  pub readonly price: Price,
  pub readonly rows: List<Row>,  // One for each party, in the same order.
  pub readonly pool: Shares,
  pub readonly total: Shares,
}
  // The whole shares add up exactly to the company's total.
  claim @rows.sum(row => row.shares()) + @pool == @total

  // Each party has a row, which keeps the shares that they already held.
  claim @rows.size == @terms.parties.size
  claim every i in 0..@rows.size { @rows[i].party == @terms.parties[i] }

pub CapTable is store.Row

// An early backer gets the better of their discount and their cap, and all new money pays the
// round's price.
spec fn is_priced(row: Row, value: Int, capitalization: Int) -> Bool {
  row.bought == at_round_price(row.allocation(), value, capitalization)
    and row.converted() == converted_for(row.party, value, capitalization)
}

// A row has a conversion if it has a note, which names the cheaper basis and shows its price.
spec fn is_explained(
  party: Party,
  conversion: Conversion?,
  value: Int,
  capitalization: Int,
) -> Bool {
  note = party.note else return conversion is none
  Conversion { shares, basis, price } = conversion else return false
  match basis {
    :cap => formulas.is_cap_cheaper(note, value)
      and shares == formulas.at_cap(note, capitalization)
      and formulas.is_capped_price(price.units, note, capitalization)
    :discount => not formulas.is_cap_cheaper(note, value)
      and shares == formulas.at_discount(note, value, capitalization)
      and formulas.is_discounted_price(price.units, note, value, capitalization)
  }
}

// A note never gets fewer shares than the same money would buy in this round.
spec fn is_no_worse_for_being_early(row: Row, value: Int, capitalization: Int) -> Bool {
  note = row.party.note else return true
  row.converted() >= at_round_price(note.amount, value, capitalization)
}

// Every figure is right for the table's terms. It isn't a claim on the type, since that would be
// tested on loading, and a later release with other formulas couldn't show an older round.
pub spec fn CapTable.is_solution(self) -> Bool {
  value = value_without_pool(@terms)
  value > 0
    and @capitalization == capitalization_of(@terms.parties, value)
    // The prices and the notes' shares fit each other.
    and is_consistent(@terms.parties, value, @capitalization)
    and formulas.is_round_price(@price.units, value, @capitalization)
    // The pool is at least its percentage of the total, and wouldn't be with one share fewer.
    and @pool * 10_000 >= @terms.pool.units * @total
    and (@pool - 1) * 10_000 < @terms.pool.units * (@total - 1)
    and allocation.is_allocated(
      @terms,
      @rows.map(row => row.party.held + row.converted()),
      @rows.map(row => Allocation { amount: row.allocation(), pro_rata: row.pro_rata }),
    )
    and every row in @rows {
      is_priced(row, value, @capitalization)
        and is_explained(row.party, row.conversion, value, @capitalization)
        and is_no_worse_for_being_early(row, value, @capitalization)
    }
}

pub fn solve(terms: Terms) -> CapTable {
  // Terms are refused only if they have no answer or pass the limit on shares.
  claim if obstacle_to(terms) is some(reason) { fails reason } else { succeeds }
  claim if succeeds { result.terms == terms and result.is_solution() }

  if terms.parties.all(party => party.held == 0) { fail Refusal.no_shares_held }

  round_valuation = valuation_less_pool(terms)
  capitalization = solve_capitalization(terms.parties, round_valuation)

  // The pro rata amounts depend on the notes' shares, which don't depend on who is allocated what.
  conversions = convert_notes(terms.parties, round_valuation, capitalization)
  stakes = stakes_after(terms.parties, conversions)
  allocations = allocation.allocate(terms, stakes)
  proof solver_proofs.only_the_total_is_left(terms, stakes, allocations)
  rows = buy_shares(terms.parties, conversions, allocations, round_valuation, capitalization)

  owned = Shares.of(rows.sum(row => row.shares())) else fail Refusal.too_many_shares
  pool = pool_beside(owned, terms.pool)
  total = Shares.of(owned + pool) else fail Refusal.too_many_shares
  price = shown_price(round_valuation, capitalization)
  CapTable { terms, capitalization, price, rows, pool, total }
}

// What the capitalization is worth at the round's price. That's the pre-money valuation less the
// pool, whose value is a percentage of the post-money valuation.
fn valuation_less_pool(terms: Terms) -> RoundValuation {
  spec value = value_without_pool(terms)

  claim if value <= 0 { fails :oversubscribed } else { succeeds and result == value * whole }

  pre_money = i128(terms.valuation.units)
  post_money = pre_money + terms.raised().units
  left = pre_money * whole - post_money * terms.pool.units
  if left <= 0 { fail Refusal.oversubscribed }
  left * whole
}

// The lower of a note's two valuations, since that gives it more shares. A tie goes to the
// discount.
fn best_valuation(note: Note, round_valuation: RoundValuation) -> (Valuation, Basis) {
  claim result.0 == lower_valuation(note, round_valuation / whole)
  claim (result.1 is :cap) == formulas.is_cap_cheaper(note, round_valuation / whole)

  discounted = round_valuation / whole * (whole - note.discount.units)
  cap = note.cap else return (discounted, :discount)
  capped = i128(cap.units) * units_per_cent
  if capped < discounted { (capped, :cap) } else { (discounted, :discount) }
}

// Solves the equation at the top of this file, and rounds down. The fractions are added exactly,
// which takes big integers, because three rounded thirds would leave room where there's none.
fn solve_capitalization(parties: [Party], round_valuation: RoundValuation) -> PositiveShares {
  require parties.size <= max_parties

  spec exact = capitalization_of(parties, round_valuation / whole)

  claim if do_notes_take_everything(parties, round_valuation / whole) {
    fails :oversubscribed
  } else if 1 <= exact <= max_shares {
    succeeds and result == exact
  } else {
    fails :too_many_shares
  }

  claim if succeeds { is_consistent(parties, round_valuation / whole, result) }

  var numerator = Integer.from_int(0), denominator = Integer.from_int(1)
  for at, party in parties {
    invariant numerator.value() == numerator_of(parties[..at], round_valuation / whole)
    invariant denominator.value() == denominator_of(parties[..at], round_valuation / whole)

    note = party.note else continue
    amount = Integer.from_i128(i128(note.amount.units) * units_per_cent)
    valuation = Integer.from_i128(best_valuation(note, round_valuation).0)
    numerator = numerator.mul(valuation).add(amount.mul(denominator))
    denominator = denominator.mul(valuation)
  }

  left = denominator.sub(numerator)
  if left.sign() <= 0 { fail Refusal.oversubscribed }

  held = parties.sum(party => party.held)
  division = denominator.mul_int(held).div_rem_floor(left) else panic("`left` is positive")
  shares = division.quotient.to_int() else fail Refusal.too_many_shares
  capitalization = PositiveShares.of(shares) else fail Refusal.too_many_shares
  proof solver_proofs.solution_is_consistent(held, parties, round_valuation / whole, capitalization)
  capitalization
}

// Each party's conversion, in the order of the rows.
fn convert_notes(
  parties: [Party],
  round_valuation: RoundValuation,
  capitalization: PositiveShares,
) -> List<Conversion?> {
  spec value = round_valuation / whole

  proved require not do_notes_take_everything(parties, value)
  proved require capitalization == capitalization_of(parties, value)

  claim succeeds and result.size == parties.size
  claim if succeeds {
    every i, party in parties {
      party.held + (result[i]?.shares else 0) == stakes_of(parties, value)[i] <= capitalization
    }
  }

  claim if succeeds {
    every i, party in parties {
      (result[i]?.shares else 0) == converted_for(party, value, capitalization)
        and is_explained(party, result[i], value, capitalization)
        and if party.note is some(note) {
          (result[i]?.shares else 0) >= at_round_price(note.amount, value, capitalization)
        }
    }
  }

  prove every i, party in parties {
    party.held + converted_for(party, value, capitalization)
      == stakes_of(parties, value)[i]
      <= capitalization
  }

  parties.map(party => conversion_for(party, round_valuation, capitalization))
}

fn conversion_for(
  party: Party,
  round_valuation: RoundValuation,
  capitalization: PositiveShares,
) -> Conversion? {
  spec value = round_valuation / whole
  spec converted = converted_for(party, value, capitalization)

  claim if converted > max_shares { fails :too_many_shares } else { succeeds }
  claim if succeeds { (result?.shares else 0) == converted }
  claim if succeeds { is_explained(party, result, value, capitalization) }
  claim if succeeds and party.note is some(note) {
    (result?.shares else 0) >= at_round_price(note.amount, value, capitalization)
  }

  note = try party.note
  proof solver_proofs.lower_valuation_is_better(note, value, capitalization)
  (valuation, basis) = best_valuation(note, round_valuation)
  shares = shares_for(note.amount, valuation, capitalization)
  Conversion { shares, basis, price: shown_price(valuation, capitalization) }
}

// Each party's held and converted shares.
fn stakes_after(parties: [Party], conversions: [Conversion?]) -> List<Shares> {
  proved require conversions.size == parties.size
  proved require every i, party in parties {
    party.held + (conversions[i]?.shares else 0) <= max_shares
  }

  List.filled_by(parties.size, i => parties[i].held + (conversions[i]?.shares else 0))
}

// Spends each party's allocation at the round's price, which completes their row.
fn buy_shares(
  parties: [Party],
  conversions: [Conversion?],
  allocations: [Allocation],
  round_valuation: RoundValuation,
  capitalization: PositiveShares,
) -> List<Row> {
  proved require conversions.size == allocations.size == parties.size
  proved require every i, party in parties {
    party.held + (conversions[i]?.shares else 0) <= max_shares
      and allocations[i].amount <= party.offer
  }

  spec value = round_valuation / whole
  spec stakes = stakes_after(parties, conversions)
  spec purchases = allocations.map(each => at_round_price(each.amount, value, capitalization))

  claim if fails { fails :too_many_shares and purchases.sum() > max_shares }
  claim if succeeds {
    result.map(row => row.party.held + row.converted()) == stakes
      and result.sum(row => row.shares()) == stakes.sum() + purchases.sum()
  }

  claim if succeeds {
    result.map(row => row.party) == parties
      and result.map(row => row.conversion) == conversions
      and result.map(row => row.bought) == purchases
      and result.map(row => Allocation { amount: row.allocation(), pro_rata: row.pro_rata })
        == allocations
  }

  prove every purchase in purchases { 0 <= purchase <= purchases.sum() }

  var rows = List<Row>()
  for at, party in parties {
    invariant every i, row in rows {
      row.party == parties[i]
        and row.conversion == conversions[i]
        and row.bought == purchases[i]
        and row.allocation() == allocations[i].amount
        and row.pro_rata == allocations[i].pro_rata
    }

    rows.push(row_for(party, conversions[at], allocations[at], round_valuation, capitalization))
  }

  prove rows.map(row => row.party.held + row.converted()) == stakes
  rows
}

fn row_for(
  party: Party,
  conversion: Conversion?,
  allocated: Allocation,
  round_valuation: RoundValuation,
  capitalization: PositiveShares,
) -> Row {
  proved require allocated.amount <= party.offer

  spec exact = at_round_price(allocated.amount, round_valuation / whole, capitalization)

  claim if exact > max_shares {
    fails :too_many_shares
  } else {
    succeeds and result.bought == exact
  }

  Row {
    party,
    conversion,
    bought: shares_for(allocated.amount, round_valuation, capitalization),
    cut: party.offer - allocated.amount,
    pro_rata: allocated.pro_rata,
  }
}

// The most whole shares that an amount pays for.
fn shares_for(amount: Money, valuation: Valuation, capitalization: PositiveShares) -> Shares {
  shares = i128(amount.units) * units_per_cent * capitalization / valuation
  Shares.of(shares) else fail Refusal.too_many_shares
}

// The smallest pool that's at least its percentage of the total, itself included.
fn pool_beside(owned: Shares, percent: Percent) -> Shares {
  claim (succeeds and owned + result <= max_shares)
    == (owned * whole <= max_shares * (whole - percent.units))

  pool = (owned * percent.units).ceil_div(whole - percent.units)
  Shares.of(pool) else fail Refusal.too_many_shares
}

// Rounds to the nearest millionth of a dollar, and a half up.
fn shown_price(valuation: Valuation, capitalization: PositiveShares) -> Price {
  claim formulas.is_nearest(result.units, valuation, 10_000 * capitalization)

  millionths_per_cent = 10_000
  divisor = i128(capitalization) * (units_per_cent / millionths_per_cent)
  Price.units(Int((valuation + divisor / 2) / divisor))
}
