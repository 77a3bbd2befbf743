// Works out who owns what under a set of terms.
//
// Every price is a valuation divided by the *capitalization*, which is the number of shares before
// the staff pool and the new money. Prices are kept as that exact fraction, and are only rounded
// to be shown.
import server/store
import ./refusal { Refusal }
import ./terms { max_shares, Money, Party, Percent, Shares, Terms }

const whole = 10_000  // 100%, in the units of a Percent.

// A value for the whole capitalization. Its unit is so small that two percentages can be taken off
// an amount of money with no rounding.
const units_per_cent = whole * whole
type Valuation = i128 where 1 <= it <= 10_000_000_000_000_000_000_000

type PositiveShares = Int where 1 <= it <= max_shares

pub type Price = Decimal(6)  // In dollars for one share.

pub data Row { party: Party, bought: Shares }

pub fn Row.shares(self) -> Int { @party.held + @bought }

pub type CapTable {
  pub readonly terms: Terms,
  pub readonly price: Price,
  pub readonly rows: List<Row>,  // One for each party, in the same order.
  pub readonly pool: Shares,
  pub readonly total: Shares,
}

pub CapTable is store.Row

pub fn solve(terms: Terms) -> CapTable {
  held = terms.parties.sum(party => party.held)
  if held == 0 { fail Refusal.no_shares_held }

  valuation = round_valuation(terms)
  capitalization = PositiveShares.of(held) else fail Refusal.too_many_shares

  var rows = List<Row>()
  for party in terms.parties {
    rows.push(Row { party, bought: shares_for(party.investment, valuation, capitalization) })
  }

  owned = Shares.of(rows.sum(row => row.shares())) else fail Refusal.too_many_shares
  pool = pool_beside(owned, terms.pool)
  total = Shares.of(owned + pool) else fail Refusal.too_many_shares
  CapTable { terms, price: shown_price(valuation, capitalization), rows, pool, total }
}

// What the capitalization is worth at the round's price. That's the pre-money valuation less the
// pool, whose value is a percentage of the post-money valuation.
fn round_valuation(terms: Terms) -> Valuation {
  pre_money = i128(terms.valuation.units)
  post_money = pre_money + terms.raised().units
  left = pre_money * whole - post_money * terms.pool.units
  if left <= 0 { fail Refusal.oversubscribed }
  left * whole
}

// The most whole shares that an amount pays for.
fn shares_for(amount: Money, valuation: Valuation, capitalization: PositiveShares) -> Shares {
  shares = i128(amount.units) * units_per_cent * capitalization / valuation
  Shares.of(shares) else fail Refusal.too_many_shares
}

// The smallest pool that's at least its percentage of the total, itself included.
fn pool_beside(owned: Shares, percent: Percent) -> Shares {
  pool = (owned * percent.units).ceil_div(whole - percent.units)
  Shares.of(pool) else fail Refusal.too_many_shares
}

// Rounds to the nearest millionth of a dollar, and a half up.
fn shown_price(valuation: Valuation, capitalization: PositiveShares) -> Price {
  millionths_per_cent = 10_000
  divisor = i128(capitalization) * (units_per_cent / millionths_per_cent)
  Price.units(Int((valuation + divisor / 2) / divisor))
}
