// What the parties negotiate. Each number's range is part of its type, so it's checked once, where
// it's read from a request or from the disk.
import ./refusal { Refusal }

pub const max_parties = 500
pub const max_shares = 1_000_000_000_000

pub type Usd = Decimal(2)
pub type Money = Usd where 0 <= it <= 1_000_000_000_000
pub type PositiveMoney = Usd where 0 < it <= 1_000_000_000_000
pub type Percentage = Decimal(2)
pub type Percent = Percentage where 0 <= it < 100
pub type Shares = Int where 0 <= it <= max_shares

// A name has no spaces or control characters, so it can't pass for another field or line.
pub type Name = Text where is_name(it)

fn is_name(text: Str) -> Bool {
  1 <= text.size <= 32 and text.bytes.all(c => c is 'a'..='z' | '0'..='9' | '-')
}

// Money that an early backer has already put in, which converts to shares in this round.
pub data Note { amount: PositiveMoney, discount: Percent, cap: PositiveMoney? }

pub data Party {
  name: Name,
  held: Shares = 0,  // The shares that they had before the round.
  note: Note? = none,
  investment: Money = 0,  // Their new money.
}

pub data Terms {
  valuation: PositiveMoney,  // Before the new money.
  pool: Percent = 0,         // The staff's part of the company after the round.
  parties: List<Party>,
} where parties.size <= max_parties

pub type Change =
  | add(name: Name)
  | remove(name: Name)
  | set_held(name: Name, shares: Shares)
  | set_note(name: Name, note: Note?)
  | set_investment(name: Name, amount: Money)
  | set_valuation(PositiveMoney)
  | set_pool(Percent)

pub fn Terms.raised(self) -> Usd { @parties.sum(party => party.investment) }

pub fn Terms.has_party(self, name: Name) -> Bool { @parties.any(party => party.name == name) }

fn Terms.position(self, name: Name) -> Int {
  @parties.find_where(party => party.name == name) else fail Refusal.no_such_party
}

// Returns the terms as they'd be after a change.
pub fn Terms.changed(self, change: Change) -> Terms {
  var valuation = @valuation, pool = @pool, parties = @parties
  match change {
    :add(name) => {
      if @has_party(name) { fail Refusal.already_added }
      if parties.size >= max_parties { fail Refusal.too_many_parties }
      parties.push(Party { name })
    }
    :remove(name) => _ = parties.remove(@position(name))
    :set_held(name, shares) => parties[@position(name)].held = shares
    :set_note(name, note) => parties[@position(name)].note = note
    :set_investment(name, amount) => parties[@position(name)].investment = amount
    :set_valuation(amount) => valuation = amount
    :set_pool(percent) => pool = percent
  }

  Terms { valuation, pool, parties }
}
