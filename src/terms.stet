// What the parties negotiate. Each number's range is part of its type, so it's checked once, where
// it's read from a request or from the disk.
import server/store
import ./refusal { Refusal }

pub const max_parties = 500
pub const max_shares = 1_000_000_000_000

// These two are units, with no range. A sum of offers is a Usd, since it may pass a trillion.
pub type Usd = Decimal(2)
pub type PercentagePoints = Decimal(2)

// These have the ranges that a command may give.
pub type Money = Usd where 0 <= it <= 1_000_000_000_000
pub type PositiveMoney = Usd where 0 < it <= 1_000_000_000_000
pub type Percent = PercentagePoints where 0 <= it < 100
pub type Shares = Int where 0 <= it <= max_shares

// A name has no spaces or control characters, so it can't pass for another field or line.
pub type Name = Text where is_name(it)

fn is_name(text: Str) -> Bool {
  1 <= text.size <= 32 and text.bytes.all(c => c is 'a'..='z' | '0'..='9' | '-')
}

// Money that an early backer has already put in, which converts to shares in this round.
pub data Note { amount: PositiveMoney, discount: Percent, cap: PositiveMoney? }

pub data Party {
  name: Name,
  held: Shares = 0,  // The shares that they had before the round.
  note: Note? = none,
  offer: Money = 0,  // The new money that they're willing to put in.
  has_pro_rata: Bool = false,
  reserve: Money = 0,  // How much of the round is kept for them.
}

// Before rounds had sizes, every offer was taken in full and the field was called `investment`. It
// keeps that name on disk, so that those rounds still open.
pub Party is store.Row { offer as "investment" }

pub data Terms {
  valuation: PositiveMoney,  // Before the new money.
  pool: Percent = 0,         // The staff's part of the company after the round.
  parties: List<Party>,
  size: PositiveMoney? = none,  // The most that the round will raise.
} where parties.size <= max_parties

pub type Change =
  | add(name: Name)
  | remove(name: Name)
  | set_held(name: Name, shares: Shares)
  | set_note(name: Name, note: Note?)
  | set_offer(name: Name, amount: Money)
  | set_pro_rata(name: Name, has_right: Bool)
  | set_reserve(name: Name, amount: Money)
  | set_valuation(PositiveMoney)
  | set_pool(Percent)
  | set_size(PositiveMoney?)

pub fn Terms.offered(self) -> Usd { @parties.sum(party => party.offer) }

pub fn Terms.raised(self) -> Usd {
  if @size is some(size) { min(@offered(), size) } else { @offered() }
}

pub fn Terms.has_party(self, name: Name) -> Bool {
  claim result == @lists(name)

  @parties.any(party => party.name == name)
}

fn Terms.position(self, name: Name) -> Int {
  @parties.find_where(party => party.name == name) else fail Refusal.no_such_party
}

// Returns the terms as they'd be after a change.
pub fn Terms.changed(self, change: Change) -> Terms {
  claim if @objection(change) is some(reason) { fails reason } else { succeeds }
  claim if succeeds and @has_unique_names() {
    is_edit(self, change, result) and result.has_unique_names()
  }

  // Whatever is done to one party, the others keep their rows, and no other row appears.
  claim if succeeds {
    result.parties.filter(party => party.name != change.subject())
      == @parties.filter(party => party.name != change.subject())
  }

  var valuation = @valuation, pool = @pool, parties = @parties, size = @size
  match change {
    :add(name) => {
      if @has_party(name) { fail Refusal.already_added }
      if parties.size >= max_parties { fail Refusal.too_many_parties }
      parties.push(Party { name })
    }
    :remove(name) => _ = parties.remove(@position(name))
    :set_held(name, shares) => parties[@position(name)].held = shares
    :set_note(name, note) => parties[@position(name)].note = note
    :set_offer(name, amount) => parties[@position(name)].offer = amount
    :set_pro_rata(name, has_right) => parties[@position(name)].has_pro_rata = has_right
    :set_reserve(name, amount) => parties[@position(name)].reserve = amount
    :set_valuation(amount) => valuation = amount
    :set_pool(percent) => pool = percent
    :set_size(amount) => size = amount
  }

  Terms { valuation, pool, parties, size }
}

// ## Definitions for claims

pub spec fn Terms.lists(self, name: Name) -> Bool {
  any party in @parties { party.name == name }
}

pub spec fn Terms.has_unique_names(self) -> Bool {
  every i in 0..@parties.size {
    every j in 0..i { @parties[i].name != @parties[j].name }
  }
}

// The party that a change is about, if it's about one.
pub spec fn Change.subject(self) -> Name? {
  match self {
    :add(name)
      | :remove(name)
      | :set_held(name, _)
      | :set_note(name, _)
      | :set_offer(name, _)
      | :set_pro_rata(name, _)
      | :set_reserve(name, _) => name
    :set_valuation(_) | :set_pool(_) | :set_size(_) => none
  }
}

// Why a change doesn't apply to these terms, or none if it does.
pub spec fn Terms.objection(self, change: Change) -> Refusal? {
  if change is :add(name) {
    if @lists(name) { return :already_added }
    return if @parties.size == 500 { :too_many_parties } else { none }
  }

  if change.subject() is some(name) and not @lists(name) { :no_such_party } else { none }
}

spec fn Party.after(self, change: Change) -> Party {
  match change {
    :set_held(name, held) if name == @name => Party { ..self, held }
    :set_note(name, note) if name == @name => Party { ..self, note }
    :set_offer(name, offer) if name == @name => Party { ..self, offer }
    :set_pro_rata(name, has_pro_rata) if name == @name => Party { ..self, has_pro_rata }
    :set_reserve(name, reserve) if name == @name => Party { ..self, reserve }
    else => self
  }
}

// The change makes the edit that it names, and no other.
pub spec fn is_edit(before: Terms, change: Change, after: Terms) -> Bool {
  valuation = if change is :set_valuation(amount) { amount } else { before.valuation }
  pool = if change is :set_pool(percent) { percent } else { before.pool }
  size = if change is :set_size(amount) { amount } else { before.size }
  after.valuation == valuation and after.pool == pool and after.size == size and match change {
    :add(name) => after.parties
      == before.parties
        + [Party { name, held: 0, note: none, offer: 0, has_pro_rata: false, reserve: 0 }]
    :remove(name) => after.parties == before.parties.filter(party => party.name != name)
    else => after.parties == before.parties.map(party => party.after(change))
  }
}
