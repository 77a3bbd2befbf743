// Shares a round out among the offers. README.md has the rule, with an example.
import ./terms { Money, PositiveMoney, Shares, Terms, Usd }

pub data Allocation {
  amount: Money,   // The part of the party's offer that's taken.
  pro_rata: Usd?,  // Their pro rata amount, if they have the right.
}

// A party's stake is their held and converted shares. Both lists are in the order of the rows.
pub fn allocate(terms: Terms, stakes: [Shares]) -> List<Allocation> {
  require stakes.size == terms.parties.size, stakes.sum() > 0

  pro_rata = pro_rata_amounts(terms, stakes)
  amounts = share_out(terms, pro_rata)
  List.filled_by(amounts.size, i => Allocation { amount: amounts[i], pro_rata: pro_rata[i] })
}

fn pro_rata_amounts(terms: Terms, stakes: [Shares]) -> List<Usd?> {
  require stakes.size == terms.parties.size, stakes.sum() > 0

  round = if terms.size is some(size) { Usd(size) } else { terms.raised() }
  all_stakes = stakes.sum()
  List.filled_by(stakes.size, i => {
    if not terms.parties[i].has_pro_rata { return none }
    round.mul_div(stakes[i], all_stakes, :down) else panic("a stake is part of all the stakes")
  })
}

fn share_out(terms: Terms, pro_rata: [Usd?]) -> List<Money> {
  require pro_rata.size == terms.parties.size

  offers = terms.parties.map(party => party.offer)
  size = terms.size else return offers
  if terms.offered() <= size { return offers }

  // Offering more than the whole round doesn't win a larger part of it.
  wanted: List<Money> = offers.map(offer => min(offer, size))
  rights: List<Money> = List.filled_by(wanted.size, i => min(wanted[i], pro_rata[i] else 0))
  reserves: List<Money> = List.filled_by(wanted.size, i => min(wanted[i], terms.parties[i].reserve))

  after_rights = brought_up(List.filled(wanted.size, Money(0)), rights, size)
  after_reserves = brought_up(after_rights, reserves, size)
  brought_up(after_reserves, wanted, size)
}

// One step, which brings each party up to their target. If what's left of the size doesn't cover
// that, it's split by what each of them lacks.
fn brought_up(given: [Money], targets: [Money], size: PositiveMoney) -> List<Money> {
  require given.size == targets.size

  raised: List<Money> = List.filled_by(given.size, i => max(given[i], targets[i]))
  if raised.sum() <= size { return raised }

  lacking = List.filled_by(given.size, i => (raised[i] - given[i]).units)
  parts = (size - given.sum()).split_by_weights(lacking) else panic("someone lacks something")
  List.filled_by(given.size, i => given[i] + parts[i])
}
