// Shares a round out among the offers. README.md has the rule, with an example.
import ./terms { Money, PositiveMoney, Terms }

// Returns the part of each party's offer that's taken, in the order of their rows.
pub fn allocate(terms: Terms) -> List<Money> {
  offers = terms.parties.map(party => party.offer)
  size = terms.size else return offers
  if terms.offered() <= size { return offers }

  // Offering more than the whole round doesn't win a larger part of it.
  wanted: List<Money> = offers.map(offer => min(offer, size))
  brought_up(List.filled(offers.size, Money(0)), wanted, size)
}

// One step, which brings each party up to their target. If what's left of the size doesn't cover
// that, it's split by what each of them lacks.
fn brought_up(given: [Money], targets: [Money], size: PositiveMoney) -> List<Money> {
  require given.size == targets.size

  raised: List<Money> = List.filled_by(given.size, i => max(given[i], targets[i]))
  if raised.sum() <= size { return raised }

  lacking = List.filled_by(given.size, i => (raised[i] - given[i]).units)
  parts = (size - given.sum()).split_by_weights(lacking) else panic("someone lacks something")
  List.filled_by(given.size, i => given[i] + parts[i])
}
