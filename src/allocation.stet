// Shares a round out among the offers. README.md has the rule, with an example.
import ./allocation_rules {
  are_pro_rata_amounts, do_rights_fit, follows_the_steps, is_brought_up, is_harmless,
}
import ./terms { Money, PositiveMoney, Shares, Terms, Usd }

pub data Allocation {
  amount: Money,   // The part of the party's offer that's taken.
  pro_rata: Usd?,  // Their pro rata amount, if they have the right.
}

// A party's stake is their held and converted shares. Both lists are in the order of the rows.
pub fn allocate(terms: Terms, stakes: [Shares]) -> List<Allocation> {
  proved require stakes.size == terms.parties.size, stakes.sum() > 0

  claim never panics
  claim terminates
  claim is_allocated(terms, stakes, result)

  pro_rata = pro_rata_amounts(terms, stakes)
  amounts = share_out(terms, pro_rata)
  proof allocation_rules.steps_do_no_harm(terms, pro_rata, amounts)
  List.filled_by(amounts.size, i => Allocation { amount: amounts[i], pro_rata: pro_rata[i] })
}

fn pro_rata_amounts(terms: Terms, stakes: [Shares]) -> List<Usd?> {
  proved require stakes.size == terms.parties.size, stakes.sum() > 0

  claim never panics
  claim terminates
  claim are_pro_rata_amounts(terms, stakes, result)
  claim do_rights_fit(terms, result)

  round_amount: Usd = terms.size else terms.raised()
  all_stakes = stakes.sum()
  amounts: List<Usd?> = List.filled_by(stakes.size, i => {
    if not terms.parties[i].has_pro_rata { return none }
    round_amount.mul_div(stakes[i], all_stakes, :down)
      else panic("a stake is part of all the stakes")
  })

  proof allocation_rules.parts_fit_in_whole(amounts, stakes, round_amount.units, all_stakes)
  amounts
}

fn share_out(terms: Terms, pro_rata: [Usd?]) -> List<Money> {
  proved require pro_rata.size == terms.parties.size, do_rights_fit(terms, pro_rata)

  claim never panics
  claim terminates
  claim result.size == terms.parties.size
  claim follows_the_steps(terms, pro_rata, result)

  offers = terms.parties.map(party => party.offer)
  size = terms.size else return offers
  if terms.offered() <= size { return offers }

  // Offering more than the whole round doesn't win a larger part of it.
  wanted: List<Money> = offers.map(offer => min(offer, size))
  rights: List<Money> = List.filled_by(wanted.size, i => min(wanted[i], pro_rata[i] else 0))
  reserves: List<Money> = List.filled_by(wanted.size, i => min(wanted[i], terms.parties[i].reserve))

  nothing_yet = List.filled(wanted.size, Money(0))
  after_rights = brought_up(nothing_yet, rights, size)
  after_reserves = brought_up(after_rights, reserves, size)
  after_offers = brought_up(after_reserves, wanted, size)
  proof allocation_rules.three_steps_follow_the_rule(
    terms,
    size,
    pro_rata,
    [rights, reserves, wanted],
    [nothing_yet, after_rights, after_reserves, after_offers],
  )
  after_offers
}

// One step, which brings each party up to their target. If what's left of the size doesn't cover
// that, it's split by what each of them lacks.
fn brought_up(given: [Money], targets: [Money], size: PositiveMoney) -> List<Money> {
  proved require given.size == targets.size <= 500, given.sum() <= size

  claim never panics
  claim terminates
  claim is_brought_up(given, targets, size, result)

  in_full: List<Money> = List.filled_by(given.size, i => max(given[i], targets[i]))
  if in_full.sum() <= size { return in_full }

  lacking = List.filled_by(given.size, i => (in_full[i] - given[i]).units)
  parts = (size - given.sum()).split_by_weights(lacking) else panic("someone lacks something")
  proof allocation_rules.parts_are_no_more_than_lacked(parts, (size - given.sum()).units, lacking)
  prove lacking.sum() == in_full.sum().units - given.sum().units
  prove in_full.map(amount => amount.units) == allocation_rules.higher_of(given, targets)
  List.filled_by(given.size, i => given[i] + parts[i])
}

// ## Definitions for claims

pub spec fn is_allocated(terms: Terms, stakes: [Int], allocations: [Allocation]) -> Bool {
  pro_rata = allocations.map(each => each.pro_rata)
  amounts = allocations.map(each => each.amount)
  are_pro_rata_amounts(terms, stakes, pro_rata)
    and follows_the_steps(terms, pro_rata, amounts)
    and is_harmless(terms, pro_rata, amounts)
}
