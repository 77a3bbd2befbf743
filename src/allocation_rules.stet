// The rule for sharing a round out, for the claims in allocation.stet. None of this runs, and it
// shares no code with that module. Money is in cents, and each list is in the order of the rows.
import ./terms { Money, PositiveMoney, Shares, Terms, Usd }

pub spec fn cents(amount: Usd?) -> Int { amount?.units else 0 }

pub spec fn offered_in(terms: Terms) -> Int { terms.parties.sum(party => party.offer.units) }

// The sum of the offers, or the size if that's less.
pub spec fn raised_by(terms: Terms) -> Int {
  size = terms.size else return offered_in(terms)
  min(offered_in(terms), size.units)
}

// Just the parties with the right have an amount, which is their stake's part of the round.
pub spec fn are_pro_rata_amounts(terms: Terms, stakes: [Int], amounts: [Usd?]) -> Bool {
  round_amount = terms.size?.units else raised_by(terms)
  amounts.size == stakes.size == terms.parties.size
    and stakes.sum() > 0
    and every i, party in terms.parties {
      (amounts[i] is not none) == party.has_pro_rata
        and if party.has_pro_rata { cents(amounts[i]) == round_amount * stakes[i] / stakes.sum() }
    }
}

// There's always room for every right, so step 1 is never cut short.
pub spec fn do_rights_fit(terms: Terms, pro_rata: [Usd?]) -> Bool {
  (every amount in pro_rata { cents(amount) >= 0 })
    and if terms.size is some(size) { pro_rata.sum(amount => cents(amount)) <= size.units }
}

// Whatever the steps are, the allocations add up to what's raised, nobody is put down for more than
// they offered, and nobody else's offer or reserve eats into a right.
pub spec fn is_harmless(terms: Terms, pro_rata: [Usd?], amounts: [Money]) -> Bool {
  amounts.size == pro_rata.size == terms.parties.size
    and amounts.sum(amount => amount.units) == raised_by(terms)
    and every i, party in terms.parties {
      min(party.offer.units, cents(pro_rata[i])) <= amounts[i].units <= party.offer.units
    }
}

// ## The three steps

// What each party would have after steps 1, 2 and 3, if the size covered that step.
spec fn goals(terms: Terms, size: Int, pro_rata: [Usd?]) -> ([Int], [Int], [Int]) {
  require pro_rata.size == terms.parties.size

  rows = range_list(0, terms.parties.size)
  third = rows.map(i => min(terms.parties[i].offer.units, size))
  first = rows.map(i => min(third[i], cents(pro_rata[i])))
  second = rows.map(i => max(first[i], min(third[i], terms.parties[i].reserve.units)))
  (first, second, third)
}

// Offers that don't fit are cut in step 2 if the size runs out there, and otherwise in step 3.
pub spec fn follows_the_steps(terms: Terms, pro_rata: [Usd?], amounts: [Money]) -> Bool {
  if pro_rata.size != terms.parties.size { return false }
  size = raised_by(terms)
  if offered_in(terms) == size { return amounts == terms.parties.map(party => party.offer) }

  (first, second, third) = goals(terms, size, pro_rata)
  if second.sum() > size {
    is_step(first, second, size, amounts)
  } else {
    is_step(second, third, size, amounts)
  }
}

// Everyone goes from one amount to the other if the size covers that. Otherwise all that's left is
// handed out, and each gets their exact proportion of it, rounded up or down to a cent.
spec fn is_step(from: [Int], to: [Int], size: Int, amounts: [Money]) -> Bool {
  (left, lacking) = (size - from.sum(), to.sum() - from.sum())
  amounts.size == from.size == to.size
    and amounts.sum(amount => amount.units) == min(size, to.sum())
    and every i, amount in amounts {
      from[i] <= amount.units <= to[i]
        and if lacking <= left {
          amount.units == to[i]
        } else {
          -lacking < (amount.units - from[i]) * lacking - left * (to[i] - from[i]) < lacking
        }
    }
}

pub spec fn higher_of(a: [Money], b: [Money]) -> [Int] {
  require a.size == b.size

  range_list(0, a.size).map(i => max(a[i].units, b[i].units))
}

// A step toward some targets, which takes nothing back from a party who is past theirs.
pub spec fn is_brought_up(
  before: [Money],
  targets: [Money],
  size: PositiveMoney,
  after: [Money],
) -> Bool {
  before.size == targets.size
    and is_step(before.map(amount => amount.units), higher_of(before, targets), size.units, after)
}

// ## Lemmas

pub proof fn parts_fit_in_whole(parts: [Usd?], stakes: [Shares], whole: Int, all_stakes: Int) {
  require parts.size == stakes.size
  require every i in 0..parts.size { cents(parts[i]) * all_stakes <= whole * stakes[i] }
  claim parts.sum(part => cents(part)) * all_stakes <= whole * stakes.sum()
}

pub proof fn parts_are_no_more_than_lacked(parts: [Usd], left: Int, lacking: [Int]) {
  spec total = lacking.sum()

  require parts.size == lacking.size, 0 <= left < total
  require every i, lacked in lacking {
    lacked >= 0 and -total < parts[i].units * total - left * lacked < total
  }

  claim every i, lacked in lacking { 0 <= parts[i].units <= lacked }
}

proof fn nothing_left_adds_nothing(before: [Money], after: [Money]) {
  require before.size == after.size, every i in 0..before.size { before[i] <= after[i] }
  claim before.sum(amount => amount.units) <= after.sum(amount => amount.units)
  claim if before.sum(amount => amount.units) == after.sum(amount => amount.units) {
    after == before
  }
}

proof fn size_covers_step_one_and_runs_out(terms: Terms, size: Int, pro_rata: [Usd?]) {
  require pro_rata.size == terms.parties.size, do_rights_fit(terms, pro_rata)
  require terms.size?.units == size, offered_in(terms) > size

  claim goals(terms, size, pro_rata).0.sum() <= size
  claim goals(terms, size, pro_rata).2.sum() >= size
}

// `targets` has a list for each step, and `given` has one for before each step and one for the end.
pub proof fn three_steps_follow_the_rule(
  terms: Terms,
  size: PositiveMoney,
  pro_rata: [Usd?],
  targets: [List<Money>; 3],
  given: [List<Money>; 4],
) {
  require terms.size == size, offered_in(terms) > size.units
  require pro_rata.size == terms.parties.size, do_rights_fit(terms, pro_rata)
  require given[0].size == terms.parties.size, every amount in given[0] { amount == 0 }
  require is_brought_up(given[0], targets[0], size, given[1])
  require is_brought_up(given[1], targets[1], size, given[2])
  require is_brought_up(given[2], targets[2], size, given[3])
  require every i, party in terms.parties {
    targets[2][i].units == min(party.offer.units, size.units)
      and targets[0][i].units == min(targets[2][i].units, cents(pro_rata[i]))
      and targets[1][i].units == min(targets[2][i].units, party.reserve.units)
  }

  claim follows_the_steps(terms, pro_rata, given[3])

  (first, second, third) = goals(terms, size.units, pro_rata)
  size_covers_step_one_and_runs_out(terms, size.units, pro_rata)
  prove higher_of(given[0], targets[0]) == first
  prove given[1].map(amount => amount.units) == first
  prove higher_of(given[1], targets[1]) == second
  prove higher_of(given[2], targets[2]) == third
  if second.sum() > size.units {
    nothing_left_adds_nothing(given[2], given[3])
  } else {
    prove given[2].map(amount => amount.units) == second
  }
}

pub proof fn steps_do_no_harm(terms: Terms, pro_rata: [Usd?], amounts: [Money]) {
  require do_rights_fit(terms, pro_rata), follows_the_steps(terms, pro_rata, amounts)
  claim is_harmless(terms, pro_rata, amounts)

  if terms.size is some(size) and offered_in(terms) > size.units {
    size_covers_step_one_and_runs_out(terms, size.units, pro_rata)
    prove every amount in pro_rata { cents(amount) <= size.units }
  }
}
