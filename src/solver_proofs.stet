// Why the solver's arithmetic meets the formulas. None of this runs.
import ./allocation { Allocation }
import ./formulas {
  at_better_price, at_round_price, converted_by, denominator_of, lower_valuation, note_count,
  numerator_of,
}
import ./refusal { Refusal }
import ./terms { max_shares, Note, Party, Shares, Terms }

proof fn common_factor_cancels(a: Int, b: Int, factor: Int) {
  require a >= 0, b > 0, factor > 0
  claim (a * factor) / (b * factor) == a / b
}

proof fn smaller_divisor_gives_more(a: Int, small: Int, large: Int) {
  require a >= 0, 0 < small <= large
  claim a / small >= a / large
}

// ## One party

pub proof fn lower_valuation_is_better(note: Note, value: Int, capitalization: Int) {
  require value > 0, capitalization >= 0

  spec paid = note.amount.units * 100_000_000 * capitalization

  claim lower_valuation(note, value) > 0
  claim at_better_price(note, value, capitalization) == paid / lower_valuation(note, value)
  claim at_better_price(note, value, capitalization)
    >= at_round_price(note.amount, value, capitalization)

  spec discounted = value * (10_000 - note.discount.units)
  smaller_divisor_gives_more(paid, discounted, value * 10_000)
  if note.cap is some(cap) {
    spec capped = cap.units * 100_000_000
    common_factor_cancels(note.amount.units * capitalization, cap.units, 100_000_000)
    smaller_divisor_gives_more(paid, min(discounted, capped), max(discounted, capped))
  }
}

// ## All the notes together

// Adding a fraction to a sum, and its whole part to the sum's whole parts.
proof fn add_rounded(low: Int, high: Int, top: Int, bottom: Int, paid: Int, valuation: Int) {
  require bottom > 0, valuation > 0, paid >= 0, low * bottom <= top <= high * bottom

  spec shares = paid / valuation

  claim (low + shares) * (bottom * valuation) <= top * valuation + paid * bottom
  claim top * valuation + paid * bottom <= (high + shares + 1) * (bottom * valuation)
}

proof fn each_note_loses_at_most_a_share(parties: [Party], value: Int, capitalization: Int) {
  require value > 0, capitalization >= 0

  spec converted = converted_by(parties, value, capitalization)
  spec numerator = numerator_of(parties, value)
  spec denominator = denominator_of(parties, value)

  claim denominator > 0 and numerator >= 0
  claim converted * denominator <= capitalization * numerator
  claim capitalization * numerator <= (converted + note_count(parties)) * denominator

  if parties.last() is some(last) {
    spec earlier = parties[..parties.size - 1]
    spec so_far = converted_by(earlier, value, capitalization)
    each_note_loses_at_most_a_share(earlier, value, capitalization)
    if last.note is some(note) {
      lower_valuation_is_better(note, value, capitalization)
      prove converted == so_far + at_better_price(note, value, capitalization)
      add_rounded(
        so_far,
        so_far + note_count(earlier),
        capitalization * numerator_of(earlier, value),
        denominator_of(earlier, value),
        note.amount.units * 100_000_000 * capitalization,
        lower_valuation(note, value),
      )
    }
  }
}

pub proof fn solution_is_consistent(held: Int, parties: [Party], value: Int, capitalization: Int) {
  spec denominator = denominator_of(parties, value)
  spec left = denominator - numerator_of(parties, value)

  require value > 0, capitalization >= 0
  require capitalization * left <= held * denominator < (capitalization + 1) * left

  spec counted = held + converted_by(parties, value, capitalization)
  claim counted <= capitalization <= counted + note_count(parties)

  each_note_loses_at_most_a_share(parties, value, capitalization)
}

// Notes are only called oversubscribed if there's no room for anyone else: whatever the
// capitalization, they'd convert into all of it, but for their rounding.
pub proof fn oversubscribed_notes_take_everything(
  parties: [Party],
  value: Int,
  capitalization: Int,
) {
  require value > 0, capitalization >= 0, formulas.do_notes_take_everything(parties, value)
  claim converted_by(parties, value, capitalization) + note_count(parties) >= capitalization

  each_note_loses_at_most_a_share(parties, value, capitalization)
}

// ## The whole round

// Once the round is shared out, all that can still stand in the way is a total over a trillion.
pub proof fn only_the_total_is_left(terms: Terms, stakes: [Shares], allocations: [Allocation]) {
  spec value = formulas.value_without_pool(terms)
  spec capitalization = formulas.capitalization_of(terms.parties, value)

  require any party in terms.parties { party.held > 0 }
  require value > 0, not formulas.do_notes_take_everything(terms.parties, value)
  require capitalization <= max_shares, stakes == formulas.stakes_of(terms.parties, value)
  require allocations == allocation.allocate(terms, stakes)

  spec bought = allocations.map(each => at_round_price(each.amount, value, capitalization)).sum()

  claim stakes.sum() >= 0 and bought >= 0
  claim formulas.obstacle_to(terms)
    == if (stakes.sum() + bought) * 10_000 > max_shares * (10_000 - terms.pool.units) {
      some(Refusal.too_many_shares)
    } else {
      none
    }
}
