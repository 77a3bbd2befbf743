import ./terms { Name, PercentagePoints, PositiveMoney, Usd }

fn terms_of(valuation: PositiveMoney, pool: Percent, parties: List<Party>) -> Terms {
  Terms { valuation, pool, parties }
}

fn CapTable.shares(self) -> List<Int> { @rows.map(row => row.shares()) }

const ann: Party = Party { name: "ann", held: 7_000_000 }

test "the pool comes out of the pre-money valuation, so it doesn't dilute the new money" {
  ivy = Party { name: "ivy", offer: 2_000_000 }
  solved = solve(terms_of(8_000_000, 10, [ann, ivy]))
  expect solved.price == 1
  expect solved.shares() == [7_000_000, 2_000_000]
  expect solved.pool == 1_000_000 and solved.total == 10_000_000
}

test "a purchase is rounded down, and the pool is rounded up" {
  parties: List<Party> = [Party { name: "ann", held: 3 }, Party { name: "ivy", offer: 99.99 }]
  solved = solve(terms_of(100, 0, parties))
  expect solved.price == 33.333333
  expect solved.shares() == [3, 2] and solved.pool == 0 and solved.total == 5
  expect solve(terms_of(100, 0.01, parties)).pool == 1
}

test "a price that's halfway between two millionths is shown as the higher" {
  parties: List<Party> = [Party { name: "ann", held: 20_000 }]
  expect solve(terms_of(0.01, 0, parties)).price == 0.000_001
  expect solve(terms_of(0.01, 0, [Party { name: "ann", held: 20_001 }])).price == 0
}

test "terms with no answer are refused" {
  ivy = Party { name: "ivy", offer: 100 }
  expect solve(terms_of(100, 0, [])) fails :no_shares_held
  expect solve(terms_of(100, 0, [ivy])) fails :no_shares_held
  expect solve(terms_of(100, 50, [ann, ivy])) fails :oversubscribed
  expect solve(terms_of(100, 49.99, [ann, ivy])).shares() == [7_000_000, 35_000_000_000]
}

test "a company can have a trillion shares, and no more" {
  most = Party { name: "bob", held: max_shares }
  rich = Party { name: "ivy", offer: 1_000_000_000_000 }
  expect solve(terms_of(100, 0, [most])).total == max_shares
  expect solve(terms_of(100, 0, [most, ann])) fails :too_many_shares
  expect solve(terms_of(100, 0.01, [most])) fails :too_many_shares
  expect solve(terms_of(0.01, 0, [most, rich])) fails :too_many_shares
}

test "the pool counts toward the trillion, to the last share" {
  fits = Party { name: "ann", held: 900_000_000_000 }
  expect solve(terms_of(100, 10, [fits])).total == max_shares
  expect solve(terms_of(100, 10, [Party { ..fits, held: fits.held + 1 }])) fails :too_many_shares
  expect solve(terms_of(100, 99.99, [fits])) fails :too_many_shares
}

fn backer(name: Name, amount: PositiveMoney, discount: Percent, cap: PositiveMoney?) -> Party {
  Party { name, note: Note { amount, discount, cap } }
}

test "a capped note, a discounted note, the pool and the new money are solved together" {
  solved = solve(terms_of(11_500_000, 10, [
    ann,
    backer("eve", 1_000_000, 20, 5_000_000),
    backer("joe", 800_000, 20, 9_000_000),
    Party { name: "ivy", offer: 3_500_000 },
  ]))
  expect solved.price == 1
  expect solved.rows[1].conversion == Conversion { shares: 2_000_000, basis: :cap, price: 0.5 }
  expect solved.rows[2].conversion == Conversion { shares: 1_000_000, basis: :discount, price: 0.8 }
  expect solved.shares() == [7_000_000, 2_000_000, 1_000_000, 3_500_000]
  expect solved.pool == 1_500_000 and solved.total == 15_000_000
}

test "a cap takes over one cent past the point where it ties with the discount" {
  parties: List<Party> = [ann, backer("eve", 1_000_000, 20, 8_000_000)]
  expect solve(terms_of(10_000_000, 0, parties)).rows[1].conversion?.basis == :discount
  expect solve(terms_of(10_000_000.01, 0, parties)).rows[1].conversion?.basis == :cap
}

test "in a round below the cap, a note with no discount pays the round's price" {
  both = Party { ..backer("eve", 1_000_000, 0, 50_000_000), held: 5, offer: 1_000_000 }
  row = solve(terms_of(8_000_000, 0, [ann, both])).rows[1]
  expect row.converted() == 1_000_000 and row.bought == 1_000_000
  expect row.shares() == 2_000_005
}

test "thirds are exact, so two leave a third and three leave nothing" {
  thirds: List<Party> = [ann, backer("a", 1, 0, 3), backer("b", 1, 0, 3), backer("c", 1, 0, 3)]
  expect solve(terms_of(100, 0, copy thirds[..3])).shares() == [7_000_000, 7_000_000, 7_000_000]
  expect solve(terms_of(100, 0, thirds)) fails :oversubscribed
}

test "notes that take nearly everything are solved, until there are too many shares" {
  nearly_all = backer("eve", 9_999_999_999.99, 0, none)
  one = Party { name: "ann", held: 1 }
  expect solve(terms_of(10_000_000_000, 0, [one, nearly_all])).shares() == [1, max_shares - 1]
  expect solve(terms_of(10_000_000_000, 0, [ann, nearly_all])) fails :too_many_shares
}

test "the notes' fractions of a share count toward the trillion" {
  // Each note is worth nine tenths of a share, and gets none.
  backers = ["a", "b", "c"].map(name => backer(name, 0.90, 0, none))
  fits = Party { name: "ann", held: max_shares - 2 }
  expect solve(terms_of(1_000_000_000_000, 0, [fits] + backers)).total == max_shares - 2
  expect solve(
    terms_of(1_000_000_000_000, 0, [Party { ..fits, held: max_shares - 1 }] + backers)
  ) fails :too_many_shares
}

test "the price is the one for the rounded capitalization" {
  // The exact capitalization is 7,000,047.98, whose price would be shown as 3.821507.
  solved = solve(terms_of(26_823_155, 0.27, [
    Party { name: "ann", held: 7_000_013, offer: 50.05 },
    backer("eve", 9.04, 0, 2_150_000),
    backer("ivy", 9.04, 0.38, none),
    backer("joe", 12.05, 0.57, none),
  ]))
  expect solved.capitalization == 7_000_047 and solved.price == 3.821_508
}

test "a pro rata amount counts whole shares, and not the fractions that notes lose" {
  // Each note is worth nine tenths of a share, so the capitalization is 12.
  backers = ["a", "b", "c"].map(name => backer(name, 0.90, 0, none))
  founder = Party { name: "ann", held: 10, has_pro_rata: true }
  solved = solve(Terms { valuation: 12.70, parties: [founder] + backers, size: 60 })
  expect solved.capitalization == 12 and solved.rows[0].pro_rata == 60
}

// ## A plain model
// It works as a spreadsheet with circular references does: in floats and fractional shares, going
// round the definitions until they settle.

data Estimate { price: F64, shares: List<F64>, pool: F64, total: F64 }

fn estimate(terms: Terms) -> Estimate {
  held = F64(terms.parties.sum(party => party.held))
  var converted = 0.0
  var latest = Estimate { price: 0.0, shares: [], pool: 0.0, total: 0.0 }
  for _ in 0..500 {
    price = F64(terms.valuation) / (held + converted + latest.pool)
    from_notes = terms.parties.map(party => {
      note = party.note else return 0.0
      by_discount = F64(note.amount) / (price * (1.0 - F64(note.discount) / 100.0))
      cap = note.cap else return by_discount
      max(by_discount, F64(note.amount) / (F64(cap) / (held + converted)))
    })

    shares = List.filled_by(terms.parties.size, i => {
      F64(terms.parties[i].held) + from_notes[i] + F64(terms.parties[i].offer) / price
    })

    converted = from_notes.sum()
    total = shares.sum() + latest.pool
    latest = Estimate { price, shares, pool: total * F64(terms.pool) / 100.0, total }
  }

  latest
}

// A u8 or a u16 is scaled to each of these, so that the round is one where the model settles.
data Sample { held: u16, offer: u16, note: (u16, u8, u8?)? }

fn Sample.party(self) -> Party {
  var party = Party { name: "p", held: @held, offer: Usd.units(Int(@offer) * 1_001) }
  if @note is some((amount, discount, cap)) {
    party.note = Note {
      amount: Usd.units(1 + Int(amount) * 301),
      discount: PercentagePoints.units(Int(discount) * 19),
      cap: if cap is some(steps) { Usd(2_000_000 + Int(steps) * 50_000) } else { none },
    }
  }

  party
}

test "the solution agrees with a spreadsheet's" (valuation: u16, pool: u8, samples: [Sample; 5]) {
  proposed = terms_of(
    Usd(5_000_000 + Int(valuation) * 333),
    PercentagePoints.units(Int(pool) * 9),
    [ann] + samples.map(sample => sample.party()),
  )
  solved = solve(proposed)
  expected = estimate(proposed)

  // The price is shown to the nearest millionth. Before that, rounding the capitalization down
  // raises it by the part that a share is of those held, at most.
  half_millionth = 0.000_000_500_001
  excess = F64(solved.price) - expected.price
  expect -half_millionth < excess < half_millionth + expected.price / F64(ann.held)

  // A note or a purchase loses under a share by rounding, and a small part of one because the
  // capitalization is rounded too. The pool follows the sum of those, and is then rounded up.
  for i, row in solved.rows { expect -0.001 < expected.shares[i] - F64(row.shares()) < 2.5 }
  expect -1.001 < expected.pool - F64(solved.pool) < 4.0
}

test "any terms are solved or refused, and never panic" (proposed: Terms) {
  solved = solve(proposed) catch _ { return }
  expect solved.shares().sum() + solved.pool == solved.total
}
