import ./terms { PositiveMoney }

fn terms_of(valuation: PositiveMoney, pool: Percent, parties: List<Party>) -> Terms {
  Terms { valuation, pool, parties }
}

fn CapTable.shares(self) -> List<Int> { @rows.map(row => row.shares()) }

const ann: Party = Party { name: "ann", held: 7_000_000 }

test "the pool comes out of the pre-money valuation, so it doesn't dilute the new money" {
  ivy = Party { name: "ivy", investment: 2_000_000 }
  solved = solve(terms_of(8_000_000, 10, [ann, ivy]))
  expect solved.price == 1
  expect solved.shares() == [7_000_000, 2_000_000]
  expect solved.pool == 1_000_000 and solved.total == 10_000_000
}

test "a purchase is rounded down, and the pool is rounded up" {
  parties: List<Party> = [Party { name: "ann", held: 3 }, Party { name: "ivy", investment: 99.99 }]
  solved = solve(terms_of(100, 0, parties))
  expect solved.price == 33.333333
  expect solved.shares() == [3, 2] and solved.pool == 0 and solved.total == 5
  expect solve(terms_of(100, 0.01, parties)).pool == 1
}

test "terms with no answer are refused" {
  ivy = Party { name: "ivy", investment: 100 }
  expect solve(terms_of(100, 0, [])) fails :no_shares_held
  expect solve(terms_of(100, 0, [ivy])) fails :no_shares_held
  expect solve(terms_of(100, 50, [ann, ivy])) fails :oversubscribed
  expect solve(terms_of(100, 49.99, [ann, ivy])).shares() == [7_000_000, 35_000_000_000]
}

test "a company can have a trillion shares, and no more" {
  most = Party { name: "bob", held: max_shares }
  rich = Party { name: "ivy", investment: 1_000_000_000_000 }
  expect solve(terms_of(100, 0, [most])).total == max_shares
  expect solve(terms_of(100, 0, [most, ann])) fails :too_many_shares
  expect solve(terms_of(100, 0.01, [most])) fails :too_many_shares
  expect solve(terms_of(0.01, 0, [most, rich])) fails :too_many_shares
}
