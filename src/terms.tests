fn terms_with(count: Size) -> Terms {
  parties = List.filled_by(count, i => Party { name: "p{i}", held: 1 })
  Terms { valuation: 100, parties }
}

test "a round can have 500 parties, and no more until one is removed" {
  full = terms_with(499).changed(:add("eve"))
  expect full.changed(:add("ivy")) fails :too_many_parties
  expect full.changed(:add("eve")) fails :already_added
  expect full.changed(:remove("p0")).changed(:add("ivy")).parties.size == 500
}

test "a party who is removed and added again starts with nothing" {
  before = terms_with(2)
    .changed(:set_offer("p0", 5))
    .changed(:set_pro_rata("p0", true))
    .changed(:set_reserve("p0", 3))
  after = before.changed(:remove("p0")).changed(:add("p0"))
  expect after.parties == [Party { name: "p1", held: 1 }, Party { name: "p0" }]
}
