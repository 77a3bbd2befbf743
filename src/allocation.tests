import ./plain_round { Bid }
import ./terms { Party }

// These are only a few cents, so that ties and spare cents are common.
type Cents = Int where 0 <= it <= 20
data Sample { offer: Cents, shares: Int where 0 <= it <= 9, has_right: Bool, reserve: Cents? }

// Shares the samples out with each of their amounts multiplied by the scale.
fn expect_same_as_plain(size: Int?, samples: [Sample], scale: Int) {
  // The solver refuses a round in which nobody has a share.
  stakes: List<Shares> = samples.map(sample => sample.shares)
  if stakes.sum() == 0 { return }

  bids = samples.map(sample => {
    Bid {
      offer: sample.offer * scale,
      shares: sample.shares,
      has_right: sample.has_right,
      reserve: (sample.reserve else 0) * scale,
    }
  })

  parties = bids.map(bid => Party {
    name: "p",
    offer: Usd.units(bid.offer),
    has_pro_rata: bid.has_right,
    reserve: Usd.units(bid.reserve),
  })

  proposed = Terms { valuation: 1, parties, size: size.map(cents => Usd.units(cents)) }
  allocations = allocate(proposed, stakes)
  expect allocations.map(each => each.amount.units) == plain_round.share_out(size, bids)
  expect allocations.map(each => each.pro_rata?.units)
    == bids.map(bid => plain_round.pro_rata(size, bids, bid))
}

type SmallSize = Int where 1 <= it <= 60

test "a few cents are shared out as a plain version would" (
  size: SmallSize?,
  samples: [Sample; 6],
) {
  expect_same_as_plain(size, samples, 1)
}

test "so are amounts of up to a trillion dollars" (size: PositiveMoney, samples: [Sample; 6]) {
  expect_same_as_plain(size.units, samples, each(999_999_937, 5_000_000_000_000))
}

test "with no size, a pro rata amount may be far more than anyone can offer" {
  rich = Party { name: "p", offer: 1_000_000_000_000, has_pro_rata: true }
  stakes: List<Shares> = [999_999_999_999, 1] + List.filled(498, Shares(0))
  allocations = allocate(Terms { valuation: 1, parties: List.filled(500, rich) }, stakes)
  expect allocations[..3].map(each => each.pro_rata) == [499_999_999_999_500, 500, 0]
  expect allocations.all(each => each.amount == rich.offer)
}
