import ./plain_round
import ./terms { Party, Usd }

// These are only a few cents, so that ties and spare cents are common.
type Cents = Int where 0 <= it <= 20
data Sample { offer: Cents }

// Shares the samples out with each of their amounts multiplied by the scale.
fn expect_same_as_plain(size: Int?, samples: [Sample], scale: Int) {
  parties = samples.map(sample => Party { name: "p", offer: Usd.units(sample.offer * scale) })
  bids = samples.map(sample => plain_round.Bid { offer: sample.offer * scale })
  proposed = Terms { valuation: 1, parties, size: size.map(cents => Usd.units(cents)) }
  expect allocate(proposed).map(amount => amount.units) == plain_round.share_out(size, bids)
}

type SmallSize = Int where 1 <= it <= 60

test "a few cents are shared out as a plain version would" (
  size: SmallSize?,
  samples: [Sample; 6],
) {
  expect_same_as_plain(size, samples, 1)
}

test "so are amounts of up to a trillion dollars" (size: PositiveMoney, samples: [Sample; 6]) {
  expect_same_as_plain(size.units, samples, each(999_999_937, 5_000_000_000_000))
}
