fn parse(line: Str) -> Command { parse_command(line, "ann") }

expect parse(" POOL \t 12.5 ") == :act(:change(:set_pool(12.5)))
expect parse("INVEST 0") == :act(:change(:set_offer("ann", 0)))
expect parse("INVEST 1000000000000") == :act(:change(:set_offer("ann", 1_000_000_000_000)))
expect parse("INVEST {"0".repeat(1_000)}7.05") == :act(:change(:set_offer("ann", 7.05)))

expect parse("NOTE eve 5 99.99 none")
  == :act(:change(:set_note("eve", Note { amount: 5, discount: 99.99, cap: none })))

expect parse("pool 1") fails :unknown_command
expect parse_command([0xff], "ann") fails :unknown_command

test "an argument that's missing, extra, malformed or out of range is refused" {
  lines = [
    "START 1",
    "START 0 1",
    "ADD {"a".repeat(33)}",
    "ADD a=b",
    "REMOVE",
    "HOLD eve -1",
    "HOLD eve 1.5",
    "HOLD eve 1000000000001",
    "NOTE eve 5 20",
    "NOTE eve 0 20 none",
    "NOTE eve 5 100 none",
    "NOTE eve 5 20 0",
    "INVEST eve 5",
    "INVEST -0.01",
    "INVEST 0.001",
    "INVEST 1,000",
    "INVEST 250.000",
    "INVEST +1e3",
    "INVEST 1.+5",
    "INVEST 1.2.3",
    "INVEST ５",
    "INVEST 92233720368547758.08",
    "INVEST 9223372036854775807",
    "VALUATION 1000000000000.01",
    "VALUATION 1e999",
    "POOL 100",
    "POOL 10%",
    "SIZE",
    "SIZE 0",
    "SIZE 250.000",
    "SIZE 1000000000000.01",
    "SIZE none 5",
    "PRORATA eve",
    "PRORATA eve maybe",
    "PRORATA Eve yes",
    "RESERVE 5",
    "RESERVE eve none",
    "RESERVE eve 250.000",
    "RESERVE eve 1000000000000.01",
    "AGREE",
    "AGREE 99999999999999999999",
    "RETRACT 3",
  ]
  for line in lines { expect parse(line) fails :bad_arguments }
}

type Thousands = Int where 1 <= it <= 999
type Units = Int where 0 <= it <= 999

test "a note is refused if its amount has a space in it" (thousands: Thousands, units: Units) {
  amount = "{thousands} {units.zero_pad(3)}{each("", ".5", ".25")}"
  rest = each("", "20", "none", "5000000", "20 none", "20 5000000")
  expect parse("NOTE joe {amount} {rest}") fails :bad_arguments
}
