// Parses a client's lines. README.md lists the commands.
import ./refusal { Refusal }
import ./state { Command }
import ./terms { Money, Name, Note, Percent, Percentage, PositiveMoney, Shares, Usd }

// Returns the token in a connection's first line.
pub fn parse_login(line: [u8]) -> Text? {
  ["LOGIN", token] = (try line.utf8()).words().list() else return none
  token
}

pub fn parse_command(line: [u8], sender: Name) -> Command {
  text = line.utf8() else fail Refusal.unknown_command
  match text.words().list() {
    ["START", valuation, held] => :start(parse_positive_money(valuation), parse_shares(held))
    ["ADD", name] => :change(:add(parse_name(name)))
    ["REMOVE", name] => :change(:remove(parse_name(name)))
    ["HOLD", name, shares] => :change(:set_held(parse_name(name), parse_shares(shares)))
    ["NOTE", name, "none"] => :change(:set_note(parse_name(name), none))
    ["NOTE", name, amount, discount, cap] =>
      :change(:set_note(parse_name(name), parse_note(amount, discount, cap)))
    ["INVEST", amount] => :change(:set_investment(sender, parse_money(amount)))
    ["VALUATION", amount] => :change(:set_valuation(parse_positive_money(amount)))
    ["POOL", percent] => :change(:set_pool(parse_percent(percent)))
    ["AGREE", version] => :agree(parse_number(version))
    ["RETRACT"] => :retract
    [word, ..] if is_command(word) => fail Refusal.bad_arguments
    else => fail Refusal.unknown_command
  }
}

fn is_command(word: Str) -> Bool {
  word is "START" | "ADD" | "REMOVE" | "HOLD" | "NOTE" | "INVEST" | "VALUATION" | "POOL" | "AGREE"
    | "RETRACT"
}

fn parse_name(word: Str) -> Name { Name.of(word) else fail Refusal.bad_arguments }

fn parse_note(amount: Str, discount: Str, cap: Str) -> Note {
  Note {
    amount: parse_positive_money(amount),
    discount: parse_percent(discount),
    cap: if cap == "none" { none } else { parse_positive_money(cap) },
  }
}

fn parse_money(word: Str) -> Money {
  Money.of(Usd.read(word) else fail Refusal.bad_arguments) else fail Refusal.bad_arguments
}

fn parse_positive_money(word: Str) -> PositiveMoney {
  PositiveMoney.of(parse_money(word)) else fail Refusal.bad_arguments
}

fn parse_percent(word: Str) -> Percent {
  Percent.of(Percentage.read(word) else fail Refusal.bad_arguments) else fail Refusal.bad_arguments
}

fn parse_number(word: Str) -> Int { word.parse_digits(10) else fail Refusal.bad_arguments }

fn parse_shares(word: Str) -> Shares {
  Shares.of(parse_number(word)) else fail Refusal.bad_arguments
}
