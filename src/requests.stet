// Parses a client's lines. README.md lists the commands.
import ./refusal { Refusal }
import ./round { Action }
import ./state { Command }
import ./terms { Money, Name, Note, Percent, PercentagePoints, PositiveMoney, Shares, Usd }

// Returns the token in a connection's first line.
pub fn parse_login(line: [u8]) -> Text? {
  ["LOGIN", token] = (try line.utf8()).words().list() else return none
  token
}

pub fn parse_command(line: [u8], sender: Name) -> Command {
  claim if succeeds { has_amounts_as_written(result, line.word_list()) }

  text = line.utf8() else fail Refusal.unknown_command
  words = text.words().list()
  match words {
    ["AGREE", version] => :agree(parse_number(version))
    ["RETRACT"] => :retract
    else => :act(parse_action(words, sender))
  }
}

fn parse_action(words: [Str], sender: Name) -> Action {
  match words {
    ["START", valuation, held] => :start(parse_positive_money(valuation), parse_shares(held))
    ["ADD", name] => :change(:add(parse_name(name)))
    ["REMOVE", name] => :change(:remove(parse_name(name)))
    ["HOLD", name, shares] => :change(:set_held(parse_name(name), parse_shares(shares)))
    ["NOTE", name, "none"] => :change(:set_note(parse_name(name), none))
    ["NOTE", name, amount, discount, cap] =>
      :change(:set_note(parse_name(name), parse_note(amount, discount, cap)))
    ["INVEST", amount] => :change(:set_offer(sender, parse_money(amount)))
    ["VALUATION", amount] => :change(:set_valuation(parse_positive_money(amount)))
    ["POOL", percent] => :change(:set_pool(parse_percent(percent)))
    ["SIZE", "none"] => :change(:set_size(none))
    ["SIZE", amount] => :change(:set_size(parse_positive_money(amount)))
    ["PRORATA", name, "yes"] => :change(:set_pro_rata(parse_name(name), true))
    ["PRORATA", name, "no"] => :change(:set_pro_rata(parse_name(name), false))
    ["RESERVE", name, amount] => :change(:set_reserve(parse_name(name), parse_money(amount)))
    [word, ..] if is_command(word) => fail Refusal.bad_arguments
    else => fail Refusal.unknown_command
  }
}

fn is_command(word: Str) -> Bool {
  word is "START" | "ADD" | "REMOVE" | "HOLD" | "NOTE" | "INVEST" | "VALUATION" | "POOL" | "AGREE"
    | "RETRACT" | "SIZE" | "PRORATA" | "RESERVE"
}

fn parse_name(word: Str) -> Name { Name.of(word) else fail Refusal.bad_arguments }

fn parse_note(amount: Str, discount: Str, cap: Str) -> Note {
  Note {
    amount: parse_positive_money(amount),
    discount: parse_percent(discount),
    cap: if cap == "none" { none } else { parse_positive_money(cap) },
  }
}

fn parse_money(word: Str) -> Money {
  claim succeeds == (hundredths_in(word) is some(cents) and cents <= 100 * 1_000_000_000_000)

  Money.of(Usd.units(parse_hundredths(word))) else fail Refusal.bad_arguments
}

fn parse_positive_money(word: Str) -> PositiveMoney {
  PositiveMoney.of(parse_money(word)) else fail Refusal.bad_arguments
}

fn parse_percent(word: Str) -> Percent {
  claim succeeds == is_percentage(word)

  // Three digits may be the end of an amount that has a space in it, as in 250 000.
  if word.cut('.').0.size > 2 { fail Refusal.bad_arguments }
  Percent.of(PercentagePoints.units(parse_hundredths(word))) else fail Refusal.bad_arguments
}

// This is stricter than `Decimal.read`, since 250.000 is a quarter of a million in much of Europe.
fn parse_hundredths(word: Str) -> Int {
  (whole, places) = word.cut('.')
  fraction = match places {
    none => 0
    some(digits) if digits.size == 1 => 10 * parse_number(digits)
    some(digits) if digits.size == 2 => parse_number(digits)
    some(_) => fail Refusal.bad_arguments
  }

  parse_number(whole).checked_mul(100)?.checked_add(fraction) else fail Refusal.bad_arguments
}

fn parse_number(word: Str) -> Int { word.parse_digits(10) else fail Refusal.bad_arguments }

fn parse_shares(word: Str) -> Shares {
  Shares.of(parse_number(word)) else fail Refusal.bad_arguments
}

// ## Definitions for claims

spec fn is_digits(word: [u8]) -> Bool {
  word.size > 0 and every c in word { '0' <= c <= '9' }
}

// What an amount or a percentage comes to, or none if it isn't spelled as README.md says.
spec fn hundredths_in(word: [u8]) -> Int? {
  if is_digits(word) { return 100 * value_of_digits(word, 10) }
  if with_places(word, 1) is some((whole, tenths)) { return 100 * whole + 10 * tenths }
  if with_places(word, 2) is some((whole, hundredths)) { return 100 * whole + hundredths }
  none
}

// It's spelled as an amount is, but with one or two digits before its point or its end.
spec fn is_percentage(word: [u8]) -> Bool {
  hundredths_in(word) is not none and (word.size <= 2 or word[1] == '.' or word[2] == '.')
}

// The numbers on each side of the point, if the word is digits, a point and so many more digits.
spec fn with_places(word: [u8], places: Size) -> (Int, Int)? {
  point = word.size - places - 1
  if point < 0 or word[point] != '.' { return none }
  (before, after) = (word[..point], word[point + 1..])
  if not (is_digits(before) and is_digits(after)) { return none }
  (value_of_digits(before, 10), value_of_digits(after, 10))
}

spec fn says(words: [List<u8>], at: Size, hundredths: Int) -> Bool {
  at < words.size and hundredths_in(words[at]) == hundredths
}

spec fn says_percent(words: [List<u8>], at: Size, percent: Percent) -> Bool {
  says(words, at, percent.units) and is_percentage(words[at])
}

// Each amount and percentage in the command is just what the word in its place says. There's no
// `else`, so a new kind of command needs an arm of its own.
spec fn has_amounts_as_written(command: Command, words: [List<u8>]) -> Bool {
  action = match command {
    :act(action) => action
    :agree(_) | :retract => return true
  }

  match action {
    :start(amount, _) | :change(:set_valuation(amount)) => says(words, 1, amount.units)
    :change(:set_offer(_, amount)) => says(words, 1, amount.units)
    :change(:set_pool(percent)) => says_percent(words, 1, percent)
    :change(:set_size(some(amount))) => says(words, 1, amount.units)
    :change(:set_size(none)) => words.get(1) == "none"
    :change(:set_reserve(_, amount)) => says(words, 2, amount.units)
    :change(:set_note(_, some(note))) => says(words, 2, note.amount.units)
      and says_percent(words, 3, note.discount)
      and if note.cap is some(cap) { says(words, 4, cap.units) } else { words.get(4) == "none" }
    :change(:set_note(_, none) | :add(_) | :remove(_) | :set_held(_, _)) => true
    :change(:set_pro_rata(_, _)) => true
  }
}
