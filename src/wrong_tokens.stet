// Counts the sign-ins with a wrong token, so that guessing shows in the log but can't flood it.

pub shared port WrongTokens = Tally { add_one }

pub type Tally { count: Size = 0 }

pub fn new() -> Tally { Tally {} }

fn Tally.add_one(edit self) -> Int {
  @count += 1
  @count
}

// It isn't given the token, which may be a real one with a slip in it.
pub fn record() {
  count = WrongTokens.add_one()
  if is_power_of_ten(count) {
    Log.line("sign-ins with a wrong token since the server started: {count}")
  }
}

fn is_power_of_ten(number: Int) -> Bool {
  var rest = number
  while rest >= 10 and rest % 10 == 0 { rest /= 10 }
  rest == 1
}

expect every exponent in 0..19 { is_power_of_ten(10.pow(exponent)) }
expect not [0, 2, 11, 20, 101, 110, 999_999, 2_000_000].any(is_power_of_ten)
