// A slow, plain version of the server, written from README.md and NOTES.md. It imports none of the
// server's code. Its numbers are round and small, so that ties and refusals are common and its
// fractions fit in an i128. Money is in millions of dollars, until it's shared out in cents.

pub type Person = ann | bob | eve | ivy | joe

type Millions = Int where 0 <= it <= 4
type Valuation = Int where 1 <= it <= 12
type Tenths = Int where 0 <= it <= 5
type Held = Int where 0 <= it <= 999

data Note { amount: Int where 1 <= it <= 3, discount: Tenths, cap: Valuation? }

pub type Request =
  | start(Valuation, Held)
  | add(Person)
  | remove(Person)
  | hold(Person, Held)
  | note(Person, Note)
  | no_note(Person)
  | invest(Millions)
  | valuation(Valuation)
  | pool(Tenths)
  | size(Valuation?)
  | pro_rata(Person, Bool)
  | reserve(Person, Millions)
  | agree(is_late: Bool)
  | retract

data Party {
  who: Person,
  held: Int = 0,
  note: Note? = none,
  offer: Int = 0,
  has_right: Bool = false,
  reserve: Int = 0,
}

data Terms { valuation: Int = 0, pool: Int = 0, size: Int? = none, parties: List<Party> = [] }

// The version is 0 until the round starts.
pub type PlainRound {
  version: Int = 0,
  terms: Terms = Terms {},
  agreed: List<Person> = [],
  last: (Person, Request)? = none,
}

pub fn PlainRound.new() -> PlainRound { PlainRound {} }

type Refused { word: Text }

fn Person.is_founder(self) -> Bool { self is :ann | :bob }

fn dollars(millions: Int) -> Text { "{millions * 1_000_000}.00" }

fn in_cents(millions: Int) -> Int { millions * 100_000_000 }

fn Note.cap_text(self) -> Text {
  if @cap is some(cap) { dollars(cap) } else { "none" }
}

pub fn PlainRound.line_for(self, request: Request) -> Text {
  match request {
    :start(valuation, held) => "START {dollars(valuation)} {held}"
    :add(who) => "ADD {who.name}"
    :remove(who) => "REMOVE {who.name}"
    :hold(who, held) => "HOLD {who.name} {held}"
    :note(who, note) =>
      "NOTE {who.name} {dollars(note.amount)} {note.discount * 10} {note.cap_text()}"
    :no_note(who) => "NOTE {who.name} none"
    :invest(amount) => "INVEST {dollars(amount)}"
    :valuation(amount) => "VALUATION {dollars(amount)}"
    :pool(tenths) => "POOL {tenths * 10}"
    :size(some(amount)) => "SIZE {dollars(amount)}"
    :size(none) => "SIZE none"
    :pro_rata(who, true) => "PRORATA {who.name} yes"
    :pro_rata(who, false) => "PRORATA {who.name} no"
    :reserve(who, amount) => "RESERVE {who.name} {dollars(amount)}"
    :agree(is_late) => "AGREE {if is_late { max(@version - 1, 0) } else { @version }}"
    :retract => "RETRACT"
  }
}

// ## Commands

pub fn PlainRound.reply(edit self, sender: Person, request: Request) -> Text {
  @apply(sender, request) catch refused { return "ERR {refused.word}\n" }
  "OK {@version}\n"
}

fn PlainRound.has_row(self, who: Person) -> Bool { @terms.parties.any(party => party.who == who) }

fn Terms.row_of(edit self, who: Person) -> edit Party fails Refused {
  edit party = @parties.first_where(each => each.who == who)
    else fail Refused { word: "no_such_party" }
  party
}

fn PlainRound.apply(edit self, sender: Person, request: Request) {
  if @version == 0 and request is not :start(_, _) { fail Refused { word: "not_started" } }

  is_allowed = match request {
    :valuation(_) | :pool(_) => sender.is_founder() or @has_row(sender)
    :invest(_) | :agree(_) | :retract => @has_row(sender)
    else => sender.is_founder()
  }

  if not is_allowed { fail Refused { word: "forbidden" } }

  var next = copy @terms
  match request {
    :start(valuation, held) => {
      next = Terms { valuation, parties: [Party { who: sender, held }] }
      if held > 0 and @version > 0 { fail Refused { word: "already_started" } }
    }
    :add(who) if @has_row(who) => fail Refused { word: "already_added" }
    :add(who) => next.parties.push(Party { who })
    :remove(who) if not @has_row(who) => fail Refused { word: "no_such_party" }
    :remove(who) => next.parties.retain(party => party.who != who)
    :hold(who, held) => next.row_of(who).held = held
    :note(who, note) => next.row_of(who).note = note
    :no_note(who) => next.row_of(who).note = none
    :invest(amount) => next.row_of(sender).offer = amount
    :valuation(amount) => next.valuation = amount
    :pool(tenths) => next.pool = tenths
    :size(amount) => next.size = amount
    :pro_rata(who, has_right) => next.row_of(who).has_right = has_right
    :reserve(who, amount) => next.row_of(who).reserve = amount
    :agree(true) => fail Refused { word: "wrong_version" }
    :agree(false) => _ = @agreed.push_unique(sender)
    :retract => @agreed.retain(who => who != sender)
  }

  if next == @terms { return }
  _ = next.capitalization()
  self = PlainRound { version: @version + 1, terms: next, agreed: [], last: (sender, request) }
}

// ## Sharing out
// Amounts here are in cents.

pub data Bid { offer: Int, shares: Int, has_right: Bool, reserve: Int }

pub fn pro_rata(limit: Int?, bids: [Bid], bid: Bid) -> Int? {
  if not bid.has_right { return none }
  Int(i128(limit else bids.sum(each => each.offer)) * bid.shares / bids.sum(each => each.shares))
}

pub fn share_out(limit: Int?, bids: [Bid]) -> List<Int> {
  size = limit else return bids.map(bid => bid.offer)
  if bids.sum(bid => bid.offer) <= size { return bids.map(bid => bid.offer) }

  var given = List.filled(bids.size, 0)
  rights = bids.map(bid => pro_rata(size, bids, bid) else 0)
  for goals in [rights, bids.map(bid => bid.reserve), bids.map(bid => bid.offer)] {
    left = size - given.sum()
    lacks =
      List.filled_by(bids.size, i => max(min(goals[i], min(bids[i].offer, size)) - given[i], 0))
    extra = if lacks.sum() <= left { lacks } else { split(left, lacks) }
    for i, cents in extra { given[i] += cents }
  }

  given
}

fn split(amount: Int, lacks: [Int]) -> List<Int> {
  var parts = lacks.map(lack => Int(i128(amount) * lack / lacks.sum()))
  var dropped = lacks.map(lack => i128(amount) * lack % lacks.sum())
  while parts.sum() < amount {
    var largest = 0
    for i, fraction in dropped {
      if fraction > dropped[largest] { largest = i }
    }

    parts[largest] += 1
    dropped[largest] = 0
  }

  parts
}

// ## Figures
// A price is a worth divided by the capitalization. Worths are in hundredths of a million.

fn Terms.offered(self) -> Int { @parties.sum(party => party.offer) }

fn Terms.raised(self) -> Int { min(@offered(), @size else @offered()) }

fn Terms.round_worth(self) -> Int { 100 * @valuation - 10 * @pool * (@valuation + @raised()) }

fn Terms.note_worth(self, note: Note) -> (Int, Text) {
  discounted = @round_worth() * (10 - note.discount) / 10
  if note.cap is some(cap) and 100 * cap < discounted {
    (100 * cap, "cap")
  } else {
    (discounted, "discount")
  }
}

fn Terms.capitalization(self) -> Int {
  held = @parties.sum(party => party.held)
  if held == 0 { fail Refused { word: "no_shares_held" } }
  if @round_worth() <= 0 { fail Refused { word: "oversubscribed" } }

  // The capitalization is cut into so many parts that each note takes a whole number of them.
  notes = @parties.filter_map(party => party.note)
  var parts = i128(1)
  for note in notes { parts *= @note_worth(note).0 }
  left = parts - notes.sum(note => parts / @note_worth(note).0 * 100 * note.amount)
  if left <= 0 { fail Refused { word: "oversubscribed" } }
  Int(parts * held / left)
}

// Writes top / bottom to the nearest last place, with a half rounded up.
fn fixed(top: Int, bottom: Int, places: Size) -> Text {
  scale = 10.pow(places)
  units = (2 * top * scale + bottom) / (2 * bottom)
  "{units / scale}.{(units % scale).zero_pad(places)}"
}

// The model that this person should be showing.
pub fn PlainRound.text_for(self, viewer: Person) -> Text {
  if @version == 0 or not (viewer.is_founder() or @has_row(viewer)) { return "WAITING\n" }

  terms = @terms
  capitalization = terms.capitalization() catch _ { panic("these terms were accepted") }
  converted = terms.parties.map(party => {
    note = party.note else return 0
    100 * note.amount * capitalization / terms.note_worth(note).0
  })

  bids = List.filled_by(terms.parties.size, i => {
    party = terms.parties[i]
    Bid {
      offer: in_cents(party.offer),
      shares: party.held + converted[i],
      has_right: party.has_right,
      reserve: in_cents(party.reserve),
    }
  })

  limit = terms.size.map(size => in_cents(size))
  invested = share_out(limit, bids)
  bought =
    invested.map(cents => Int(i128(cents) * capitalization / (1_000_000 * terms.round_worth())))

  held = terms.parties.sum(party => party.held)
  issued = bought.sum() + converted.sum()
  pool = ((held + issued) * terms.pool).ceil_div(10 - terms.pool)
  total = held + issued + pool
  price = fixed(10_000 * terms.round_worth(), capitalization, 6)

  var text =
    "MODEL version={@version} valuation={dollars(terms.valuation)} pool={terms.pool * 10}.00"
      + " raised={dollars(terms.raised())} price={price}"
  if terms.size is some(size) {
    text.add(" size={dollars(size)} offered={dollars(terms.offered())}")
  }

  text.add("\n")

  for i, party in terms.parties {
    if not viewer.is_founder() and party.who != viewer { continue }
    shares = party.held + converted[i] + bought[i]
    text.add("ROW {party.who.name} shares={shares} percent={fixed(100 * shares, total, 4)}")
    text.add(" held={party.held} invested={fixed(invested[i], 100, 2)} bought={bought[i]}")
    text.add(if @agreed.has(party.who) { " agreed=yes" } else { " agreed=no" })
    if party.note is some(note) {
      (worth, basis) = terms.note_worth(note)
      text.add(
        " note={dollars(note.amount)} discount={note.discount * 10}.00 cap={note.cap_text()}"
      )
      text.add(" converted={converted[i]} by={basis} at={fixed(10_000 * worth, capitalization, 6)}")
    }

    if terms.size is not none { text.add(" offered={dollars(party.offer)}") }
    if pro_rata(limit, bids, bids[i]) is some(cents) { text.add(" prorata={fixed(cents, 100, 2)}") }
    if party.reserve > 0 { text.add(" reserved={dollars(party.reserve)}") }
    text.add("\n")
  }

  text
    + "TOTAL shares={total} held={held} issued={issued} pool={pool}"
    + " agreed={@agreed.size}/{terms.parties.size}\n{@last_line(viewer)}END\n"
}

fn PlainRound.last_line(self, viewer: Person) -> Text {
  (sender, request) = @last else return ""

  // An investor is told only of their own command, or a founder's that's about nobody else.
  about: Person? = match request {
    :start(_, _) | :invest(_) => sender
    :add(who) | :remove(who) | :hold(who, _) | :note(who, _) | :no_note(who) => who
    :pro_rata(who, _) | :reserve(who, _) => who
    else => none
  }

  is_told = viewer == sender or (sender.is_founder() and (about else viewer) == viewer)
  if not (viewer.is_founder() or is_told) { return "" }

  // Only percentages are sent without their two places.
  command = match request {
    :note(who, note) =>
      "NOTE {who.name} {dollars(note.amount)} {note.discount * 10}.00 {note.cap_text()}"
    :pool(tenths) => "POOL {tenths * 10}.00"
    else => @line_for(request)
  }

  "LAST {sender.name} {command}\n"
}
