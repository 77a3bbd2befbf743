// Writes a caller's view as the lines that they're sent.
import ./cap_table { Row }
import ./formulas
import ./round { Action, Entry, Summary, View }
import ./terms { PositiveMoney, Shares }

type Ownership = Decimal(4)  // As a percentage.

pub fn render(visible: View?) -> Text {
  View { summary, entries, last_change } = visible else return "WAITING\n"
  var text = model_line(summary)
  for entry in entries { text.add(row_line(entry, summary)) }
  text.add(total_line(summary))
  if last_change is some(last) {
    text.add("LAST {last.sender.name} {command_text(last.action)}\n")
  }

  text + "END\n"
}

fn model_line(summary: Summary) -> Text {
  sizing = if summary.size is some(size) { " size={size} offered={summary.offered}" } else { "" }
  "MODEL version={summary.version} valuation={summary.valuation} pool={summary.pool_percent}"
    + " raised={summary.raised} price={summary.price}{sizing}\n"
}

fn row_line(entry: Entry, summary: Summary) -> Text {
  row = entry.row
  agreed = if entry.has_agreed { "yes" } else { "no" }
  percent = ownership(row, summary.total)
  "ROW {row.party.name} shares={row.shares()} percent={percent} held={row.party.held}"
    + " invested={row.allocation()} bought={row.bought} agreed={agreed}{note_fields(row)}"
    + "{allocation_fields(row, summary)}\n"
}

fn ownership(row: Row, total: Shares) -> Ownership {
  claim formulas.is_nearest(result.units, 100 * 10_000 * row.shares(), total)

  Ownership.from_ratio(100 * row.shares(), total, :half_up)
    else panic("a row is part of a total that isn't 0")
}

fn note_fields(row: Row) -> Text {
  note = row.party.note else return ""
  conversion = row.conversion else panic("every note converts")
  cap = amount_or_none(note.cap)
  " note={note.amount} discount={note.discount} cap={cap} converted={conversion.shares}"
    + " by={conversion.basis.name} at={conversion.price}"
}

fn allocation_fields(row: Row, summary: Summary) -> Text {
  var text = ""
  if summary.size is not none { text.add(" offered={row.party.offer}") }
  if row.pro_rata is some(amount) { text.add(" prorata={amount}") }
  if row.party.reserve > 0 { text.add(" reserved={row.party.reserve}") }
  text
}

fn total_line(summary: Summary) -> Text {
  "TOTAL shares={summary.total} held={summary.held} issued={summary.issued} pool={summary.pool}"
    + " agreed={summary.agreed}/{summary.parties}\n"
}

fn command_text(action: Action) -> Text {
  match action {
    :start(valuation, held) => "START {valuation} {held}"
    :change(:add(name)) => "ADD {name}"
    :change(:remove(name)) => "REMOVE {name}"
    :change(:set_held(name, shares)) => "HOLD {name} {shares}"
    :change(:set_note(name, none)) => "NOTE {name} none"
    :change(:set_note(name, some(note))) =>
      "NOTE {name} {note.amount} {note.discount} {amount_or_none(note.cap)}"
    :change(:set_offer(_, amount)) => "INVEST {amount}"
    :change(:set_pro_rata(name, true)) => "PRORATA {name} yes"
    :change(:set_pro_rata(name, false)) => "PRORATA {name} no"
    :change(:set_reserve(name, amount)) => "RESERVE {name} {amount}"
    :change(:set_valuation(amount)) => "VALUATION {amount}"
    :change(:set_pool(percent)) => "POOL {percent}"
    :change(:set_size(size)) => "SIZE {amount_or_none(size)}"
  }
}

fn amount_or_none(limit: PositiveMoney?) -> Text {
  if limit is some(amount) { "{amount}" } else { "none" }
}
