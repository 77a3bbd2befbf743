// Writes a caller's view as the lines that they're sent.
import ./cap_table { Row }
import ./round { Summary, View }

type Ownership = Decimal(4)  // As a percentage.

pub fn render(visible: View?) -> Text {
  View { summary, rows } = visible else return "WAITING\n"
  var text = model_line(summary)
  for row in rows { text.add(row_line(row, summary.total)) }
  text + total_line(summary) + "END\n"
}

fn model_line(summary: Summary) -> Text {
  "MODEL version={summary.version} valuation={summary.valuation} pool={summary.pool_percent}"
    + " raised={summary.raised} price={summary.price}\n"
}

fn row_line(row: Row, total: Int) -> Text {
  percent = Ownership.from_ratio(100 * row.shares(), total, :half_up)
    else panic("a row is part of a total that isn't 0")
  "ROW {row.party.name} shares={row.shares()} percent={percent} held={row.party.held}"
    + " invested={row.party.investment} bought={row.bought}{note_fields(row)}\n"
}

fn note_fields(row: Row) -> Text {
  note = row.party.note else return ""
  conversion = row.conversion else panic("every note converts")
  cap = if note.cap is some(amount) { "{amount}" } else { "none" }
  " note={note.amount} discount={note.discount} cap={cap} converted={conversion.shares}"
    + " by={conversion.basis.name} at={conversion.price}"
}

fn total_line(summary: Summary) -> Text {
  "TOTAL shares={summary.total} held={summary.held} issued={summary.issued} pool={summary.pool}\n"
}
