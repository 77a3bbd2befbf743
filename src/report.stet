// Writes a caller's view as the lines that they're sent.
import ./round { View }

pub fn render(visible: View?) -> Text {
  view = visible else return "WAITING\n"
  var text = "MODEL version={view.version} valuation={view.valuation}\n"
  for row in view.rows { text.add("ROW {row.name} held={row.held}\n") }
  text.add("TOTAL held={view.held}\n")
  text + "END\n"
}
