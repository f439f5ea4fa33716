// Writes the title, and the summary's sentences below it.
import markup
import /src/report { Report }
import /src/summary
import ./axis
import ./frame { left, px }

const first_note_y = 92.0
const line_height = 22.0

pub fn draw(report: Report) -> Html {
  open = report.history.open().with_noun("ticket", "tickets")
  today = axis.spell_out(report.history.last_day())
  x = px(left)
  var lines = List<Html>()
  for row, note in notes(report) {
    lines.push("""

      <text x="{x}" y="{first_note_y + line_height * F64(row)}" font-weight="600">{note}</text>
      """)
  }

  """
    <text x="{x}" y="44" font-size="24" font-weight="700">Work flow and finish dates</text>
    <text x="{x}" y="70" fill="#566170">{open} open on {today}. {summary.pace(report) else ""}</text>{lines}
    """
}

// The baseline of the heading's last line.
pub fn bottom(report: Report) -> F64 { first_note_y + line_height * F64(notes(report).size - 1) }

// One line is kept for these, even if there are none.
fn notes(report: Report) -> List<Text> {
  sentences: List<Text?> = [summary.left_out(report), summary.caveat(report)]
  given = sentences.filter_map(sentence => sentence)
  if given.is_empty() { [""] } else { given }
}
