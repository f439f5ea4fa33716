// Writes the title, and the summary's sentences and advice below it.
import markup
import /src/report { Report }
import /src/summary
import ./axis
import ./bands
import ./frame { left, px, right }

const first_note_y = 92.0
const line_height = 22.0
pub const deadline_color = "#5b3a9b"

pub fn draw(report: Report) -> Html {
  open = report.history.open().with_noun("ticket", "tickets")
  today = axis.spell_out(report.history.last_day())
  x = px(left)
  var lines = List<Html>()
  for row, note in notes(report) {
    lines.push("""

      <text x="{x}" y="{baseline(row)}" font-weight="600">{note}</text>
      """)
  }

  columns = advice_columns(report)
  for at, plan in report.plans() {
    plan_x = px(left + (right - left) * F64(at % columns) / F64(columns))
    y = baseline(notes(report).size + at / columns)
    lines.push("""

      <text class="advice" x="{plan_x}" y="{y}" font-size="13"><tspan font-weight="700" fill="{deadline_color}">{plan.confidence}%</tspan> {summary.advice(report, plan.advice)}</text>
      """)
  }

  if started_meaning(report) is some(meaning) {
    lines.push("""

      <text x="{x}" y="{bottom(report)}" font-size="13" fill="#566170">{meaning}</text>
      """)
  }

  """
    <text x="{x}" y="44" font-size="24" font-weight="700">Work flow and finish dates</text>
    <text x="{x}" y="70" fill="#566170">{open} open on {today}. {summary.pace(report) else ""}</text>{lines}
    """
}

fn baseline(row: Int) -> F64 { first_note_y + line_height * F64(row) }

// The baseline of the heading's last line.
pub fn bottom(report: Report) -> F64 {
  advice_rows = report.plans().size.ceil_div(advice_columns(report))
  baseline(notes(report).size + advice_rows + Int(started_meaning(report) is not none) - 1)
}

fn started_meaning(report: Report) -> Text? {
  summary.started_meaning(report, bands.shortened(report.stages[0]))
}

// The advice runs across the page, in as many columns as fit. The viewer chooses the font, so each
// letter gets 7 pixels, and there's room for the level and a gap.
fn advice_columns(report: Report) -> Int {
  longest = report.plans().map(plan => summary.advice(report, plan.advice).size).max() else 0
  ((right - left) / F64(7 * longest + 56)).to_int() else panic("a column has a width")
}

// One line is kept for these, even if there are none.
fn notes(report: Report) -> List<Text> {
  judgment =
    report.deadline.map(given => summary.judgment(given.verdict, axis.spell_out(given.day)))
  sentences: List<Text?> = [summary.left_out(report), summary.caveat(report), judgment]
  given = sentences.filter_map(sentence => sentence)
  if given.is_empty() { [""] } else { given }
}
