// Writes the title, and the summary's sentences and advice below it.
import markup
import /src/deadline { Plan }
import /src/report { Report }
import /src/summary
import ./axis
import ./bands
import ./page { deadline_color, left, px, right }

const first_row_y = 92.0
const line_height = 22.0

// One line of the heading, below the title and the line on the pace.
type Row = note(Text) | advice(List<Plan>) | footnote(Text)

// Lists the rows from top to bottom. Both the drawing and the heading's height come from this.
fn rows(report: Report) -> List<Row> {
  var found = notes(report).map(note => Row.note(note))
  for plans in report.plans().chunks(advice_columns(report)) { found.push(:advice(copy plans)) }
  meaning = summary.started_meaning(report, bands.shortened(report.stages[0]))
  if meaning is some(words) { found.push(:footnote(words)) }
  found
}

pub fn draw(report: Report) -> Html {
  open = report.history.open().with_noun("ticket", "tickets")
  today = axis.spell_out(report.history.last_day())
  x = px(left)
  var lines = List<Html>()
  for at, row in rows(report) { lines.push(draw_row(report, row, baseline(at))) }

  """
    <text x="{x}" y="44" font-size="24" font-weight="700">Work flow and finish dates</text>
    <text x="{x}" y="70" fill="#566170">{open} open on {today}. {summary.pace(report) else ""}</text>{lines}
    """
}

// The baseline of the heading's last line.
pub fn bottom(report: Report) -> F64 { baseline(rows(report).size - 1) }

fn baseline(row: Int) -> F64 { first_row_y + line_height * F64(row) }

fn draw_row(report: Report, row: Row, y: F64) -> Html {
  match row {
    :note(words) => """

      <text x="{px(left)}" y="{y}" font-weight="600">{words}</text>
      """
    :advice(plans) => draw_advice(report, plans, y)
    :footnote(words) => """

      <text x="{px(left)}" y="{y}" font-size="13" fill="#566170">{words}</text>
      """
  }
}

fn draw_advice(report: Report, plans: [Plan], y: F64) -> Html {
  columns = advice_columns(report)
  var texts = List<Html>()
  for column, plan in plans {
    x = px(left + (right - left) * F64(column) / F64(columns))
    texts.push("""

      <text class="advice" x="{x}" y="{y}" font-size="13"><tspan font-weight="700" fill="{deadline_color}">{plan.confidence}%</tspan> {summary.advice(report, plan.advice)}</text>
      """)
  }

  Html.join(texts)
}

// The advice runs across the page, in as many columns as fit. The viewer chooses the font, so each
// letter gets 7 pixels, and there's room for the level and a gap.
fn advice_columns(report: Report) -> Int {
  longest = report.plans().map(plan => summary.advice(report, plan.advice).size).max() else 0
  ((right - left) / F64(7 * longest + 56)).to_int() else panic("a column has a width")
}

// One line is kept for these, even if there are none.
fn notes(report: Report) -> List<Text> {
  judgment =
    report.deadline.map(given => summary.judgment(given.verdict, axis.spell_out(given.day)))
  sentences: List<Text?> = [summary.left_out(report), summary.caveat(report), judgment]
  given = sentences.filter_map(sentence => sentence)
  if given.is_empty() { [""] } else { given }
}
