// Draws the history as stacked bands, and the legend that names them.
import markup
import unicode
import /src/history { History }
import /src/pileup
import /src/report { Report }
import /src/summary
import ./frame { Frame }
import ./page { px, right }

const done_color = "#6fb59b"
const open_colors = ["#c9d3df", "#7ea6d8", "#f2cd7e", "#b3a0d6", "#8fd0dc", "#d8b49c", "#c5d48a"]

pub const legend_left = right + 24.0
pub const legend_row_height = 44.0
const longest_name = 18

fn color(report: Report, stage: Size) -> Str {
  // Open work can't be mistaken for finished work.
  claim (result == done_color) == (stage == report.stages.size - 1)

  if stage == report.stages.size - 1 { done_color } else { open_colors[stage % open_colors.size] }
}

// The first stage is on top and finished work is at the bottom, as is usual in such a chart.
pub fn draw(report: Report, frame: Frame) -> Html {
  var parts = List<Html>()
  for stage, name in report.stages {
    points = outline(report.history, frame, stage, frame.first_day - 1)
    parts.push("""
      <polygon class="band" points="{points}" fill="{color(report, stage)}"><title>{name}</title></polygon>

      """)
  }

  for stage in 0..report.stages.size {
    if pileup.gain(report.history, stage) is none { continue }
    points = outline(report.history, frame, stage, frame.today - 7 * pileup.weeks_watched)
    parts.push("""
      <polygon class="pileup" points="{points}" fill="url(#hatch)" stroke="#b3261e" stroke-linejoin="round"/>

      """)
  }

  """
    <pattern id="hatch" width="7" height="7" patternUnits="userSpaceOnUse" patternTransform="rotate(45)">
    <rect width="1.5" height="7" fill="#b3261e" opacity="0.7"/>
    </pattern>
    {parts}
    """
}

// Goes along the top of a band from a day to today, and back along its bottom.
fn outline(history: History, frame: Frame, stage: Size, from: Int) -> Text {
  (edge(history, frame, stage, from) + edge(history, frame, stage + 1, from).reversed()).join(" ")
}

// Returns the points that divide this stage and the later ones from the earlier ones.
fn edge(history: History, frame: Frame, stage: Size, from: Int) -> List<Text> {
  // The plot begins as the first day does, and the first day's bands reach back to there.
  levels = List.filled_by(frame.today - from + 1, at => {
    history.days[max(from + at - frame.first_day, 0)].bands[stage..].sum()
  })

  var points = List<Text>()
  for at, level in levels {
    is_flat = 0 < at < levels.size - 1 and levels[at - 1] == level and level == levels[at + 1]
    if not is_flat { points.push(frame.point(from + at, level)) }
  }

  points
}

// The viewer chooses the font, so each letter gets room for the widest: 14 pixels, or 8 for a
// digit.
pub fn legend_width(report: Report) -> F64 {
  var width = 176
  for stage, name in report.stages {
    count = report.history.latest()[stage].with_commas()
    width = max(width, 24 + 14 * unicode.display_width(shortened(name)) + 8 * (1 + count.size))
  }

  F64(width)
}

pub fn legend(report: Report, top: F64) -> Html {
  width = legend_width(report)
  rows = List.filled_by(report.stages.size, stage => {
    legend_row(report, stage, top + F64(stage) * legend_row_height, width)
  })

  Html.join(rows)
}

fn legend_row(report: Report, stage: Size, top: F64, width: F64) -> Html {
  var mark: Html = ""
  if summary.pileup_warning(report, stage) is some(warning) {
    mark = """
      <rect width="16" height="16" rx="3" fill="url(#hatch)" stroke="#b3261e"/>
      <text x="24" y="30" font-size="12" font-weight="600" fill="#b3261e">{warning}</text>
      """
  }

  """
    <g transform="translate({px(legend_left)} {px(top)})">
    <rect width="16" height="16" rx="3" fill="{color(report, stage)}"/>{mark}
    <text x="24" y="13">{shortened(report.stages[stage])}</text>
    <text x="{width}" y="13" text-anchor="end" font-weight="600">{report.history.latest()[stage].with_commas()}</text>
    </g>

    """
}

// The band's tooltip has the whole name.
pub fn shortened(name: Str) -> Text {
  if unicode.display_width(name) <= longest_name { return name }
  var kept = ""
  for letter in unicode.graphemes(name) {
    if unicode.display_width(kept + letter) >= longest_name - 1 { break }
    kept.add(letter)
  }

  "{kept}…"
}
