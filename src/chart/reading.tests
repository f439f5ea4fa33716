// Reads a finished chart as a person would, from its shapes and its own axes. It shares no code
// with the drawing.

pub data Point { x: F64, y: F64 }

// Lengths are written to a tenth of a pixel, and a reading may combine three of them.
pub fn is_near(a: F64, b: F64) -> Bool { (a - b).abs() <= 0.151 }

// Returns the lines of the chart that have this in them, from there on.
pub fn elements(chart: Str, mark: Str) -> List<Text> {
  chart.lines().filter_map(line => line.cut_text(mark).1.map(rest => mark + rest))
}

// Returns the shapes and texts that have this class.
pub fn of_class(chart: Str, class: Str) -> List<Text> { elements(chart, "class=\"{class}\"") }

pub fn between(text: Str, start: Str, end: Str) -> Text {
  (text.cut_text(start).1 else panic("there's no {start} in {text}")).cut_text(end).0
}

pub fn attribute(element: Str, name: Str) -> Text { between(element, " {name}=\"", "\"") }

// Returns the words that a text element shows, given the element from inside its opening tag.
pub fn words_of(element: Str) -> Text {
  pieces = element.cut_text("</text>").0.split('<').map(piece => copy piece.cut('>').1 else "")
  pieces.join("").replace("&#39;", "'")
}

pub fn number(text: Str) -> F64 {
  text.replace(",", "").to_float() else panic("{text} isn't a number")
}

pub fn point(text: Str) -> Point {
  (x, some(y)) = text.cut(',') else panic("a point has two parts")
  Point { x: number(x), y: number(y) }
}

pub fn points(element: Str) -> List<Point> {
  attribute(element, "points").words().map(word => point(word))
}

// Returns the points of each shape that has this class, just as they're written.
pub fn outlines(chart: Str, class: Str) -> List<Text> {
  of_class(chart, class).map(shape => attribute(shape, "points"))
}

// Returns the height of a line that runs from left to right, as it passes x.
pub fn height_at(line: [Point], x: F64) -> F64 {
  if line.first_where(corner => is_near(corner.x, x)) is some(corner) { return corner.y }
  next = line.find_where(corner => corner.x > x) else panic("the line stops short")
  (from, to) = (line[next - 1], line[next])
  from.y + (to.y - from.y) * (x - from.x) / (to.x - from.x)
}

// Splits an outline into the side that runs to the right and the one that comes back, and returns
// both from left to right.
pub fn sides(outline: [Point]) -> (List<Point>, List<Point>) {
  turn = List.filled_by(outline.size - 1, i => outline[i + 1].x <= outline[i].x).find(true)
    else panic("an outline comes back")
  (copy outline[..turn + 1], outline[turn + 1..].reversed())
}

pub data Axes {
  left: F64,
  today_x: F64,
  right: F64,
  zero_y: F64,
  ticket_height: F64,
  past_days: Int,
}

pub fn Axes.new(chart: Str, past_days: Int, peak: Int) -> Axes {
  base = between(
    elements(chart, "<path d=\"M").first_where(path => path.contains(" H"))
      else panic("there's an axis"),
    "M",
    "\"",
  )
  start = point(base.cut(' ').0)
  right = number(between(base, "H", "\""))
  goal = chart.lines().first_where(line => line.contains("stroke-dasharray"))
  today_x = goal.map(line => point(between(line, "M", " ")).x) else right

  // The highest day reaches the top of the plot, which is level with the top of the legend.
  top = number(between(between(chart, "translate(", ")"), " ", ")"))
  ticket_height = (start.y - top) / F64(max(peak, 1))
  Axes { left: start.x, today_x, right, zero_y: start.y, ticket_height, past_days }
}

pub fn Axes.y(self, tickets: Int) -> F64 { @zero_y - @ticket_height * F64(tickets) }

// Returns where a day of the history ends. The first is day 0.
pub fn Axes.x(self, day: Int) -> F64 { @left + (@today_x - @left) * F64(day + 1) / F64(@past_days) }

// The part of the page that a text takes up.
pub data Label { words: Text, left: F64, right: F64, top: F64, bottom: F64 }

pub fn Label.overlaps(self, other: Label) -> Bool {
  @left < other.right and other.left < @right and @top < other.bottom and other.top < @bottom
}

// About how wide a letter is in bold Helvetica, in thousandths of the font's size.
table letter_width(letter: u8) -> Int {
  ' ' or ',' or '.' or ':' or '(' or ')' or 'f' or 'i' or 'j' or 'l' or 't' => 333
  '0'..='9'                       => 556
  '%' or 'm' or 'w' or 'M' or 'W' => 944
  'A'..='Z'                       => 778
  else                            => 611
}

fn font_size(tag: Str, inherited: F64) -> F64 {
  if tag.contains(" font-size=") { number(attribute(tag, "font-size")) } else { inherited }
}

// Returns every text that the chart shows. A group that has texts in it has no other groups.
pub fn labels_of(chart: Str) -> List<Label> {
  page_size = font_size(chart, 16.0)
  var found = List<Label>()
  for part in chart.replace("</g>", "<g >").split_text("<g ").list() {
    group = " {part.cut('>').0}"
    origin = if group.contains("translate(") {
      point(between(group, "(", ")").replace(" ", ","))
    } else {
      Point { x: 0.0, y: 0.0 }
    }

    for element in part.split_text("<text").list()[1..] {
      tag = element.cut('>').0
      size = font_size(tag, font_size(group, page_size))
      words = words_of(element)
      width = size / 1000.0 * F64(words.bytes.sum(letter => letter_width(letter)))
      shift = if tag.contains("\"end\"") {
        1.0
      } else if tag.contains("\"middle\"") {
        0.5
      } else {
        0.0
      }

      left = origin.x + number(attribute(tag, "x")) - shift * width
      y = origin.y + number(attribute(tag, "y"))
      found.push(Label {
        words,
        left,
        right: left + width,
        top: y - 0.9 * size,
        bottom: y + 0.25 * size,
      })
    }
  }

  found.filter(label => not label.words.is_empty())
}
