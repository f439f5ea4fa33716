// Makes up a team's log for other tests, and keeps its own count of what the outputs should show.
// It shares no code with the program.
import random
import time { Date }

pub data Team {
  seed: u32,
  stage_count: StageCount,
  backlog: Backlog,  // How many tickets the log opens with.
  days: DayCount,
  inflow: Pace,   // Of ten events, about this many create a ticket,
  outflow: Pace,  // and twice this many finish one. The rest move, cancel or reopen any ticket.
}

pub type StageCount = Int where 2 <= it <= 12
pub type Backlog = Int where 1 <= it <= 60
pub type DayCount = Int where 1 <= it <= 100
pub type Pace = Int where 0 <= it <= 4

// How many weeks to resample, up to just over the longest story.
pub type FewWeeks = Int where 1 <= it <= 15

pub data Tally { bands: List<Int>, arrived: Int, finished: Int, canceled: Size }

pub data Week { arrived: Int, finished: Int, canceled: Size }

pub type Story {
  pub readonly stages: List<Text>,
  pub readonly days: List<Tally> = [],
  pub readonly log: Text = "date,ticket,event,stage\n",
  places: List<Size?> = [],  // A canceled ticket has none.
  arrived: Int = 0,
  finished: Int = 0,
  canceled: Size = 0,
}

// Day 0 is 2027-12-01, so that a long log has a new year and a leap day.
pub fn date(day: Int) -> Date { Date.from_day_number(21_153 + day) }

pub fn Story.new(team: Team) -> Story {
  var rng = random.new(team.seed)
  var story = Story { stages: List.filled_by(team.stage_count, stage => "Stage{stage}") }
  done = team.stage_count - 1
  for _ in 0..team.backlog { story.create(rng.below(done)) }
  for _ in 0..team.days {
    for _ in 0..rng.below(4) {
      roll = rng.below(10)
      stage = rng.below(team.stage_count)
      if roll < team.inflow {
        story.create(stage)
      } else if roll < team.inflow + 2 * team.outflow and story.oldest_open() is some(ticket) {
        story.send(ticket, done)
      } else {
        story.send(rng.below(story.places.size), if rng.below(4) == 0 { none } else { stage })
      }
    }

    story.end_day()
  }

  story
}

fn Story.done(self) -> Size { @stages.size - 1 }

fn Story.oldest_open(self) -> Size? {
  @places.find_where(place => place is some(at) and at != @done())
}

fn Story.create(edit self, stage: Size) {
  @places.push(none)
  @arrived += 1
  @write(@places.size - 1, "created", stage)
}

// Moves, reopens or cancels a ticket, whichever makes sense.
fn Story.send(edit self, ticket: Size, to: Size?) {
  from = @places[ticket]
  if to is none {
    if from is not none and from != @done() { @canceled += 1 }
    if from is not none { @write(ticket, "canceled", none) }
    return
  }

  if from is none or (from == @done() and to != @done()) { @arrived += 1 }
  is_reopened = from is none or (from == @done() and ticket % 2 == 0)
  @write(ticket, if is_reopened { "reopened" } else { "moved" }, to)
}

fn Story.write(edit self, ticket: Size, event: Str, to: Size?) {
  if to == @done() and @places[ticket] != to { @finished += 1 }
  @places[ticket] = to
  stage = if to is some(at) { copy @stages[at] } else { "" }
  @log.add("{date(@days.size)},T{ticket},{event},{stage}\n")
}

fn Story.end_day(edit self) {
  bands = List.filled_by(@stages.size, stage => @places.count(place => place == stage))
  @days.push(Tally { bands, arrived: @arrived, finished: @finished, canceled: @canceled })
  @arrived = 0
  @finished = 0
  @canceled = 0
}

pub fn Story.today(self) -> Size { @days.size - 1 }

pub fn Story.latest(self) -> [Int] { @days[@today()].bands }

pub fn Story.open_on(self, day: Size) -> Size { @days[day].bands[..@done()].sum() }

pub fn Story.open(self) -> Size { @open_on(@today()) }

// Turns any number into a cut that leaves a ticket open, or into 0.
pub fn Story.allowed_cut(self, wanted: Size) -> Size { wanted % max(@open(), 1) }

// Returns the work that arrived, was finished and was canceled in each recent week, latest first.
pub fn Story.weeks(self, limit: Size) -> List<Week> {
  whole = @days[1..].reversed().chunks(7).filter(week => week.size == 7)
  whole.first_items(limit).map(days => Week {
    arrived: days.sum(day => day.arrived),
    finished: days.sum(day => day.finished),
    canceled: days.sum(day => day.canceled),
  })
}

// Returns the words that mark a stage as piling up, if README.md says that it should be.
pub fn Story.warning(self, stage: Size) -> Text? {
  if @today() < 28 or stage == @done() { return none }
  [a, b, c, d, e] =
    [28, 21, 14, 7, 0].map(ago => @days[@today() - ago].bands[stage])[..] else panic("that's five")
  rises = Int(b > a) + Int(c > b) + Int(d > c) + Int(e > d)
  is_piling_up = (rises >= 3 and e - a >= 3 and e > c) or (e - c >= 3 and c - a >= 3)
  if is_piling_up { "piling up: +{e - a} in 4 weeks" } else { none }
}
