// Where every ticket is right now, and how many are in each stage.
import ./moves { Place }

pub type Board { pub readonly places: Map<Text, Place>, pub readonly bands: List<Int> }
  claim is_tally(@bands, SpecMap.of(@places))
  claim every _, place in @places { fits(place, @bands.size) }

// Each band counts the tickets in its own stage, and together they count each live ticket once.
pub spec fn is_tally(bands: [Int], places: SpecMap<Text, Place>) -> Bool {
  bands.sum() == places.entry_list().count(ticket => ticket.value is not :canceled)
    and every stage, band in bands {
      band == places.entry_list().count(ticket => ticket.value is :in_stage(at) and at == stage)
    }
}

pub fn fits(place: Place, stage_count: Int) -> Bool {
  if place is :in_stage(stage) { stage < stage_count } else { true }
}

pub fn Board.new(stage_count: Size) -> Board {
  claim result.bands.size == stage_count and result.places.is_empty()

  Board { places: Map(), bands: List.filled(stage_count, 0) }
}

// Returns where the ticket was before, or none if it's new.
pub fn Board.put(edit self, ticket: Str, place: Place) -> Place? {
  require fits(place, @bands.size)
  claim @bands.size == old @bands.size
  claim result == (old @places).get(ticket)
  claim identical(SpecMap.of(@places), SpecMap.of(old @places).with_entry(ticket, place))

  previous = @places.put(ticket, place)
  if previous is some(:in_stage(stage)) { @bands[stage] -= 1 }
  if place is :in_stage(stage) { @bands[stage] += 1 }
  previous
}

test "a ticket leaves one band as it joins another" {
  var board = Board(2)
  expect board.put("a", :in_stage(0)) is none
  expect board.put("b", :in_stage(0)) is none
  expect board.put("a", :in_stage(1)) == :in_stage(0)
  expect board.bands == [1, 1]
  expect board.put("b", :canceled) == :in_stage(0)
  expect board.bands == [0, 1]
}
