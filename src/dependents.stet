// Lists the turns that each of a cycle's frames can complete, so that a feed needn't look at the
// rest.

import ./channels { Slot }
import ./layouts { Layout }

// Returns, for each place in a cycle, the indexes of the turns that need its frame, for a piece or
// for a piece of a mode.
pub fn list_dependents(layout: Layout) -> List<List<Size>> {
  var dependents = List.filled(layout.framing.frames_per_cycle, List<Size>())
  for index, turn in layout.turns {
    for place in needed_places(layout, layout.slots[turn.slot], turn.first_frame) {
      if dependents[place].last() != index { dependents[place].push(index) }
    }
  }

  dependents
}

// A place may be listed several times.
fn needed_places(layout: Layout, slot: Slot, first_frame: Size) -> List<Size> {
  var places = List<Size>()
  for piece in slot.pieces {
    place = first_frame + piece.frame
    places.push(place)
    for condition in slot.conditions {
      mode = layout.slot_of_mode(condition.mode)
      for part in mode.pieces { places.push(mode.period_start(place) + part.frame) }
    }
  }

  places
}
