// Lists the turns that each of a cycle's frames can complete, so that a feed needn't look at the
// rest.

import ./channels { Condition, Slot }
import ./evidence { has_mode_piece, needs_place }
import ./layouts { Layout }
import ./schedule { Turn }

pub spec fn depends_on(layout: Layout, turn: Turn, place: Int) -> Bool {
  opaque
  layout.slots.get(turn.slot) is some(slot) and needs_place(layout, slot, turn.first_frame, place)
}

// Each place lists only the layout's turns, and all of those that need it.
pub spec fn are_dependents_of(layout: Layout, dependents: [List<Size>]) -> Bool {
  dependents.size == layout.framing.frames_per_cycle
    and (every indexes in dependents, index in indexes { index < layout.turns.size })
    and every index, turn in layout.turns, place, indexes in dependents {
      if depends_on(layout, turn, place) { indexes.has(index) }
    }
}

// Returns, for each place in a cycle, the indexes of the turns that need its frame, for a piece or
// for a piece of a mode.
pub fn list_dependents(layout: Layout) -> List<List<Size>> {
  claim never panics
  claim are_dependents_of(layout, result)

  var dependents = List.filled(layout.framing.frames_per_cycle, List<Size>())
  for index, turn in layout.turns {
    invariant every indexes in dependents, each in indexes { each < index }
    invariant every done in 0..index, place, indexes in dependents {
      if depends_on(layout, layout.turns[done], place) { indexes.has(done) }
    }

    places = needed_places(layout, layout.slots[turn.slot], turn.first_frame)
    for count, place in places {
      invariant every done in places[..count] { dependents[done].has(index) }
      invariant every done in 0..index, other, indexes in dependents {
        if depends_on(layout, layout.turns[done], other) { indexes.has(done) }
      }

      if dependents[place].last() != index { dependents[place].push(index) }
    }
  }

  dependents
}

// A place may be listed several times.
fn needed_places(layout: Layout, slot: Slot, first_frame: Size) -> List<Size> {
  proved require layout.slots.has(slot)
  proved require first_frame + slot.period <= layout.framing.frames_per_cycle

  claim never panics
  claim every place in result { place < layout.framing.frames_per_cycle }
  claim every place: Size {
    if needs_place(layout, slot, first_frame, place) { result.has(place) }
  }

  var places = List<Size>()
  for piece in slot.pieces {
    invariant every place in places { place < layout.framing.frames_per_cycle }

    frame = first_frame + piece.frame
    places.push(frame)
    places.extend(mode_places(layout, slot.conditions, frame))
  }

  places
}

// Returns the places with the pieces of the modes that govern `frame`.
fn mode_places(layout: Layout, conditions: [Condition], frame: Size) -> List<Size> {
  proved require frame < layout.framing.frames_per_cycle
  proved require every condition in conditions { layout.is_mode(condition.mode) }

  claim never panics
  claim every place in result { place < layout.framing.frames_per_cycle }
  claim every condition in conditions, place: Size {
    if has_mode_piece(layout, condition, frame, place) { result.has(place) }
  }

  var places = List<Size>()
  for condition in conditions {
    slot = layout.slot_of_mode(condition.mode)
    places.extend(slot.pieces.map(piece => slot.period_start(frame) + piece.frame))
  }

  places
}
