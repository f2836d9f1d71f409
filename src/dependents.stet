// Lists the turns that each of a cycle's frames can complete, so that a feed needn't look at the
// rest.

import ./channels { Condition, Slot }
import ./evidence { has_mode_piece, needs_place }
import ./layouts { Layout }
import ./mode_index { every_turn_has_a_lead, shared_pattern, stands_for }
import ./schedule { Turn }

pub spec fn depends_on(layout: Layout, turn: Turn, place: Int) -> Bool {
  opaque
  layout.slots.get(turn.slot) is some(slot) and needs_place(layout, slot, turn.first_frame, place)
}

// Each place lists only the layout's turns, and a lead for each of those that need it.
pub spec fn are_dependents_of(layout: Layout, dependents: [List<Size>]) -> Bool {
  dependents.size == layout.framing.frames_per_cycle
    and (every indexes in dependents, index in indexes { index < layout.turns.size })
    and every index, turn in layout.turns, place, indexes in dependents {
      if depends_on(layout, turn, place) {
        any lead in indexes { stands_for(layout, lead, index) }
      }
    }
}

// Returns, for each place in a cycle, the leads that need its frame, for a piece or for a piece of
// a mode.
pub fn list_dependents(layout: Layout) -> List<List<Size>> {
  claim never panics
  claim are_dependents_of(layout, result)

  proof every_turn_has_a_lead(layout)
  leads = layout.mode_index.leads
  var dependents = List.filled(layout.framing.frames_per_cycle, List<Size>())
  for at, lead in leads {
    invariant every indexes in dependents, each in indexes { each < layout.turns.size }
    invariant every done in leads[..at], place, indexes in dependents {
      if depends_on(layout, layout.turns[done], place) { indexes.has(done) }
    }

    turn = layout.turns[lead]
    places = needed_places(layout, layout.slots[turn.slot], turn.first_frame)
    for count, place in places {
      invariant every done in places[..count] { dependents[done].has(lead) }
      invariant every done in leads[..at], other, indexes in dependents {
        if depends_on(layout, layout.turns[done], other) { indexes.has(done) }
      }

      if dependents[place].last() != lead { dependents[place].push(lead) }
    }
  }

  prove every lead in leads, index, turn in layout.turns, place in 0..dependents.size {
    if stands_for(layout, lead, index) and depends_on(layout, turn, place) {
      depends_on(layout, layout.turns[lead], place)
    }
  } by {
    lead_needs_the_same(layout, lead, index, place)
  }

  dependents
}

proof fn lead_needs_the_same(layout: Layout, lead: Size, index: Size, place: Int) {
  require lead < layout.turns.size, index < layout.turns.size, stands_for(layout, lead, index)
  require depends_on(layout, layout.turns[index], place)

  claim depends_on(layout, layout.turns[lead], place)

  prove index == lead or shared_pattern(layout, lead) is not none
}

// A place may be listed several times.
fn needed_places(layout: Layout, slot: Slot, first_frame: Size) -> List<Size> {
  proved require layout.slots.has(slot)
  proved require first_frame + slot.period <= layout.framing.frames_per_cycle

  claim never panics
  claim every place in result { place < layout.framing.frames_per_cycle }
  claim every place: Size {
    if needs_place(layout, slot, first_frame, place) { result.has(place) }
  }

  var places = List<Size>()
  for piece in slot.pieces {
    invariant every place in places { place < layout.framing.frames_per_cycle }

    frame = first_frame + piece.frame
    places.push(frame)
    places.extend(mode_places(layout, slot.conditions, frame))
  }

  places
}

// Returns the places with the pieces of the modes that govern `frame`.
fn mode_places(layout: Layout, conditions: [Condition], frame: Size) -> List<Size> {
  proved require frame < layout.framing.frames_per_cycle
  proved require every condition in conditions { layout.is_mode(condition.mode) }

  claim never panics
  claim every place in result { place < layout.framing.frames_per_cycle }
  claim every condition in conditions, place: Size {
    if has_mode_piece(layout, condition, frame, place) { result.has(place) }
  }

  var places = List<Size>()
  for condition in conditions {
    slot = layout.slot_of_mode(condition.mode)
    places.extend(slot.pieces.map(piece => slot.period_start(frame) + piece.frame))
  }

  places
}
