// The terms that claims use for what the decoder should report of a batch. None of this is built.

import ./channels { Reading }
import ./cycles { CycleFrames }
import ./decoder { Gap }
import ./evidence { is_ruled_out, shown_value }
import ./layouts { Layout }
import ./schedule { Turn }

// There's one reading for each turn whose value the frames show, and no other.
pub spec fn are_readings_of(
  layout: Layout,
  gathered: CycleFrames,
  turns: [Turn],
  readings: [Reading],
) -> Bool {
  shown = turns.filter(turn => value_of(layout, gathered, turn) is not none)
  readings.size == shown.size and every index, reading in readings {
    reading.time == gathered.anchor.cycle_start + shown[index].delay
      and reading.channel == channel_of(layout, shown[index])
      and reading.value == value_of(layout, gathered, shown[index])
  }
}

// There's one gap for each turn that's lost, and no other.
pub spec fn are_gaps_of(layout: Layout, gathered: CycleFrames, turns: [Turn], gaps: [Gap]) -> Bool {
  lost = turns.filter(turn => is_lost(layout, gathered, turn))
  gaps.size == lost.size and every index, gap in gaps {
    gap.time == gathered.anchor.cycle_start + lost[index].delay
      and gap.channel == channel_of(layout, lost[index])
  }
}

pub spec fn channel_of(layout: Layout, turn: Turn) -> u32? { layout.slots.get(turn.slot)?.channel }

pub spec fn value_of(layout: Layout, gathered: CycleFrames, turn: Turn) -> Int? {
  opaque
  shown_value(layout, gathered, try layout.slots.get(turn.slot), turn.first_frame)
}

// The turn has no value, and known modes don't rule out all of it.
pub spec fn is_lost(layout: Layout, gathered: CycleFrames, turn: Turn) -> Bool {
  opaque
  slot = layout.slots.get(turn.slot) else return false
  value_of(layout, gathered, turn) is none and any piece in slot.pieces {
    not is_ruled_out(layout, gathered, slot.conditions, turn.first_frame + piece.frame)
  }
}
