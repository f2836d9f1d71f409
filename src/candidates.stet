// Narrows a cycle's turns down by the modes that its frames show. `read_sample` still decides what
// each of those carried.

import ./cycles { Arrivals, fits }
import ./evidence { known_mode }
import ./layouts { Layout }
import ./listings { Setting }
import ./mode_index { stands_for }
import ./mode_walk { Modes, are_turns_in_order, follow_leads, is_needed, possible_turns }
import ./reports { is_lost, value_of }
import ./samples { read_mode }
import ./schedule { Turn }

type HeardModes<Frames: Arrivals> { cycle: read Frames }

HeardModes<Frames> is Modes {
  spec fn is_for(self, layout: Layout) -> Bool { fits(@cycle, layout.framing) }

  spec fn value_of(self, layout: Layout, mode: u32, frame: Int) -> Int? {
    known_mode(layout, @cycle, mode, frame)
  }

  fn settings(self, layout: Layout, modes: [u32], frame: Size) -> List<Setting> {
    modes.filter_map(mode => Setting { mode, value: try read_mode(layout, @cycle, mode, frame) })
  }
}

// The turn has a reading or a gap.
pub spec fn is_reportable(layout: Layout, cycle: any Arrivals, turn: Turn) -> Bool {
  value_of(layout, cycle, turn) is not none or is_lost(layout, cycle, turn)
}

// Returns the indexes of the turns that may have a reading or a gap, in order.
pub fn reportable_turns(layout: Layout, cycle: any Arrivals) -> List<Size> {
  proved require fits(cycle, layout.framing)

  claim never panics
  claim are_turns_in_order(layout, result)
  claim every index, turn in layout.turns {
    if is_reportable(layout, cycle, turn) { result.has(index) }
  }

  modes = HeardModes { cycle }
  prove every turn in layout.turns {
    if is_reportable(layout, cycle, turn) { is_needed(layout, modes, :any_piece, turn) }
  }

  possible_turns(layout, modes)
}

// Returns the indexes of the turns that the leads stand for and that may have a reading, in order.
pub fn readable_turns(layout: Layout, cycle: any Arrivals, take leads: List<Size>) -> List<Size> {
  proved require fits(cycle, layout.framing) and every lead in leads { lead < layout.turns.size }

  claim never panics
  claim are_turns_in_order(layout, result)
  claim every lead in old leads, index, turn in layout.turns {
    if stands_for(layout, lead, index) and value_of(layout, cycle, turn) is not none {
      result.has(index)
    }
  }

  modes = HeardModes { cycle }
  prove every turn in layout.turns {
    if value_of(layout, cycle, turn) is not none { is_needed(layout, modes, :every_piece, turn) }
  }

  follow_leads(layout, modes, :every_piece, leads)
}
