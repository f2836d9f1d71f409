// Narrows a cycle's turns down to those that its modes leave possible. `read_sample` still decides
// what each of those carried, so it only matters that none is left out.

part proofs/candidates

import ./cycles { Arrivals, fits }
import ./evidence { is_ruled_out, known_mode }
import ./groups { Pattern, Setting, is_ascending }
import ./layouts { Layout }
import ./mode_index {
  add_allowed, every_turn_has_a_lead, has_groups, only_adds_turns, shared_pattern, stands_for,
}
import ./reports { is_lost, value_of }
import ./samples { read_mode }
import ./schedule { Turn }

// The turn has a reading or a gap.
pub spec fn is_reportable(layout: Layout, cycle: any Arrivals, turn: Turn) -> Bool {
  value_of(layout, cycle, turn) is not none or is_lost(layout, cycle, turn)
}

// Returns the indexes of the turns that may have a reading or a gap, in order.
pub fn possible_turns(layout: Layout, cycle: any Arrivals) -> List<Size> {
  proved require fits(cycle, layout.framing)

  claim never panics
  claim is_ascending(result) and every index in result { index < layout.turns.size }
  claim every index, turn in layout.turns {
    if is_reportable(layout, cycle, turn) { result.has(index) }
  }

  proof every_turn_has_a_lead(layout)
  var found = copy layout.mode_index.leads
  if not has_groups(layout) { return found }

  for count, lead in layout.mode_index.leads {
    invariant only_adds_turns(layout, layout.mode_index.leads, found)
    invariant every done in layout.mode_index.leads[..count], index, turn in layout.turns {
      if stands_for(layout, done, index) and is_reportable(layout, cycle, turn) { found.has(index) }
    }

    add_possible(layout, cycle, lead, edit found)
  }

  prove every index, turn in layout.turns {
    if is_reportable(layout, cycle, turn) { found.has(index) }
  }

  found.sort()
  found.dedup()
  found
}

// Adds the other turns that the lead stands for, unless known modes rule out all of their pieces.
fn add_possible(layout: Layout, cycle: any Arrivals, lead: Size, edit found: List<Size>) {
  proved require fits(cycle, layout.framing) and lead < layout.turns.size

  claim never panics
  claim only_adds_turns(layout, old found, found)
  claim every index, turn in layout.turns {
    if index != lead and stands_for(layout, lead, index) and is_reportable(layout, cycle, turn) {
      found.has(index)
    }
  }

  pattern = shared_pattern(layout, lead) else return
  first_frame = layout.turns[lead].first_frame
  for count, frame in pattern.frames {
    invariant only_adds_turns(layout, old found, found)
    invariant every done in pattern.frames[..count], index, turn in layout.turns {
      if index != lead
          and stands_for(layout, lead, index)
          and not is_ruled_out(
            layout,
            cycle,
            layout.slots[turn.slot].conditions,
            first_frame + done,
          ) {
        found.has(index)
      }
    }

    settings = known_settings(layout, cycle, pattern, first_frame + frame)
    proof known_settings_allow(layout, cycle, pattern, first_frame + frame, settings)
    add_allowed(layout, lead, settings, edit found)
  }

  proof reportable_turns_have_a_frame(layout, cycle, pattern)
}

// Adds the other turns that the lead stands for, if they may have a reading. That takes every one
// of their modes, so none is added while a mode is unknown.
pub fn add_readable(layout: Layout, cycle: any Arrivals, lead: Size, edit found: List<Size>) {
  proved require fits(cycle, layout.framing) and lead < layout.turns.size

  claim never panics
  claim only_adds_turns(layout, old found, found)
  claim every index, turn in layout.turns {
    if index != lead
        and stands_for(layout, lead, index)
        and value_of(layout, cycle, turn) is not none {
      found.has(index)
    }
  }

  pattern = shared_pattern(layout, lead) else return
  frame = layout.turns[lead].first_frame + pattern.frames[0]
  settings = known_settings(layout, cycle, pattern, frame)
  proof known_settings_allow(layout, cycle, pattern, frame, settings)
  proof shown_turns_have_their_modes(layout, cycle, pattern, pattern.frames[0])
  if settings.size == pattern.modes.size { add_allowed(layout, lead, settings, edit found) }
}

fn known_settings(
  layout: Layout,
  cycle: any Arrivals,
  pattern: Pattern,
  frame: Size,
) -> List<Setting> {
  proved require fits(cycle, layout.framing) and frame < layout.framing.frames_per_cycle
  proved require every mode in pattern.modes { layout.is_mode(mode) }

  claim never panics
  claim are_known(layout, cycle, pattern, frame, result)
  claim result.size == pattern.modes.size
    or any mode in pattern.modes { known_mode(layout, cycle, mode, frame) is none }

  pattern.modes.filter_map(mode => Setting {
    mode,
    value: try read_mode(layout, cycle, mode, frame),
  })
}
