// Why a turn that has a reading or a gap is allowed by the known modes in one of its frames.

part of candidates

// Each setting is one of the pattern's modes, with the value that it's known to have in the frame.
spec fn are_known(
  layout: Layout,
  cycle: any Arrivals,
  pattern: Pattern,
  frame: Int,
  settings: [Setting],
) -> Bool {
  every setting in settings {
    pattern.modes.has(setting.mode)
      and known_mode(layout, cycle, setting.mode, frame) == setting.value
  }
}

proof fn known_settings_allow(
  layout: Layout,
  cycle: any Arrivals,
  pattern: Pattern,
  frame: Int,
  settings: [Setting],
) {
  require are_known(layout, cycle, pattern, frame, settings)

  claim every slot in layout.slots {
    if pattern.fits(slot) and not is_ruled_out(layout, cycle, slot.conditions, frame) {
      every setting in settings { setting.allows(slot) }
    }
  }
}

proof fn reportable_turns_have_a_frame(layout: Layout, cycle: any Arrivals, pattern: Pattern) {
  claim every turn in layout.turns {
    slot = layout.slots[turn.slot]
    if pattern.fits(slot) and is_reportable(layout, cycle, turn) {
      any frame in pattern.frames {
        not is_ruled_out(layout, cycle, slot.conditions, turn.first_frame + frame)
      }
    }
  }
}

proof fn shown_turns_have_their_modes(
  layout: Layout,
  cycle: any Arrivals,
  pattern: Pattern,
  frame: u32,
) {
  require pattern.frames.has(frame)

  claim every turn in layout.turns {
    slot = layout.slots[turn.slot]
    if pattern.fits(slot) and value_of(layout, cycle, turn) is not none {
      not is_ruled_out(layout, cycle, slot.conditions, turn.first_frame + frame)
        and every mode in pattern.modes {
          known_mode(layout, cycle, mode, turn.first_frame + frame) is not none
        }
    }
  }
}
