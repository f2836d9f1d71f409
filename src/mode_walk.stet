// Walks the index of modes, to find the turns that a cycle's modes leave possible. The decoder, the
// feed and the encoder still judge each turn that's found, so it only matters that none is left
// out.

import ./channels { Slot }
import ./layouts { Layout }
import ./listings { Setting }
import ./mode_index {
  add_allowed, every_turn_has_a_lead, has_groups, only_adds_turns, shared_pattern, stands_for,
}
import ./schedule { Turn }
import ./sorted_lists { is_ascending }

// Where the modes' values come from, which is a cycle's frames or a rehearsal's script.
pub trait Modes {
  spec is_for(self, layout: Layout) -> Bool
  spec value_of(self, layout: Layout, mode: u32, frame: Int) -> Int?

  // Returns the modes' values during a frame. If any is unknown, it may leave out others too.
  settings(self, layout: Layout, modes: [u32], frame: Size) -> List<Setting> uses nothing
    proved require @is_for(layout) and frame < layout.framing.frames_per_cycle
    proved require every mode in modes { layout.is_mode(mode) }
    claim every setting in result {
      modes.has(setting.mode) and @value_of(layout, setting.mode, frame) == setting.value
    }
    claim result.size == modes.size or any mode in modes { @value_of(layout, mode, frame) is none }
}

// Which turns a caller has to look at.
pub type Need =
  // Those with a piece that no known mode rules out.
  | any_piece
  // Those whose modes are all known, and allow every piece.
  | every_piece

pub spec fn is_needed(layout: Layout, modes: any Modes, need: Need, turn: Turn) -> Bool {
  slot = layout.slots.get(turn.slot) else return false
  match need {
    :any_piece => any piece in slot.pieces {
      may_send(layout, modes, slot, turn.first_frame + piece.frame)
    }
    :every_piece => every piece in slot.pieces {
      surely_sends(layout, modes, slot, turn.first_frame + piece.frame)
    }
  }
}

spec fn may_send(layout: Layout, modes: any Modes, slot: Slot, frame: Int) -> Bool {
  every condition in slot.conditions {
    if modes.value_of(layout, condition.mode, frame) is some(value) { condition.values.has(value) }
  }
}

spec fn surely_sends(layout: Layout, modes: any Modes, slot: Slot, frame: Int) -> Bool {
  every condition in slot.conditions {
    modes.value_of(layout, condition.mode, frame) is some(value) and condition.values.has(value)
  }
}

// Returns the indexes of some turns, in order, including all of the cycle's that are needed.
pub fn possible_turns(layout: Layout, modes: any Modes) -> List<Size> {
  proved require modes.is_for(layout)

  claim never panics
  claim are_turns_in_order(layout, result)
  claim every index, turn in layout.turns {
    if is_needed(layout, modes, :any_piece, turn) { result.has(index) }
  }

  proof every_turn_has_a_lead(layout)
  leads = layout.mode_index.leads
  if not has_groups(layout) { return leads }  // They're already in order.
  follow_leads(layout, modes, :any_piece, leads)
}

pub spec fn are_turns_in_order(layout: Layout, indexes: [Size]) -> Bool {
  is_ascending(indexes) and every index in indexes { index < layout.turns.size }
}

// Returns the leads and the needed turns that they stand for, in order.
pub fn follow_leads(
  layout: Layout,
  modes: any Modes,
  need: Need,
  take leads: List<Size>,
) -> List<Size> {
  proved require modes.is_for(layout) and every lead in leads { lead < layout.turns.size }

  claim never panics
  claim are_turns_in_order(layout, result)
  claim every lead in old leads { has_needed_turns(layout, modes, need, lead, result) }

  lead_count = leads.size
  var found = leads
  if has_groups(layout) {
    for count in 0..lead_count {
      invariant only_adds_turns(layout, old leads, found)
      invariant every done in (old leads)[..count] {
        has_needed_turns(layout, modes, need, done, found)
      }

      add_members(layout, modes, need, found[count], edit found)
    }
  }

  prove every lead in old leads { has_needed_turns(layout, modes, need, lead, found) }
  found.sort()
  found.dedup()
  found
}

// The list has each turn that the lead stands for, if that's needed.
pub spec fn has_needed_turns(
  layout: Layout,
  modes: any Modes,
  need: Need,
  lead: Size,
  found: [Size],
) -> Bool {
  every index, turn in layout.turns {
    if stands_for(layout, lead, index) and is_needed(layout, modes, need, turn) { found.has(index) }
  }
}

fn add_members(layout: Layout, modes: any Modes, need: Need, lead: Size, edit found: List<Size>) {
  proved require modes.is_for(layout) and lead < layout.turns.size and found.has(lead)

  claim never panics
  claim only_adds_turns(layout, old found, found)
  claim has_needed_turns(layout, modes, need, lead, found)

  pattern = shared_pattern(layout, lead) else return
  first_frame = layout.turns[lead].first_frame
  match need {
    :any_piece => for count, frame in pattern.frames {
      invariant only_adds_turns(layout, old found, found)
      invariant every done in pattern.frames[..count], index, turn in layout.turns {
        if stands_for(layout, lead, index)
            and may_send(layout, modes, layout.slots[turn.slot], first_frame + done) {
          found.has(index)
        }
      }

      settings = modes.settings(layout, pattern.modes, first_frame + frame)
      add_allowed(layout, lead, settings, edit found)
    }
    :every_piece => {
      // Such a turn is allowed in all of its frames, so it's enough to look at one.
      settings = modes.settings(layout, pattern.modes, first_frame + pattern.frames[0])
      if settings.size == pattern.modes.size { add_allowed(layout, lead, settings, edit found) }
    }
  }
}
