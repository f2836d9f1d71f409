// Finds the turns that a cycle's modes leave possible, without trying every page.
//
// Slots that are in the same frames and depend on the same modes make a group, unless they're quick
// to try one by one. In each period, the turn of a group's first member is a lead, which stands for
// the turns of the rest. A turn that's in no group is a lead too, and stands for itself. So
// `possible_turns` goes through just the leads, and asks each one's group which members the modes'
// values allow.
//
// The decoder, the feed and the encoder still judge each turn that's found, so it only matters that
// none is left out.

part proofs/mode_index

import ./channels { Condition, Slot }
import ./framing { Framing }
import ./groups { Group, Pattern, list_groups }
import ./layouts { Layout }
import ./listings { Listings, Setting, is_long }
import ./schedule { Turn, has_turn, is_schedule }
import ./sorted_lists { is_ascending }

pub type ModeIndex {
  // The indexes of the turns whose slots are first in their group, or aren't in one.
  pub readonly leads: List<Size>,
  groups: List<Group>,
  // For each slot, the index of its group.
  group_indexes: List<Size?>,
  // For each slot that's in a group, the index of its turn in each period.
  turn_indexes: List<List<Size>>,
  // For the slots that have a long list of values, and no group's listings to look in.
  other_listings: Listings,
}

// Where the modes' values come from, which is a cycle's frames or a rehearsal's script.
pub trait Modes {
  spec is_for(self, layout: Layout) -> Bool
  spec value_of(self, layout: Layout, mode: u32, frame: Int) -> Int?

  // Returns the modes' values during a frame. If any is unknown, it may leave out others too.
  settings(self, layout: Layout, modes: [u32], frame: Size) -> List<Setting> uses nothing
    proved require @is_for(layout) and frame < layout.framing.frames_per_cycle
    proved require every mode in modes { layout.is_mode(mode) }
    claim never panics
    claim every setting in result {
      modes.has(setting.mode) and @value_of(layout, setting.mode, frame) == setting.value
    }
    claim result.size == modes.size or any mode in modes { @value_of(layout, mode, frame) is none }
}

// Which turns a caller has to look at.
pub type Need =
  // Those with a piece that no known mode rules out.
  | any_piece
  // Those whose modes are all known, and allow every piece.
  | every_piece

pub spec fn is_needed(layout: Layout, modes: any Modes, need: Need, turn: Turn) -> Bool {
  slot = layout.slots.get(turn.slot) else return false
  match need {
    :any_piece => any piece in slot.pieces {
      may_send(layout, modes, slot, turn.first_frame + piece.frame)
    }
    :every_piece => every piece in slot.pieces {
      surely_sends(layout, modes, slot, turn.first_frame + piece.frame)
    }
  }
}

spec fn may_send(layout: Layout, modes: any Modes, slot: Slot, frame: Int) -> Bool {
  every condition in slot.conditions {
    if modes.value_of(layout, condition.mode, frame) is some(value) { condition.values.has(value) }
  }
}

spec fn surely_sends(layout: Layout, modes: any Modes, slot: Slot, frame: Int) -> Bool {
  every condition in slot.conditions {
    modes.value_of(layout, condition.mode, frame) is some(value) and condition.values.has(value)
  }
}

// The two are the same turn, or turns of one group in one period.
pub spec fn stands_for(layout: Layout, lead: Int, index: Int) -> Bool {
  opaque
  are_companions(layout.turns, layout.mode_index.group_indexes, lead, index)
}

// Returns the indexes of some turns, in order, including all of the cycle's that are needed.
pub fn possible_turns(layout: Layout, modes: any Modes) -> List<Size> {
  proved require modes.is_for(layout)

  claim never panics
  claim are_turns_in_order(layout, result)
  claim every index, turn in layout.turns {
    if is_needed(layout, modes, :any_piece, turn) { result.has(index) }
  }

  proof every_turn_has_a_lead(layout)
  leads = layout.mode_index.leads
  if layout.mode_index.groups.is_empty() { return leads }  // They're already in order.
  follow_leads(layout, modes, :any_piece, leads)
}

pub spec fn are_turns_in_order(layout: Layout, indexes: [Size]) -> Bool {
  is_ascending(indexes) and every index in indexes { index < layout.turns.size }
}

// Returns the leads and the needed turns that they stand for, in order.
pub fn follow_leads(
  layout: Layout,
  modes: any Modes,
  need: Need,
  take leads: List<Size>,
) -> List<Size> {
  proved require modes.is_for(layout) and every lead in leads { lead < layout.turns.size }

  claim never panics
  claim are_turns_in_order(layout, result)
  claim every lead in old leads { has_needed_turns(layout, modes, need, lead, result) }

  lead_count = leads.size
  var found = leads
  if not layout.mode_index.groups.is_empty() {
    for count in 0..lead_count {
      invariant only_adds_turns(layout, old leads, found)
      invariant every done in (old leads)[..count] {
        has_needed_turns(layout, modes, need, done, found)
      }

      add_members(layout, modes, need, found[count], edit found)
    }
  }

  prove every lead in old leads { has_needed_turns(layout, modes, need, lead, found) }
  found.sort()
  found.dedup()
  found
}

// The list has each turn that the lead stands for, if that's needed.
pub spec fn has_needed_turns(
  layout: Layout,
  modes: any Modes,
  need: Need,
  lead: Size,
  found: [Size],
) -> Bool {
  every index, turn in layout.turns {
    if stands_for(layout, lead, index) and is_needed(layout, modes, need, turn) { found.has(index) }
  }
}

fn add_members(layout: Layout, modes: any Modes, need: Need, lead: Size, edit found: List<Size>) {
  proved require modes.is_for(layout) and lead < layout.turns.size and found.has(lead)

  claim never panics
  claim only_adds_turns(layout, old found, found)
  claim has_needed_turns(layout, modes, need, lead, found)

  pattern = shared_pattern(layout, lead) else return
  first_frame = layout.turns[lead].first_frame
  match need {
    :any_piece => for count, frame in pattern.frames {
      invariant only_adds_turns(layout, old found, found)
      invariant every done in pattern.frames[..count], index, turn in layout.turns {
        if stands_for(layout, lead, index)
            and may_send(layout, modes, layout.slots[turn.slot], first_frame + done) {
          found.has(index)
        }
      }

      settings = modes.settings(layout, pattern.modes, first_frame + frame)
      add_allowed(layout, lead, settings, edit found)
    }
    :every_piece => {
      // Such a turn is allowed in all of its frames, so it's enough to look at one.
      settings = modes.settings(layout, pattern.modes, first_frame + pattern.frames[0])
      if settings.size == pattern.modes.size { add_allowed(layout, lead, settings, edit found) }
    }
  }
}

// Returns the pattern of the lead's group, or none if the lead stands only for itself.
pub fn shared_pattern(layout: Layout, lead: Size) -> read Pattern? {
  proved require lead < layout.turns.size

  claim never panics
  claim if result is some(pattern) { pattern.fits(layout.slots[layout.turns[lead].slot]) }
  claim every index, turn in layout.turns {
    if stands_for(layout, lead, index) {
      turn.first_frame == layout.turns[lead].first_frame
        and if result is some(pattern) {
          pattern.fits(layout.slots[turn.slot])
        } else {
          index == lead
        }
    }
  }

  layout.mode_index.groups[try layout.mode_index.group_indexes[layout.turns[lead].slot]].pattern
}

// Adds the turns of the lead's group and period that all of the settings allow.
fn add_allowed(layout: Layout, lead: Size, settings: [Setting], edit found: List<Size>) {
  proved require lead < layout.turns.size

  claim never panics
  claim only_adds_turns(layout, old found, found)
  claim every index, turn in layout.turns {
    if index != lead
        and stands_for(layout, lead, index)
        and every setting in settings { setting.allows(layout.slots[turn.slot]) } {
      found.has(index)
    }
  }

  mode_index = layout.mode_index
  turn = layout.turns[lead]
  group = mode_index.groups[mode_index.group_indexes[turn.slot] else return]
  count = turn.first_frame / group.pattern.period
  found.extend(group.allowed_members(settings).map(slot => mode_index.turn_indexes[slot][count]))
}

pub fn ModeIndex.new(framing: Framing, slots: [Slot], turns: [Turn]) -> ModeIndex {
  proved require is_schedule(framing, slots, turns) and framing.frames_per_cycle > 0
  proved require every slot in slots { slot.period > 0 }

  claim never panics
  claim result.is_of(slots, turns)

  groups = list_groups(slots)
  group_indexes = index_groups(slots, groups)
  turn_indexes = index_turns(framing, slots, turns, groups, group_indexes)
  leads = list_leads(framing, slots, turns, groups, group_indexes)
  other_listings = list_others(slots, group_indexes)
  ModeIndex { leads, groups, group_indexes, turn_indexes, other_listings }
}

fn index_groups(slots: [Slot], groups: [Group]) -> List<Size?> {
  proved require every slot in slots { slot.period > 0 }
  proved require every group in groups { group.is_from(slots) }
  proved require every i, a in groups, j, b in groups, index in a.members {
    i == j or not b.members.has(index)
  }

  claim never panics
  claim are_groups_of(slots, groups, result)

  var indexes = List<Size?>.filled(slots.size, none)
  for at, group in groups {
    for slot in group.members { indexes[slot] = at }
  }

  indexes
}

fn index_turns(
  framing: Framing,
  slots: [Slot],
  turns: [Turn],
  groups: [Group],
  group_indexes: [Size?],
) -> List<List<Size>> {
  proved require is_schedule(framing, slots, turns) and are_groups_of(slots, groups, group_indexes)
  proved require framing.frames_per_cycle > 0

  claim never panics
  claim are_turn_indexes_of(turns, groups, group_indexes, result)

  var indexes = List.filled_by(slots.size, slot => {
    if group_indexes[slot] is none { return List<Size>() }
    List<Size>.filled(framing.frames_per_cycle / slots[slot].period, 0)
  })

  for index, turn in turns {
    invariant every each in indexes, found in each { found < turns.size }
    invariant every done in 0..index {
      slot = turns[done].slot
      group_indexes[slot] is none
        or indexes[slot].get(turns[done].first_frame / slots[slot].period) == done
    }

    if group_indexes[turn.slot] is not none {
      indexes[turn.slot][turn.first_frame / slots[turn.slot].period] = index
    }
  }

  indexes
}

fn list_leads(
  framing: Framing,
  slots: [Slot],
  turns: [Turn],
  groups: [Group],
  group_indexes: [Size?],
) -> List<Size> {
  proved require is_schedule(framing, slots, turns) and are_groups_of(slots, groups, group_indexes)

  claim never panics
  claim are_leads_of(turns, group_indexes, result)

  var leads = List<Size>()
  for index, turn in turns {
    invariant is_ascending(leads) and every lead in leads { lead < index }
    invariant every done in 0..index {
      if is_leading(groups, group_indexes, turns[done].slot) { leads.has(done) }
    }

    if group_indexes[turn.slot] is some(at) and turn.slot != groups[at].members[0] { continue }
    leads.push(index)
  }

  prove every index, turn in turns {
    any lead in leads { are_companions(turns, group_indexes, lead, index) }
  } by {
    if group_indexes[turn.slot] is some(at) {
      spec first = groups[at].members[0]
      prove has_turn(turns, first, turn.first_frame)
    }
  }

  leads
}

fn list_others(slots: [Slot], group_indexes: [Size?]) -> Listings {
  proved require group_indexes.size == slots.size

  claim never panics
  claim are_others_of(slots, group_indexes, result)

  var others = List<Size>()
  for index, slot in slots {
    invariant every done in 0..index {
      if group_indexes[done] is none and slots[done].conditions.any(is_long) { others.has(done) }
    }

    if group_indexes[index] is none and slot.conditions.any(is_long) { others.push(index) }
  }

  Listings.new(slots, others)
}

// Returns whether the condition, which is one of the slot's at `index`, lists the value.
pub fn has_value(layout: Layout, index: Size, condition: Condition, value: Int) -> Bool {
  proved require index < layout.slots.size and layout.slots[index].conditions.has(condition)

  claim never panics
  claim result == condition.values.has(value)

  if not is_long(condition) { return condition.values.has(value) }

  mode_index = layout.mode_index
  setting = Setting { mode: condition.mode, value }
  match mode_index.group_indexes[index] {
    some(at) => mode_index.groups[at].listings.allows(setting, index)
    none => mode_index.other_listings.allows(setting, index)
  }
}
