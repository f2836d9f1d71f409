// Indexes a layout's turns by their modes' values, so that pages which aren't sent cost little.
//
// Slots that are in the same frames and depend on the same modes make a group, unless they're quick
// to try one by one. In each period, the turn of a group's first member is a lead, which stands for
// the turns of the rest. A turn that's in no group is a lead too, and stands for itself. So
// mode_walk.stet goes through just the leads, and asks each one's group which members the modes'
// values allow.

part proofs/mode_index

import ./channels { Condition, Slot }
import ./framing { Framing }
import ./groups { Group, Pattern, list_groups }
import ./layouts { Layout }
import ./listings { Listings, Setting, is_long }
import ./schedule { Turn, has_turn, is_schedule }
import ./sorted_lists { is_ascending }

pub type ModeIndex {
  // The indexes of the turns whose slots are first in their group, or aren't in one.
  pub readonly leads: List<Size>,
  groups: List<Group>,
  // For each slot, the index of its group.
  group_indexes: List<Size?>,
  // For each slot that's in a group, the index of its turn in each period.
  turn_indexes: List<List<Size>>,
  // For the slots that have a long list of values, and no group's listings to look in.
  other_listings: Listings,
}

// The two are the same turn, or turns of one group in one period.
pub spec fn stands_for(layout: Layout, lead: Int, index: Int) -> Bool {
  opaque
  are_companions(layout.turns, layout.mode_index.group_indexes, lead, index)
}

// The list has only gained turns, at its end.
pub spec fn only_adds_turns(layout: Layout, before: [Size], after: [Size]) -> Bool {
  before.size <= after.size
    and (every at, index in before { after[at] == index })
    and every index in after { before.has(index) or index < layout.turns.size }
}

// Without groups, every turn is a lead.
pub fn has_groups(layout: Layout) -> Bool {
  claim result or every lead: Size, index: Size {
    if stands_for(layout, lead, index) { lead == index }
  }

  not layout.mode_index.groups.is_empty()
}

// Returns the pattern of the lead's group, or none if the lead stands only for itself.
pub fn shared_pattern(layout: Layout, lead: Size) -> read Pattern? {
  proved require lead < layout.turns.size

  claim never panics
  claim if result is some(pattern) { pattern.fits(layout.slots[layout.turns[lead].slot]) }
  claim every index, turn in layout.turns {
    if stands_for(layout, lead, index) {
      turn.first_frame == layout.turns[lead].first_frame
        and if result is some(pattern) {
          pattern.fits(layout.slots[turn.slot])
        } else {
          index == lead
        }
    }
  }

  layout.mode_index.groups[try layout.mode_index.group_indexes[layout.turns[lead].slot]].pattern
}

// Adds the turns of the lead's group and period that all of the settings allow.
pub fn add_allowed(layout: Layout, lead: Size, settings: [Setting], edit found: List<Size>) {
  proved require lead < layout.turns.size

  claim never panics
  claim only_adds_turns(layout, old found, found)
  claim every index, turn in layout.turns {
    if index != lead
        and stands_for(layout, lead, index)
        and every setting in settings { setting.allows(layout.slots[turn.slot]) } {
      found.has(index)
    }
  }

  mode_index = layout.mode_index
  turn = layout.turns[lead]
  group = mode_index.groups[mode_index.group_indexes[turn.slot] else return]
  count = turn.first_frame / group.pattern.period
  found.extend(group.allowed_members(settings).map(slot => mode_index.turn_indexes[slot][count]))
}

pub fn ModeIndex.new(framing: Framing, slots: [Slot], turns: [Turn]) -> ModeIndex {
  proved require is_schedule(framing, slots, turns) and framing.frames_per_cycle > 0
  proved require every slot in slots { slot.period > 0 }

  claim never panics
  claim result.is_of(slots, turns)

  groups = list_groups(slots)
  group_indexes = index_groups(slots, groups)
  turn_indexes = index_turns(framing, slots, turns, groups, group_indexes)
  leads = list_leads(framing, slots, turns, groups, group_indexes)
  other_listings = list_others(slots, group_indexes)
  ModeIndex { leads, groups, group_indexes, turn_indexes, other_listings }
}

fn index_groups(slots: [Slot], groups: [Group]) -> List<Size?> {
  proved require every slot in slots { slot.period > 0 }
  proved require every group in groups { group.is_from(slots) }
  proved require every i, a in groups, j, b in groups, index in a.members {
    i == j or not b.members.has(index)
  }

  claim never panics
  claim are_groups_of(slots, groups, result)

  var indexes = List<Size?>.filled(slots.size, none)
  for at, group in groups {
    for slot in group.members { indexes[slot] = at }
  }

  indexes
}

fn index_turns(
  framing: Framing,
  slots: [Slot],
  turns: [Turn],
  groups: [Group],
  group_indexes: [Size?],
) -> List<List<Size>> {
  proved require is_schedule(framing, slots, turns) and are_groups_of(slots, groups, group_indexes)
  proved require framing.frames_per_cycle > 0

  claim never panics
  claim are_turn_indexes_of(turns, groups, group_indexes, result)

  var indexes = List.filled_by(slots.size, slot => {
    if group_indexes[slot] is none { return List<Size>() }
    List<Size>.filled(framing.frames_per_cycle / slots[slot].period, 0)
  })

  for index, turn in turns {
    invariant every each in indexes, found in each { found < turns.size }
    invariant every done in 0..index {
      slot = turns[done].slot
      group_indexes[slot] is none
        or indexes[slot].get(turns[done].first_frame / slots[slot].period) == done
    }

    if group_indexes[turn.slot] is not none {
      indexes[turn.slot][turn.first_frame / slots[turn.slot].period] = index
    }
  }

  indexes
}

fn list_leads(
  framing: Framing,
  slots: [Slot],
  turns: [Turn],
  groups: [Group],
  group_indexes: [Size?],
) -> List<Size> {
  proved require is_schedule(framing, slots, turns) and are_groups_of(slots, groups, group_indexes)

  claim never panics
  claim are_leads_of(turns, group_indexes, result)

  var leads = List<Size>()
  for index, turn in turns {
    invariant is_ascending(leads) and every lead in leads { lead < index }
    invariant every done in 0..index {
      if is_leading(groups, group_indexes, turns[done].slot) { leads.has(done) }
    }

    if group_indexes[turn.slot] is some(at) and turn.slot != groups[at].members[0] { continue }
    leads.push(index)
  }

  prove every index, turn in turns {
    any lead in leads { are_companions(turns, group_indexes, lead, index) }
  } by {
    if group_indexes[turn.slot] is some(at) {
      spec first = groups[at].members[0]
      prove has_turn(turns, first, turn.first_frame)
    }
  }

  leads
}

fn list_others(slots: [Slot], group_indexes: [Size?]) -> Listings {
  proved require group_indexes.size == slots.size

  claim never panics
  claim are_others_of(slots, group_indexes, result)

  var others = List<Size>()
  for index, slot in slots {
    invariant every done in 0..index {
      if group_indexes[done] is none and slots[done].conditions.any(is_long) { others.has(done) }
    }

    if group_indexes[index] is none and slot.conditions.any(is_long) { others.push(index) }
  }

  Listings.new(slots, others)
}

// Returns whether the condition, which is one of the slot's at `index`, lists the value.
pub fn has_value(layout: Layout, index: Size, condition: Condition, value: Int) -> Bool {
  proved require index < layout.slots.size and layout.slots[index].conditions.has(condition)

  claim never panics
  claim result == condition.values.has(value)

  if not is_long(condition) { return condition.values.has(value) }

  mode_index = layout.mode_index
  setting = Setting { mode: condition.mode, value }

  // No other condition of the slot names this mode.
  prove setting.allows(layout.slots[index]) == condition.values.has(value)
  match mode_index.group_indexes[index] {
    some(at) => mode_index.groups[at].listings.allows(setting, index)
    none => mode_index.other_listings.allows(setting, index)
  }
}
