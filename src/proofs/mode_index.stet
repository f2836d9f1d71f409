// What the index's lists say of a layout.

part of mode_index

pub spec fn ModeIndex.is_of(self, slots: [Slot], turns: [Turn]) -> Bool {
  opaque
  are_groups_of(slots, @groups, @group_indexes)
    and are_turn_indexes_of(turns, @groups, @group_indexes, @turn_indexes)
    and are_leads_of(turns, @group_indexes, @leads)
    and are_others_of(slots, @group_indexes, @other_listings)
}

// Every turn has a lead that stands for it.
spec fn are_leads_of(turns: [Turn], group_indexes: [Size?], leads: [Size]) -> Bool {
  is_ascending(leads)
    and (every lead in leads { lead < turns.size })
    and every index in 0..turns.size {
      any lead in leads { are_companions(turns, group_indexes, lead, index) }
    }
}

spec fn are_companions(turns: [Turn], group_indexes: [Size?], a: Int, b: Int) -> Bool {
  opaque
  ours = turns.get(a) else return false
  theirs = turns.get(b) else return false
  a == b
    or (group_indexes.get(ours.slot) is some(some(_))
      and group_indexes.get(ours.slot) == group_indexes.get(theirs.slot)
      and ours.first_frame == theirs.first_frame)
}

// Each slot names the group that it's a member of, if there is one.
spec fn are_groups_of(slots: [Slot], groups: [Group], group_indexes: [Size?]) -> Bool {
  opaque
  group_indexes.size == slots.size
    and (every group in groups { group.is_from(slots) and group.pattern.period > 0 })
    and (every at, group in groups, slot in group.members {
      group_indexes.get(slot) == some(some(at))
    })
    and every slot, found in group_indexes {
      if found is some(at) { groups.get(at) is some(group) and group.members.has(slot) }
    }
}

// Each turn of a group's member is listed under its slot and its period.
spec fn are_turn_indexes_of(
  turns: [Turn],
  groups: [Group],
  group_indexes: [Size?],
  turn_indexes: [List<Size>],
) -> Bool {
  opaque
  turn_indexes.size == group_indexes.size
    and (every indexes in turn_indexes, index in indexes { index < turns.size })
    and every index, turn in turns {
      group_indexes.get(turn.slot) is some(found)
        and if found is some(at) {
          groups.get(at) is some(group)
            and group.pattern.period > 0
            and (every member in group.members {
              turn_indexes.get(member) is some(indexes)
                and turn.first_frame / group.pattern.period < indexes.size
            })
            and turn_indexes[turn.slot].get(turn.first_frame / group.pattern.period) == index
        }
    }
}

// The listings are right about each slot that has a long list and no group.
spec fn are_others_of(slots: [Slot], group_indexes: [Size?], listings: Listings) -> Bool {
  opaque
  every index, slot in slots, setting: Setting {
    if group_indexes.get(index) is some(none) and slot.conditions.any(is_long) {
      listings.has(setting, index) == setting.allows(slot)
    }
  }
}

spec fn is_leading(groups: [Group], group_indexes: [Size?], slot: Size) -> Bool {
  if group_indexes.get(slot) is some(some(at)) { groups.get(at)?.members.first() == slot }
}

pub proof fn every_turn_has_a_lead(layout: Layout) {
  claim is_ascending(layout.mode_index.leads)
  claim every lead in layout.mode_index.leads { lead < layout.turns.size }
  claim every index in 0..layout.turns.size {
    any lead in layout.mode_index.leads { stands_for(layout, lead, index) }
  }
}
