// Finds the slots whose conditions list a mode's value.
//
// This is kept by value, and not by slot, since all of a frame's slots ask about the same value.
// With 65,536 values, a sorted list or a hash set for each slot makes a pass up to six times as
// slow.

import ./channels { Condition, Slot }
import ./sorted_lists { is_among, is_ascending }

// Up to this many values are quicker to go through than to look up.
const few_values = 128

// A mode, and its value in some frame.
pub data Setting { mode: u32, value: Int }

pub spec fn Setting.allows(self, slot: Slot) -> Bool {
  any condition in slot.conditions { @meets(condition) }
}

spec fn Setting.meets(self, condition: Condition) -> Bool {
  condition.mode == @mode and condition.values.has(@value)
}

// For each setting, the indexes of the slots that it allows, out of those that were given.
pub type Listings { allowed: Map<Setting, List<Size>> }
  claim every _, found in @allowed { is_ascending(found) }

pub spec fn Listings.are_of(self, slots: [Slot], members: [Size]) -> Bool {
  (every index in members { index < slots.size }) and every setting: Setting, index: Size {
    @has(setting, index) == (members.has(index) and setting.allows(slots[index]))
  }
}

pub spec fn Listings.has(self, setting: Setting, index: Size) -> Bool {
  is_listed(@allowed, setting, index)
}

spec fn is_listed(allowed: Map<Setting, List<Size>>, setting: Setting, index: Size) -> Bool {
  allowed.get(setting) is some(found) and found.has(index)
}

pub fn Listings.new(slots: [Slot], members: [Size]) -> Listings {
  proved require is_ascending(members) and every index in members { index < slots.size }

  claim never panics
  claim result.are_of(slots, members)

  var allowed = Map<Setting, List<Size>>()
  for count, index in members {
    invariant every _, found in allowed { is_ascending(found) }

    // The members so far are each listed under just the settings that allow them.
    invariant every setting: Setting, other: Size {
      is_listed(allowed, setting, other)
        == (members[..count].has(other) and setting.allows(slots[other]))
    }

    spec before = allowed
    for at, condition in slots[index].conditions {
      invariant every setting: Setting, other: Size {
        is_listed(allowed, setting, other)
          == (is_listed(before, setting, other)
            or (other == index
              and any done in slots[index].conditions[..at] { setting.meets(done) }))
      }

      add_condition(edit allowed, condition, index)
    }
  }

  Listings { allowed }
}

fn add_condition(edit allowed: Map<Setting, List<Size>>, condition: Condition, index: Size) {
  proved require every _, found in allowed { is_ascending(found) }
  proved require every setting: Setting, other: Size {
    if is_listed(allowed, setting, other) { other <= index }
  }

  claim never panics
  claim every _, found in allowed { is_ascending(found) }
  claim every setting: Setting, other: Size {
    is_listed(allowed, setting, other)
      == (is_listed(old allowed, setting, other) or (other == index and setting.meets(condition)))
  }

  for count, value in condition.values {
    invariant every _, found in allowed { is_ascending(found) }
    invariant every setting: Setting, other: Size {
      is_listed(allowed, setting, other)
        == (is_listed(old allowed, setting, other)
          or (other == index
            and setting.mode == condition.mode
            and condition.values[..count].has(setting.value)))
    }

    edit found = allowed.get_or_insert(Setting { mode: condition.mode, value }, [])
    if found.last() != index { found.push(index) }
  }
}

// Returns the indexes of the slots that the setting allows, in order.
pub fn Listings.allowed_by(self, setting: Setting) -> [Size] {
  if @allowed.get(setting) is some(found) { found } else { [] }
}

// Returns whether the setting allows the slot at `index`.
pub fn Listings.allows(self, setting: Setting, index: Size) -> Bool {
  claim never panics
  claim result == @has(setting, index)

  is_among(@allowed_by(setting), index)
}

// Returns whether it's quicker to look a value up in listings than in the condition itself.
pub fn is_long(condition: Condition) -> Bool { condition.values.size > few_values }
