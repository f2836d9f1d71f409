// Groups the slots that modes choose among, and indexes each group by its modes' values. A frame's
// modes then lead straight to the slots that it has, however many others they could have chosen.

import ./channels { Condition, Slot }
import ./sorted_lists { is_among }

// Up to this many slots are quicker to try one by one than to look up.
const few_slots = 8

// Up to this many values are quicker to go through than to look up.
const few_values = 128

// Which frames of its period a slot's pieces are in, and which modes it depends on.
pub data Pattern { period: u32, frames: List<u32>, modes: List<u32> }

// A mode, and its value in some frame.
pub data Setting { mode: u32, value: Int }

// The slots that have one pattern, by their indexes in the layout.
pub type Group {
  pub readonly pattern: Pattern,
  pub readonly members: List<Size>,
  allowed: Map<Setting, List<Size>>,
}
  claim not @members.is_empty()
  claim every _, found in @allowed { is_ascending(found) }

pub spec fn is_ascending(indexes: [Size]) -> Bool {
  every i in 0..indexes.size, j in i + 1..indexes.size { indexes[i] < indexes[j] }
}

pub spec fn Pattern.fits(self, slot: Slot) -> Bool {
  slot.period == @period
    and (every piece in slot.pieces { @frames.has(piece.frame) })
    and (every frame in @frames {
      any piece in slot.pieces { piece.frame == frame }
    })
    and (every condition in slot.conditions { @modes.has(condition.mode) })
    and every mode in @modes {
      any condition in slot.conditions { condition.mode == mode }
    }
}

pub spec fn Setting.allows(self, slot: Slot) -> Bool {
  any condition in slot.conditions { @meets(condition) }
}

spec fn Setting.meets(self, condition: Condition) -> Bool {
  condition.mode == @mode and condition.values.has(@value)
}

// The members have the group's pattern, and each is listed under just the settings that allow it.
pub spec fn Group.is_from(self, slots: [Slot]) -> Bool {
  (every index in @members { slots.get(index) is some(slot) and @pattern.fits(slot) })
    and every setting: Setting, index: Size {
      is_listed(@allowed, setting, index) == (@members.has(index) and setting.allows(slots[index]))
    }
}

spec fn is_listed(allowed: Map<Setting, List<Size>>, setting: Setting, index: Size) -> Bool {
  allowed.get(setting) is some(found) and found.has(index)
}

// Returns the groups that have many members or a long list of values. Other slots aren't in any.
pub fn list_groups(slots: [Slot]) -> List<Group> {
  claim never panics
  claim every group in result { group.is_from(slots) }
  claim every i, a in result, j, b in result, index in a.members {
    i == j or not b.members.has(index)
  }

  by_pattern =
    List.filled_by(slots.size, index => Size(index)).group_by(index => pattern_of(slots[index]))

  var groups = List<Group>()
  for pattern, members in by_pattern {
    invariant every group in groups { group.is_from(slots) and not _rest.has(group.pattern) }
    invariant every group in groups, index in group.members {
      pattern_of(slots[index]) == group.pattern
    }

    invariant every i, a in groups, j, b in groups { i == j or a.pattern != b.pattern }

    has_choices = not pattern.modes.is_empty() and members.size > few_slots
    if has_choices or members.any(index => slots[index].conditions.any(is_long)) {
      groups.push(Group.new(slots, pattern, members))
    }
  }

  groups
}

pub fn is_long(condition: Condition) -> Bool { condition.values.size > few_values }

fn pattern_of(slot: Slot) -> Pattern {
  claim never panics
  claim result.fits(slot)

  var frames = slot.pieces.map(piece => piece.frame).sorted()
  frames.dedup()
  Pattern { period: slot.period, frames, modes: slot.conditions.map(each => each.mode).sorted() }
}

fn Group.new(slots: [Slot], pattern: Pattern, members: [Size]) -> Group {
  proved require not members.is_empty() and is_ascending(members)
  proved require every index in members { slots.get(index) is some(slot) and pattern.fits(slot) }

  claim never panics
  claim result.pattern == pattern and result.members == members and result.is_from(slots)

  var allowed = Map<Setting, List<Size>>()
  for count, index in members {
    invariant every _, found in allowed { is_ascending(found) }
    invariant every setting: Setting, other: Size {
      is_listed(allowed, setting, other)
        == (members[..count].has(other) and setting.allows(slots[other]))
    }

    spec before = allowed
    for at, condition in slots[index].conditions {
      invariant every setting: Setting, other: Size {
        is_listed(allowed, setting, other)
          == (is_listed(before, setting, other)
            or (other == index
              and any done in slots[index].conditions[..at] { setting.meets(done) }))
      }

      add_condition(edit allowed, condition, index)
    }
  }

  Group { pattern, members, allowed }
}

fn add_condition(edit allowed: Map<Setting, List<Size>>, condition: Condition, index: Size) {
  proved require every _, found in allowed { is_ascending(found) }
  proved require every setting: Setting, other: Size {
    if is_listed(allowed, setting, other) { other <= index }
  }

  claim never panics
  claim every _, found in allowed { is_ascending(found) }
  claim every setting: Setting, other: Size {
    is_listed(allowed, setting, other)
      == (is_listed(old allowed, setting, other) or (other == index and setting.meets(condition)))
  }

  for count, value in condition.values {
    invariant every _, found in allowed { is_ascending(found) }
    invariant every setting: Setting, other: Size {
      is_listed(allowed, setting, other)
        == (is_listed(old allowed, setting, other)
          or (other == index
            and setting.mode == condition.mode
            and condition.values[..count].has(setting.value)))
    }

    edit found = allowed.get_or_insert(Setting { mode: condition.mode, value }, [])
    if found.last() != index { found.push(index) }
  }
}

// Returns the members that all of the settings allow.
pub fn Group.allowed_members(self, settings: [Setting]) -> List<Size> {
  claim never panics
  claim every slots: List<Slot>, index: Size {
    if @is_from(slots) {
      result.has(index)
        == (@members.has(index) and every setting in settings { setting.allows(slots[index]) })
    }
  }

  strictest = settings.min_by(setting => @allowed_by(setting).size) else return @members
  var members = copy @allowed_by(strictest)
  for count, setting in settings {
    invariant every index: Size {
      members.has(index)
        == (is_listed(@allowed, strictest, index)
          and every done in settings[..count] { is_listed(@allowed, done, index) })
    }

    if setting == strictest { continue }
    allowed = @allowed_by(setting)
    members.retain(index => is_among(allowed, index))
  }

  members
}

pub fn Group.allows(self, setting: Setting, index: Size) -> Bool {
  claim never panics
  claim every slots: List<Slot> {
    if @is_from(slots) and @members.has(index) { result == setting.allows(slots[index]) }
  }

  is_among(@allowed_by(setting), index)
}

fn Group.allowed_by(self, setting: Setting) -> [Size] {
  if @allowed.get(setting) is some(found) { found } else { [] }
}
