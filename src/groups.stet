// Groups the slots that modes choose among, and indexes each group by its modes' values. A frame's
// modes then lead straight to the slots that it has, however many others they could have chosen.

import ./channels { Slot }
import ./listings { Listings, Setting, is_long }
import ./sorted_lists { is_among }

// Up to this many slots are quicker to try one by one than to look up.
const few_slots = 8

// Which frames of its period a slot's pieces are in, and which modes it depends on.
pub data Pattern { period: u32, frames: List<u32>, modes: List<u32> }

// The slots that have one pattern, by their indexes in the layout.
pub type Group {
  pub readonly pattern: Pattern,
  pub readonly members: List<Size>,
  pub readonly listings: Listings,
}
  claim not @members.is_empty()

pub spec fn Pattern.fits(self, slot: Slot) -> Bool {
  slot.period == @period
    and (every piece in slot.pieces { @frames.has(piece.frame) })
    and (every frame in @frames {
      any piece in slot.pieces { piece.frame == frame }
    })
    and (every condition in slot.conditions { @modes.has(condition.mode) })
    and every mode in @modes {
      any condition in slot.conditions { condition.mode == mode }
    }
}

// The members have the group's pattern, and each is listed under just the settings that allow it.
pub spec fn Group.is_from(self, slots: [Slot]) -> Bool {
  (every index in @members { slots.get(index) is some(slot) and @pattern.fits(slot) })
    and @listings.are_of(slots, @members)
}

// Returns a group for each pattern whose slots are worth looking up. Other slots aren't in any.
pub fn list_groups(slots: [Slot]) -> List<Group> {
  claim never panics
  claim every group in result { group.is_from(slots) }
  claim every i, a in result, j, b in result, index in a.members {
    i == j or not b.members.has(index)
  }

  by_pattern =
    List.filled_by(slots.size, index => Size(index)).group_by(index => pattern_of(slots[index]))

  var groups = List<Group>()
  for pattern, members in by_pattern {
    invariant every group in groups { group.is_from(slots) and not _rest.has(group.pattern) }
    invariant every group in groups, index in group.members {
      pattern_of(slots[index]) == group.pattern
    }

    invariant every i, a in groups, j, b in groups { i == j or a.pattern != b.pattern }

    if not pattern.modes.is_empty() and are_slow_to_try(slots, members) {
      groups.push(Group { pattern, members, listings: Listings.new(slots, members) })
    }
  }

  groups
}

// Trying a slot with a long list takes a lookup of its own, so even two of those are too many.
fn are_slow_to_try(slots: [Slot], members: [Size]) -> Bool {
  members.size > few_slots
    or (members.size > 1 and members.any(index => slots[index].conditions.any(is_long)))
}

fn pattern_of(slot: Slot) -> Pattern {
  claim never panics
  claim result.fits(slot)

  var frames = slot.pieces.map(piece => piece.frame).sorted()
  frames.dedup()
  Pattern { period: slot.period, frames, modes: slot.conditions.map(each => each.mode).sorted() }
}

// Returns the members that all of the settings allow.
pub fn Group.allowed_members(self, settings: [Setting]) -> List<Size> {
  claim never panics
  claim every slots: List<Slot>, index: Size {
    if @is_from(slots) {
      result.has(index)
        == (@members.has(index) and every setting in settings { setting.allows(slots[index]) })
    }
  }

  strictest = settings.min_by(setting => @listings.allowed_by(setting).size) else return @members
  var members = copy @listings.allowed_by(strictest)
  for count, setting in settings {
    invariant every index: Size {
      members.has(index)
        == (@listings.has(strictest, index)
          and every done in settings[..count] { @listings.has(done, index) })
    }

    if setting == strictest { continue }
    allowed = @listings.allowed_by(setting)
    members.retain(index => is_among(allowed, index))
  }

  members
}
