// The terms that claims use for what one call should do to a feed. None of this is built.

import ./decoder { Outage, Rejection }
import ./feeds { CycleId, Feed }
import ./framing { Defect, Frame, Framing, Position }
import ./layouts { Layout }
import ./news {
  are_close, belongs_in, differs_from_first, is_due_a_reading, is_update_of, is_with_frame,
  is_with_readings,
}
import ./open_cycles { CycleUpdate, OpenCycle }
import ./origins { defect_of, is_at_most_half_frame, is_position_of, origin_of }

// The two have one number, and start within half a frame of each other.
pub spec fn are_twins(framing: Framing, a: CycleId, b: CycleId) -> Bool {
  a.1 == b.1 and are_close(framing, a.0.micros(), b.0.micros())
}

pub spec fn id_of(update: CycleUpdate) -> CycleId { (update.start, update.number) }

pub spec fn has_same_settings(before: Feed, after: Feed) -> Bool {
  identical(after.layout, before.layout) and after.wait == before.wait
}

// The frames were admitted one at a time, and those that were rejected are listed in order.
pub spec fn is_intake(
  before: Feed,
  frames: [Frame],
  now: Int,
  rejections: [Rejection],
  after: Feed,
) -> Bool {
  frame = frames.last() else return rejections.is_empty() and identical(after, before)
  index = frames.size - 1
  defect = if rejections.last() is some(last) and last.frame == index {
    some(last.defect)
  } else {
    none
  }

  earlier = if defect is none { rejections } else { rejections[..rejections.size - 1] }
  any middle: Feed {
    is_intake(before, frames[..index], now, earlier, middle)
      and is_admission(middle, frame, now, defect, after)
  }
}

// The frame is unusable, early or late, and changes nothing, or else it's added to its cycle.
pub spec fn is_admission(
  before: Feed,
  frame: Frame,
  now: Int,
  defect: Defect?,
  after: Feed,
) -> Bool {
  opaque
  if refusal_of(before, frame, now) is some(reason) {
    return defect == reason and identical(after, before)
  }

  any id: CycleId, cycle: OpenCycle, position: Position {
    is_home_of(before, frame, id)
      and is_added_to(before, id, cycle, position, frame, after)
      and if differs_from_first(cycle, position.frame, frame) {
        defect == :conflicting
      } else {
        defect is none
      }
  }
}

spec fn refusal_of(feed: Feed, frame: Frame, now: Int) -> Defect? {
  if defect_of(feed.layout.framing, frame) is some(defect) { return defect }
  if frame.time > now { return :early }

  is_late = is_too_late(feed, origin_of(feed.layout.framing, frame).cycle_start)
    and every id: CycleId { not can_join(feed, frame, id) }
  if is_late { :late } else { none }
}

// The start is before that of the last cycle to close, or at most half a frame after.
spec fn is_too_late(feed: Feed, start: Int) -> Bool {
  feed.last_closed is some(closed)
    and is_at_most_half_frame(feed.layout.framing, start - closed.micros())
}

spec fn can_join(feed: Feed, frame: Frame, id: CycleId) -> Bool {
  feed.open.has(id) and belongs_in(feed.layout.framing, frame, id.0, id.1)
}

// This is the earliest cycle that the frame can join, or if there's none, the one that it implies.
pub spec fn is_home_of(feed: Feed, frame: Frame, id: CycleId) -> Bool {
  if feed.open.has(id) {
    can_join(feed, frame, id) and every other: CycleId {
      if can_join(feed, frame, other) { id.0 <= other.0 }
    }
  } else {
    is_implied_by(feed.layout.framing, frame, id)
      and every other: CycleId { not can_join(feed, frame, other) }
  }
}

pub spec fn is_implied_by(framing: Framing, frame: Frame, id: CycleId) -> Bool {
  origin = origin_of(framing, frame)
  id.0.micros() == origin.cycle_start and id.1 == origin.cycle_number
}

// `cycle` is the open one with this id, or else a blank one. It gains the frame, and that's all.
pub spec fn is_added_to(
  before: Feed,
  id: CycleId,
  cycle: OpenCycle,
  position: Position,
  frame: Frame,
  after: Feed,
) -> Bool {
  is_position_of(before.layout.framing, frame, position)
    and (if before.open.get(id) is some(found) {
      identical(cycle, found)
    } else {
      cycle.is_blank()
    })
    and after.open.get(id) is some(grown)
    and is_with_frame(cycle, position, frame, grown)
    and has_same_settings(before, after)
    and after.last_closed == before.last_closed
    and every other: CycleId {
      other == id or identical(after.open.get(other), before.open.get(other))
    }
}

// No cycle forgets a reading that it gave, none opens too late, and each new frame is the caller's.
pub spec fn only_gains(before: Feed, frames: [Frame], after: Feed) -> Bool {
  opaque
  has_same_settings(before, after)
    and after.last_closed == before.last_closed
    and (every id: CycleId {
      if before.open.get(id) is some(cycle) {
        after.open.get(id) is some(grown) and grown.is_reported == cycle.is_reported
      } else {
        not (after.open.has(id) and is_too_late(before, id.0.micros()))
      }
    })
    and every id: CycleId, place: Size {
      if first_copy(after, id, place) is some(frame) {
        first_copy(before, id, place) == frame or frames.has(frame)
      }
    }
}

spec fn first_copy(feed: Feed, id: CycleId, place: Size) -> Frame? {
  cycle = try feed.open.get(id)
  some(some(first)) = cycle.frames.copies.get(place) else return none
  first.frame
}

// The cycles that start at `last_due` or before have closed, and the rest have given the readings
// that were due. Just those with something to say are listed, in order.
pub spec fn is_report(
  before: Feed,
  last_due: Int,
  cycles: [CycleUpdate],
  outages: [Outage],
  after: Feed,
) -> Bool {
  opaque
  layout = before.layout
  closed = cycles.filter(update => update.is_closed)
  has_same_settings(before, after)
    and are_in_order(cycles)
    and (every update in cycles {
      before.open.get(id_of(update)) is some(cycle)
        and is_update_of(layout, cycle, update)
        and update.is_closed == (update.start.micros() <= last_due)
        and (update.is_closed or not update.readings.is_empty())
    })
    and (every id: CycleId {
      match before.open.get(id) {
        none => not after.open.has(id)
        some(_) if id.0.micros() <= last_due => is_listed(cycles, id) and not after.open.has(id)
        some(cycle) => (if has_news(layout, cycle) { is_listed(cycles, id) })
          and after.open.get(id) is some(next)
          and is_with_readings(layout, cycle, next)
      }
    })
    and are_outages_since(layout.framing, before.last_closed, closed, outages)
    and after.last_closed == last_start(before.last_closed, closed)
}

pub spec fn are_in_order(cycles: [CycleUpdate]) -> Bool {
  every i in 0..cycles.size, j in i + 1..cycles.size { id_of(cycles[i]) < id_of(cycles[j]) }
}

pub spec fn is_listed(cycles: [CycleUpdate], id: CycleId) -> Bool {
  any update in cycles { id_of(update) == id }
}

pub spec fn has_news(layout: Layout, cycle: OpenCycle) -> Bool {
  any index in 0..layout.turns.size { is_due_a_reading(layout, cycle, index) }
}

pub spec fn last_start(earlier: Moment?, closed: [CycleUpdate]) -> Moment? {
  closed.last()?.start else earlier
}

// There's an outage just where more than half a frame passes before a cycle that closed. `earlier`
// is the start of the last one that closed before these.
pub spec fn are_outages_since(
  framing: Framing,
  earlier: Moment?,
  closed: [CycleUpdate],
  outages: [Outage],
) -> Bool {
  cycle = closed.last() else return outages.is_empty()
  rest = closed[..closed.size - 1]
  previous = last_start(earlier, rest) else return outages.is_empty()
  end = previous.micros() + framing.cycle_duration
  if is_at_most_half_frame(framing, cycle.start.micros() - end) {
    return are_outages_since(framing, earlier, rest, outages)
  }

  outages.last() is some(outage)
    and outage.start.micros() == end
    and outage.end == cycle.start
    and are_outages_since(framing, earlier, rest, outages[..outages.size - 1])
}

// The feed is past the cycle's start, and has nothing open that could be the same cycle.
pub spec fn has_finished(feed: Feed, id: CycleId) -> Bool {
  feed.last_closed is some(closed) and id.0 <= closed and every other: CycleId {
    not (feed.open.has(other) and are_twins(feed.layout.framing, id, other))
  }
}

// A cycle that closes is finished. One that's finished stays so, and isn't listed again, even with
// a start that's up to half a frame different.
pub spec fn keeps_closed(before: Feed, cycles: [CycleUpdate], after: Feed) -> Bool {
  opaque
  (every update in cycles {
    if update.is_closed { has_finished(after, id_of(update)) }
  })
    and every id: CycleId {
      if has_finished(before, id) {
        has_finished(after, id)
          and every update in cycles { not are_twins(before.layout.framing, id, id_of(update)) }
      }
    }
}
