// Keeps what a feed knows of one cycle until it closes, which is its frames and the turns that
// it has already given readings for.

import ./channels { Reading }
import ./cycles { Arrival, Arrivals, LocatedFrame }
import ./decoder { Gap }
import ./framing { Position }
import ./layouts { Layout }
import ./samples { read_sample }

// What's new in one cycle. Both lists are in order of time.
pub data CycleUpdate {
  start: Moment,
  // This is 0 if there's no cycle counter.
  number: u64,
  is_closed: Bool,
  readings: List<Reading>,
  // This is empty unless the cycle has closed.
  gaps: List<Gap>,
}

// A disputed copy is kept, since later ones are still compared with it.
data FirstCopy { position: Position, bytes: List<u8>, is_disputed: Bool = false }

pub type OpenCycle {
  pub readonly start: Moment,
  pub readonly number: u64,
  // For each place in the cycle.
  copies: List<FirstCopy?>,
  // For each of the layout's turns, whether its reading has been given.
  is_reported: List<Bool>,
  // The places that have been filled since the last update.
  new_places: List<Size>,
}

pub OpenCycle is Arrivals {
  fn arrival(self, place: Int) -> Arrival? {
    match try @copies.get(place) {
      none => :missing
      some(first) if first.is_disputed => :conflicting
      some(first) => :received(LocatedFrame { position: first.position, bytes: first.bytes })
    }
  }
}

pub fn OpenCycle.new(layout: Layout, start: Moment, number: u64) -> OpenCycle {
  OpenCycle {
    start,
    number,
    copies: List.filled(layout.framing.frames_per_cycle, none),
    is_reported: List.filled(layout.turns.size, false),
    new_places: [],
  }
}

// Returns false if the frame differs from the first copy of it, which is then disputed.
pub fn OpenCycle.add(edit self, position: Position, bytes: [u8]) -> Bool {
  place = position.frame
  if edit @copies[place] is some(first) {
    if first.bytes == bytes { return true }
    first.is_disputed = true
    return false
  }

  @copies[place] = FirstCopy { position, bytes }
  @new_places.push(place)
  true
}

// Returns the readings that frames have completed since the last update.
pub fn OpenCycle.update(edit self, layout: Layout, dependents: [List<Size>]) -> CycleUpdate {
  var candidates = List<Size>()
  for place in @new_places { candidates.extend(dependents[place]) }
  candidates.sort()
  @new_places.clear()

  var readings = List<Reading>()
  for index in candidates {
    if @is_reported[index] { continue }

    turn = layout.turns[index]
    slot = layout.slots[turn.slot]
    :value(value) = read_sample(layout, self, slot, turn.first_frame) else continue
    readings.push(Reading { time: (@start + turn.delay).micros(), channel: slot.channel, value })
    @is_reported[index] = true
  }

  CycleUpdate { start: @start, number: @number, is_closed: false, readings, gaps: [] }
}

// Returns what a batch would give for each turn that hasn't had a reading.
pub fn OpenCycle.last_update(self, layout: Layout) -> CycleUpdate {
  var readings = List<Reading>(), gaps = List<Gap>()
  for index, turn in layout.turns {
    if @is_reported[index] { continue }

    slot = layout.slots[turn.slot]
    time = @start + turn.delay
    match read_sample(layout, self, slot, turn.first_frame) {
      :value(value) => readings.push(Reading { time: time.micros(), channel: slot.channel, value })
      :unavailable(reason) => gaps.push(Gap { time, channel: slot.channel, reason })
      :not_sent => {}
    }
  }

  CycleUpdate { start: @start, number: @number, is_closed: true, readings, gaps }
}
