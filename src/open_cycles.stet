// Keeps what a feed knows of one cycle until it closes, which is its frames and the turns that
// it has already given readings for.

part proofs/open_cycles

import ./candidates { readable_turns }
import ./channels { Condition, Piece, Reading, Slot }
import ./cycles { Arrival, Arrivals, LocatedFrame, fits }
import ./decoder { Gap, decode_cycle, reading_of }
import ./dependents { are_dependents_of, depends_on }
import ./evidence {
  arrival_at, has_every_piece, has_mode_piece, joined_bits, legible_value, shown_value, verdict,
}
import ./framing { Frame, Position }
import ./layouts { Layout }
import ./mode_walk { are_turns_in_order }
import ./news {
  belongs_in, differs_from_first, is_due_a_reading, is_update_of, is_with_frame, is_with_readings,
}
import ./origins { is_in_time, is_position_of }
import ./reports { are_readings_for, gets_a_reading, value_of }
import ./samples { read_sample }
import ./schedule { Turn }

// What's new in one cycle. Both lists are in the order that they were sent, as in a `Cycle`.
pub data CycleUpdate {
  start: Moment,
  // This is 0 if there's no cycle counter.
  number: u64,
  is_closed: Bool,
  readings: List<Reading>,
  // This is empty unless the cycle has closed.
  gaps: List<Gap>,
}

// A disputed copy is kept, since later ones are still compared with it.
pub data FirstCopy { frame: Frame, position: Position, is_disputed: Bool = false }

// The first frame that came for each place in a cycle.
pub data KeptFrames { copies: List<FirstCopy?> }

pub KeptFrames is Arrivals {
  fn arrival(self, place: Int) -> Arrival? {
    // Other claims see a cycle's frames through this function, so its answer is spelled out.
    claim match result {
      none => @copies.get(place) is none
      some(:missing) => @copies.get(place) is some(none)
      some(:conflicting) => @copies.get(place) is some(some(first)) and first.is_disputed
      some(:received(frame)) => @copies.get(place) is some(some(first))
        and not first.is_disputed
        and frame.bytes == first.frame.bytes
    }

    match try @copies.get(place) {
      none => :missing
      some(first) if first.is_disputed => :conflicting
      some(first) => :received(LocatedFrame { position: first.position, bytes: first.frame.bytes })
    }
  }
}

pub type OpenCycle {
  pub readonly start: Moment,
  pub readonly number: u64,
  pub readonly frames: KeptFrames,
  // For each of the layout's turns, whether its reading has been given.
  pub readonly is_reported: List<Bool>,
  // The places that have been filled since the last update.
  pub readonly new_places: List<Size>,
}

// Each frame is at its own place, and is from this cycle. A turn that's due a reading needs one of
// the new places, so an update only has to look at those turns.
pub spec fn OpenCycle.is_sound(self, layout: Layout) -> Bool {
  opaque
  @frames.copies.size == layout.framing.frames_per_cycle
    and @is_reported.size == layout.turns.size
    and is_in_time(@start.micros() + layout.framing.cycle_duration)
    and (every place, kept in @frames.copies {
      if kept is some(first) {
        is_position_of(layout.framing, first.frame, first.position)
          and first.position.frame == place
          and belongs_in(layout.framing, first.frame, @start, @number)
      }
    })
    and (every place in @new_places { place < layout.framing.frames_per_cycle })
    and every index, turn in layout.turns {
      if is_due_a_reading(layout, self, index) {
        any place in @new_places { depends_on(layout, turn, place) }
      }
    }
}

pub fn OpenCycle.new(layout: Layout, start: Moment, number: u64) -> OpenCycle {
  proved require is_in_time(start.micros() + layout.framing.cycle_duration)

  claim never panics
  claim result.is_sound(layout) and result.start == start and result.number == number
  claim result.is_blank()

  frames = KeptFrames { copies: List.filled(layout.framing.frames_per_cycle, none) }
  proof no_frames_show_nothing(layout, frames)
  is_reported = List.filled(layout.turns.size, false)
  OpenCycle { start, number, frames, is_reported, new_places: [] }
}

pub spec fn OpenCycle.is_blank(self) -> Bool {
  (every kept in @frames.copies { kept is none })
    and not @is_reported.has(true)
    and @new_places.is_empty()
}

// Returns false if the frame differs from the first copy of it, which is then disputed.
pub fn OpenCycle.add(edit self, position: Position, frame: Frame) -> Bool {
  proved require position.frame < @frames.copies.size

  claim never panics
  claim result == not differs_from_first(old self, position.frame, frame)
  claim is_with_frame(old self, position, frame, self)

  place = position.frame
  if edit @frames.copies[place] is some(first) {
    if first.frame.bytes == frame.bytes { return true }
    first.is_disputed = true
    return false
  }

  @frames.copies[place] = FirstCopy { frame, position }
  @new_places.push(place)
  true
}

// Returns the readings that frames have completed since the last update.
pub fn OpenCycle.update(edit self, layout: Layout, dependents: [List<Size>]) -> CycleUpdate {
  proved require @is_sound(layout) and are_dependents_of(layout, dependents)

  claim never panics
  claim is_update_of(layout, old self, result) and not result.is_closed
  claim is_with_readings(layout, old self, self) and @is_sound(layout)

  spec before = self
  proof sound_cycle_fits(layout, self)
  candidates = find_candidates(layout, self, dependents)
  var readings = List<Reading>()
  spec var given: [Int] = []
  for count, index in candidates {
    invariant every i in 0..given.size, j in i + 1..given.size { given[i] < given[j] }
    invariant every each in given {
      is_due_a_reading(layout, before, each)
        and every later in count..candidates.size { each < candidates[later] }
    }

    invariant every done in candidates[..count] {
      if is_due_a_reading(layout, before, done) { given.has(done) }
    }

    invariant are_readings_for(layout, before.frames, before.start, given, readings)
    invariant @is_reported.size == layout.turns.size and every each, is_reported in @is_reported {
      is_reported == (before.is_reported[each] or given.has(each))
    }

    if @is_reported[index] { continue }

    turn = layout.turns[index]
    slot = layout.slots[turn.slot]
    prove value_of(layout, @frames, turn) == shown_value(layout, @frames, slot, turn.first_frame)
    :value(value) = read_sample(layout, @frames, turn.slot, turn.first_frame) else continue
    readings.push(reading_of(slot, @start, turn, value))
    @is_reported[index] = true
    spec given += [index]
  }

  spec due = range_list(0, layout.turns.size)
    .filter(each => gets_a_reading(layout, before.frames, before.is_reported, each))
  proof same_members_sorted(given, due, (a, b) => a < b)
  @new_places.clear()
  CycleUpdate { start: @start, number: @number, is_closed: false, readings, gaps: [] }
}

// Returns the indexes of the turns that the new frames may have completed, in order.
fn find_candidates(layout: Layout, cycle: OpenCycle, dependents: [List<Size>]) -> List<Size> {
  proved require cycle.is_sound(layout) and are_dependents_of(layout, dependents)

  claim never panics
  claim are_turns_in_order(layout, result)
  claim every index in 0..layout.turns.size {
    if is_due_a_reading(layout, cycle, index) { result.has(index) }
  }

  proof sound_cycle_fits(layout, cycle)
  var leads = List<Size>()
  for count, place in cycle.new_places {
    invariant every lead in leads { lead < layout.turns.size }
    invariant every done in cycle.new_places[..count], lead in dependents[done] { leads.has(lead) }

    leads.extend(dependents[place])
  }

  readable_turns(layout, cycle.frames, leads)
}

// Returns what a batch would give for each turn that hasn't had a reading.
pub fn OpenCycle.last_update(self, layout: Layout) -> CycleUpdate {
  proved require @is_sound(layout)

  claim never panics
  claim is_update_of(layout, self, result) and result.is_closed

  proof sound_cycle_fits(layout, self)
  last = decode_cycle(layout, @frames, @start, @number, @is_reported)
  CycleUpdate {
    start: @start,
    number: @number,
    is_closed: true,
    readings: last.readings,
    gaps: last.gaps,
  }
}
