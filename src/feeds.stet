// Decodes a pass live, by remembering its open cycles from one call to the next.

part proofs/feeds

import sorted { SortedMap }
import ./decoder { Outage, Rejection, outage_between }
import ./dependents { are_dependents_of, list_dependents }
import ./framing { Defect, Frame, Position }
import ./layouts { Layout }
import ./news { is_update_of, is_with_readings }
import ./open_cycles { CycleUpdate, OpenCycle, frame_keeps_cycle_sound }
import ./origins { passes_check }
import ./passes {
  are_in_order, are_outages_since, are_twins, has_finished, has_news, has_same_settings, id_of,
  is_added_to, is_admission, is_home_of, is_intake, is_listed, is_report, keeps_closed, last_start,
  only_gains,
}

// Why a feed couldn't be opened.
pub type BadFeed = negative_wait

// What's new after one call to a feed.
pub data Update {
  // Each cycle that has new readings or has just closed, by start and then number.
  cycles: List<CycleUpdate>,
  // Those that end where one of the cycles that just closed begins.
  outages: List<Outage>,
  rejections: List<Rejection>,
}

// A cycle's start and number, which is the order that cycles close in.
pub type CycleId = (Moment, u64)

// Decodes one pass as its frames arrive. Only one thread may use it at a time.
pub type Feed {
  pub readonly layout: Layout,
  // In microseconds.
  pub readonly wait: Int,
  pub readonly open: SortedMap<CycleId, OpenCycle>,
  // The start of the last cycle to close, which is all that's kept of closed ones.
  pub readonly last_closed: Moment?,
  dependents: List<List<Size>>,
  // The cycles that have been given a frame in this call.
  joined: List<CycleId>,
}
  claim @open.is_valid() and are_dependents_of(@layout, @dependents)

  // An open cycle has only its own frames, and has no news unless this call gave it one.
  claim every id: CycleId {
    if @open.get(id) is some(cycle) {
      id == (cycle.start, cycle.number)
        and cycle.is_sound(@layout)
        and (cycle.new_places.is_empty() or @joined.has(id))
        and if @last_closed is some(closed) { closed <= cycle.start }
    }
  }

  // No cycle is open twice.
  claim every a: CycleId, b: CycleId {
    if @open.has(a) and @open.has(b) and are_twins(@layout.framing, a, b) { a == b }
  }

// Opens a feed, with its own copy of the layout. `wait` is how many microseconds a cycle stays open
// after its end, for stragglers.
export fn Feed.new(layout: Layout, wait: Int) -> Feed fails BadFeed {
  claim never panics
  claim succeeds == (wait >= 0)
  claim if succeeds {
    identical(result.layout, layout)
      and result.wait == wait
      and result.last_closed is none
      and every id: CycleId { not result.open.has(id) }
  }

  if wait < 0 { fail :negative_wait }

  dependents = list_dependents(layout)
  Feed { layout, wait, open: SortedMap.new(), last_closed: none, dependents, joined: [] }
}

// Takes the frames in order, and then closes the cycles that are due. `now` is in microseconds, on
// the clock that stamps the frames. Call this with no frames too, or a silent link closes nothing.
export fn Feed.receive(edit self, frames: [Frame], now: Int) -> Update {
  claim never panics except [map_is_full]

  // Each frame is taken or rejected in its turn, and then just what's new is reported.
  claim any taken: Feed {
    is_intake(old self, frames, now, result.rejections, taken)
      and only_gains(old self, frames, taken)
      and is_report(
        taken,
        now - @wait - @layout.framing.cycle_duration,
        result.cycles,
        result.outages,
        self,
      )
  }

  // Nothing more is ever heard of a cycle that has closed.
  claim keeps_closed(old self, result.cycles, self)

  // Readings wait for the last of the frames, which may dispute an earlier one.
  spec before = self
  rejections = @admit_all(frames, now)
  spec taken = self
  update = @report(i128(now) - @wait - @layout.framing.cycle_duration)
  proof closed_cycles_stay_closed(
    before,
    frames,
    taken,
    now - @wait - @layout.framing.cycle_duration,
    update.cycles,
    update.outages,
    self,
  )
  Update { ..update, rejections }
}

// Closes every open cycle. The feed still remembers the last of them, and still has to be freed.
export fn Feed.end_pass(edit self) -> Update {
  claim never panics
  claim is_report(old self, Int.max_value(), result.cycles, result.outages, self)
    and result.rejections.is_empty()
  claim keeps_closed(old self, result.cycles, self)
  claim every id: CycleId { not @open.has(id) }

  spec before = self
  update = @report(Int.max_value())
  proof closed_cycles_stay_closed(
    before,
    [],
    before,
    Int.max_value(),
    update.cycles,
    update.outages,
    self,
  )
  update
}

fn Feed.admit_all(edit self, frames: [Frame], now: Int) -> List<Rejection> {
  claim never panics except [map_is_full]
  claim is_intake(old self, frames, now, result, self) and only_gains(old self, frames, self)

  var rejections = List<Rejection>()
  for index, frame in frames {
    // Each frame is judged by the feed as the frames before it left it.
    invariant is_intake(old self, frames[..index], now, rejections, self)
    invariant every rejection in rejections { rejection.frame < index }

    spec middle = self
    found = @admit(frame, now)
    proof admission_only_gains(old self, frames, middle, frame, now, found, self)
    if found is some(defect) { rejections.push(Rejection { frame: index, defect }) }
  }

  rejections
}

// Adds the frame to the cycle that it joins or opens. Returns its defect, if it's rejected.
fn Feed.admit(edit self, frame: Frame, now: Int) -> Defect? {
  claim never panics except [map_is_full]
  claim is_admission(old self, frame, now, result, self)

  // A frame whose check word is wrong leaves no trace, so it can't dispute a good copy.
  claim if not passes_check(@layout.framing, frame.bytes) {
    result is some(:wrong_size | :wrong_marker | :damaged) and identical(self, old self)
  }

  position = @layout.framing.locate(frame) catch defect { return defect }
  if frame.time > now { return :early }

  found = @find_open(position)
  if found is none and @has_passed(position.cycle_start) { return :late }

  id = found else (position.cycle_start, position.cycle_number)
  prove is_home_of(self, frame, id)
  var cycle = @open.remove(id) else OpenCycle.new(@layout, id.0, id.1)
  spec without = cycle
  is_consistent = cycle.add(position, frame)
  proof frame_keeps_cycle_sound(@layout, without, position, frame, cycle)
  if @open.size >= Size.max_items() { map_is_full() }
  store(edit @open, id, cycle)
  @joined.push(id)
  prove is_added_to(old self, id, without, position, frame, self)
  if is_consistent { none } else { :conflicting }
}

// This is the map's own limit, named so that claims can except it. Memory runs out long before.
fn map_is_full() -> never { panic("2^48 cycles are open") }

// `put` is only proved not to panic under a `require` like this one.
fn store(edit open: SortedMap<CycleId, OpenCycle>, id: CycleId, take cycle: OpenCycle) {
  require open.size < Size.max_items()

  claim never panics

  _ = open.put(id, cycle)
}

// Returns the earliest open cycle that has the position's number and is within half a frame of it.
fn Feed.find_open(self, position: Position) -> CycleId? {
  claim never panics

  spec own = (position.cycle_start, position.cycle_number)
  claim if result is some(id) { @open.has(id) and are_twins(@layout.framing, id, own) }
  claim every other: CycleId {
    if @open.has(other) and are_twins(@layout.framing, other, own) {
      result is some(id) and id.0 <= other.0
    }
  }

  tolerance = @layout.framing.tolerance()
  number = position.cycle_number
  earliest = (position.cycle_start - tolerance, number)
  latest = (position.cycle_start + tolerance, number)
  for entry in @open.iter().at_least(earliest).at_most(latest) {
    if entry.key.1 == number { return entry.key }
  }

  none
}

// Returns whether it's too late to open a cycle with this start.
fn Feed.has_passed(self, start: Moment) -> Bool {
  @last_closed is some(closed) and start - closed <= @layout.framing.tolerance()
}

// Closes the cycles that start at `last_due` or before, and gives the others' new readings.
fn Feed.report(edit self, last_due: i128) -> Update {
  claim never panics
  claim is_report(old self, last_due, result.cycles, result.outages, self)
    and result.rejections.is_empty()

  var update = @close_cycles(last_due)
  spec closed = update.cycles
  spec middle = self
  news = @update_open_cycles()
  proof parts_make_a_report(old self, last_due, closed, update.outages, middle, news, self)
  update.cycles.append(news)
  update
}

fn Feed.close_cycles(edit self, last_due: i128) -> Update {
  claim never panics
  claim has_closed(old self, result.cycles, self) and result.rejections.is_empty()
  claim are_outages_since(@layout.framing, old @last_closed, result.cycles, result.outages)
  claim every news in result.cycles { news.start.micros() <= last_due }
  claim every id: CycleId {
    if @open.has(id) { id.0.micros() > last_due }
  }

  var cycles = List<CycleUpdate>(), outages = List<Outage>()
  while @open.first() is some(first) and first.key.0.micros() <= last_due {
    invariant has_closed(old self, cycles, self)
    invariant are_outages_since(@layout.framing, old @last_closed, cycles, outages)
    invariant every news in cycles { news.start.micros() <= last_due }

    cycle = (@open.pop_first() else panic("a cycle is open")).value
    if @last_closed is some(earlier)
        and outage_between(@layout.framing, earlier, cycle.start) is some(outage) {
      outages.push(outage)
    }

    cycles.push(cycle.last_update(@layout))
    @last_closed = cycle.start
  }

  Update { cycles, outages, rejections: [] }
}

fn Feed.update_open_cycles(edit self) -> List<CycleUpdate> {
  claim never panics
  claim has_updated(old self, result, self)

  @joined.sort()
  @joined.dedup()

  var cycles = List<CycleUpdate>()
  for count, id in @joined {
    invariant @open.is_valid() and are_in_order(cycles)
    invariant every other: CycleId {
      if @joined[..count].has(other) and (old self).open.get(other) is some(cycle) {
        (if has_news(@layout, cycle) { is_listed(cycles, other) })
          and @open.get(other) is some(next)
          and is_with_readings(@layout, cycle, next)
          and next.is_sound(@layout)
      } else {
        identical(@open.get(other), (old self).open.get(other))
      }
    }

    invariant every news in cycles {
      is_news_from(old self, news) and @joined[..count].has(id_of(news))
    }

    prove every done in @joined[..count] { done < id }
    prove every other: CycleId {
      @joined[..count + 1].has(other) == (other == id or @joined[..count].has(other))
    }

    prove identical(@open.get(id), (old self).open.get(id))
    spec earlier = @open
    edit cycle = @open.get(id) else continue  // It has just closed.
    spec before = cycle
    news = cycle.update(@layout, @dependents)
    proof update_has_the_news(@layout, before, news)
    prove id_of(news) == id and is_news_from(old self, news) == not news.readings.is_empty()
    spec after = cycle
    prove identical(@open.get(id), some(after))
    prove every other: CycleId {
      other == id or identical(@open.get(other), earlier.get(other))
    }

    if not news.readings.is_empty() { cycles.push(news) }
  }

  @joined = []  // `clear` would keep the room that the largest call took.
  cycles
}
