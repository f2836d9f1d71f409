// Decodes a pass live, by remembering its open cycles from one call to the next.

import sorted { SortedMap }
import ./decoder { Outage, Rejection, outage_between }
import ./dependents { list_dependents }
import ./framing { Defect, Frame, Position }
import ./layouts { Layout }
import ./open_cycles { CycleUpdate, OpenCycle }

// Why a feed couldn't be opened.
pub type BadFeed = negative_wait

// What's new after one call to a feed.
pub data Update {
  // Each cycle that has new readings or has just closed, by start and then number.
  cycles: List<CycleUpdate>,
  // Those that end where one of the cycles that just closed begins.
  outages: List<Outage>,
  rejections: List<Rejection>,
}

// A cycle's start and number, which is the order that cycles close in.
type CycleId = (Moment, u64)

// Decodes one pass as its frames arrive. Only one thread may use it at a time.
pub type Feed {
  layout: Layout,
  dependents: List<List<Size>>,
  // In microseconds.
  wait: Int,
  open: SortedMap<CycleId, OpenCycle>,
  // The start of the last cycle to close, which is all that's kept of closed ones.
  last_closed: Moment?,
}

// Opens a feed, with its own copy of the layout. `wait` is how many microseconds a cycle stays open
// after its end, for stragglers.
export fn Feed.new(layout: Layout, wait: Int) -> Feed fails BadFeed {
  if wait < 0 { fail :negative_wait }

  dependents = list_dependents(layout)
  Feed { layout, dependents, wait, open: SortedMap.new(), last_closed: none }
}

// Takes the frames in order, and then closes the cycles that are due. `now` is in microseconds, on
// the clock that stamps the frames. Call this with no frames too, or a silent link closes nothing.
export fn Feed.receive(edit self, frames: [Frame], now: Int) -> Update {
  var joined = List<CycleId>(), rejections = List<Rejection>()
  for index, frame in frames {
    id = @admit(frame, now) catch defect {
      rejections.push(Rejection { frame: index, defect })
      continue
    }

    joined.push(id)
  }

  // Readings wait for the last of the frames, which may dispute an earlier one.
  var update = Update { cycles: [], outages: [], rejections }
  while @open.first() is some(entry) and @is_due(entry.value.start, now) {
    @close_first(edit update)
  }

  joined.sort()
  joined.dedup()
  for id in joined {
    edit cycle = @open.get(id) else continue  // It has just closed.
    news = cycle.update(@layout, @dependents)
    if not news.readings.is_empty() { update.cycles.push(news) }
  }

  update
}

// Closes every open cycle. The feed still remembers the last of them, and still has to be freed.
export fn Feed.end_pass(edit self) -> Update {
  var update = Update { cycles: [], outages: [], rejections: [] }
  while not @open.is_empty() { @close_first(edit update) }
  update
}

// Adds the frame to the cycle that it joins or opens, and returns which that is.
fn Feed.admit(edit self, frame: Frame, now: Int) -> CycleId fails Defect {
  position = @layout.framing.locate(frame)
  if frame.time > now { fail :early }

  id = @find_open(position) else @open_cycle(position)
  edit cycle = @open.get(id) else panic("the cycle was just found or opened")
  if not cycle.add(position, frame.bytes) { fail :conflicting }
  id
}

// Returns the earliest open cycle that has the position's number and is within half a frame of it.
fn Feed.find_open(self, position: Position) -> CycleId? {
  tolerance = @layout.framing.tolerance()
  number = position.cycle_number
  earliest = (position.cycle_start - tolerance, number)
  latest = (position.cycle_start + tolerance, number)
  for entry in @open.iter().at_least(earliest).at_most(latest) {
    if entry.value.number == number { return entry.key }
  }

  none
}

fn Feed.open_cycle(edit self, position: Position) -> CycleId fails Defect {
  start = position.cycle_start
  if @last_closed is some(closed) and start - closed <= @layout.framing.tolerance() { fail :late }

  id = (start, position.cycle_number)
  _ = @open.put(id, OpenCycle.new(@layout, start, position.cycle_number))
  id
}

fn Feed.is_due(self, start: Moment, now: Int) -> Bool {
  now >= i128(start.micros()) + @layout.framing.cycle_duration + @wait
}

fn Feed.close_first(edit self, edit update: Update) {
  cycle = (@open.pop_first() else panic("a cycle is open")).value
  if @last_closed is some(earlier)
      and outage_between(@layout.framing, earlier, cycle.start) is some(outage) {
    update.outages.push(outage)
  }

  update.cycles.push(cycle.last_update(@layout))
  @last_closed = cycle.start
}
