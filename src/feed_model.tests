// A slow model of a feed, which looks at every slot of every open cycle in each call. It calls none
// of the library's code.

import random { Rng }
import ./decoder { Gap, Outage, Rejection }
import ./feeds { Update }
import ./framing { Defect, Frame }
import ./link_model { Echo }
import ./open_cycles { CycleUpdate }
import ./satellite_model { Delivery, Satellite }

pub data Call { echoes: List<Echo>, now: Int }

pub fn Call.frames(self) -> List<Frame> { @echoes.map(echo => echo.frame) }

// Delays each frame by up to `max_delay`, and divides them among calls, some of which have none.
pub fn schedule_calls(echoes: [Echo], max_delay: Int, edit rng: Rng) -> List<Call> {
  delays = echoes.map(_ => [0, rng.between(0, max_delay), max_delay][rng.below(3)])
  var arrivals = List.filled_by(echoes.size, at => (echoes[at].frame.time + delays[at], at))
  arrivals.sort()

  var calls = List<Call>(), held = List<Echo>()
  haste = rng.float()
  for (now, at) in arrivals {
    if held.is_empty() and rng.chance(0.2) { calls.push(Call { echoes: [], now }) }
    held.push(echoes[at])
    if rng.chance(haste) or at == arrivals[arrivals.size - 1].1 {
      calls.push(Call { echoes: replace(edit held, []), now })
    }
  }

  calls
}

data ModelCycle {
  start: Int,
  number: u64,
  first_copies: List<Frame?>,
  deliveries: List<Delivery>,
  // The slot and the first frame of each reading so far.
  told: List<(Int, Int)> = [],
}

pub data ModelFeed {
  satellite: Satellite,
  wait: Int,
  open: List<ModelCycle> = [],
  closed_starts: List<Int> = [],
}

pub fn ModelFeed.receive(edit self, call: Call) -> Update {
  var rejections = List<Rejection>()
  for index, echo in call.echoes {
    if @admit(echo, call.now) is some(defect) {
      rejections.push(Rejection { frame: index, defect })
    }
  }

  last_due = i128(call.now) - @satellite.framing.cycle_duration - @wait
  Update { ..@report(last_due), rejections }
}

pub fn ModelFeed.end_pass(edit self) -> Update { @report(Int.max_value()) }

fn ModelFeed.is_at_most_half_frame(self, micros: Int) -> Bool {
  2 * i128(micros) * @satellite.framing.frames_per_cycle <= @satellite.framing.cycle_duration
}

fn ModelFeed.admit(edit self, echo: Echo, now: Int) -> Defect? {
  if echo.defect is some(defect) { return defect }
  if echo.frame.time > now { return :early }

  per_cycle = Int(@satellite.framing.frames_per_cycle)
  place = echo.count % per_cycle
  start = echo.frame.time - place * @satellite.framing.cycle_duration / per_cycle
  number = @satellite.cycle_number(echo.count / per_cycle)
  @open.sort_by(cycle => cycle.start)
  found = @open.find_where(
    cycle => cycle.number == number and @is_at_most_half_frame((cycle.start - start).abs())
  )

  if found is none {
    if @closed_starts.last() is some(last) and @is_at_most_half_frame(start - last) { return :late }
    first_copies = List<Frame?>.filled(per_cycle, none)
    deliveries = List.filled(per_cycle, Delivery.lost)
    @open.push(ModelCycle { start, number, first_copies, deliveries })
  }

  edit cycle = @open[found else (@open.size - 1)]
  if cycle.first_copies[place] is some(first) {
    if first.bytes == echo.frame.bytes { return none }
    cycle.deliveries[place] = :disputed
    return :conflicting
  }

  cycle.first_copies[place] = echo.frame
  cycle.deliveries[place] = :intact
  none
}

// Closes the cycles that start at `last_due` or before.
fn ModelFeed.report(edit self, last_due: i128) -> Update {
  var update = Update { cycles: [], outages: [], rejections: [] }
  @open.sort_by(cycle => (cycle.start, cycle.number))
  for index in 0..@open.size {
    start = @open[index].start
    news = @open[index].tell(@satellite, start <= last_due)
    if news.is_closed or not news.readings.is_empty() { update.cycles.push(news) }
    if not news.is_closed { continue }

    if @closed_starts.last() is some(last) {
      end = last + @satellite.framing.cycle_duration
      if not @is_at_most_half_frame(start - end) {
        update.outages.push(Outage { start: moment(end), end: moment(start) })
      }
    }

    @closed_starts.push(start)
  }

  @open.retain(cycle => cycle.start > last_due)
  update
}

fn ModelCycle.tell(edit self, satellite: Satellite, is_closed: Bool) -> CycleUpdate {
  start = moment(@start)
  measured = Satellite { ..satellite, start }.read_back(@first_copies)
  var news = CycleUpdate { start, number: @number, is_closed, readings: [], gaps: [] }
  for measurement in satellite.in_order_sent(measured) {
    turn = (measurement.slot, measurement.first_frame)
    if @told.has(turn) { continue }

    reading = measurement.reading
    match satellite.fate(measurement, measured, @deliveries) {
      :reading => {
        news.readings.push(reading)
        @told.push(turn)
      }
      :gap(reason) if is_closed =>
        news.gaps.push(Gap { time: moment(reading.time), channel: reading.channel, reason })
      :gap(_) | :silence => {}
    }
  }

  news
}

fn moment(micros: Int) -> Moment { Moment.epoch() + micros * 1us }
