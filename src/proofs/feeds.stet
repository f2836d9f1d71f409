// Puts the steps of a call to a feed together.

part of feeds

// These are the last updates of the earliest cycles, which are no longer open.
spec fn has_closed(before: Feed, cycles: [CycleUpdate], after: Feed) -> Bool {
  has_same_settings(before, after)
    and after.last_closed == last_start(before.last_closed, cycles)
    and are_in_order(cycles)
    and (every update in cycles {
      update.is_closed
        and before.open.get(id_of(update)) is some(cycle)
        and is_update_of(before.layout, cycle, update)
    })
    and (every update in cycles, id: CycleId {
      if after.open.has(id) { id_of(update) < id }
    })
    and every id: CycleId {
      is_listed(cycles, id) or identical(after.open.get(id), before.open.get(id))
    }
}

// Each open cycle has given the readings that were due, which these have.
spec fn has_updated(before: Feed, cycles: [CycleUpdate], after: Feed) -> Bool {
  has_same_settings(before, after)
    and after.last_closed == before.last_closed
    and are_in_order(cycles)
    and (every update in cycles { is_news_from(before, update) })
    and every id: CycleId {
      if before.open.get(id) is some(cycle) {
        (if has_news(before.layout, cycle) { is_listed(cycles, id) })
          and after.open.get(id) is some(next)
          and is_with_readings(before.layout, cycle, next)
      } else {
        not after.open.has(id)
      }
    }
}

spec fn is_news_from(feed: Feed, update: CycleUpdate) -> Bool {
  not update.is_closed
    and not update.readings.is_empty()
    and feed.open.get(id_of(update)) is some(cycle)
    and is_update_of(feed.layout, cycle, update)
}

proof fn update_has_the_news(layout: Layout, cycle: OpenCycle, update: CycleUpdate) {
  require is_update_of(layout, cycle, update)

  claim id_of(update) == (cycle.start, cycle.number)
  claim if has_news(layout, cycle) { not update.readings.is_empty() }
}

proof fn admission_only_gains(
  before: Feed,
  frames: [Frame],
  middle: Feed,
  frame: Frame,
  now: Int,
  defect: Defect?,
  after: Feed,
) {
  require only_gains(before, frames, middle), frames.has(frame)
  require is_admission(middle, frame, now, defect, after)

  claim only_gains(before, frames, after)
}

proof fn parts_make_a_report(
  before: Feed,
  last_due: Int,
  closed: [CycleUpdate],
  outages: [Outage],
  middle: Feed,
  open: [CycleUpdate],
  after: Feed,
) {
  require has_closed(before, closed, middle), has_updated(middle, open, after)
  require are_outages_since(before.layout.framing, before.last_closed, closed, outages)
  require every update in closed { update.start.micros() <= last_due }
  require every id: CycleId {
    if middle.open.has(id) { id.0.micros() > last_due }
  }

  claim is_report(before, last_due, closed + open, outages, after)

  prove (closed + open).filter(update => update.is_closed) == closed
}

proof fn closed_cycles_stay_closed(
  before: Feed,
  frames: [Frame],
  taken: Feed,
  last_due: Int,
  cycles: [CycleUpdate],
  outages: [Outage],
  after: Feed,
) {
  require only_gains(before, frames, taken), is_report(taken, last_due, cycles, outages, after)

  claim keeps_closed(before, cycles, after)

  spec closed = cycles.filter(update => update.is_closed)
  prove are_in_order(closed)
  prove every update in closed { after.last_closed is some(last) and update.start <= last }
  prove if before.last_closed is some(earlier) {
    after.last_closed is some(last) and earlier <= last
  }

  prove every id: CycleId {
    if has_finished(before, id) { has_finished(taken, id) }
  }

  prove every id: CycleId {
    if after.open.has(id) { taken.open.has(id) }
  }
}
