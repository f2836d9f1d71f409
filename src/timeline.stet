// What each channel's value is at any time in a rehearsal.

import ./channels { Reading }
import ./layouts { Layout }
import ./origins { is_in_time }
import ./scripts { fits_channel, is_consistent, is_script_problem, is_sendable, scripted_value }

// The channel that had to be sent at `time`, before any of its readings.
pub data Unscripted { channel: u32, time: Moment }

// Why frames couldn't be built. A number is the index of a reading.
pub type BadRehearsal =
  | unknown_channel(Size)
  // The value doesn't fit in the channel's bits.
  | out_of_range(Size)
  | unlisted_mode(Size)
  // An earlier reading gives the channel another value at the same time.
  | contradiction(Size)
  | no_reading(Unscripted)
  // The cycles would begin or end more than 18,000 years from 1970.
  | too_late
  // The reading's time is more than 18,000 years from 1970.
  | bad_time(Size)

// A channel keeps each reading's value until its next reading.
pub type Timeline { pub readonly script: ProofOnly<List<Reading>>, by_channel: List<List<Reading>> }
  claim is_consistent(@script) and are_histories(@by_channel, @script)
  claim every reading in @script { is_filed(@by_channel, reading) }

// Each list is in order of time, and has only the script's readings of its own channel.
spec fn are_histories(by_channel: [List<Reading>], script: [Reading]) -> Bool {
  (every channel, history in by_channel, reading in history {
    reading.channel == channel and script.has(reading)
  })
    and every history in by_channel, i in 0..history.size, j in i..history.size {
      history[i].time < history[j].time or history[i] == history[j]
    }
}

spec fn is_filed(by_channel: [List<Reading>], reading: Reading) -> Bool {
  by_channel.get(reading.channel) is some(history) and history.has(reading)
}

pub spec fn Timeline.channel_count(self) -> Int { @by_channel.size }

pub fn Timeline.new(layout: Layout, readings: [Reading]) -> Timeline fails BadRehearsal {
  claim never panics
  claim succeeds == is_sendable(layout.channels, readings)
  claim if fails problem { is_script_problem(layout.channels, readings, problem) }
  claim if succeeds {
    result.script == readings and result.channel_count() == layout.channels.size
  }

  channels = layout.channels
  var order = List.filled_by(readings.size, index => index)
  order.sort_by_int(index => readings[index].time)

  prove every index in 0..readings.size { order.has(index) }

  var by_channel = List.filled(channels.size, List<Reading>())
  for count, index in order {
    invariant by_channel.size == channels.size and are_histories(by_channel, readings)
    invariant every done in order[..count] {
      is_in_time(readings[done].time)
        and fits_channel(channels, readings[done])
        and is_filed(by_channel, readings[done])
    }

    invariant every history in by_channel, filed in history, later in order[count..] {
      filed.time <= readings[later].time
    }

    reading = readings[index]
    if Moment.checked_from_micros(reading.time) is none { fail :bad_time(index) }
    channel = channels.get(reading.channel) else fail :unknown_channel(index)
    if not channel.has_room_for(reading.value) { fail :out_of_range(index) }
    if layout.is_unlisted_mode(reading.channel, reading.value) { fail :unlisted_mode(index) }

    edit history = by_channel[reading.channel]
    if history.last() is some(last) and last.time == reading.time and last.value != reading.value {
      fail :contradiction(index)
    }

    history.push(reading)
  }

  Timeline { script: proof_only(readings), by_channel }
}

pub fn Timeline.value_at(self, channel: u32, time: Moment) -> Int fails BadRehearsal {
  proved require channel < @channel_count()

  claim never panics

  spec scripted = scripted_value(@script, channel, time.micros())
  claim if succeeds { scripted == result } else { scripted is none }
  claim if fails problem { problem == :no_reading(Unscripted { channel, time }) }

  history = @by_channel[channel]
  count = history.partition_point(reading => reading.time <= time.micros())
  if count == 0 { fail :no_reading(Unscripted { channel, time }) }
  history[count - 1].value
}
