// What each channel's value is at any time in a rehearsal.

import ./channels { Channel, Reading }

// The channel that had to be sent at `time`, before any of its readings.
pub data Unscripted { channel: u32, time: Moment }

// Why frames couldn't be built. A number is the index of a reading.
pub type BadRehearsal =
  | unknown_channel(Size)
  // The value doesn't fit in the channel's bits.
  | out_of_range(Size)
  | unlisted_mode(Size)
  // An earlier reading gives the channel another value at the same time.
  | contradiction(Size)
  | no_reading(Unscripted)
  // The last cycle would end more than 18,000 years after 1970.
  | too_late

// A channel keeps each reading's value until its next reading.
pub type Timeline { by_channel: List<List<Reading>> }

pub fn Timeline.new(channels: [Channel], readings: [Reading]) -> Timeline fails BadRehearsal {
  var order = List.filled_by(readings.size, index => index)
  order.sort_by_int(index => readings[index].time.micros())

  var by_channel = List.filled(channels.size, List<Reading>())
  for index in order {
    reading = readings[index]
    channel = channels.get(reading.channel) else fail :unknown_channel(index)
    if not channel.has_room_for(reading.value) { fail :out_of_range(index) }
    if channel.is_unlisted_mode(reading.value) { fail :unlisted_mode(index) }

    edit history = by_channel[reading.channel]
    if history.last() is some(last) and last.time == reading.time and last.value != reading.value {
      fail :contradiction(index)
    }

    history.push(reading)
  }

  Timeline { by_channel }
}

pub fn Timeline.value_at(self, channel: u32, time: Moment) -> Int fails BadRehearsal {
  history = @by_channel[channel]
  count = history.partition_point(reading => reading.time <= time)
  if count == 0 { fail :no_reading(Unscripted { channel, time }) }
  history[count - 1].value
}
