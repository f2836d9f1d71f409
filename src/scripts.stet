// The terms that claims use for what a rehearsal's script says. None of this is built.

import ./channels { Channel, Reading }
import ./origins { is_in_time }
import ./timeline { BadRehearsal }

// Every reading has a possible time and fits its channel, and no two give a channel different
// values at once.
pub spec fn is_sendable(channels: [Channel], script: [Reading]) -> Bool {
  (every reading in script { is_in_time(reading.time) and fits_channel(channels, reading) })
    and is_consistent(script)
}

pub spec fn fits_channel(channels: [Channel], reading: Reading) -> Bool {
  channel = channels.get(reading.channel) else return false
  channel.can_carry(reading.value)
    and if channel.kind is :mode(listed) { listed.has(reading.value) }
}

pub spec fn is_consistent(script: [Reading]) -> Bool {
  every a in script, b in script {
    a.channel != b.channel or a.time != b.time or a.value == b.value
  }
}

// The script really has this problem, at the reading or the time that it names.
pub spec fn is_script_problem(
  channels: [Channel],
  script: [Reading],
  problem: BadRehearsal,
) -> Bool {
  match problem {
    :unknown_channel(index) =>
      script.get(index) is some(reading) and reading.channel >= channels.size
    :out_of_range(index) => script.get(index) is some(reading)
      and channels.get(reading.channel) is some(channel)
      and not channel.can_carry(reading.value)
    :unlisted_mode(index) => script.get(index) is some(reading)
      and channels.get(reading.channel) is some(channel)
      and channel.kind is :mode(listed)
      and not listed.has(reading.value)
    :contradiction(index) => script.get(index) is some(reading) and any other in script {
      other.channel == reading.channel
        and other.time == reading.time
        and other.value != reading.value
    }
    :bad_time(index) => script.get(index) is some(reading) and not is_in_time(reading.time)
    :no_reading(wanted) => scripted_value(script, wanted.channel, wanted.time.micros()) is none
    :too_late => false
  }
}

// The value of the channel's latest reading as of a time, which is in microseconds.
pub spec fn scripted_value(script: [Reading], channel: u32, time: Int) -> Int? {
  opaque
  latest_reading(script, channel, time)?.value
}

pub spec fn latest_reading(script: [Reading], channel: u32, time: Int) -> Reading? {
  claim if result is some(latest) { script.has(latest) and is_made_by(latest, channel, time) }
  claim every reading in script {
    if is_made_by(reading, channel, time) { result is some(latest) and reading.time <= latest.time }
  }

  last = try script.last()
  earlier = latest_reading(script[..script.size - 1], channel, time)
  if not is_made_by(last, channel, time) { return earlier }
  if earlier is some(other) and other.time > last.time { other } else { last }
}

spec fn is_made_by(reading: Reading, channel: u32, time: Int) -> Bool {
  reading.channel == channel and reading.time <= time
}
