// The example satellite, from hosts/c/satellite.h, and a pass in which none of its values change.

import ./bits { Field }
import ./channels { Channel, Piece, Reading, Slot }
import ./fixtures { burning, byte_of, in_mode, relaying }
import ./fixtures { current, fuel, mode, power, temperature, thrust }
import ./framing { Framing, Marker }

pub const example_framing = Framing {
  frame_size: 8,
  frames_per_cycle: 4,
  cycle_duration: 2_560_000,
  frame_counter: Field { offset: 22, width: 2 },
  cycle_counter: Field { offset: 16, width: 6 },
  markers: [Marker { field: Field { offset: 0, width: 16 }, value: 0xeb90 }],
}

pub const example_channels: List<Channel> = [
  Channel { width: 8 },
  Channel { kind: :mode([relaying, burning]), width: 8 },
  Channel { kind: :signed, width: 8 },
  Channel { width: 16 },
  Channel { width: 12 },
  Channel { width: 12 },
]

const switched = Piece { frame: 0, field: Field { offset: 40, width: 12 } }

pub const example_slots: List<Slot> = [
  Slot { channel: current, pieces: [byte_of(0, 3)] },
  Slot { channel: current, pieces: [byte_of(0, 7)] },
  Slot { channel: mode, period: 4, pieces: [byte_of(0, 4)] },
  Slot { channel: temperature, period: 4, pieces: [byte_of(1, 4)] },
  Slot { channel: fuel, period: 4, pieces: [byte_of(2, 4), byte_of(3, 4)] },
  Slot { channel: power, pieces: [switched], conditions: [in_mode(relaying)] },
  Slot { channel: thrust, pieces: [switched], conditions: [in_mode(burning)] },
]

// Each channel's value throughout the pass.
const values: List<Int> = [41, relaying, -12, 51200, 1800]

pub const steady_script = List.filled_by(values.size, index => reading(u32(index), 0))

pub fn reading(channel: u32, ms: Int) -> Reading {
  Reading { time: ms * 1000, channel, value: values[channel] }
}
