// What the tests with fixed inputs share. There are two satellites, with the same six channels:
// - The small one is for tests that write frames out by hand. Its values are whole bytes, a bit
//   lasts 1 ms, and its thrust is split over two frames.
// - The example one is that of hosts/c/satellite.h, so its tests have the times and bytes that the
//   C examples show. Its frames usually come from rehearsing the steady script.

import ./bits { Field }
import ./channels { Channel, Condition, Piece, Reading, Slot }
import ./feeds { Update }
import ./framing { Frame, Framing, Marker }
import ./layouts { Layout }

pub const current: u32 = 0
pub const mode: u32 = 1
pub const temperature: u32 = 2
pub const fuel: u32 = 3
pub const power: u32 = 4
pub const thrust: u32 = 5

pub const relaying = 1
pub const burning = 2

pub fn byte_of(frame: u32, byte: u32) -> Piece {
  Piece { frame, field: Field { offset: byte * 8, width: 8 } }
}

pub fn in_mode(value: Int) -> Condition { Condition { mode, values: [value] } }

pub fn at(ms: Int) -> Moment { Moment.from_ms(ms) }

pub fn set(ms: Int, channel: u32, value: Int) -> Reading {
  Reading { time: ms * 1000, channel, value }
}

// What a feed returns if there's no news.
pub const nothing = Update { cycles: [], outages: [], rejections: [] }

// The small satellite. Each frame has six bytes, and lasts 48 ms, so a bit lasts 1 ms.
//
//   frame | byte 0            | 1       | 2           | 3       | 4                      | 5
//   0     | cycle and frame   | current | mode        | current | power or thrust (high) | 0xeb
//   1     | counters, 4 bits  | current | temperature | current | power or thrust (low)  | 0xeb
//   2     | each              | current | fuel (high) | current | power or thrust (high) | 0xeb
//   3     |                   | current | fuel (low)  | current | power or thrust (low)  | 0xeb
pub const small_framing = Framing {
  frame_size: 6,
  frames_per_cycle: 4,
  cycle_duration: 192_000,
  frame_counter: Field { offset: 4, width: 4 },
  cycle_counter: Field { offset: 0, width: 4 },
  markers: [Marker { field: Field { offset: 40, width: 8 }, value: 0xeb }],
}

pub const small_channels: List<Channel> = [
  Channel { width: 8 },
  Channel { kind: :mode([relaying, burning]), width: 8 },
  Channel { kind: :signed, width: 8 },
  Channel { width: 16 },
  Channel { width: 8 },
  Channel { width: 16 },
]

pub const small_slots: List<Slot> = [
  Slot { channel: current, pieces: [byte_of(0, 1)] },
  Slot { channel: current, pieces: [byte_of(0, 3)] },
  Slot { channel: mode, period: 4, pieces: [byte_of(0, 2)] },
  Slot { channel: temperature, period: 4, pieces: [byte_of(1, 2)] },
  Slot { channel: fuel, period: 4, pieces: [byte_of(2, 2), byte_of(3, 2)] },
  Slot { channel: power, pieces: [byte_of(0, 4)], conditions: [in_mode(relaying)] },
  Slot {
    channel: thrust,
    period: 2,
    pieces: [byte_of(0, 4), byte_of(1, 4)],
    conditions: [in_mode(burning)],
  },
]

pub fn small_layout(framing: Framing = small_framing) -> Layout {
  Layout.new(framing, small_channels, small_slots)
}

// Returns the frame that's sent after `count` others, with `payload` as its bytes 1 to 4.
pub fn nth_frame(count: Int, payload: [u8; 4] = [0; 4]) -> Frame {
  counters = u8(count / 4 % 16 * 16 + count % 4)
  Frame { time: count * 48_000, bytes: concat([[counters], payload, [0xeb]]) }
}

// The example satellite. satellite.h has a picture of its frames.
pub const example_framing = Framing {
  frame_size: 8,
  frames_per_cycle: 4,
  cycle_duration: 2_560_000,
  frame_counter: Field { offset: 22, width: 2 },
  cycle_counter: Field { offset: 16, width: 6 },
  markers: [Marker { field: Field { offset: 0, width: 16 }, value: 0xeb90 }],
}

const example_channels: List<Channel> = [
  Channel { width: 8 },
  Channel { kind: :mode([relaying, burning]), width: 8 },
  Channel { kind: :signed, width: 8 },
  Channel { width: 16 },
  Channel { width: 12 },
  Channel { width: 12 },
]

const switched = Piece { frame: 0, field: Field { offset: 40, width: 12 } }

const example_slots: List<Slot> = [
  Slot { channel: current, pieces: [byte_of(0, 3)] },
  Slot { channel: current, pieces: [byte_of(0, 7)] },
  Slot { channel: mode, period: 4, pieces: [byte_of(0, 4)] },
  Slot { channel: temperature, period: 4, pieces: [byte_of(1, 4)] },
  Slot { channel: fuel, period: 4, pieces: [byte_of(2, 4), byte_of(3, 4)] },
  Slot { channel: power, pieces: [switched], conditions: [in_mode(relaying)] },
  Slot { channel: thrust, pieces: [switched], conditions: [in_mode(burning)] },
]

pub fn example_layout(framing: Framing = example_framing) -> Layout {
  Layout.new(framing, example_channels, example_slots)
}

// Each channel's value throughout the steady script.
const values: List<Int> = [41, relaying, -12, 51200, 1800]

pub const steady_script = List.filled_by(values.size, index => reading(u32(index), 0))

pub fn reading(channel: u32, ms: Int) -> Reading { set(ms, channel, values[channel]) }
