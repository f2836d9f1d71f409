// A mode that chooses among pages gives the same answers whether or not there are enough of them to
// be indexed. A cycle has two frames of four bytes, and a byte lasts 1 ms. Byte 0 is the frame
// counter, byte 1 is the page's own, and byte 2 is channel 0, which is the mode.

import ./bits { Field }
import ./channels { Channel, Piece }
import ./decoder { Gap, decode }
import ./encoder { Span, encode }
import ./feeds { Feed }
import ./fixtures { at, byte_of, set }
import ./framing { Frame, Framing }
import ./layouts { Layout }
import ./timeline { Unscripted }

const paged_framing = Framing {
  frame_size: 4,
  frames_per_cycle: 2,
  cycle_duration: 8000,
  frame_counter: Field { offset: 0, width: 8 },
}

const one_cycle = Span { start: 0, cycle_count: 1 }

fn mode_of(count: Int) -> Channel {
  Channel { kind: :mode(List.filled_by(count, value => value)), width: 8 }
}

// Page p is channel p + 1, which has a byte in each frame of its period.
fn paged_layout(page_count: Int, period: u32) -> Layout {
  var channels: List<Channel> = [mode_of(page_count)]
  var slots: List<Slot> = [Slot { channel: 0, pieces: [byte_of(0, 2)] }]
  pieces = List.filled_by(period, frame => byte_of(u32(frame), 1))
  for page in 0..page_count {
    channels.push(Channel { width: u8(8 * period) })
    conditions: List<Condition> = [Condition { mode: 0, values: [page] }]
    slots.push(Slot { channel: u32(page + 1), period, pieces, conditions })
  }

  Layout.new(paged_framing, channels, slots)
}

fn frames_of(first: List<u8>, second: List<u8>) -> List<Frame> {
  [Frame { time: 0, bytes: first }, Frame { time: 4000, bytes: second }]
}

test "a page that changes inside a split value gives a gap for just those two pages" {
  layout = paged_layout(each(8, 9, 200), 2)
  frames = frames_of([0x00, 0x12, 0x03, 0x00], [0x01, 0x34, 0x07, 0x00])
  cycle = decode(layout, frames).cycles[0]
  expect cycle.readings == [set(2, 0, 3), set(6, 0, 7)]
  expect cycle.gaps == [
    Gap { time: at(1), channel: 4, reason: :mode_changed },
    Gap { time: at(1), channel: 8, reason: :mode_changed },
  ]

  var feed = Feed.new(layout, 1_000_000)
  news = frames.flat_map(frame => feed.receive([frame], frame.time).cycles)
  expect news.flat_map(update => update.readings) == cycle.readings
  expect feed.end_pass().cycles[0].gaps == cycle.gaps
}

test "a split value is read if its page stays the same" {
  layout = paged_layout(each(8, 9, 200), 2)
  cycle = decode(layout, frames_of([0x00, 0x12, 0x07, 0x00], [0x01, 0x34, 0x07, 0x00])).cycles[0]
  expect cycle.readings == [set(1, 8, 0x1234), set(2, 0, 7), set(6, 0, 7)]
  expect cycle.gaps.is_empty()
}

test "a script needs its mode, and just the page that the mode chooses" {
  page_count = each(8, 9, 200)
  layout = paged_layout(page_count, 1)
  every_page = List.filled_by(page_count, page => set(0, u32(page + 1), 99))
  expect encode(layout, one_cycle, every_page) fails :no_reading(Unscripted {
    channel: 0,
    time: at(2),
  })

  expect encode(layout, one_cycle, [set(0, 0, 5)]) fails :no_reading(Unscripted {
    channel: 6,
    time: at(1),
  })

  expect encode(layout, one_cycle, [set(0, 0, 5), set(0, 6, 99)])
    == frames_of([0x00, 0x63, 0x05, 0x00], [0x01, 0x63, 0x05, 0x00])
}

// Channel 1 is a second mode, in byte 3. The first page has its conditions the other way round, so
// it's ruled out before the missing mode is asked for. Channel 3 is sent before either mode, and is
// missing too.
test "a script is refused for the first mode that a page asks for, even if another rules it out" {
  page_count = each(8, 9, 200)
  var slots: List<Slot> = [
    Slot { channel: 0, pieces: [byte_of(0, 2)] },
    Slot { channel: 1, pieces: [byte_of(0, 3)] },
    Slot { channel: 3, pieces: [Piece { frame: 0, field: Field { offset: 12, width: 4 } }] },
  ]

  for page in 0..page_count {
    var conditions: List<Condition> = [
      Condition { mode: 0, values: [page] },
      Condition { mode: 1, values: [0] },
    ]

    if page == 0 { conditions.reverse() }
    piece = Piece { frame: 0, field: Field { offset: 8, width: 4 } }
    slots.push(Slot { channel: 2, pieces: [piece], conditions })
  }

  channels = [mode_of(page_count), mode_of(2), Channel { width: 4 }, Channel { width: 4 }]
  layout = Layout.new(paged_framing, channels, slots)
  expect encode(layout, one_cycle, [set(0, 1, 1)]) fails :no_reading(Unscripted {
    channel: 0,
    time: at(2),
  })
}
