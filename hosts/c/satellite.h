// The layout of an invented satellite. It sends four 8-byte frames in each 2.56-second cycle.
//
//   frame | bytes 0-1 | 2               | 3       | 4           | 5-6 (12 bits)   | 7
//   0     | sync word | cycle and frame | current | mode        | power or thrust | current
//   1     | sync word | counters, of 6  | current | temperature | power or thrust | current
//   2     | sync word | and 2 bits      | current | fuel (high) | power or thrust | current
//   3     | sync word |                 | current | fuel (low)  | power or thrust | current
#ifndef SATELLITE_H
#define SATELLITE_H

#include "decom.h"

#define COUNT(array) (sizeof(array) / sizeof *(array))

// A list that C owns, which a capacity of 0 tells the library.
#define LIST(type, ...) {(type[]){__VA_ARGS__}, COUNT(((type[]){__VA_ARGS__})), 0}
#define PIECES(...) LIST(decom_Piece, __VA_ARGS__)
#define IN_MODE(value) LIST(decom_Condition, {.mode = MODE, .values = LIST(int64_t, value)})
#define BITS(in_frame, first_bit, bit_count) \
  {.frame = in_frame, .field = {.offset = first_bit, .width = bit_count}}

enum { CURRENT, MODE, TEMPERATURE, FUEL, POWER, THRUST };
enum { RELAYING = 1, BURNING = 2 };
enum { FRAME_SIZE = 8, CYCLE_MICROSECONDS = 2560000 };

static const decom_Framing framing = {
  .frame_size = FRAME_SIZE,
  .frames_per_cycle = 4,
  .cycle_duration = CYCLE_MICROSECONDS,
  .frame_counter = {.offset = 22, .width = 2},
  .cycle_counter = {.is_some = true, .value = {.offset = 16, .width = 6}},
  .markers = LIST(decom_Marker, {.field = {.offset = 0, .width = 16}, .value = 0xeb90}),
};

static const decom_Channel channels[] = {
  [CURRENT] = {.width = 8},
  [MODE] = {.width = 8, .kind = {decom_Kind_mode, .mode = LIST(int64_t, RELAYING, BURNING)}},
  [TEMPERATURE] = {.width = 8, .kind = {.kind = decom_Kind_signed}},
  [FUEL] = {.width = 16},
  [POWER] = {.width = 12},
  [THRUST] = {.width = 12},
};

static const decom_Slot slots[] = {
  {.channel = CURRENT, .period = 1, .pieces = PIECES(BITS(0, 24, 8))},
  {.channel = CURRENT, .period = 1, .pieces = PIECES(BITS(0, 56, 8))},
  {.channel = MODE, .period = 4, .pieces = PIECES(BITS(0, 32, 8))},
  {.channel = TEMPERATURE, .period = 4, .pieces = PIECES(BITS(1, 32, 8))},
  {.channel = FUEL, .period = 4, .pieces = PIECES(BITS(2, 32, 8), BITS(3, 32, 8))},
  {.channel = POWER, .period = 1, .pieces = PIECES(BITS(0, 40, 12)),
   .conditions = IN_MODE(RELAYING)},
  {.channel = THRUST, .period = 1, .pieces = PIECES(BITS(0, 40, 12)),
   .conditions = IN_MODE(BURNING)},
};

// A thruster burn. Times are in microseconds, and a channel keeps its value until its next
// reading.
static const decom_Reading burn[] = {
  {.time = 0, .channel = MODE, .value = RELAYING},
  {.time = 0, .channel = CURRENT, .value = 41},
  {.time = 0, .channel = TEMPERATURE, .value = -12},
  {.time = 0, .channel = FUEL, .value = 51200},
  {.time = 0, .channel = POWER, .value = 1800},
  {.time = 2500000, .channel = MODE, .value = BURNING},
  {.time = 2500000, .channel = THRUST, .value = 220},
  {.time = 3500000, .channel = CURRENT, .value = 58},
  {.time = 6000000, .channel = TEMPERATURE, .value = 7},
  {.time = 6000000, .channel = FUEL, .value = 51150},
};

static inline decom_LayoutOrBadLayout satellite_layout(void) {
  return decom_Layout_new(&framing, (decom_ChannelSlice){channels, COUNT(channels)},
                          (decom_SlotSlice){slots, COUNT(slots)});
}

#endif
