// Builds large layouts and their scripts for the C tests, one at a time. A frame has a 16-bit
// counter, a 16-bit mode and then words of 16 bits. Each channel has one slot, at its own index.
#ifndef BUILDER_H
#define BUILDER_H

#undef NDEBUG
#include <assert.h>

#include "decom.h"

enum { MODE = 0, MODE_OFFSET = 16, HEADER_SIZE = 4 };
enum { MAX_SLOTS = 20000, MAX_PIECES = 16, MAX_CONDITIONS = 2, MAX_VALUES = 65536 };
enum { MAX_SCRIPT = 200000 };

static decom_Framing framing;
static decom_Channel channels[MAX_SLOTS];
static decom_Slot slots[MAX_SLOTS];
static decom_Piece pieces[MAX_SLOTS][MAX_PIECES];
static decom_Condition conditions[MAX_SLOTS][MAX_CONDITIONS];
static decom_Reading script[MAX_SCRIPT];
static size_t slot_count, script_size;

// The numbers from 0 up, for lists of values to point into.
static int64_t counting[MAX_VALUES];

static inline void begin_layout(uint32_t frame_size, uint32_t frames, int64_t cycle_duration) {
  for (int i = 0; i < MAX_VALUES; i++) counting[i] = i;
  slot_count = script_size = 0;
  framing = (decom_Framing){
    .frame_size = frame_size,
    .frames_per_cycle = frames,
    .cycle_duration = cycle_duration,
    .frame_counter = {.offset = 0, .width = 16},
  };
}

// Gives the channel this value from the start of a frame of the pass.
static inline void set_from(int64_t frame, uint32_t channel, int64_t value) {
  assert(script_size < MAX_SCRIPT);
  int64_t time = frame * framing.cycle_duration / framing.frames_per_cycle;
  script[script_size++] = (decom_Reading){time, channel, value};
}

static inline uint32_t add_slot(uint32_t offset, uint32_t period, uint32_t frame) {
  uint32_t id = slot_count++;
  assert(id < MAX_SLOTS);
  channels[id] = (decom_Channel){.width = 16};
  pieces[id][0] = (decom_Piece){.frame = frame, .field = {.offset = offset, .width = 16}};
  slots[id] = (decom_Slot){.channel = id, .period = period, .pieces = {pieces[id], 1, 0}};
  return id;
}

// Adds a channel whose value is always its own index.
static inline uint32_t add_word(uint32_t word, uint32_t period, uint32_t frame) {
  uint32_t id = add_slot(HEADER_SIZE * 8 + word * 16, period, frame);
  set_from(0, id, id);
  return id;
}

static inline void make_mode(uint32_t id, int64_t *values, size_t count) {
  channels[id].kind = (decom_Kind){.kind = decom_Kind_mode, .mode = {values, count, 0}};
}

// Cuts the slot into equal pieces. Each is in the frame of its period after that of the one before.
static inline void split(uint32_t id, uint32_t count) {
  assert(count <= MAX_PIECES);
  decom_Piece whole = pieces[id][0];
  uint32_t width = whole.field.width / count;
  for (uint32_t i = 0; i < count; i++) {
    uint32_t frame = (whole.frame + i) % slots[id].period;
    pieces[id][i] = (decom_Piece){frame, {whole.field.offset + i * width, width}};
  }
  slots[id].pieces.size = count;
}

static inline void add_condition(uint32_t id, uint32_t mode, int64_t *values, size_t count) {
  assert(slots[id].conditions.size < MAX_CONDITIONS);
  slots[id].conditions.data = conditions[id];
  conditions[id][slots[id].conditions.size++] = (decom_Condition){mode, {values, count, 0}};
}

static inline decom_LayoutOrBadLayout check_layout(void) {
  return decom_Layout_new(&framing, (decom_ChannelSlice){channels, slot_count},
                          (decom_SlotSlice){slots, slot_count});
}

static inline decom_FrameList rehearse(const decom_Layout *layout, decom_Span span) {
  decom_FrameListOrBadRehearsal frames =
    decom_encode(layout, &span, (decom_ReadingSlice){script, script_size});
  assert(frames.kind == decom_FrameListOrBadRehearsal_ok);
  return frames.ok;
}

// A layout with some words that rotate through the cycle, and some that have a channel for each of
// the mode's values. Those are sent in `parts` pieces. `padding` is unused bytes at a frame's end.
typedef struct { uint32_t frames, rotating, switched, modes, parts, padding; } Shape;

// The layout of 17,277 slots that README.md gives figures for. A frame has 1 KiB.
static const Shape large = {.frames = 256, .rotating = 64, .switched = 446, .modes = 2, .parts = 1};

enum { SHAPE_CYCLE_MICROSECONDS = 10000000 };

// The script's mode is always 0.
static inline void build_shape(Shape shape) {
  uint32_t words = shape.rotating + shape.switched;
  begin_layout(HEADER_SIZE + words * 2 + shape.padding, shape.frames, SHAPE_CYCLE_MICROSECONDS);
  make_mode(add_slot(MODE_OFFSET, 1, 0), counting, shape.modes);
  set_from(0, MODE, 0);

  for (uint32_t word = 0; word < shape.rotating; word++) {
    for (uint32_t frame = 0; frame < shape.frames; frame++) add_word(word, shape.frames, frame);
  }

  for (uint32_t word = shape.rotating; word < words; word++) {
    for (uint32_t value = 0; value < shape.modes; value++) {
      uint32_t id = add_word(word, shape.parts, 0);
      split(id, shape.parts);
      add_condition(id, MODE, &counting[value], 1);
    }
  }
}

#endif
