// Tests that a feed survives lost frames in a heap whose limit is chosen as README.md says.
#undef NDEBUG
#include <assert.h>
#include <stdio.h>

#include "decom.h"

// A frame has a counter, a mode, some words that rotate through the cycle, and some that have a
// channel for each of the mode's values. Those are sent in `parts` pieces, each in its own frame.
typedef struct { uint32_t frames, rotating, switched, modes, parts, padding; } Shape;

// This is load.c's layout, of 17,277 slots.
static const Shape large = {.frames = 256, .rotating = 64, .switched = 446, .modes = 2, .parts = 1};

enum { MAX_SLOTS = 20000, MAX_PARTS = 16, MAX_MODES = 32, CYCLE_MICROSECONDS = 10000000 };

static decom_Framing framing;
static decom_Channel channels[MAX_SLOTS];
static decom_Slot slots[MAX_SLOTS];
static decom_Piece pieces[MAX_SLOTS][MAX_PARTS];
static decom_Reading script[MAX_SLOTS];
static size_t slot_count;

static decom_Slot *add_slot(uint32_t word, uint32_t period, uint32_t frame, uint32_t parts) {
  uint32_t id = slot_count++, width = 16 / parts;
  assert(id < MAX_SLOTS);
  for (uint32_t part = 0; part < parts; part++) {
    pieces[id][part] = (decom_Piece){frame + part, {word * 16 + part * width, width}};
  }
  channels[id] = (decom_Channel){.width = 16};
  script[id] = (decom_Reading){.channel = id};
  slots[id] = (decom_Slot){.channel = id, .period = period, .pieces = {pieces[id], parts, 0}};
  return &slots[id];
}

static decom_LayoutOrBadLayout build_layout(Shape shape) {
  static int64_t modes[MAX_MODES];
  static decom_Condition in_mode[MAX_MODES];
  for (int mode = 0; mode < MAX_MODES; mode++) {
    modes[mode] = mode;
    in_mode[mode] = (decom_Condition){.values = {&modes[mode], 1, 0}};
  }

  slot_count = 0;
  add_slot(1, 1, 0, 1);
  channels[0].kind = (decom_Kind){.kind = decom_Kind_mode, .mode = {modes, shape.modes, 0}};

  uint32_t word = 2;
  for (uint32_t i = 0; i < shape.rotating; i++, word++) {
    for (uint32_t frame = 0; frame < shape.frames; frame++) add_slot(word, shape.frames, frame, 1);
  }
  for (uint32_t i = 0; i < shape.switched; i++, word++) {
    for (uint32_t mode = 0; mode < shape.modes; mode++) {
      add_slot(word, shape.parts, 0, shape.parts)->conditions =
        (decom_ConditionList){&in_mode[mode], 1, 0};
    }
  }

  framing = (decom_Framing){
    .frame_size = word * 2 + shape.padding,
    .frames_per_cycle = shape.frames,
    .cycle_duration = CYCLE_MICROSECONDS,
    .frame_counter = {.offset = 0, .width = 16},
  };
  return decom_Layout_new(&framing, (decom_ChannelSlice){channels, slot_count},
                          (decom_SlotSlice){slots, slot_count});
}

// This is README.md's rule.
static size_t feed_limit(size_t opened, int64_t wait) {
  size_t frames = framing.frames_per_cycle, piece_count = 0;
  for (size_t i = 0; i < slot_count; i++) {
    piece_count += slots[i].pieces.size * (frames / slots[i].period);
  }

  size_t cycles = 3 + wait / framing.cycle_duration;
  return opened + (1 << 20) + cycles * (frames * (framing.frame_size + 512) + piece_count * 128);
}

static decom_Heap heap;
static decom_FeedOrBadFeed feed;
static decom_Update update;
static decom_LayoutOrBadLayout layout;
static decom_FrameListOrBadRehearsal sent;

static void begin_pass(Shape shape, int64_t wait) {
  layout = build_layout(shape);
  assert(layout.kind == decom_LayoutOrBadLayout_ok);
  sent = decom_encode(&layout.ok, &(decom_Span){.cycle_count = 1},
                      (decom_ReadingSlice){script, slot_count});
  assert(sent.kind == decom_FrameListOrBadRehearsal_ok);

  heap = (decom_Heap){0};
  assert(decom_TRY(&heap, feed = decom_Feed_new(&layout.ok, wait)) == decom_RETURNED);
  heap.limit = feed_limit(heap.size, wait);
}

static void drop_update(void) {
  assert(decom_TRY(&heap, decom_drop_Update(&update)) == decom_RETURNED);
}

// Frees the update, and returns how many cycles it closed.
static int finish_call(decom_TryStatus status) {
  assert(status == decom_RETURNED && update.rejections.size == 0);
  int closed = 0;
  for (size_t i = 0; i < update.cycles.size; i++) closed += update.cycles.data[i].is_closed;
  drop_update();
  return closed;
}

static int call(decom_FrameSlice frames, int64_t now) {
  return finish_call(decom_TRY(&heap, update = decom_Feed_receive(&feed.ok, frames, now)));
}

// Gives the feed some of a cycle's frames, one in each call.
static void hear(int64_t cycle, uint32_t first, uint32_t end) {
  for (uint32_t place = first; place < end; place++) {
    decom_Frame frame = sent.ok.data[place];
    frame.time += cycle * CYCLE_MICROSECONDS;
    call((decom_FrameSlice){&frame, 1}, frame.time);
  }
}

static int end_pass(void) {
  return finish_call(decom_TRY(&heap, update = decom_Feed_end_pass(&feed.ok)));
}

static void drop_pass(void) {
  assert(decom_TRY(&heap, decom_drop_Feed(&feed.ok)) == decom_RETURNED);
  decom_free_heap(&heap);
  decom_drop_FrameList(&sent.ok);
  decom_drop_Layout(&layout.ok);
}

static void test_deep_fade(void) {
  begin_pass(large, 1000000);
  assert(slot_count == 17277 && heap.limit <= 103 << 20);
  for (int cycle = 0; cycle < 3; cycle++) hear(cycle, 0, large.frames);
  hear(3, 0, 1);

  int closed = 0;
  for (int64_t second = 31; second <= 41; second++) {
    closed += call((decom_FrameSlice){NULL, 0}, second * 1000000);
  }
  assert(closed == 2 && end_pass() == 0);
  drop_pass();
}

static void test_pass_that_ends_in_a_fade(void) {
  begin_pass(large, 1000000);
  for (int cycle = 0; cycle < 3; cycle++) hear(cycle, 0, large.frames);
  hear(3, 0, large.frames - 1);
  hear(4, 0, 1);
  assert(end_pass() == 2);
  drop_pass();
}

static uint32_t draw_below(uint32_t limit) {
  static uint64_t seed = 1;
  seed = seed * 6364136223846793005u + 1442695040888963407u;
  return (seed >> 33) % limit;
}

// Most are small, since a rule can be wrong at either end.
static uint32_t draw_up_to(uint32_t bits) { return draw_below(1 << draw_below(bits + 1)); }

// Whatever the layout and the wait, and whichever frames are lost, no call runs out of memory.
static void test_drawn_fades(void) {
  Shape shape;
  shape.parts = 1 << draw_up_to(2);
  shape.frames = shape.parts * (1 + draw_up_to(5));
  shape.rotating = draw_up_to(5);
  shape.switched = draw_up_to(8);
  shape.modes = 1 + draw_up_to(5);
  shape.padding = draw_up_to(17);

  // Small cycles get the longest waits.
  uint32_t cycle_size = shape.frames * (shape.rotating + shape.switched * shape.modes + shape.padding);
  int64_t waited_cycles = draw_below(1 + 100000 / (10 + cycle_size));
  begin_pass(shape, waited_cycles * CYCLE_MICROSECONDS + draw_up_to(23));

  // A cycle may lose any run of its frames, all but one of them, or none.
  uint32_t weather = draw_below(4);
  for (int64_t cycle = 0; cycle < 2 * waited_cycles + 4; cycle++) {
    uint32_t first = draw_below(shape.frames), end = first + draw_below(shape.frames - first + 1);
    switch (weather < 3 ? weather : draw_below(3)) {
      case 0: hear(cycle, 0, first), hear(cycle, end, shape.frames); break;
      case 1: hear(cycle, first, first + 1); break;
      case 2: hear(cycle, 0, shape.frames); break;
    }
  }
  end_pass();
  drop_pass();
}

int main(void) {
  test_deep_fade();
  test_pass_that_ends_in_a_fade();
  for (int i = 0; i < 300; i++) test_drawn_fades();
}
