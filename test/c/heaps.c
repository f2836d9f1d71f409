// Tests that a feed survives lost frames in a heap whose limit is chosen as README.md says.
#undef NDEBUG
#include <assert.h>

#include "builder.h"
#include "kit.h"

// This is README.md's rule.
static size_t feed_limit(size_t opened, int64_t wait) {
  size_t frames = framing.frames_per_cycle, piece_count = 0;
  for (size_t i = 0; i < slot_count; i++) {
    piece_count += slots[i].pieces.size * (frames / slots[i].period);
  }

  size_t cycles = 3 + wait / framing.cycle_duration;
  return opened + (1 << 20) + cycles * (frames * (framing.frame_size + 512) + piece_count * 128);
}

static decom_Heap heap;
static decom_FeedOrBadFeed feed;
static decom_Update update;
static decom_LayoutOrBadLayout layout;
static decom_FrameList sent;

static void begin_pass(Shape shape, int64_t wait) {
  build_shape(shape);
  layout = check_layout();
  assert(layout.kind == decom_LayoutOrBadLayout_ok);
  sent = rehearse(&layout.ok, (decom_Span){.cycle_count = 1});

  heap = (decom_Heap){0};
  assert(decom_TRY(&heap, feed = decom_Feed_new(&layout.ok, wait)) == decom_RETURNED);
  heap.limit = feed_limit(heap.size, wait);
}

static void drop_update(void) {
  assert(decom_TRY(&heap, decom_drop_Update(&update)) == decom_RETURNED);
}

// Frees the update, and returns how many cycles it closed.
static int finish_call(decom_TryStatus status) {
  assert(status == decom_RETURNED && update.rejections.size == 0);
  int closed = 0;
  for (size_t i = 0; i < update.cycles.size; i++) closed += update.cycles.data[i].is_closed;
  drop_update();
  return closed;
}

static int call(decom_FrameSlice frames, int64_t now) {
  return finish_call(decom_TRY(&heap, update = decom_Feed_receive(&feed.ok, frames, now)));
}

// Gives the feed some of a cycle's frames, one in each call.
static void hear(int64_t cycle, uint32_t first, uint32_t end) {
  for (uint32_t place = first; place < end; place++) {
    decom_Frame frame = sent.data[place];
    frame.time += cycle * framing.cycle_duration;
    call((decom_FrameSlice){&frame, 1}, frame.time);
  }
}

static int end_pass(void) {
  return finish_call(decom_TRY(&heap, update = decom_Feed_end_pass(&feed.ok)));
}

static void drop_pass(void) {
  assert(decom_TRY(&heap, decom_drop_Feed(&feed.ok)) == decom_RETURNED);
  decom_free_heap(&heap);
  decom_drop_FrameList(&sent);
  decom_drop_Layout(&layout.ok);
}

static void test_deep_fade(void) {
  begin_pass(large, 1000000);
  assert(slot_count == 17277 && heap.limit <= 103 << 20);
  for (int cycle = 0; cycle < 3; cycle++) hear(cycle, 0, large.frames);
  hear(3, 0, 1);

  int closed = 0;
  for (int64_t second = 31; second <= 41; second++) {
    closed += call((decom_FrameSlice){NULL, 0}, second * 1000000);
  }
  assert(closed == 2 && end_pass() == 0);
  drop_pass();
}

static void test_pass_that_ends_in_a_fade(void) {
  begin_pass(large, 1000000);
  for (int cycle = 0; cycle < 3; cycle++) hear(cycle, 0, large.frames);
  hear(3, 0, large.frames - 1);
  hear(4, 0, 1);
  assert(end_pass() == 2);
  drop_pass();
}

// Most are small, since a rule can be wrong at either end.
static uint32_t draw_up_to(uint32_t bits) { return draw_below(1 << draw_below(bits + 1)); }

// Whatever the layout and the wait, and whichever frames are lost, no call runs out of memory.
static void test_drawn_fades(void) {
  Shape shape;
  shape.parts = 1 << draw_up_to(2);
  shape.frames = shape.parts * (1 + draw_up_to(5));
  shape.rotating = draw_up_to(5);
  shape.switched = draw_up_to(8);
  shape.modes = 1 + draw_up_to(5);
  shape.padding = draw_up_to(17);

  // Small cycles get the longest waits.
  uint32_t cycle_size = shape.frames * (shape.rotating + shape.switched * shape.modes + shape.padding);
  int64_t waited_cycles = draw_below(1 + 100000 / (10 + cycle_size));
  begin_pass(shape, waited_cycles * SHAPE_CYCLE_MICROSECONDS + draw_up_to(23));

  // A cycle may lose any run of its frames, all but one of them, or none.
  uint32_t weather = draw_below(4);
  for (int64_t cycle = 0; cycle < 2 * waited_cycles + 4; cycle++) {
    uint32_t first = draw_below(shape.frames), end = first + draw_below(shape.frames - first + 1);
    switch (weather < 3 ? weather : draw_below(3)) {
      case 0: hear(cycle, 0, first), hear(cycle, end, shape.frames); break;
      case 1: hear(cycle, first, first + 1); break;
      case 2: hear(cycle, 0, shape.frames); break;
    }
  }
  end_pass();
  drop_pass();
}

int main(void) {
  test_deep_fade();
  test_pass_that_ends_in_a_fade();
  for (int i = 0; i < 300; i++) test_drawn_fades();
}
