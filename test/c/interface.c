// Tests that data and failures pass between C and the library as the header says.
#undef NDEBUG
#include <assert.h>
#include <pthread.h>
#include <string.h>

#include "kit.h"
#include "satellite.h"

// Cycle 5, written out by hand.
static uint8_t wire[4][FRAME_SIZE] = {
  {0xeb, 0x90, 0x14, 10, BURNING, 0xab, 0xc0, 11},
  {0xeb, 0x90, 0x15, 12, 0xf4, 0x00, 0x10, 13},
  {0xeb, 0x90, 0x16, 14, 0x12, 0x00, 0x20, 15},
  {0xeb, 0x90, 0x17, 16, 0x34, 0x00, 0x30, 17},
};

static decom_Frame frame(int index) {
  return (decom_Frame){.time = index * CYCLE_MICROSECONDS / 4, .bytes = {wire[index], FRAME_SIZE, 0}};
}

static const decom_Reading *first_reading(const decom_Cycle *cycle, uint32_t channel) {
  for (size_t i = 0; i < cycle->readings.size; i++) {
    if (cycle->readings.data[i].channel == channel) return &cycle->readings.data[i];
  }
  return NULL;
}

static void test_round_trip(const decom_Layout *layout) {
  decom_Frame batch[] = {frame(3), frame(1), frame(0), frame(2)};
  decom_Decoded decoded = decom_decode(layout, (decom_FrameSlice){batch, COUNT(batch)});
  assert(decoded.cycles.size == 1);

  const decom_Cycle *cycle = &decoded.cycles.data[0];
  assert(cycle->number == 5 && cycle->readings.size == 15 && cycle->gaps.size == 0);
  assert(first_reading(cycle, TEMPERATURE)->value == -12);
  assert(first_reading(cycle, THRUST)->value == 0xabc && !first_reading(cycle, POWER));
  assert(first_reading(cycle, FUEL)->value == 0x1234 && first_reading(cycle, FUEL)->time == 1600000);

  decom_Span span = {.start = cycle->start, .first_cycle = cycle->number, .cycle_count = 1};
  decom_FrameListOrBadRehearsal built =
    decom_encode(layout, &span, (decom_ReadingSlice){cycle->readings.data, cycle->readings.size});
  assert(built.kind == decom_FrameListOrBadRehearsal_ok && built.ok.size == 4);
  for (int i = 0; i < 4; i++) {
    assert(built.ok.data[i].time == frame(i).time && built.ok.data[i].bytes.size == FRAME_SIZE);
    assert(memcmp(built.ok.data[i].bytes.data, wire[i], FRAME_SIZE) == 0);
  }

  decom_drop_FrameList(&built.ok);
  decom_drop_Decoded(&decoded);
}

// One buffer takes each frame in turn, as a radio's would.
static void test_feed_keeps_its_own_frames(const decom_Layout *layout) {
  decom_FeedOrBadFeed feed = decom_Feed_new(layout, 0);
  assert(feed.kind == decom_FeedOrBadFeed_ok);

  uint8_t buffer[FRAME_SIZE];
  for (int index = 2; index < 4; index++) {
    memcpy(buffer, wire[index], FRAME_SIZE);
    decom_Frame heard = {.time = frame(index).time, .bytes = {buffer, FRAME_SIZE, 0}};
    decom_Update update = decom_Feed_receive(&feed.ok, (decom_FrameSlice){&heard, 1}, heard.time);
    assert(update.cycles.size == 1 && update.cycles.data[0].number == 5);
    assert(update.cycles.data[0].readings.data[0].value == (index == 2 ? 14 : 0x1234));
    decom_drop_Update(&update);
  }

  decom_drop_Feed(&feed.ok);
}

static void *repeat_round_trip(void *layout) {
  for (int i = 0; i < 2000; i++) {
    test_round_trip(layout);
    test_feed_keeps_its_own_frames(layout);
  }
  return NULL;
}

static void test_threads_share_a_layout(decom_Layout *layout) {
  pthread_t threads[4];
  for (size_t i = 0; i < COUNT(threads); i++) {
    assert(pthread_create(&threads[i], NULL, repeat_round_trip, layout) == 0);
  }
  for (size_t i = 0; i < COUNT(threads); i++) assert(pthread_join(threads[i], NULL) == 0);
}

static void test_counters_that_repeat(const decom_Layout *layout) {
  decom_Frame batch[] = {frame(2), frame(3)};
  decom_BoolOrDefect same = decom_is_same_cycle(layout, &batch[0], &batch[1]);
  assert(same.kind == decom_BoolOrDefect_ok && same.ok);

  batch[1].time += 64 * CYCLE_MICROSECONDS;
  same = decom_is_same_cycle(layout, &batch[0], &batch[1]);
  assert(same.kind == decom_BoolOrDefect_ok && !same.ok);

  decom_Decoded decoded = decom_decode(layout, (decom_FrameSlice){batch, COUNT(batch)});
  assert(decoded.cycles.size == 2 && decoded.outages.size == 1);
  for (int i = 0; i < 2; i++) assert(!first_reading(&decoded.cycles.data[i], FUEL));
  decom_drop_Decoded(&decoded);
}

static void test_short_frame(const decom_Layout *layout) {
  decom_Frame batch[] = {frame(0), frame(1)};
  batch[1].bytes.size--;
  decom_Decoded decoded = decom_decode(layout, (decom_FrameSlice){batch, COUNT(batch)});
  assert(decoded.rejections.size == 1 && decoded.rejections.data[0].frame == 1);
  assert(decoded.rejections.data[0].defect == decom_Defect_wrong_size);
  decom_drop_Decoded(&decoded);
}

// Markers for "no time", a date in nanoseconds, and the first numbers that are out of range.
static const int64_t impossible_times[] = {
  INT64_MIN, INT64_MAX, 1799491200000000000, -(INT64_C(1) << 59) - 1, (INT64_C(1) << 59) + 1,
};

static void test_frame_at_impossible_time(const decom_Layout *layout, int64_t time) {
  decom_Frame batch[] = {frame(0), frame(1), frame(2), frame(3)};
  batch[1].time = time;
  decom_Decoded decoded = decom_decode(layout, (decom_FrameSlice){batch, COUNT(batch)});
  assert(decoded.rejections.size == 1 && decoded.rejections.data[0].frame == 1);
  assert(decoded.rejections.data[0].defect == decom_Defect_bad_time);
  assert(decoded.cycles.size == 1 && first_reading(&decoded.cycles.data[0], FUEL)->value == 0x1234);
  decom_drop_Decoded(&decoded);

  decom_BoolOrDefect same = decom_is_same_cycle(layout, &batch[0], &batch[1]);
  assert(same.kind == decom_BoolOrDefect_failed && same.failed == decom_Defect_bad_time);
}

static void test_rehearsal_at_impossible_time(const decom_Layout *layout, int64_t time) {
  decom_FrameListOrBadRehearsal built =
    decom_encode(layout, &(decom_Span){.start = time}, (decom_ReadingSlice){NULL, 0});
  assert(built.kind == decom_FrameListOrBadRehearsal_failed);
  assert(built.failed.kind == decom_BadRehearsal_too_late);

  decom_Reading script[] = {{.time = 0, .channel = FUEL}, {.time = time, .channel = FUEL}};
  built = decom_encode(layout, &(decom_Span){0}, (decom_ReadingSlice){script, COUNT(script)});
  assert(built.kind == decom_FrameListOrBadRehearsal_failed);
  assert(built.failed.kind == decom_BadRehearsal_bad_time && built.failed.bad_time == 1);
}

static void test_impossible_duration(int64_t duration, uint8_t problem) {
  decom_Framing endless = framing;
  endless.cycle_duration = duration;
  decom_LayoutOrBadLayout layout =
    decom_Layout_new(&endless, (decom_ChannelSlice){channels, COUNT(channels)},
                     (decom_SlotSlice){slots, COUNT(slots)});
  assert(layout.kind == decom_LayoutOrBadLayout_failed);
  assert(layout.failed.kind == decom_BadLayout_bad_framing);
  assert(layout.failed.bad_framing.kind == problem);
}

static void test_bad_script(const decom_Layout *layout) {
  decom_Reading too_cold = {.time = 0, .channel = TEMPERATURE, .value = -129};
  decom_FrameListOrBadRehearsal built =
    decom_encode(layout, &(decom_Span){.cycle_count = 1}, (decom_ReadingSlice){&too_cold, 1});
  assert(built.kind == decom_FrameListOrBadRehearsal_failed);
  assert(built.failed.kind == decom_BadRehearsal_out_of_range && built.failed.out_of_range == 0);
}

static void test_ambiguous_layout(void) {
  decom_Slot ambiguous[COUNT(slots)];
  memcpy(ambiguous, slots, sizeof slots);
  ambiguous[6].conditions.size = 0;  // Thrust would now be sent along with power.

  decom_LayoutOrBadLayout layout =
    decom_Layout_new(&framing, (decom_ChannelSlice){channels, COUNT(channels)},
                     (decom_SlotSlice){ambiguous, COUNT(ambiguous)});
  assert(layout.kind == decom_LayoutOrBadLayout_failed);
  assert(layout.failed.kind == decom_BadLayout_overlap);

  decom_Overlap overlap = layout.failed.overlap;
  assert(overlap.first.piece.slot == 5 && overlap.second.piece.slot == 6 && overlap.bit == 40);
}

static void test_layout_keeps_its_own_copy(void) {
  decom_Marker marker = framing.markers.data[0];
  decom_Framing own_framing = framing;
  own_framing.markers.data = &marker;

  int64_t known[] = {RELAYING, BURNING};
  decom_Channel own_channels[COUNT(channels)];
  memcpy(own_channels, channels, sizeof channels);
  own_channels[MODE].kind.mode.data = known;

  decom_Piece piece = slots[6].pieces.data[0];
  decom_Condition condition = {.mode = MODE, .values = {&known[1], 1, 0}};
  decom_Slot own_slots[COUNT(slots)];
  memcpy(own_slots, slots, sizeof slots);
  own_slots[6].pieces.data = &piece;
  own_slots[6].conditions.data = &condition;

  decom_LayoutOrBadLayout layout =
    decom_Layout_new(&own_framing, (decom_ChannelSlice){own_channels, COUNT(channels)},
                     (decom_SlotSlice){own_slots, COUNT(slots)});
  assert(layout.kind == decom_LayoutOrBadLayout_ok);

  marker.value = known[1] = piece.field.offset = condition.mode = 0;
  memset(own_channels, 0, sizeof own_channels);
  memset(own_slots, 0, sizeof own_slots);
  test_round_trip(&layout.ok);
  decom_drop_Layout(&layout.ok);
}

static void test_invalid_kind(void) {
  decom_Channel channel = {.kind = {.kind = decom_Kind_mode + 1}, .width = 8};
  decom_ChannelSlice invalid = {&channel, 1};
  decom_SlotSlice none = {NULL, 0};
  assert(decom_TRY(NULL, decom_Layout_new(&framing, invalid, none)) == decom_PANICKED);
}

// Frames whose stamps disagree each bring a cycle of gaps.
static void test_heap_limits_a_batch(const decom_Layout *layout) {
  static decom_Frame strays[4000];
  for (size_t i = 0; i < COUNT(strays); i++) {
    strays[i] = frame(1);
    strays[i].time = (int64_t)i * CYCLE_MICROSECONDS;
  }

  decom_Heap heap = {.limit = 1 << 20};
  decom_Decoded decoded;
  decom_FrameSlice few = {strays, 10};
  assert(decom_TRY(&heap, decoded = decom_decode(layout, few)) == decom_RETURNED);
  assert(decoded.cycles.size == 10);
  assert(decom_TRY(&heap, decom_drop_Decoded(&decoded)) == decom_RETURNED);

  decom_FrameSlice all = {strays, COUNT(strays)};
  assert(decom_TRY(&heap, decom_decode(layout, all)) == decom_OUT_OF_MEMORY);
  test_round_trip(layout);
}

// Every kind of result can be made and freed in one heap, as README.md says.
static void test_results_are_freed_in_their_heap(void) {
  static decom_Heap heap;
  static decom_LayoutOrBadLayout layout;
  static decom_FrameListOrBadRehearsal built;
  static decom_Decoded decoded;
  static decom_FeedOrBadFeed feed;
  static decom_Update update;
  decom_Span span = {.cycle_count = 4};
  decom_ReadingSlice script = {burn, COUNT(burn)};
  assert(decom_TRY(&heap, layout = satellite_layout()) == decom_RETURNED);
  assert(decom_TRY(&heap, built = decom_encode(&layout.ok, &span, script)) == decom_RETURNED);

  decom_FrameSlice frames = {built.ok.data, built.ok.size};
  assert(decom_TRY(&heap, decoded = decom_decode(&layout.ok, frames)) == decom_RETURNED);
  assert(decom_TRY(&heap, feed = decom_Feed_new(&layout.ok, 0)) == decom_RETURNED);
  assert(decom_TRY(&heap, update = decom_Feed_receive(&feed.ok, frames, 0)) == decom_RETURNED);

  assert(decom_TRY(&heap, decom_drop_Update(&update)) == decom_RETURNED);
  assert(decom_TRY(&heap, decom_drop_Feed(&feed.ok)) == decom_RETURNED);
  assert(decom_TRY(&heap, decom_drop_Decoded(&decoded)) == decom_RETURNED);
  assert(decom_TRY(&heap, decom_drop_FrameList(&built.ok)) == decom_RETURNED);
  assert(decom_TRY(&heap, decom_drop_Layout(&layout.ok)) == decom_RETURNED);
  decom_free_heap(&heap);
  assert(heap.size == 0);
}

static void test_feed_at_extremes(const decom_Layout *layout) {
  decom_FeedOrBadFeed feed = decom_Feed_new(layout, -1);
  assert(feed.kind == decom_FeedOrBadFeed_failed && feed.failed == decom_BadFeed_negative_wait);

  feed = decom_Feed_new(layout, INT64_MAX);
  assert(feed.kind == decom_FeedOrBadFeed_ok);
  decom_Frame heard[] = {frame(0), frame(1), frame(2)};
  heard[2].time = INT64_MIN;
  decom_Update update = decom_Feed_receive(&feed.ok, (decom_FrameSlice){heard, COUNT(heard)}, 0);
  assert(update.cycles.size == 1 && update.rejections.size == 2);
  assert(update.rejections.data[0].defect == decom_Defect_early);
  assert(update.rejections.data[1].defect == decom_Defect_bad_time);
  decom_drop_Update(&update);

  for (size_t i = 0; i < COUNT(impossible_times); i++) {
    update = decom_Feed_receive(&feed.ok, (decom_FrameSlice){NULL, 0}, impossible_times[i]);
    assert(update.cycles.size == 0);
    decom_drop_Update(&update);
  }

  update = decom_Feed_end_pass(&feed.ok);
  assert(update.cycles.size == 1 && update.cycles.data[0].is_closed);
  assert(update.cycles.data[0].gaps.size == 11);
  decom_drop_Update(&update);
  decom_drop_Feed(&feed.ok);
}

// Returns whether a feed that may take 64 KiB gets through a month of frames.
static bool feed_fits_in_heap(const decom_Layout *layout, int64_t wait) {
  decom_Heap heap = {.limit = 64 << 10};
  static decom_FeedOrBadFeed feed;
  static decom_Update update;
  assert(decom_TRY(&heap, feed = decom_Feed_new(layout, wait)) == decom_RETURNED);

  static decom_Frame heard[4];
  for (volatile int64_t cycle = 0; cycle < 1000000; cycle++) {
    for (int i = 0; i < 4; i++) {
      heard[i] = frame(i);
      heard[i].time += cycle * CYCLE_MICROSECONDS;
    }

    decom_FrameSlice frames = {heard, COUNT(heard)};
    int status = decom_TRY(&heap, update = decom_Feed_receive(&feed.ok, frames, heard[3].time));
    if (status == decom_OUT_OF_MEMORY) return false;
    assert(status == decom_RETURNED && update.rejections.size == 0);
    assert(decom_TRY(&heap, decom_drop_Update(&update)) == decom_RETURNED);
  }

  assert(decom_TRY(&heap, decom_drop_Feed(&feed.ok)) == decom_RETURNED);
  return true;
}

// This would take minutes if a call, or opening a cycle, took a step for each open cycle.
static void test_many_open_cycles(const decom_Layout *layout) {
  enum { CYCLES = 200000 };
  decom_FeedOrBadFeed feed = decom_Feed_new(layout, INT64_MAX);
  lap();
  for (int64_t cycle = CYCLES; cycle > 0; cycle--) {
    decom_Frame heard = {.time = cycle * CYCLE_MICROSECONDS, .bytes = frame(0).bytes};
    decom_Update update = decom_Feed_receive(&feed.ok, (decom_FrameSlice){&heard, 1}, INT64_MAX);
    assert(update.cycles.size == 1 && !update.cycles.data[0].is_closed);
    decom_drop_Update(&update);
  }

  decom_Update update = decom_Feed_end_pass(&feed.ok);
  assert(update.cycles.size == CYCLES && update.outages.size == 0);
  assert(lap() < 20);
  decom_drop_Update(&update);
  decom_drop_Feed(&feed.ok);
}

// The example satellite, with two more bytes in each frame for a check word.
static decom_LayoutOrBadLayout checked_layout(uint32_t check_from) {
  decom_Framing checked = framing;
  checked.frame_size += 2;
  checked.check_from.is_some = true;
  checked.check_from.value = check_from;
  return decom_Layout_new(&checked, (decom_ChannelSlice){channels, COUNT(channels)},
                          (decom_SlotSlice){slots, COUNT(slots)});
}

static void test_check_word_that_covers_nothing(uint32_t check_from) {
  decom_LayoutOrBadLayout layout = checked_layout(check_from);
  assert(layout.kind == decom_LayoutOrBadLayout_failed);
  assert(layout.failed.kind == decom_BadLayout_bad_framing);
  assert(layout.failed.bad_framing.kind == decom_BadFraming_bad_check_word);
}

// Flips one bit in 10,000, and returns whether any was flipped.
static bool add_noise(decom_Frame *frame) {
  bool is_hit = false;
  for (size_t bit = 0; bit < frame->bytes.size * 8; bit++) {
    if (draw_below(10000) != 0) continue;
    frame->bytes.data[bit / 8] ^= 128 >> bit % 8;
    is_hit = true;
  }
  return is_hit;
}

// Just the frames that noise hits are rejected, and no wrong value or false cycle gets through.
static void test_noisy_pass(void) {
  enum { CYCLES = 10000 };
  static const int64_t values[] = {
    [CURRENT] = 41, [MODE] = RELAYING, [TEMPERATURE] = -12, [FUEL] = 51200, [POWER] = 1800,
  };
  decom_Reading script[COUNT(values)];
  for (uint32_t i = 0; i < COUNT(values); i++) {
    script[i] = (decom_Reading){.channel = i, .value = values[i]};
  }

  decom_LayoutOrBadLayout layout = checked_layout(2);
  assert(layout.kind == decom_LayoutOrBadLayout_ok);
  decom_FrameListOrBadRehearsal built = decom_encode(
    &layout.ok, &(decom_Span){.cycle_count = CYCLES}, (decom_ReadingSlice){script, COUNT(script)});
  assert(built.kind == decom_FrameListOrBadRehearsal_ok);
  decom_Frame *frames = built.ok.data;
  assert(memcmp(frames[0].bytes.data, "\xeb\x90\x00\x29\x01\x70\x80\x29\xae\xb7", 10) == 0);

  static bool is_hit[CYCLES * 4];
  size_t hits = 0;
  for (size_t i = 0; i < COUNT(is_hit); i++) hits += is_hit[i] = add_noise(&frames[i]);

  decom_Decoded decoded = decom_decode(&layout.ok, (decom_FrameSlice){frames, built.ok.size});
  assert(hits > 200 && decoded.rejections.size == hits);
  for (size_t i = 0; i < hits; i++) {
    decom_Rejection rejection = decoded.rejections.data[i];
    bool has_sync = memcmp(frames[rejection.frame].bytes.data, "\xeb\x90", 2) == 0;
    assert(is_hit[rejection.frame]);
    assert(rejection.defect == (has_sync ? decom_Defect_damaged : decom_Defect_wrong_marker));
  }

  assert(decoded.cycles.size == CYCLES && decoded.outages.size == 0);
  for (size_t i = 0; i < CYCLES; i++) {
    decom_ReadingList readings = decoded.cycles.data[i].readings;
    assert((readings.size == 15) == !memchr(&is_hit[i * 4], true, 4));
    for (size_t j = 0; j < readings.size; j++) {
      assert(readings.data[j].channel != THRUST);
      assert(readings.data[j].value == values[readings.data[j].channel]);
    }
  }

  decom_drop_Decoded(&decoded);
  decom_drop_FrameList(&built.ok);
  decom_drop_Layout(&layout.ok);
}

int main(void) {
  decom_LayoutOrBadLayout layout = satellite_layout();
  assert(layout.kind == decom_LayoutOrBadLayout_ok);
  test_round_trip(&layout.ok);
  test_threads_share_a_layout(&layout.ok);
  test_counters_that_repeat(&layout.ok);
  test_short_frame(&layout.ok);
  for (size_t i = 0; i < COUNT(impossible_times); i++) {
    test_frame_at_impossible_time(&layout.ok, impossible_times[i]);
    test_rehearsal_at_impossible_time(&layout.ok, impossible_times[i]);
  }
  test_impossible_duration(INT64_MIN, decom_BadFraming_too_fast);
  test_impossible_duration(INT64_MAX, decom_BadFraming_too_slow);
  test_bad_script(&layout.ok);
  test_ambiguous_layout();
  test_layout_keeps_its_own_copy();
  test_invalid_kind();
  test_heap_limits_a_batch(&layout.ok);
  test_results_are_freed_in_their_heap();
  test_feed_at_extremes(&layout.ok);
  assert(feed_fits_in_heap(&layout.ok, 10 * CYCLE_MICROSECONDS));
  assert(!feed_fits_in_heap(&layout.ok, INT64_MAX));
  test_many_open_cycles(&layout.ok);
  test_check_word_that_covers_nothing(FRAME_SIZE);
  test_check_word_that_covers_nothing(UINT32_MAX);
  test_noisy_pass();
  decom_drop_Layout(&layout.ok);
}
