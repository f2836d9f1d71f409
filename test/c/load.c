// Encodes a long pass with the large layout, decodes it in batches and with a feed, checks every
// reading, and prints the times. A shorter pass then adds a check word to each frame.
#undef NDEBUG
#include <assert.h>
#include <stdio.h>

#include "builder.h"
#include "kit.h"

enum { CYCLES_PER_BATCH = 8 };

// The mode has a reading, and so does each word.
static size_t readings_per_frame(void) { return 1 + large.rotating + large.switched; }

static void check_values(decom_ReadingList readings) {
  for (size_t i = 0; i < readings.size; i++) {
    assert(readings.data[i].value == readings.data[i].channel);
  }
}

static void check(const decom_Decoded *decoded) {
  assert(decoded->cycles.size == CYCLES_PER_BATCH && decoded->outages.size == 0);
  for (size_t i = 0; i < decoded->cycles.size; i++) {
    decom_ReadingList readings = decoded->cycles.data[i].readings;
    assert(readings.size == large.frames * readings_per_frame());
    assert(decoded->cycles.data[i].gaps.size == 0);
    check_values(readings);
  }
}

// Gives the feed one frame in each call, and returns how many cycles closed.
static int feed_singly(decom_Feed *feed, decom_FrameList frames) {
  int closed = 0;
  for (size_t i = 0; i < frames.size; i++) {
    const decom_Frame *frame = &frames.data[i];
    decom_Update update = decom_Feed_receive(feed, (decom_FrameSlice){frame, 1}, frame->time);
    assert(update.cycles.size > 0 && update.outages.size == 0 && update.rejections.size == 0);
    for (size_t j = 0; j < update.cycles.size; j++) {
      const decom_CycleUpdate *cycle = &update.cycles.data[j];
      assert(cycle->readings.size == (cycle->is_closed ? 0 : readings_per_frame()));
      assert(cycle->gaps.size == 0);
      check_values(cycle->readings);
      closed += cycle->is_closed;
    }
    decom_drop_Update(&update);
  }
  return closed;
}

static void run_pass(int batches, bool has_check_word) {
  build_shape(large);
  if (has_check_word) {
    framing.frame_size += 2;
    framing.check_from.is_some = true;
  }

  lap();
  decom_LayoutOrBadLayout layout = check_layout();
  assert(layout.kind == decom_LayoutOrBadLayout_ok);
  printf("%zu slots%s: checked in %.2f s\n", slot_count, has_check_word ? " and a check word" : "",
         lap());

  decom_FeedOrBadFeed feed = decom_Feed_new(&layout.ok, 1000000);
  assert(feed.kind == decom_FeedOrBadFeed_ok);
  double feeding = lap(), encoding = 0, decoding = 0;
  int closed = 0;

  decom_Span span = {.cycle_count = CYCLES_PER_BATCH};
  for (int batch = 0; batch < batches; batch++) {
    lap();
    decom_FrameList frames = rehearse(&layout.ok, span);
    encoding += lap();

    decom_Decoded decoded = decom_decode(&layout.ok, (decom_FrameSlice){frames.data, frames.size});
    decoding += lap();

    check(&decoded);
    decom_drop_Decoded(&decoded);

    lap();
    closed += feed_singly(&feed.ok, frames);
    feeding += lap();

    decom_drop_FrameList(&frames);
    span.start += CYCLES_PER_BATCH * framing.cycle_duration;
  }

  printf("%u frames of 1 KiB: encoded in %.2f s, decoded in %.2f s, fed singly in %.2f s\n",
         batches * CYCLES_PER_BATCH * large.frames, encoding, decoding, feeding);
  assert(closed == batches * CYCLES_PER_BATCH - 1);
  assert(feeding <= 3 * decoding);
  decom_drop_Feed(&feed.ok);
  decom_drop_Layout(&layout.ok);
}

int main(void) {
  run_pass(50, false);
  run_pass(10, true);
}
