// Encodes a long pass with a large layout, decodes it in batches and with a feed, checks every
// reading, and prints the times.
// A frame has 512 words of 16 bits, and a cycle has 256 frames. Word 0 is the frame counter, word 1
// is the mode, the next 64 rotate through 16,384 channels, and the rest depend on the mode.
// A shorter pass then adds a check word to each frame.
#undef NDEBUG
#include <assert.h>
#include <stdio.h>
#include <time.h>

#include "decom.h"

enum { WORDS = 512, FRAMES = 256, ROTATING = 64, SWITCHED = WORDS - 2 - ROTATING };
enum { CHANNELS = 1 + ROTATING * FRAMES + SWITCHED * 2, CYCLES_PER_BATCH = 8 };

static int64_t modes[] = {0, 1};
static decom_Condition in_mode[] = {{.values = {&modes[0], 1, 0}}, {.values = {&modes[1], 1, 0}}};

static decom_Channel channels[CHANNELS];
static decom_Piece pieces[CHANNELS];
static decom_Slot slots[CHANNELS];
static decom_Reading script[CHANNELS];
static uint32_t channel_count;

// Adds a channel with one slot. Its value is its own index.
static void add_channel(uint32_t word, uint32_t period, uint32_t frame, decom_Condition *condition) {
  uint32_t id = channel_count++;
  channels[id] = (decom_Channel){.width = 16};
  pieces[id] = (decom_Piece){.frame = frame, .field = {.offset = word * 16, .width = 16}};
  slots[id] = (decom_Slot){.channel = id, .period = period, .pieces = {&pieces[id], 1, 0}};
  if (condition) slots[id].conditions = (decom_ConditionList){condition, 1, 0};
  script[id] = (decom_Reading){.channel = id, .value = id};
}

static void add_channels(void) {
  add_channel(1, 1, 0, NULL);
  channels[0].kind = (decom_Kind){.kind = decom_Kind_mode, .mode = {modes, 2, 0}};

  for (uint32_t word = 2; word < 2 + ROTATING; word++) {
    for (uint32_t frame = 0; frame < FRAMES; frame++) add_channel(word, FRAMES, frame, NULL);
  }

  for (uint32_t word = 2 + ROTATING; word < WORDS; word++) {
    for (int mode = 0; mode < 2; mode++) add_channel(word, 1, 0, &in_mode[mode]);
  }
}

static void check_values(decom_ReadingList readings) {
  for (size_t i = 0; i < readings.size; i++) {
    assert(readings.data[i].value == readings.data[i].channel);
  }
}

static void check(const decom_Decoded *decoded) {
  assert(decoded->cycles.size == CYCLES_PER_BATCH && decoded->outages.size == 0);
  for (size_t i = 0; i < decoded->cycles.size; i++) {
    decom_ReadingList readings = decoded->cycles.data[i].readings;
    assert(readings.size == FRAMES * (WORDS - 1) && decoded->cycles.data[i].gaps.size == 0);
    check_values(readings);
  }
}

// Gives the feed one frame in each call, and returns how many cycles closed.
static int feed_singly(decom_Feed *feed, decom_FrameList frames) {
  int closed = 0;
  for (size_t i = 0; i < frames.size; i++) {
    const decom_Frame *frame = &frames.data[i];
    decom_Update update = decom_Feed_receive(feed, (decom_FrameSlice){frame, 1}, frame->time);
    assert(update.cycles.size > 0 && update.outages.size == 0 && update.rejections.size == 0);
    for (size_t j = 0; j < update.cycles.size; j++) {
      const decom_CycleUpdate *cycle = &update.cycles.data[j];
      assert(cycle->readings.size == (cycle->is_closed ? 0 : WORDS - 1) && cycle->gaps.size == 0);
      check_values(cycle->readings);
      closed += cycle->is_closed;
    }
    decom_drop_Update(&update);
  }
  return closed;
}

static double now(void) { return (double)clock() / CLOCKS_PER_SEC; }

static void run_pass(int batches, bool has_check_word) {
  decom_Framing framing = {
    .frame_size = WORDS * 2 + (has_check_word ? 2 : 0),
    .frames_per_cycle = FRAMES,
    .cycle_duration = 10000000,
    .frame_counter = {.offset = 0, .width = 16},
    .check_from = {.is_some = has_check_word, .value = 0},
  };

  double began = now(), encoding = 0, decoding = 0;
  decom_LayoutOrBadLayout layout = decom_Layout_new(
    &framing, (decom_ChannelSlice){channels, CHANNELS}, (decom_SlotSlice){slots, CHANNELS});
  assert(layout.kind == decom_LayoutOrBadLayout_ok);
  printf("%d slots%s: checked in %.2f s\n", CHANNELS, has_check_word ? " and a check word" : "",
         now() - began);

  began = now();
  decom_FeedOrBadFeed feed = decom_Feed_new(&layout.ok, 1000000);
  assert(feed.kind == decom_FeedOrBadFeed_ok);
  double feeding = now() - began;
  int closed = 0;

  decom_Span span = {.cycle_count = CYCLES_PER_BATCH};
  for (int batch = 0; batch < batches; batch++) {
    began = now();
    decom_FrameListOrBadRehearsal frames =
      decom_encode(&layout.ok, &span, (decom_ReadingSlice){script, CHANNELS});
    assert(frames.kind == decom_FrameListOrBadRehearsal_ok);
    encoding += now() - began;

    began = now();
    decom_Decoded decoded =
      decom_decode(&layout.ok, (decom_FrameSlice){frames.ok.data, frames.ok.size});
    decoding += now() - began;

    check(&decoded);
    decom_drop_Decoded(&decoded);

    began = now();
    closed += feed_singly(&feed.ok, frames.ok);
    feeding += now() - began;

    decom_drop_FrameList(&frames.ok);
    span.start += CYCLES_PER_BATCH * framing.cycle_duration;
  }

  printf("%d frames of 1 KiB: encoded in %.2f s, decoded in %.2f s, fed singly in %.2f s\n",
         batches * CYCLES_PER_BATCH * FRAMES, encoding, decoding, feeding);
  assert(closed == batches * CYCLES_PER_BATCH - 1);
  assert(feeding <= 3 * decoding);
  decom_drop_Feed(&feed.ok);
  decom_drop_Layout(&layout.ok);
}

int main(void) {
  add_channels();
  run_pass(50, false);
  run_pass(10, true);
}
