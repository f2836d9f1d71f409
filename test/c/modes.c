// Times passes whose modes have many choices, against passes that give as many readings without
// them. A frame has 64 words, and lasts 40 ms.
#undef NDEBUG
#include <assert.h>
#include <stdio.h>
#include <string.h>

#include "builder.h"
#include "kit.h"

enum { WORDS = 64, FRAME_SIZE = HEADER_SIZE + WORDS * 2, FRAME_MICROSECONDS = 40000 };
enum { FRAMES = 256, PAGES = 256, TWO_HOURS = 704 };
enum { ADDRESSES = 65536, HOUSEKEEPING = ADDRESSES - 1 };

static int64_t counting_down[ADDRESSES];

static void begin_cycle_of(uint32_t frames) {
  begin_layout(FRAME_SIZE, frames, frames * FRAME_MICROSECONDS);
}

typedef struct { size_t readings, gaps; } Tally;

static void add_to(Tally *tally, decom_ReadingList readings, decom_GapList gaps) {
  for (size_t i = 0; i < readings.size; i++) {
    decom_Reading reading = readings.data[i];
    assert(reading.value == reading.channel || channels[reading.channel].kind.kind == decom_Kind_mode);
  }
  tally->readings += readings.size;
  tally->gaps += gaps.size;
}

static void add_update_to(Tally *tally, decom_Update update) {
  for (size_t i = 0; i < update.cycles.size; i++) {
    add_to(tally, update.cycles.data[i].readings, update.cycles.data[i].gaps);
  }
  decom_drop_Update(&update);
}

static Tally decode_batch(const decom_Layout *layout, decom_FrameList frames) {
  Tally tally = {0};
  decom_Decoded decoded = decom_decode(layout, (decom_FrameSlice){frames.data, frames.size});
  for (size_t i = 0; i < decoded.cycles.size; i++) {
    add_to(&tally, decoded.cycles.data[i].readings, decoded.cycles.data[i].gaps);
  }
  decom_drop_Decoded(&decoded);
  return tally;
}

static Tally feed_singly(const decom_Layout *layout, decom_FrameList frames) {
  Tally tally = {0};
  decom_FeedOrBadFeed feed = decom_Feed_new(layout, 1000000);
  assert(feed.kind == decom_FeedOrBadFeed_ok);
  for (size_t i = 0; i < frames.size; i++) {
    decom_FrameSlice one = {&frames.data[i], 1};
    add_update_to(&tally, decom_Feed_receive(&feed.ok, one, frames.data[i].time));
  }
  add_update_to(&tally, decom_Feed_end_pass(&feed.ok));
  decom_drop_Feed(&feed.ok);
  return tally;
}

typedef struct {
  double checking, encoding, decoding, feeding;
  decom_FrameList frames;
  Tally tally;
} Pass;

// Rehearses the script with the layout, and decodes it in a batch and with a feed.
static Pass run_pass(const char *name, uint32_t cycles) {
  Pass pass;
  lap();
  decom_LayoutOrBadLayout layout = check_layout();
  assert(layout.kind == decom_LayoutOrBadLayout_ok);
  pass.checking = lap();
  pass.frames = rehearse(&layout.ok, (decom_Span){.cycle_count = cycles});
  pass.encoding = lap();
  pass.tally = decode_batch(&layout.ok, pass.frames);
  pass.decoding = lap();
  Tally live = feed_singly(&layout.ok, pass.frames);
  pass.feeding = lap();
  assert(live.readings == pass.tally.readings && live.gaps == pass.tally.gaps);
  decom_drop_Layout(&layout.ok);

  printf("%s: checked in %.2f s, encoded in %.2f s, decoded in %.2f s, fed singly in %.2f s\n", name,
         pass.checking, pass.encoding, pass.decoding, pass.feeding);
  fflush(stdout);
  return pass;
}

// Frees both passes' frames.
static void compare(Pass pass, Pass plain, int factor) {
  assert(pass.tally.readings == plain.tally.readings && pass.tally.gaps == plain.tally.gaps);
  assert(pass.encoding <= factor * plain.encoding);
  assert(pass.decoding <= factor * plain.decoding);
  assert(pass.feeding <= factor * plain.feeding);
  decom_drop_FrameList(&pass.frames);
  decom_drop_FrameList(&plain.frames);
}

// Each word has a channel for each page, which either the mode or the frame counter chooses.
static void build_pages(bool is_by_mode) {
  begin_cycle_of(FRAMES);
  make_mode(add_slot(MODE_OFFSET, 1, 0), counting, PAGES);
  for (uint32_t page = 0; page < PAGES; page++) {
    for (uint32_t word = 0; word < WORDS; word++) {
      if (is_by_mode) add_condition(add_word(word, 1, 0), MODE, &counting[page], 1);
      else add_word(word, FRAMES, page);
    }
  }
}

static Pass run_pages(bool is_by_mode) {
  build_pages(is_by_mode);
  for (int frame = 0; frame < TWO_HOURS * FRAMES; frame++) set_from(frame, MODE, frame % PAGES);
  return run_pass(is_by_mode ? "256 pages" : "rotating words", TWO_HOURS);
}

static void test_pass_of_pages(void) {
  Pass rotating = run_pages(false), paged = run_pages(true);
  assert(paged.tally.readings == 11714560 && paged.tally.gaps == 0);
  for (size_t i = 0; i < paged.frames.size; i++) {
    decom_Frame ours = paged.frames.data[i], theirs = rotating.frames.data[i];
    assert(ours.time == theirs.time && memcmp(ours.bytes.data, theirs.bytes.data, FRAME_SIZE) == 0);
  }
  compare(paged, rotating, 10);
}

static void test_lost_and_unlisted_pages(void) {
  build_pages(true);
  for (int frame = 0; frame < FRAMES; frame++) set_from(frame, MODE, 255 - frame);
  decom_LayoutOrBadLayout layout = check_layout();
  decom_FrameList sent = rehearse(&layout.ok, (decom_Span){.cycle_count = 1});
  memcpy(&sent.data[6].bytes.data[2], "\x01\x00", 2);

  decom_Frame heard[FRAMES - 1];
  for (int i = 0; i < FRAMES - 1; i++) heard[i] = sent.data[i < 5 ? i : i + 1];
  decom_Decoded decoded = decom_decode(&layout.ok, (decom_FrameSlice){heard, FRAMES - 1});
  decom_Cycle cycle = decoded.cycles.data[0];
  assert(decoded.cycles.size == 1 && cycle.readings.size == 16510);
  for (size_t i = 0; i < cycle.readings.size; i++) {
    decom_Reading reading = cycle.readings.data[i];
    int64_t page = reading.channel == MODE ? reading.value : (reading.channel - 1) / WORDS;
    assert(page == 255 - reading.time / FRAME_MICROSECONDS);
  }

  int missing = 0, unlisted = 0, unknown = 0;
  for (size_t i = 0; i < cycle.gaps.size; i++) {
    decom_Reason reason = cycle.gaps.data[i].reason;
    missing += reason.kind == decom_Reason_missing_frame;
    unlisted += reason.kind == decom_Reason_unlisted_mode && reason.unlisted_mode == 256;
    unknown += reason.kind == decom_Reason_unknown_mode;
  }
  assert(missing == 1 && unlisted == 1 && unknown == 32768 && cycle.gaps.size == 32770);

  Tally live = feed_singly(&layout.ok, (decom_FrameList){heard, FRAMES - 1, 0});
  assert(live.readings == 16510 && live.gaps == 32770);
  decom_drop_Decoded(&decoded);
  decom_drop_FrameList(&sent);
  decom_drop_Layout(&layout.ok);
}

// The mode lists `count` addresses. Each word is housekeeping at the highest, and a dump at the rest.
static void build_addresses(size_t count, bool is_backwards) {
  int64_t *all = is_backwards ? &counting_down[ADDRESSES - count] : counting;
  begin_cycle_of(FRAMES);
  make_mode(add_slot(MODE_OFFSET, 1, 0), all, count);
  for (uint32_t word = 0; word < WORDS; word++) {
    add_condition(add_word(word, 1, 0), MODE, is_backwards ? &all[1] : all, count - 1);
    add_condition(add_word(word, 1, 0), MODE, &counting[count - 1], 1);
  }
}

static Pass run_addresses(size_t count, bool is_backwards) {
  build_addresses(count, is_backwards);
  for (int frame = 0; frame < TWO_HOURS * FRAMES; frame++) {
    set_from(frame, MODE, 64 * frame % (count - 1));
  }
  return run_pass(count == 2 ? "2 addresses" : "65,536 addresses", TWO_HOURS);
}

static void test_pass_of_addresses(bool is_backwards) {
  Pass plain = run_addresses(2, is_backwards), pass = run_addresses(ADDRESSES, is_backwards);
  assert(pass.tally.readings == 11714560 && pass.tally.gaps == 0 && pass.checking <= 2);
  compare(pass, plain, 5);
}

static void test_edge_of_a_long_list(void) {
  build_addresses(ADDRESSES, true);
  set_from(0, MODE, HOUSEKEEPING - 1);
  set_from(1, MODE, HOUSEKEEPING);
  set_from(2, MODE, 0);
  decom_LayoutOrBadLayout layout = check_layout();
  decom_FrameList sent = rehearse(&layout.ok, (decom_Span){.cycle_count = 1});
  decom_Decoded decoded = decom_decode(&layout.ok, (decom_FrameSlice){sent.data, sent.size});
  for (uint32_t frame = 0; frame < 3; frame++) {
    const decom_Reading *own = &decoded.cycles.data[0].readings.data[frame * (1 + WORDS)];
    assert(own[0].channel == MODE && own[1 + WORDS].channel == MODE);
    for (uint32_t word = 0; word < WORDS; word++) {
      assert(own[1 + word].channel == 1 + 2 * word + (frame == 1));
    }
  }
  decom_drop_Decoded(&decoded);
  decom_drop_FrameList(&sent);
  decom_drop_Layout(&layout.ok);

  conditions[2][0].values = (decom_IntList){(int64_t[]){HOUSEKEEPING, 40000}, 2, 0};
  layout = check_layout();
  assert(layout.kind == decom_LayoutOrBadLayout_failed);
  assert(layout.failed.kind == decom_BadLayout_overlap && layout.failed.overlap.bit == 32);
}

// One way to choose among 256 pages. If there are banks, a second mode chooses among those.
typedef struct {
  uint32_t mode_period, mode_frame, slot_period, banks, sent_pages[2];
  bool is_split, is_bank_first;
} Paging;

static void add_page(Paging paging, uint32_t page) {
  uint32_t per_bank = paging.banks ? PAGES / paging.banks : PAGES;
  for (uint32_t word = 0; word < 16; word++) {
    for (uint32_t frame = 0; frame < paging.slot_period; frame++) {
      uint32_t id = add_word(word, paging.slot_period, frame);
      if (paging.is_split) split(id, 2);
      if (paging.banks && paging.is_bank_first) add_condition(id, 1, &counting[page / per_bank], 1);
      add_condition(id, MODE, &counting[page % per_bank], 1);
      if (paging.banks && !paging.is_bank_first) add_condition(id, 1, &counting[page / per_bank], 1);
    }
  }
}

static Pass run_paging(Paging paging, bool has_every_page) {
  enum { PER_CYCLE = 64, CYCLES = 500 };
  begin_cycle_of(PER_CYCLE);
  make_mode(add_slot(MODE_OFFSET, paging.mode_period, paging.mode_frame), counting, PAGES);
  make_mode(add_slot(FRAME_SIZE * 8 - 16, 1, 0), counting, PAGES);
  for (uint32_t page = 0; page < PAGES; page++) {
    bool is_sent = page == paging.sent_pages[0] || page == paging.sent_pages[1];
    if (is_sent || has_every_page) add_page(paging, page);
  }

  uint32_t per_bank = paging.banks ? PAGES / paging.banks : PAGES;
  for (uint32_t frame = 0; frame < CYCLES * PER_CYCLE; frame += paging.mode_period) {
    uint32_t page = paging.sent_pages[frame / paging.mode_period % 3 == 0];
    set_from(frame, MODE, page % per_bank);
    set_from(frame, 1, page / per_bank);
  }
  return run_pass(has_every_page ? "  every page" : "  just the pages that are sent", CYCLES);
}

// However the modes choose, pages that aren't sent cost little.
static void test_drawn_paging(void) {
  Paging paging;
  paging.mode_period = 1 << 2 * draw_below(4);
  paging.mode_frame = draw_below(paging.mode_period);
  paging.slot_period = 1 << draw_below(3);
  paging.banks = (uint32_t[]){0, 1, 2, 16}[draw_below(4)];
  for (int i = 0; i < 2; i++) paging.sent_pages[i] = draw_below(PAGES);
  paging.is_split = draw_below(2);
  paging.is_bank_first = draw_below(2);

  printf("a mode in every %u frames, %s words in every %u, and %u banks\n", paging.mode_period,
         paging.is_split ? "split" : "whole", paging.slot_period, paging.banks);
  Pass plain = run_paging(paging, false);
  compare(run_paging(paging, true), plain, 10);
}

// One way to deal a mode's values out among the slots of each word.
typedef struct {
  uint32_t words, slots_per_word, spacing;
  bool is_shuffled, is_dealt_for_each_word;
} Dealing;

static void shuffle(int64_t *values, size_t count) {
  for (size_t i = 1; i < count; i++) {
    size_t other = draw_below(i + 1);
    int64_t value = values[i];
    values[i] = values[other];
    values[other] = value;
  }
}

static Pass run_dealing(Dealing dealing, size_t count) {
  static int64_t lists[1 + WORDS][ADDRESSES];
  for (size_t i = 0; i < count; i++) lists[0][i] = i * dealing.spacing;
  if (dealing.is_shuffled) shuffle(lists[0], count);
  begin_cycle_of(FRAMES);
  make_mode(add_slot(MODE_OFFSET, 1, 0), lists[0], count);

  size_t share = count / dealing.slots_per_word;
  for (uint32_t word = 0; word < dealing.words; word++) {
    int64_t *list = memcpy(lists[1 + word], lists[0], sizeof lists[0]);
    if (dealing.is_dealt_for_each_word) shuffle(list, count);
    for (size_t at = 0; at < count; at += share) {
      add_condition(add_word(word, 1, 0), MODE, &list[at], share);
    }
  }

  for (int frame = 0; frame < TWO_HOURS * FRAMES; frame++) {
    set_from(frame, MODE, lists[0][draw_below(count)]);
  }
  return run_pass(share == 1 ? "  a value for each slot" : "  every value", TWO_HOURS);
}

// However a mode's values are listed and shared out, having many costs little.
static void test_drawn_dealing(void) {
  Dealing dealing;
  dealing.words = 8 << draw_below(2);
  dealing.slots_per_word = 2 << draw_below(4);
  dealing.spacing = 1 + draw_below(2);
  dealing.is_shuffled = draw_below(2);
  dealing.is_dealt_for_each_word = draw_below(2);

  printf("%u words of %u slots each\n", dealing.words, dealing.slots_per_word);
  Pass plain = run_dealing(dealing, dealing.slots_per_word);
  Pass pass = run_dealing(dealing, ADDRESSES / dealing.spacing);
  assert(pass.checking <= 2);
  compare(pass, plain, 5);
}

int main(void) {
  for (int i = 0; i < ADDRESSES; i++) counting_down[ADDRESSES - 1 - i] = i;
  test_lost_and_unlisted_pages();
  for (int i = 0; i < 16; i++) test_drawn_paging();
  test_pass_of_pages();
  test_edge_of_a_long_list();
  for (int i = 0; i < 8; i++) test_drawn_dealing();
  test_pass_of_addresses(false);
  test_pass_of_addresses(true);
}
