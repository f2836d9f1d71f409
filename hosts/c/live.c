// A ground program that shows a pass live. It rehearses a thruster burn over a link that delays and
// loses frames, and gives a feed whatever has come at each tick of its clock.
#include <inttypes.h>
#include <stdio.h>

#include "display.h"
#include "satellite.h"

enum { CYCLE_COUNT = 4, FRAME_COUNT = CYCLE_COUNT * 4 };

// In microseconds. A tick is as long as a frame.
enum { TICK = CYCLE_MICROSECONDS / 4, WAIT = 1000000 };

// How many ticks the link holds each frame up for. The first mode comes after the next frame, half
// of the second cycle's fuel comes too late, and the third cycle never does.
enum { LOST = 1000 };
static const int delays[FRAME_COUNT] = {2, 0, 0, 0, 0, 0, 0, 3, LOST, LOST, LOST, LOST};

static const char *const defect_names[] = {
  [decom_Defect_wrong_size] = "wrong size",
  [decom_Defect_wrong_marker] = "wrong marker",
  [decom_Defect_bad_counter] = "bad counter",
  [decom_Defect_bad_time] = "bad time",
  [decom_Defect_early] = "early",
  [decom_Defect_late] = "late",
  [decom_Defect_conflicting] = "conflicting",
  [decom_Defect_damaged] = "damaged",
};

static void show_update(const decom_Update *update) {
  show_outages(update->outages);
  for (size_t i = 0; i < update->cycles.size; i++) {
    const decom_CycleUpdate *cycle = &update->cycles.data[i];
    show_readings(cycle->readings);
    show_gaps(cycle->gaps);
    if (cycle->is_closed) printf("cycle %" PRIu64 " closed\n", cycle->number);
  }

  for (size_t i = 0; i < update->rejections.size; i++) {
    decom_Rejection rejection = update->rejections.data[i];
    printf("this call's frame %" PRId64 " rejected: %s\n", rejection.frame,
           defect_names[rejection.defect]);
  }
}

static void follow_pass(decom_Feed *feed, decom_FrameList sent) {
  for (int tick = 1; tick <= FRAME_COUNT; tick++) {
    decom_Frame received[FRAME_COUNT];
    size_t count = 0;
    for (int i = 0; i < FRAME_COUNT; i++) {
      if (i + 1 + delays[i] == tick) received[count++] = sent.data[i];
    }

    // The feed is called even if nothing came, so that cycles close while the link is silent.
    int64_t now = (int64_t)tick * TICK;
    decom_Update update = decom_Feed_receive(feed, (decom_FrameSlice){received, count}, now);
    printf("-- at %.2f s\n", seconds(now));
    show_update(&update);
    decom_drop_Update(&update);
  }

  decom_Update last = decom_Feed_end_pass(feed);
  printf("-- end of the pass\n");
  show_update(&last);
  decom_drop_Update(&last);
}

int main(void) {
  decom_LayoutOrBadLayout layout = satellite_layout();
  if (layout.kind != decom_LayoutOrBadLayout_ok) {
    fprintf(stderr, "the layout was refused (decom_BadLayout %d)\n", layout.failed.kind);
    return 1;
  }

  decom_Span span = {.start = 0, .first_cycle = 0, .cycle_count = CYCLE_COUNT};
  decom_FrameListOrBadRehearsal frames =
    decom_encode(&layout.ok, &span, (decom_ReadingSlice){burn, COUNT(burn)});
  if (frames.kind != decom_FrameListOrBadRehearsal_ok) {
    fprintf(stderr, "the script was refused (decom_BadRehearsal %d)\n", frames.failed.kind);
    decom_drop_Layout(&layout.ok);
    return 1;
  }

  decom_FeedOrBadFeed feed = decom_Feed_new(&layout.ok, WAIT);
  decom_drop_Layout(&layout.ok);  // The feed has its own copy.
  if (feed.kind != decom_FeedOrBadFeed_ok) {
    fprintf(stderr, "the wait was refused\n");
    decom_drop_FrameList(&frames.ok);
    return 1;
  }

  follow_pass(&feed.ok, frames.ok);
  decom_drop_Feed(&feed.ok);
  decom_drop_FrameList(&frames.ok);
}
