// A small ground program. It rehearses a thruster burn, loses some of the frames as a radio link
// might, and shows what a controller would see.
#include <inttypes.h>
#include <stdio.h>

#include "display.h"
#include "satellite.h"

enum { CYCLE_COUNT = 4, FRAME_COUNT = CYCLE_COUNT * 4 };

// The link loses half of the second cycle's fuel, all of the third cycle, and the last one's mode.
static bool is_lost(size_t frame) { return frame >= 7 && frame <= 12; }

static void show_cycle(const decom_Cycle *cycle) {
  printf("cycle %" PRIu64 "\n", cycle->number);
  show_readings(cycle->readings);
  show_gaps(cycle->gaps);
}

static void receive(const decom_Layout *layout, decom_FrameList sent) {
  decom_Frame received[FRAME_COUNT];
  size_t count = 0;
  for (size_t i = 0; i < sent.size; i++) {
    if (!is_lost(i)) received[count++] = sent.data[i];
  }

  decom_Decoded decoded = decom_decode(layout, (decom_FrameSlice){received, count});
  for (size_t i = 0; i < decoded.cycles.size; i++) show_cycle(&decoded.cycles.data[i]);
  show_outages(decoded.outages);
  printf("%zu frames rejected\n", decoded.rejections.size);
  decom_drop_Decoded(&decoded);
}

int main(void) {
  decom_LayoutOrBadLayout layout = satellite_layout();
  if (layout.kind != decom_LayoutOrBadLayout_ok) {
    fprintf(stderr, "the layout was refused (decom_BadLayout %d)\n", layout.failed.kind);
    return 1;
  }

  decom_Span span = {.start = 0, .first_cycle = 0, .cycle_count = CYCLE_COUNT};
  decom_FrameListOrBadRehearsal frames =
    decom_encode(&layout.ok, &span, (decom_ReadingSlice){burn, COUNT(burn)});
  if (frames.kind != decom_FrameListOrBadRehearsal_ok) {
    fprintf(stderr, "the script was refused (decom_BadRehearsal %d)\n", frames.failed.kind);
    decom_drop_Layout(&layout.ok);
    return 1;
  }

  receive(&layout.ok, frames.ok);
  decom_drop_FrameList(&frames.ok);
  decom_drop_Layout(&layout.ok);
}
