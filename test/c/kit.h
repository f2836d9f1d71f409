// Random numbers and timing for the C tests.
#ifndef KIT_H
#define KIT_H

#include <stdint.h>
#include <time.h>

// Every run of a program draws the same numbers.
static inline uint32_t draw_below(uint32_t limit) {
  static uint64_t seed = 1;
  seed = seed * 6364136223846793005u + 1442695040888963407u;
  return (seed >> 33) % limit;
}

// Returns the processor time since the last call, in seconds.
static inline double lap(void) {
  static clock_t last;
  clock_t before = last;
  last = clock();
  return (double)(last - before) / CLOCKS_PER_SEC;
}

#endif
