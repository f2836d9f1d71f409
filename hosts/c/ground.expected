cycle 0
  0.24 s  current      41
  0.32 s  mode         1
  0.40 s  power        1800
  0.56 s  current      41
  0.88 s  current      41
  0.96 s  temperature  -12
  1.04 s  power        1800
  1.20 s  current      41
  1.52 s  current      41
  1.60 s  fuel         51200
  1.68 s  power        1800
  1.84 s  current      41
  2.16 s  current      41
  2.32 s  power        1800
  2.48 s  current      41
cycle 1
  2.80 s  current      41
  2.88 s  mode         2
  2.96 s  thrust       220
  3.12 s  current      41
  3.44 s  current      41
  3.52 s  temperature  -12
  3.60 s  thrust       220
  3.76 s  current      58
  4.08 s  current      58
  4.24 s  thrust       220
  4.40 s  current      58
  4.16 s  fuel         gap: missing frame
  4.72 s  current      gap: missing frame
  4.88 s  thrust       gap: missing frame
  5.04 s  current      gap: missing frame
cycle 3
  8.56 s  current      58
  8.64 s  temperature  7
  8.88 s  current      58
  9.20 s  current      58
  9.28 s  fuel         51150
  9.52 s  current      58
  9.84 s  current      58
 10.16 s  current      58
  7.92 s  current      gap: missing frame
  8.00 s  mode         gap: missing frame
  8.08 s  power        gap: unknown mode
  8.08 s  thrust       gap: unknown mode
  8.24 s  current      gap: missing frame
  8.72 s  power        gap: unknown mode
  8.72 s  thrust       gap: unknown mode
  9.36 s  power        gap: unknown mode
  9.36 s  thrust       gap: unknown mode
 10.00 s  power        gap: unknown mode
 10.00 s  thrust       gap: unknown mode
outage from 5.12 s to 7.68 s
0 frames rejected
