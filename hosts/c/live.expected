-- at 0.64 s
-- at 1.28 s
  0.88 s  current      41
  0.96 s  temperature  -12
  1.20 s  current      41
-- at 1.92 s
  0.24 s  current      41
  0.32 s  mode         1
  0.40 s  power        1800
  0.56 s  current      41
  1.04 s  power        1800
  1.52 s  current      41
  1.68 s  power        1800
  1.84 s  current      41
-- at 2.56 s
  1.60 s  fuel         51200
  2.16 s  current      41
  2.32 s  power        1800
  2.48 s  current      41
-- at 3.20 s
  2.80 s  current      41
  2.88 s  mode         2
  2.96 s  thrust       220
  3.12 s  current      41
-- at 3.84 s
cycle 0 closed
  3.44 s  current      41
  3.52 s  temperature  -12
  3.60 s  thrust       220
  3.76 s  current      58
-- at 4.48 s
  4.08 s  current      58
  4.24 s  thrust       220
  4.40 s  current      58
-- at 5.12 s
-- at 5.76 s
-- at 6.40 s
  4.16 s  fuel         gap: missing frame
  4.72 s  current      gap: missing frame
  4.88 s  thrust       gap: missing frame
  5.04 s  current      gap: missing frame
cycle 1 closed
-- at 7.04 s
this call's frame 0 rejected: late
-- at 7.68 s
-- at 8.32 s
  7.92 s  current      58
  8.00 s  mode         2
  8.08 s  thrust       220
  8.24 s  current      58
-- at 8.96 s
  8.56 s  current      58
  8.64 s  temperature  7
  8.72 s  thrust       220
  8.88 s  current      58
-- at 9.60 s
  9.20 s  current      58
  9.36 s  thrust       220
  9.52 s  current      58
-- at 10.24 s
  9.28 s  fuel         51150
  9.84 s  current      58
 10.00 s  thrust       220
 10.16 s  current      58
-- end of the pass
outage from 5.12 s to 7.68 s
cycle 3 closed
