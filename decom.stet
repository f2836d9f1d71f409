// Decodes and encodes cycles of rotating telemetry frames, for a ground program in C.

import ./src/decoder
import ./src/encoder
import ./src/layouts
