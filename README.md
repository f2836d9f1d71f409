# decom
Decodes cycles of satellite telemetry whose slots carry different readings on different frames, and encodes matching cycles for rehearsals. It's a Stet library for a ground program in C.
