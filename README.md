# register_frames
Builds SPI command frames from records, and unpacks replies back into them. SPEC.md has the brief.
