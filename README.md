# demosaic

A library for C programs that rebuilds full-color pictures from a camera sensor's raw mosaic. SPEC.md says what it has to do.
