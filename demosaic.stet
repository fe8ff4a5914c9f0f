// Rebuilds full-color pictures from a camera sensor's raw mosaic, for a caller in C.
