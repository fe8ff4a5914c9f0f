// Ties what's claimed of a mosaic to the frame that's made from it.

part of demosaic

proof fn has_same_colors(mosaic: Mosaic, frame: Frame, balance: Balance) {
  require frame.width == mosaic.width,
    frame.height == mosaic.height,
    frame.pattern == mosaic.pattern
  claim every color: Color {
    has_color(live_grid(frame, mosaic.dead_pixels, balance), color) == has_live_pixel(mosaic, color)
  }

  prove every y in 0..frame.height {
    every x in 0..frame.width {
      (live_grid(frame, mosaic.dead_pixels, balance).at(x, y) is none)
        == is_listed(mosaic.dead_pixels, x, y)
    }
  }
}
