// Ties what's claimed of a mosaic to the frame that's made from it.

part of demosaic

spec fn is_frame_of(mosaic: Mosaic, frame: Frame) -> Bool {
  frame.width == mosaic.width
    and frame.height == mosaic.height
    and frame.pattern == mosaic.pattern
    and every y in 0..frame.height {
      every x in 0..frame.width { mosaic.samples.get(y * mosaic.stride + x) == frame.row(y)[x] }
    }
}

// A frame and a balance have a mosaic's live samples, and so the same colors among them.
spec fn stands_for(mosaic: Mosaic, frame: Frame, balance: Balance) -> Bool {
  live = live_grid(frame, mosaic.dead_pixels, balance)
  is_readable(mosaic)
    and identical(live, live_samples(mosaic))
    and every color: Color { has_color(live, color) == has_live_pixel(mosaic, color) }
}

proof fn has_same_columns(mosaic: Mosaic, frame: Frame) {
  require is_frame_of(mosaic, frame), mosaic.covered_columns <= mosaic.width
  claim live_columns(frame, mosaic.covered_columns, mosaic.dead_pixels) == covered_readings(mosaic)
  claim if mosaic.covered_columns > 0 and black_of(mosaic) is none {
    are_covered_columns_dead(mosaic)
  }
}

proof fn has_same_colors(mosaic: Mosaic, frame: Frame, balance: Balance) {
  require frame.width == mosaic.width,
    frame.height == mosaic.height,
    frame.pattern == mosaic.pattern
  claim every color: Color {
    has_color(live_grid(frame, mosaic.dead_pixels, balance), color) == has_live_pixel(mosaic, color)
  }

  prove every y in 0..frame.height {
    every x in 0..frame.width {
      (live_grid(frame, mosaic.dead_pixels, balance).at(x, y) is none)
        == is_listed(mosaic.dead_pixels, x, y)
    }
  }
}

proof fn has_same_samples(mosaic: Mosaic, frame: Frame) {
  require is_readable(mosaic), is_frame_of(mosaic, frame)
  claim identical(live_grid(frame, mosaic.dead_pixels, balance_of(mosaic)), live_samples(mosaic))

  same_samples(live_grid(frame, mosaic.dead_pixels, balance_of(mosaic)), live_samples(mosaic))
}
