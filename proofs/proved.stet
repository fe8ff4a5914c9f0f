// Why a saturated pixel is still at full brightness once the frame is mended.

part of proved

proof fn saturated_is_full(mosaic: Mosaic) {
  require is_readable(mosaic)
  claim every y in 0..mosaic.height {
    every x in 0..mosaic.width {
      if is_saturated(mosaic, x, y) {
        tone_at(fully_swept(live_samples(mosaic)), x, y) >= full_tone
      }
    }
  } by {
    live = live_samples(mosaic)
    prove live.at(x, y) == live_sample(mosaic, x, y)
    prove sweep(live).is_full(x, y)
    prove identical(fully_swept(live), fully_swept(sweep(live)))
    prove fully_swept(live).is_full(x, y)
    full_has_full_tone(fully_swept(live), x, y)
  }
}

proof fn full_has_full_tone(grid: Grid, x: Int, y: Int) {
  require grid.is_full(x, y)
  claim tone_at(grid, x, y) >= full_tone
}
