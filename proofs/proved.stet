// Why a saturated pixel is still at full brightness once the frame is mended, why white and
// gray blocks are still so once they're finished, and why dead pixels don't move the black level.

part of proved

proof fn saturated_is_full(mosaic: Mosaic) {
  require is_readable(mosaic)
  claim every y in 0..mosaic.height {
    every x in 0..mosaic.width {
      if is_saturated(mosaic, x, y) {
        tone_at(fully_mended(live_samples(mosaic)), x, y) >= full_tone
      }
    }
  } by {
    full_has_full_tone(fully_mended(live_samples(mosaic)), x, y)
  }
}

proof fn full_has_full_tone(grid: Grid, x: Int, y: Int) {
  require grid.is_full(x, y)
  claim tone_at(grid, x, y) >= full_tone
}

proof fn highlight_is_white(live: Grid, area: Crop) {
  require is_highlight(live, area)
  claim every y in area.y..area.y + area.height {
    every x in area.x..area.x + area.width {
      rgb_at(fully_mended(live), x, y) == (65_535, 65_535, 65_535)
    }
  }

  mended = fully_mended(live)
  fills_highlight(live, area)
  prove every y in area.y..area.y + area.height {
    every x in area.x..area.x + area.width { tone_at(mended, x, y) >= full_tone }
  } by {
    full_has_full_tone(mended, x, y)
  }
}

proof fn highlight_hides_dead(a: Grid, b: Grid, area: Crop) {
  require is_highlight(a, area), is_highlight(b, area), agree_outside(a, b, area)
  claim every y in 0..a.height {
    every x in 0..a.width {
      rgb_at(fully_mended(a), x, y) == rgb_at(fully_mended(b), x, y)
    }
  } by {
    same_color(fully_mended(a), fully_mended(b), x, y)
  }

  fills_highlight(a, area)
  fills_highlight(b, area)
  (first, second) = (fully_mended(a), fully_mended(b))
  prove every y in 0..a.height {
    every x in 0..a.width {
      first.at(x, y) == second.at(x, y) or (first.is_full(x, y) and second.is_full(x, y))
    }
  } by {
    prove if is_in(area, x, y) { filled(a).is_full(x, y) and filled(b).is_full(x, y) }
  }

  prove every y in -6..a.height + 6 {
    every x in -6..a.width + 6 { identical(tone_at(first, x, y), tone_at(second, x, y)) }
  } by {
    (i, j) = (mirror(x, a.width), mirror(y, a.height))
    mirror_keeps_parity(x, a.width)
    mirror_keeps_parity(y, a.height)
    prove color_of(a.pattern, i, j) == color_of(a.pattern, x, y)
    prove first.at(i, j) == second.at(i, j) or (first.is_full(i, j) and second.is_full(i, j))
  }
}

proof fn mirror_keeps_parity(at: Int, side: Side) {
  decreases if at < 0 { 1 - 2 * at } else { 2 * at }
  claim mirror(at, side).floor_mod(2) == at.floor_mod(2)

  if at < 0 {
    mirror_keeps_parity(-at, side)
  } else if at >= side {
    mirror_keeps_parity(2 * side - 2 - at, side)
  }
}

spec fn is_clipped(grid: Grid, white: u16) -> Bool {
  grid.balance.red.white == white
    and grid.balance.green.white == white
    and grid.balance.blue.white == white
    and every y in 0..grid.height {
      every x in 0..grid.width {
        if grid.at(x, y) is some(sample) { sample >= white }
      }
    }
}

proof fn blown_out_is_white(mosaic: Mosaic) {
  require is_sound(mosaic), is_blown_out(mosaic)
  claim every y in 0..mosaic.height {
    every x in 0..mosaic.width {
      rgb_at(fully_mended(live_samples(mosaic)), x, y) == (65_535, 65_535, 65_535)
    }
  }

  live = live_samples(mosaic)
  stays_clipped(filled(live), mosaic.white_level)
  prove has_every_color(live)
  fills_no_new_color(live)
  is_mendable(filled(live))
  prove every y in 0..mosaic.height + 1 {
    every x in 0..mosaic.width + 1 { tone_at(fully_mended(live), x, y) >= full_tone }
  }
}

proof fn stays_clipped(grid: Grid, white: u16) {
  require is_clipped(grid, white)
  decreases holes(grid.rows)
  claim is_clipped(fully_swept(grid), white)

  if not identical(sweep(grid), grid) {
    prove every y in 0..grid.height {
      every x in 0..grid.width {
        if repair(grid, x, y) is some(sample) { sample >= white }
      }
    } by {
      mean_is_bright(neighbor_samples(grid, x, y), roughness_around(grid, x, y), white)
    }

    sweep_fills_holes(grid)
    stays_clipped(sweep(grid), white)
  }
}

proof fn mean_is_bright(around: [u16?; 8], roughness: [Int; 4], least: u16) {
  require every neighbor in around {
    if neighbor is some(sample) { sample >= least }
  }

  claim if mean_of(around, roughness) is some(mean) { mean >= least }
}

proof fn saturated_block_is_white(mosaic: Mosaic, how: Finish, x: Int, y: Int) {
  require is_readable(mosaic), how.is_good()

  spec grid = fully_mended(live_samples(mosaic))

  require has_block(grid, how.factor, x, y)

  claim if is_saturated_block(mosaic, how, x, y) {
    finished_at(grid, finisher_of(how), x, y) == (255, 255, 255)
  }

  if is_saturated_block(mosaic, how, x, y) {
    saturated_is_full(mosaic)
    stays_white(grid, how.factor, x, y)
  }
}

spec fn is_gray(rgb: (u8, u8, u8)) -> Bool { rgb.0 == rgb.1 and rgb.1 == rgb.2 }

proof fn gray_block_is_gray(
  linear: [u16],
  stride: Int,
  mosaic: Mosaic,
  how: Finish,
  x: Int,
  y: Int,
) {
  require is_readable(mosaic), how.is_good()

  spec grid = fully_mended(live_samples(mosaic))

  require has_block(grid, how.factor, x, y),
    has_area(linear, stride, grid, 0, 0, mosaic.width, mosaic.height)

  claim if is_gray_in(linear, stride, mosaic, how, x, y) {
    is_gray(finished_at(grid, finisher_of(how), x, y))
  }

  if is_gray_in(linear, stride, mosaic, how, x, y) {
    prove is_gray_block(grid, how.factor, x, y)
    stays_gray(grid, how.factor, x, y)
  }
}

proof fn has_same_black(a: Mosaic, b: Mosaic) {
  require is_same_shot(a, b)
  claim black_of(a) == black_of(b)

  if a.covered_columns <= a.width { prove covered_readings(a) == covered_readings(b) }
}
