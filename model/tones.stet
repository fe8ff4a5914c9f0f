// Why a pixel's color depends on nothing but the pattern and the tones around it.

import ./colors {
  least_tone_at, line_bends_at, line_gap_at, other_gap_at, own_gap_at, rgb_at, ripple_at,
  roughness_at, smooth_gap_at, tone_at, tones_at, bends_at, upright_at, tint_near_at,
}
import ./grid { Grid }

pub spec fn have_same_tones(a: Grid, b: Grid, x: Int, y: Int, reach: Int) -> Bool {
  a.pattern == b.pattern and every j in y - reach..y + reach + 1 {
    every i in x - reach..x + reach + 1 { identical(tone_at(a, i, j), tone_at(b, i, j)) }
  }
}

pub proof fn same_color(a: Grid, b: Grid, x: Int, y: Int) {
  require have_same_tones(a, b, x, y, 6)
  claim rgb_at(a, x, y) == rgb_at(b, x, y)

  prove every j in y - 1..y + 2 {
    every i in x - 1..x + 2 {
      identical(upright_at(a, i, j), upright_at(b, i, j))
        and identical(own_gap_at(a, i, j), own_gap_at(b, i, j))
        and identical(other_gap_at(a, i, j), other_gap_at(b, i, j))
    }
  } by {
    same_own_gap(a, b, i, j)
    same_other_gap(a, b, i, j)
  }

  prove identical(tones_at(a, x, y), tones_at(b, x, y))
  prove identical(least_tone_at(a, x, y), least_tone_at(b, x, y))
}

proof fn same_other_gap(a: Grid, b: Grid, x: Int, y: Int) {
  require have_same_tones(a, b, x, y, 5)
  claim identical(other_gap_at(a, x, y), other_gap_at(b, x, y))

  prove every j in y - 1..y + 2 {
    every i in x - 1..x + 2 { identical(own_gap_at(a, i, j), own_gap_at(b, i, j)) }
  } by {
    same_own_gap(a, b, i, j)
  }
}

proof fn same_own_gap(a: Grid, b: Grid, x: Int, y: Int) {
  require have_same_tones(a, b, x, y, 4)
  claim identical(upright_at(a, x, y), upright_at(b, x, y))
  claim identical(own_gap_at(a, x, y), own_gap_at(b, x, y))

  same_survey(a, b, x, y, 1, 0)
  same_survey(a, b, x, y, 0, 1)
  prove identical(ripple_at(a, x, y), ripple_at(b, x, y)) by { unfold ripple_at(a, x, y) }
}

proof fn same_survey(a: Grid, b: Grid, x: Int, y: Int, dx: Int, dy: Int) {
  require have_same_tones(a, b, x, y, 4), (dx, dy) is (1, 0) | (0, 1)
  claim identical(smooth_gap_at(a, x, y, dx, dy), smooth_gap_at(b, x, y, dx, dy))
  claim identical(roughness_at(a, x, y, dx, dy), roughness_at(b, x, y, dx, dy))
  claim identical(tint_near_at(a, x, y, dx, dy), tint_near_at(b, x, y, dx, dy))
  claim identical(bends_at(a, x, y, dx, dy), bends_at(b, x, y, dx, dy))

  prove every j in y - 2..y + 3 {
    every i in x - 2..x + 3 {
      identical(line_gap_at(a, i, j, dx, dy), line_gap_at(b, i, j, dx, dy))
    }
  }

  prove every aside in -1..2 {
    (i, j) = (x + aside * dy, y + aside * dx)
    identical(line_bends_at(a, i, j, dx, dy), line_bends_at(b, i, j, dx, dy))
  }
}
