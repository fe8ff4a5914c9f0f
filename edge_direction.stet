// Judges whether the edges at a red or a blue pixel run along its row or along its column.
//
// Each of the two is surveyed, and three things count against it. They're all in tones, and are
// added up in `Survey.objection`.
//
// 1. Roughness. A gap stays smooth along an edge, and jumps about across one. That settles most
//    edges.
// 2. Crossing. Across fine colored lines, the gaps can be smooth by chance. But the tones bend
//    across lines and not along them, so it counts against a direction if they bend much more in
//    it. Fine gray stripes that lean would fool that, so their bends are excused.
// 3. False tint. The finest gray stripes are smooth and have no bends either way, but only across
//    them is there any tint. So it counts against a direction if it finds much more tint than its
//    rival does, and more than the rival could have missed.
//
// Neither direction wins outright. Each gets a share by how much counts against the other, so noise
// can't flip a pixel from one estimate to another.
//
// The weights below were found by trying scenes. tests/lines.tests and tests/gray_waves.tests have
// the ones that they have to suit.

part proofs/edge_direction

import ./model/colors {
  bends_at, line_bends_at, line_gap_at, roughness_at, smooth_gap_at, tint_near_at, tone_at,
}
import ./model/window { Window }
import ./plane { Plane, Spot, mean_of_pair, value_at }
import ./tone { larger }

// What the pixels about a spot say for its row, or for its column.
pub type Survey {
  // The spot's gap, if the edges run this way.
  pub readonly gap: F32,
  roughness: F32,
  tint: F32,
  bends: Bends,
}

// `gaps` are the ones in the direction of `dx` and `dy`.
pub inline fn survey(tones: Plane, gaps: Plane, spot: Spot, dx: Int, dy: Int) -> Survey {
  Survey {
    gap: (mean_of_pair(gaps, spot, dx, dy) + gaps[spot.here()]) * 0.5,
    roughness: roughness(gaps, spot, dx, dy),
    tint: tint_near(gaps, spot),
    bends: bends(tones, spot, dx, dy),
  }
}

// Runs from 0 on a horizontal edge to 1 on a vertical one.
pub inline fn uprightness(row: Survey, column: Survey) -> F32 {
  trust_in_second(row.objection(column), column.objection(row))
}

// An objection well below 1/256 of a tone, which is at most two levels, counts as none.
const least_doubt: F32 = 1.0 / 65_536.0

// Weighs two directions by the objection to each. It's near 1 if the second's is much the smaller,
// and a half if they're alike, even if both are 0.
pub inline fn trust_in_second(first: F32, second: F32) -> F32 {
  (first_doubt, second_doubt) = (first * first + least_doubt, second * second + least_doubt)
  first_doubt / (first_doubt + second_doubt)
}

// A crossing has to outweigh the true direction's roughness, or the sky between two bars is dotted.
// The exact weight matters little: the scenes pass at 1 and at 10.
const crossing_weight: F32 = 3.0

// This is enough that clean gray stripes are left with under half a level of tint, however faint,
// and that it outweighs a crossing that's only noise, or a slight lean.
const false_tint_weight: F32 = 128.0

inline fn Survey.objection(self, rival: Survey) -> F32 {
  @roughness + crossing_weight * @crossing(rival) + false_tint_weight * @false_tint(rival)
}

// Noise and diagonal edges bend the tones about as much in both directions, so bends only count
// beyond this many times the rival's. At 3, a railing that leans comes out dotted.
const even_bends_ratio: F32 = 1.5

inline fn Survey.crossing(self, rival: Survey) -> F32 {
  larger(@bends.total - even_bends_ratio * rival.bends.total - @excused_bends(rival), 0.0)
}

// The excuse is for gray stripes. A direction's tint takes this much from it, so that colored lines
// that lean keep their bends. At 0 a leaning railing is dotted, and at 3 gray waves have bands.
const tint_discount: F32 = 1.5

// The excuse is measured in gaps, and this scales it up to cover the bends of leaning gray stripes.
// At 2, some of those still have bands.
const excuse_weight: F32 = 5.0

// Bends compare pixels that are two apart, so they miss most of a wave that nearly repeats every
// two. If such stripes lean, the tones bend more along them than across. But gray ones leave the
// gaps along them smooth and near 0, and those across them rough, and that excuses the bends.
// Nothing is excused across straight lines of any color, since the gaps along those aren't rough.
inline fn Survey.excused_bends(self, rival: Survey) -> F32 {
  excuse_weight * larger(rival.roughness - @roughness - tint_discount * @tint, 0.0)
}

// Both directions find a real tint, so a gap only counts beyond this many times the rival's.
const real_tint_ratio: F32 = 2.0

// Across lines in two colors, a gap is never off by more than its roughness, or 11/8 of its
// sharpest bend. This is 11/8, rounded up.
const gap_error_per_bend: F32 = 1.4

// The rival may look gray by chance, so what its gap could be off by is allowed as well.
inline fn Survey.false_tint(self, rival: Survey) -> F32 {
  rival_error = larger(rival.roughness, gap_error_per_bend * rival.bends.sharpest)
  larger(@gap.abs() - real_tint_ratio * rival.gap.abs() - rival_error, 0.0)
}

// How far each color's tones are from an even slope. That's 0 along straight lines of any color,
// even as they fade.
data Bends { total: F32, sharpest: F32 }

// The bends in one direction, over the three lines about a spot and four pixels each way.
inline fn bends(tones: Plane, spot: Spot, dx: Int, dy: Int) -> Bends {
  a = line_bends(tones, spot, -dy, -dx, dx, dy)
  b = line_bends(tones, spot, 0, 0, dx, dy)
  c = line_bends(tones, spot, dy, dx, dx, dy)
  Bends {
    total: a.total + b.total + c.total,
    sharpest: larger(larger(a.sharpest, b.sharpest), c.sharpest),
  }
}

// The same over nine pixels in a line, whose middle is `x` and `y` from the spot. Any edge among
// them shows in one of these four.
inline fn line_bends(tones: Plane, spot: Spot, x: Int, y: Int, dx: Int, dy: Int) -> Bends {
  a = bend(tones, spot, x - 2 * dx, y - 2 * dy, dx, dy)
  b = bend(tones, spot, x - dx, y - dy, dx, dy)
  c = bend(tones, spot, x + dx, y + dy, dx, dy)
  d = bend(tones, spot, x + 2 * dx, y + 2 * dy, dx, dy)
  Bends { total: (a + b) + (c + d), sharpest: larger(larger(a, b), larger(c, d)) }
}

// Compares the steps to a pixel and from it, between the nearest ones of its color.
inline fn bend(tones: Plane, spot: Spot, x: Int, y: Int, dx: Int, dy: Int) -> F32 {
  middle = tones[spot.near(x, y)]
  step_in = middle - tones[spot.near(x - 2 * dx, y - 2 * dy)]
  step_out = tones[spot.near(x + 2 * dx, y + 2 * dy)] - middle
  (step_out - step_in).abs()
}

// Adds up how much the gaps change in one direction, over the three-by-three pixels about a spot.
inline fn roughness(gaps: Plane, spot: Spot, dx: Int, dy: Int) -> F32 {
  line_roughness(gaps, spot, -dy, -dx, dx, dy)
    + line_roughness(gaps, spot, 0, 0, dx, dy)
    + line_roughness(gaps, spot, dy, dx, dx, dy)
}

// The same over three pixels in a line, whose middle is `x` and `y` from the spot.
inline fn line_roughness(gaps: Plane, spot: Spot, x: Int, y: Int, dx: Int, dy: Int) -> F32 {
  middle = gaps[spot.near(x, y)]
  (gaps[spot.near(x - 2 * dx, y - 2 * dy)] - middle).abs()
    + (gaps[spot.near(x - dx, y - dy)] - gaps[spot.near(x + dx, y + dy)]).abs()
    + (gaps[spot.near(x + 2 * dx, y + 2 * dy)] - middle).abs()
}

// Adds up how far the gaps are from gray, over the three-by-three pixels about a spot.
inline fn tint_near(gaps: Plane, spot: Spot) -> F32 {
  row_tint(gaps, spot, -1) + row_tint(gaps, spot, 0) + row_tint(gaps, spot, 1)
}

inline fn row_tint(gaps: Plane, spot: Spot, y: Int) -> F32 {
  gaps[spot.near(-1, y)].abs() + gaps[spot.near(0, y)].abs() + gaps[spot.near(1, y)].abs()
}
