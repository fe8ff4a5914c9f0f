// The black level of a frame's covered columns. Each row has their readings, or none for a dead
// pixel, so the level can't depend on what one of those reads.

import ./blocks { rounded_mean }

pub spec fn row_total(row: [u16?]) -> Int { row.sum(reading => Int(reading else 0)) }

pub spec fn row_count(row: [u16?]) -> Int { row.count(reading => reading is not none) }

pub spec fn live_total(rows: [List<u16?>]) -> Int { rows.sum(row => row_total(row)) }

pub spec fn live_count(rows: [List<u16?>]) -> Int { rows.sum(row => row_count(row)) }

// The mean of the live readings, if there are any.
pub spec fn live_mean(rows: [List<u16?>]) -> u16? {
  opaque

  claim (result is none) == rows.all(row => row.all(reading => reading is none))

  is_between(rows, 0, 65_535)
  if live_count(rows) == 0 { none } else { u16(rounded_mean(live_total(rows), live_count(rows))) }
}

pub spec fn are_between(row: [u16?], low: Int, high: Int) -> Bool {
  every reading in row {
    if reading is some(sample) { low <= sample <= high }
  }
}

proof fn is_between(rows: [List<u16?>], low: Int, high: Int) {
  require every row in rows { are_between(row, low, high) }
  decreases rows.size
  claim low * live_count(rows) <= live_total(rows) <= high * live_count(rows)

  if rows.size > 0 {
    is_between(rows[..rows.size - 1], low, high)
    row_is_between(rows[rows.size - 1], low, high)
  }
}

proof fn row_is_between(row: [u16?], low: Int, high: Int) {
  require are_between(row, low, high)
  decreases row.size
  claim low * row_count(row) <= row_total(row) <= high * row_count(row)

  if row.size > 0 { row_is_between(row[..row.size - 1], low, high) }
}

pub proof fn mean_is_between(rows: [List<u16?>], low: Int, high: Int) {
  require every row in rows { are_between(row, low, high) }
  claim if live_mean(rows) is some(mean) { low <= mean <= high }

  is_between(rows, low, high)
}
