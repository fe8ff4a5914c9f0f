// The dead pixels of a frame, sorted so that each row's can be found quickly.

import ./frame { Side }

// A pixel's column and row in the whole frame, counted from 0 at its top left.
pub data Pixel { x: u32, y: u32 }

pub spec fn is_listed(pixels: [Pixel], x: Int, y: Int) -> Bool {
  any pixel in pixels { pixel.x == x and pixel.y == y }
}

const row_span = 1 << 32

// Returns a number that sorts pixels in reading order.
pub fn key_of(x: u32, y: u32) -> u64 { u64(y) * row_span + x }

pub type DeadList {
  pub readonly keys: List<u64>,
  pub readonly height: Side,
  // Where each row's keys start, and then where the last row's end.
  row_starts: List<Size>,
}
  claim every j in 0..@keys.size {
    every i in 0..j { @keys[i] < @keys[j] }
  }
  claim @row_starts.size == @height + 1
  claim every y in 0..@row_starts.size { @row_starts[y] <= @keys.size }
  claim every y in 0..@row_starts.size {
    every i in 0..@keys.size { (i < @row_starts[y]) == (@keys[i] < y * row_span) }
  }

// `pixels` may be in any order, and may name a pixel more than once.
pub fn DeadList.new(pixels: [Pixel], height: Side) -> DeadList {
  claim result.height == height
  claim every pixel in pixels { result.keys.has(key_of(pixel.x, pixel.y)) }
  claim every key in result.keys { pixels.any(pixel => key_of(pixel.x, pixel.y) == key) }

  var keys = pixels.map(pixel => key_of(pixel.x, pixel.y))
  keys.sort()
  keys.dedup()

  var row_starts = List<Size>()
  for y in 0..height + 1 { row_starts.push(count_below(keys, key_of(0, u32(y)))) }
  DeadList { keys, height, row_starts }
}

fn count_below(keys: [u64], limit: u64) -> Size {
  proved require keys.is_sorted()
  claim result <= keys.size
  claim every i in 0..keys.size { (i < result) == (keys[i] < limit) }

  keys.partition_point(key => key < limit)
}

pub fn DeadList.pixel(self, index: Size) -> Pixel {
  require index < @keys.size
  claim key_of(result.x, result.y) == @keys[index]

  Pixel { x: u32(@keys[index] % row_span), y: u32(@keys[index] / row_span) }
}

// Returns how many dead pixels come before a place, in reading order.
pub fn DeadList.count_before(self, x: u32, y: u32) -> Size {
  require y < @height
  claim result <= @keys.size
  claim every i in 0..@keys.size { (i < result) == (@keys[i] < key_of(x, y)) }

  (start, end) = (@row_starts[y], @row_starts[y + 1])
  start + count_below(@keys[start..end], key_of(x, y))
}

// Returns a pixel's index in the list, if it's dead.
pub fn DeadList.find(self, x: u32, y: u32) -> Size? {
  require y < @height
  claim (result is not none) == @keys.has(key_of(x, y))
  claim if result is some(index) { index < @keys.size and @keys[index] == key_of(x, y) }

  index = @count_before(x, y)
  if index < @keys.size and @keys[index] == key_of(x, y) { index } else { none }
}
