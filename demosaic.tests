import random
import ./plain
import ./tile

type Side = u32 where 2 <= it <= 20
type Gain = F32 where it > 0.0 and it.is_finite()

const daylight = Gains { red: 2.1, green: 1.0, blue: 1.6 }

// A 12-bit sensor's frame.
fn mosaic_of(samples: [u16], width: u32, pattern: Pattern, gains: Gains = daylight) -> Mosaic {
  height = u32(samples.size / width)
  Mosaic {
    samples,
    width,
    height,
    stride: width,
    pattern,
    black_level: 64,
    white_level: 4000,
    gains,
  }
}

// Random samples, with some below the black level and some above the white level.
fn noise(seed: Int, count: Int) -> List<u16> {
  var rng = random.new(seed), samples = List<u16>()
  for _ in 0..count {
    samples.push(u16(rng.below(if rng.below(4) == 0 { 5000 } else { 1500 })))
  }

  samples
}

fn developed(mosaic: Mosaic) -> List<u16> {
  var out = List.filled(3 * Int(mosaic.width) * mosaic.height, u16(0))
  develop(mosaic, edit out, 3 * mosaic.width)
  out
}

test "a small frame matches the plain version" (
  seed: u16,
  width: Side,
  height: Side,
  pattern: Pattern,
  red: Gain,
  green: Gain,
  blue: Gain,
) {
  samples = noise(seed, width * height)
  for gains in [daylight, Gains { red, green, blue }] {
    mosaic = mosaic_of(samples, width, pattern, gains)
    expect developed(mosaic) == plain.develop(mosaic)
  }
}

test "a frame of several tiles matches the plain version" {
  set_time_limit(120s)
  (width, height) = each(
    (2 * tile.max_width + 1, 5),
    (5, 2 * tile.max_height + 1),
    (tile.max_width + 3, tile.max_height + 3),
  )
  samples = noise(1, width * height)
  mosaic = mosaic_of(samples, u32(width), each(Pattern.all))
  expect developed(mosaic) == plain.develop(mosaic)
}

test "a flat color stays flat up to the frame's corners" (
  width: Side,
  height: Side,
  pattern: Pattern,
) {
  samples = List.filled_by(
    width * height,
    i => match pattern.name[i / width % 2 * 2 + i % width % 2] {
      'r' => u16(64 + 984)
      'g' => 64 + 492
      else => 64 + 123
    },
  )

  mosaic = mosaic_of(samples, width, pattern, Gains { red: 1.5, green: 1.0, blue: 2.0 })
  expect developed(mosaic).chunks(3).all(pixel => pixel == [24_576, 8192, 4096])
}

test "padding is neither read nor written" {
  samples = noise(2, 5 * 4)
  padded = samples.chunks(5).map(row => row + [9999, 9999]).flatten()
  mosaic = mosaic_of(samples, 5, :grbg)

  var out = List.filled(4 * 17 + 40, u16(7))
  develop(Mosaic { ..mosaic, samples: padded[..26], stride: 7 }, edit out, 17)
  expect out == developed(mosaic).chunks(15).map(row => row + [7, 7]).flatten() + [7; 40]
}

test "an output that can't hold the picture is refused, and left alone" {
  samples = noise(3, 4 * 2)
  var out = List.filled(24, u16(7))
  expect develop(mosaic_of(samples, 4, :rggb), edit out, 11) fails :output_rows_overlap
  expect develop(mosaic_of(samples, 4, :rggb), edit out, 13) fails :output_too_small
  expect develop(mosaic_of(samples, 4, :rggb), edit out, u32.max_value()) fails :output_too_small
  expect out.all(value => value == 7)
}
