// The words that the four calls' claims are written in. None of this is built.
//
// There are three degrees of a good input, and each includes the one before.
//
// 1. A mosaic `is_readable` if its sizes, levels and gains are good. Each live sample then has a
//    level, which is enough to say what the picture should be.
// 2. It `is_sound` if its dead pixels can be mended as well.
// 3. A call `can_develop` or `can_finish` if its crop and its buffer are good too. Finishing also
//    needs a Finish that `is_good`, which is only about the factor, the matrix and the table.

part of demosaic

// When a call is accepted.

pub spec fn is_readable(mosaic: Mosaic) -> Bool {
  gains = mosaic.gains
  2 <= mosaic.width <= mosaic.stride
    and mosaic.height >= 2
    and (mosaic.height - 1) * mosaic.stride + mosaic.width <= mosaic.samples.size
    and (black_of(mosaic) is some(black) and black < mosaic.white_level)
    and [gains.red, gains.green, gains.blue].all(gain => gain > 0.0 and gain.is_finite())
}

pub spec fn is_sound(mosaic: Mosaic) -> Bool {
  is_readable(mosaic)
    and mosaic.dead_pixels.all(pixel => pixel.x < mosaic.width and pixel.y < mosaic.height)
    and has_live_pixel(mosaic, :red)
    and has_live_pixel(mosaic, :green)
    and has_live_pixel(mosaic, :blue)
}

spec fn can_develop(mosaic: Mosaic, crop: Crop, out_size: Int, stride: Int) -> Bool {
  fits = 3 * crop.width <= stride and (crop.height - 1) * stride + 3 * crop.width <= out_size
  is_sound(mosaic) and is_in_frame(mosaic, crop) and (crop.width == 0 or crop.height == 0 or fits)
}

spec fn can_finish(mosaic: Mosaic, how: Finish, crop: Crop, out_size: Int, stride: Int) -> Bool {
  is_sound(mosaic)
    and how.is_good()
    and is_in_finished_picture(mosaic, how, crop)
    and (crop.width == 0 or crop.height == 0 or fits(crop, how.layout, out_size, stride))
}

spec fn has_live_pixel(mosaic: Mosaic, color: Color) -> Bool {
  any y in 0..Int(mosaic.height) {
    any x in 0..Int(mosaic.width) {
      color_of(mosaic.pattern, x, y) == color and not is_listed(mosaic.dead_pixels, x, y)
    }
  }
}

spec fn is_in_frame(mosaic: Mosaic, crop: Crop) -> Bool {
  crop.x + crop.width <= mosaic.width and crop.y + crop.height <= mosaic.height
}

spec fn is_in_finished_picture(mosaic: Mosaic, how: Finish, crop: Crop) -> Bool {
  whole = whole_picture(mosaic, how)
  crop.x + crop.width <= whole.width and crop.y + crop.height <= whole.height
}

// The finished picture's sides are the frame's divided by the factor, rounded up.
spec fn whole_picture(mosaic: Mosaic, how: Finish) -> Crop {
  factor = max(Int(how.factor), 1)
  (width, height) = ((mosaic.width + factor - 1) / factor, (mosaic.height + factor - 1) / factor)
  Crop { x: 0, y: 0, width: u32(width), height: u32(height) }
}

// What has to be wrong for each refusal.

spec fn has_mosaic_problem(mosaic: Mosaic, problem: Problem) -> Bool {
  gains = [mosaic.gains.red, mosaic.gains.green, mosaic.gains.blue]
  match problem {
    :frame_too_small => mosaic.width < 2 or mosaic.height < 2
    :sample_rows_overlap => mosaic.stride < mosaic.width
    :too_few_samples => mosaic.samples.size < (mosaic.height - 1) * mosaic.stride + mosaic.width
    :too_many_covered_columns => mosaic.covered_columns > mosaic.width
    :covered_columns_dead => are_covered_columns_dead(mosaic)
    :white_not_above_black => black_of(mosaic) is some(black) and mosaic.white_level <= black
    :bad_gain => gains.any(gain => not (gain > 0.0 and gain.is_finite()))
    :dead_pixel_outside_frame =>
      mosaic.dead_pixels.any(pixel => pixel.x >= mosaic.width or pixel.y >= mosaic.height)
    :whole_color_dead => any color: Color { not has_live_pixel(mosaic, color) }
    :crop_outside_frame | :output_rows_overlap | :output_too_small => false
    :bad_factor | :bad_matrix | :bad_table => false
  }
}

spec fn has_developing_problem(
  mosaic: Mosaic,
  crop: Crop,
  out_size: Int,
  stride: Int,
  problem: Problem,
) -> Bool {
  match problem {
    :crop_outside_frame => not is_in_frame(mosaic, crop)
    :output_rows_overlap => stride < 3 * crop.width
    :output_too_small => out_size < (crop.height - 1) * stride + 3 * crop.width
    else => has_mosaic_problem(mosaic, problem)
  }
}

spec fn has_finishing_problem(
  mosaic: Mosaic,
  how: Finish,
  crop: Crop,
  out_size: Int,
  stride: Int,
  problem: Problem,
) -> Bool {
  row_size = bytes_in(how.layout, crop.width)
  match problem {
    :bad_factor => not (1 <= how.factor <= 16)
    :bad_matrix => not how.matrix.is_good()
    :bad_table => not is_good_table(how.curve)
    :crop_outside_frame => not is_in_finished_picture(mosaic, how, crop)
    :output_rows_overlap => stride < row_size
    :output_too_small => out_size < (crop.height - 1) * stride + row_size
    else => has_mosaic_problem(mosaic, problem)
  }
}

spec fn are_covered_columns_dead(mosaic: Mosaic) -> Bool {
  mosaic.covered_columns > 0 and every y in 0..mosaic.height {
    every x in 0..mosaic.covered_columns { is_listed(mosaic.dead_pixels, x, y) }
  }
}

// What a call that succeeds has put in its buffer.

// Says that a buffer has an area of a mosaic's picture, as model/ works it out.
pub spec fn shows(out: [u16], stride: Int, mosaic: Mosaic, crop: Crop) -> Bool {
  is_readable(mosaic)
    and has_area(
      out,
      stride,
      fully_mended(live_samples(mosaic)),
      crop.x,
      crop.y,
      crop.width,
      crop.height,
    )
}

// The same for an area of its finished picture.
pub spec fn shows_finished(
  out: [u8],
  stride: Int,
  mosaic: Mosaic,
  how: Finish,
  crop: Crop,
) -> Bool {
  is_readable(mosaic)
    and how.is_good()
    and has_finished_area(
      out,
      stride,
      fully_mended(live_samples(mosaic)),
      finisher_of(how),
      crop.x,
      crop.y,
      crop.width,
      crop.height,
    )
}

pub spec fn finisher_of(how: Finish) -> Finisher {
  require how.is_good()

  Finisher(how) catch _ { never }
}

// All that the picture is made from. It leaves out the dead pixels' readings and the padding.
pub spec fn live_samples(mosaic: Mosaic) -> Grid {
  require is_readable(mosaic)
  claim every y in 0..result.height {
    every x in 0..result.width { result.at(x, y) == live_sample(mosaic, x, y) }
  }

  Grid.of(
    mosaic.width,
    mosaic.height,
    mosaic.pattern,
    balance_of(mosaic),
    (x, y) => live_sample(mosaic, x, y),
  )
}

pub spec fn live_sample(mosaic: Mosaic, x: Int, y: Int) -> u16? {
  if is_listed(mosaic.dead_pixels, x, y) { none } else { mosaic.samples.get(y * mosaic.stride + x) }
}

pub spec fn covered_readings(mosaic: Mosaic) -> List<List<u16?>> {
  range_list(0, mosaic.height)
    .map(y => range_list(0, mosaic.covered_columns).map(x => live_sample(mosaic, x, y)))
}

// The black level that the picture is made with, unless the covered columns can't be measured.
pub spec fn black_of(mosaic: Mosaic) -> u16? {
  if mosaic.covered_columns == 0 { return mosaic.black_level }
  if mosaic.covered_columns > mosaic.width { return none }
  live_mean(covered_readings(mosaic))
}

spec fn balance_of(mosaic: Mosaic) -> Balance {
  require is_readable(mosaic)

  Balance(black_of(mosaic) else never, mosaic.white_level, mosaic.gains) catch _ { never }
}
