// Why a call was refused. A call that's refused has written nothing.
pub type Problem =
  // The frame is less than 2 pixels wide or high, so it doesn't have every color.
  | frame_too_small
  // The mosaic's stride is less than its width.
  | sample_rows_overlap
  // The samples end before the mosaic's last row does.
  | too_few_samples
  // The white level isn't above the black level, whether that was passed or measured.
  | white_not_above_black
  // A gain is zero, negative, infinite or not a number.
  | bad_gain
  // A listed dead pixel is outside the frame.
  | dead_pixel_outside_frame
  // Every pixel of one color is dead, so there's nothing to mend them from.
  | whole_color_dead
  // Part of the crop is outside the frame, or a finished crop is outside the finished picture.
  | crop_outside_frame
  // The output's stride is less than a row's pixels take up.
  | output_rows_overlap
  // The output ends before the picture's last row does.
  | output_too_small
  // The shrink factor isn't from 1 to 16.
  | bad_factor
  // A number in the matrix isn't finite, a row's sum is 0 or less, or a number is beyond -16 to 16
  // once it's divided by its row's sum.
  | bad_matrix
  // The curve's table doesn't have 65,536 bytes, or it falls somewhere, or doesn't end at 255.
  | bad_table
  // There are more covered columns than the frame is wide.
  | too_many_covered_columns
  // Every pixel in the covered columns is dead, so there's no black level to measure.
  | covered_columns_dead

// Says what a problem means, for a log. The text is a constant, with no zero byte after it.
export fn describe(problem: Problem) -> Str {
  match problem {
    :frame_too_small => "the frame is less than 2 pixels wide or high"
    :sample_rows_overlap => "the mosaic's stride is less than its width"
    :too_few_samples => "the samples end before the mosaic's last row does"
    :white_not_above_black => "the white level isn't above the black level"
    :bad_gain => "a gain isn't a positive, finite number"
    :dead_pixel_outside_frame => "a dead pixel is outside the frame"
    :whole_color_dead => "every pixel of one color is dead"
    :crop_outside_frame => "part of the crop is outside the frame"
    :output_rows_overlap => "the output's stride is less than a row's pixels take up"
    :output_too_small => "the output ends before the picture's last row does"
    :bad_factor => "the shrink factor isn't from 1 to 16"
    :bad_matrix =>
      "a matrix row isn't finite, sums to 0 or less, or is beyond -16 to 16 once divided"
    :bad_table => "the curve's table isn't 65,536 bytes that never fall and end at 255"
    :too_many_covered_columns => "there are more covered columns than the frame is wide"
    :covered_columns_dead => "every pixel in the covered columns is dead"
  }
}
