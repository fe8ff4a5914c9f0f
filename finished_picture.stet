// Covers an area of the finished picture with tiles, and finishes each as soon as it's developed.
// A tile holds only whole blocks, apart from those that the frame's edges cut short.

import parallel
import ./balance { Balance }
import ./finisher { Finisher, Layout, MixedRow }
import ./frame { Frame }
import ./interpolation { Planes }
import ./mending { Mended }
import ./model/finishing { bytes_in, has_finished_area }
import ./picture { Crop, changes_only, paint_tile }
import ./shrink {
  BlockRow, Factor, LinearTile, is_under, keeps_row, linear_stride, shrinks_row, shrunk_side,
}
import ./tile { Tile, max_height, max_width }

pub fn is_inside(crop: Crop, frame: Frame, factor: Factor) -> Bool {
  Int(crop.x) + crop.width <= shrunk_side(u32(frame.width), factor)
    and Int(crop.y) + crop.height <= shrunk_side(u32(frame.height), factor)
}

// Says that a buffer has room for a crop, in rows that don't overlap.
pub spec fn fits(crop: Crop, layout: Layout, size: Int, stride: Int) -> Bool {
  row_size = bytes_in(layout, crop.width)
  row_size <= stride and (crop.height - 1) * stride + row_size <= size
}

// What a band's tiles are worked out in. Only one tile of the linear picture is ever kept.
data Workspace {
  planes: Planes = Planes {},
  linear: LinearTile = [0; linear_stride * max_height],
  blocks: BlockRow = BlockRow {},
  mixed: MixedRow = MixedRow {},
}

// Each band of tiles has its own rows of the output, so the bands run in parallel.
pub fn paint(
  mended: Mended,
  balance: Balance,
  finisher: Finisher,
  crop: Crop,
  edit out: [u8],
  stride: u32,
) {
  require is_inside(crop, mended.frame, finisher.factor), crop.width > 0, crop.height > 0
  proved require mended.is_done() and fits(crop, finisher.layout, out.size, stride)

  claim changes_only(old out, out, stride, bytes_in(finisher.layout, crop.width), crop.height)
  claim has_finished_area(
    out,
    stride,
    mended.grid(balance),
    finisher,
    crop.x,
    crop.y,
    crop.width,
    crop.height,
  )

  band_height = max_height / finisher.factor
  parallel.each_index(Int(crop.height).ceil_div(band_height), number => {
    invariant has_finished_area(
      out,
      stride,
      mended.grid(balance),
      finisher,
      crop.x,
      crop.y,
      crop.width,
      min(number * band_height, crop.height),
    )

    top = number * band_height
    band = Crop { ..crop, y: u32(crop.y + top), height: u32(min(band_height, crop.height - top)) }
    edit rows = out.chunk_up_to(number, band_height * Int(stride))
    paint_band(mended, balance, finisher, band, edit rows, stride)
  })
}

// `out` starts at the band's first pixel.
fn paint_band(
  mended: Mended,
  balance: Balance,
  finisher: Finisher,
  band: Crop,
  edit out: [u8],
  stride: u32,
) {
  require is_inside(band, mended.frame, finisher.factor)
  proved require mended.is_done() and fits(band, finisher.layout, out.size, stride)
  proved require band.height >= 1 and band.height * finisher.factor <= max_height

  claim changes_only(old out, out, stride, bytes_in(finisher.layout, band.width), band.height)
  claim has_finished_area(
    out,
    stride,
    mended.grid(balance),
    finisher,
    band.x,
    band.y,
    band.width,
    band.height,
  )

  var work = Box.of(Workspace {})
  piece_width = max_width / finisher.factor
  for left in 0..Int(band.width) by piece_width {
    invariant has_finished_area(
      out,
      stride,
      mended.grid(balance),
      finisher,
      band.x,
      band.y,
      left,
      band.height,
    )

    piece = Crop { ..band, x: u32(band.x + left), width: u32(min(piece_width, band.width - left)) }
    start = finisher.layout.pixel_size() * left
    paint_piece(mended, balance, finisher, piece, edit work, edit out[start..], stride)
  }
}

// A piece is a part of the finished picture that one tile can make.
spec fn is_piece(piece: Crop, frame: Frame, factor: Factor) -> Bool {
  is_inside(piece, frame, factor)
    and piece.width >= 1
    and piece.height >= 1
    and piece.width * factor <= max_width
    and piece.height * factor <= max_height
}

// `out` starts at the piece's first pixel.
fn paint_piece(
  mended: Mended,
  balance: Balance,
  finisher: Finisher,
  piece: Crop,
  edit work: Workspace,
  edit out: [u8],
  stride: u32,
) {
  proved require is_piece(piece, mended.frame, finisher.factor)
  proved require mended.is_done() and fits(piece, finisher.layout, out.size, stride)

  claim changes_only(old out, out, stride, bytes_in(finisher.layout, piece.width), piece.height)
  claim has_finished_area(
    out,
    stride,
    mended.grid(balance),
    finisher,
    piece.x,
    piece.y,
    piece.width,
    piece.height,
  )

  factor = finisher.factor
  tile = tile_under(piece, mended.frame, factor)
  paint_tile(mended, balance, tile, edit work.planes, edit work.linear, linear_stride)

  row_size = finisher.layout.pixel_size() * piece.width
  for row in 0..Int(piece.height) {
    invariant has_finished_area(
      out,
      stride,
      mended.grid(balance),
      finisher,
      piece.x,
      piece.y,
      piece.width,
      row,
    )

    edit bytes = out[row * stride..row * stride + row_size]
    top = row * factor
    if factor == 1 {
      proof keeps_row(work.linear, mended.grid(balance), tile, piece, row)
      finisher.finish_row(
        work.linear[top * linear_stride..],
        piece.width,
        edit work.mixed,
        edit bytes,
      )
    } else {
      work.blocks.shrink(work.linear, top, min(factor, tile.height - top), tile.width, factor)
      proof shrinks_row(
        work.blocks.means,
        work.linear,
        mended.grid(balance),
        tile,
        piece,
        factor,
        row,
      )
      finisher.finish_row(work.blocks.means, piece.width, edit work.mixed, edit bytes)
    }
  }
}

fn tile_under(piece: Crop, frame: Frame, factor: Factor) -> Tile {
  proved require is_piece(piece, frame, factor)
  claim is_under(result, piece, frame.width, frame.height, factor)

  (x, y) = (piece.x * factor, piece.y * factor)
  Tile {
    x: u32(x),
    y: u32(y),
    width: min(piece.width * factor, frame.width - x),
    height: min(piece.height * factor, frame.height - y),
  }
}
