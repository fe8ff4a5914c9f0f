import ./balance { Gains }
import ./frame { Pattern }
import ./plane

test "a tile holds each nearby pixel's tone, under its own color's gain" {
  // The narrow frame is reflected several times over, and the wide one is wider than a tile.
  width = u32(each(3, 300))
  samples = List.filled_by(width * 9, i => u16(i))
  frame = Frame(samples, width, 9, width, each(Pattern.all))
  balance = Balance(0, 65_535, Gains { red: 1.0, green: 2.0, blue: 3.0 })

  start = u32(each(0, 1))
  tile = Tile { x: start, y: 1, width: min(width - start, max_width), height: 8 }
  var tones = plane.blank
  tile.load(Mended(frame, [], balance), balance, edit tones)

  first = Spot { site: tile.first_site(frame), cell: margin / 2 * (cells_across + 1) }
  for dy in -margin..tile.height + margin {
    for dx in -margin..tile.width + margin {
      (x, y) = (reflect(tile.x + dx, frame.width), reflect(tile.y + dy, frame.height))
      gain = Int(frame.color_at(u32(x), u32(y))) + 1
      expect tones[first.near(dx, dy)] == F32(gain * frame.row(y)[x]).sqrt()
    }
  }
}
