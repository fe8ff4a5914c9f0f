// Why taking a row's dead readings back out leaves the total of its live ones.

part of covered

spec fn without_dead(readings: [u16], y: u32, keys: [u64]) -> List<u16?> {
  range_list(0, readings.size).map(x => {
    if any key in keys { key == key_of(0, y) + x } { none } else { readings[x] }
  })
}

proof fn drops_one(readings: [u16], y: u32, keys: [u64], index: Size) {
  require index < keys.size, every i in 0..index { keys[i] < keys[index] }

  spec x = Int(keys[index]) - key_of(0, y)

  require 0 <= x < readings.size

  spec before = without_dead(readings, y, keys[..index])
  spec after = without_dead(readings, y, keys[..index + 1])
  claim row_total(after) == row_total(before) - readings[x]
  claim row_count(after) == row_count(before) - 1

  prove before[x] == readings[x]
  prove after == before[..x] + [none] + before[x + 1..]
}
