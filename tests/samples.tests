// Feeds and settings that several tests use.

import scanring { Recording, Scan, Settings }

pub const four_buffers = Settings { buffer_count: 4, buffer_size: 10 }

// What the line with this number holds.
pub fn line_bytes(number: Int, size: Int) -> List<u8> {
  List.filled_by(size, at => u8.wrap(number * 11 + at))
}

// Each line is a gap and a size. `marked` has the numbers of those that end a plank.
pub fn recording(lines: [(Int, Int)], marked: [Int] = []) -> Recording {
  var scans = List<Scan>()
  for number, (gap, size) in lines { scans.push(Scan { gap, bytes: line_bytes(number, size) }) }

  var feed = Recording(scans)
  for number in marked { feed.mark_last(number) }
  feed
}

// A plank of three lines, and then one of two that only the feed's end closes.
pub fn five_lines() -> Recording {
  recording([(1_000, 3), (10, 0), (20, 600), (5_000, 512), (30, 513)], marked: [2])
}
