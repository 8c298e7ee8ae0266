// Worked cases at the edges: where the buffers, the feed or the clock run out.

import scanring { Driver }
import ../helpers { line_bytes, panics, recording_of_sizes }
import ./samples { four_buffers }

test "a wait fails as soon as the scanner has no buffers, though its next line isn't due" {
  var driver = Driver(recording_of_sizes([(0, 40), (1_000_000, 10)]), four_buffers)
  driver.spend(1_000)
  expect driver.poll() == 4 and driver.now() == 3_400

  line = try driver.next_line()
  answer = "{driver.wait()}" catch e { "{e}" }
  failed_at = driver.now()
  driver.release(take line)
  expect answer == "the scanner has no buffers left, so a line has to be released"
  expect failed_at == 3_400 and driver.now() == 3_720

  expect driver.poll() == 0 and driver.now() == 3_800
  expect driver.poll() == 0 and driver.now() == 4_260
  expect driver.wait() and driver.now() == 1_000_500 and driver.stats().holds == 0
}

// Takes a line of three bytes, and copies it to a buffer of this size.
fn copy_three_bytes(room: Size) -> List<u8> {
  var driver = Driver(recording_of_sizes([(0, 3)])), out = List.filled(room, u8(255))
  driver.spend(1_000)
  _ = driver.poll()
  if driver.next_line() is some(line) {
    driver.copy_line(line, edit out)
    driver.release(take line)
  }

  out
}

test "a line can be copied to a buffer that just fits it, and to no shorter one" {
  expect copy_three_bytes(room: 3) == line_bytes(0, 3)
  expect panics(() => { _ = copy_three_bytes(room: 2) })
}

// Returns the clock after these spells of the caller's own work.
fn clock_after(lines: [(Int, Int)], work: [Int]) -> Int {
  var driver = Driver(recording_of_sizes(lines))
  for time in work { driver.spend(time) }
  driver.now()
}

test "the clock can run to its largest number, and no further" {
  expect clock_after([], work: [Int.max_value()]) == 9_223_372_036_854_775_807
  expect panics(() => { _ = clock_after([], work: [Int.max_value(), 1]) })
}

test "a line that would be due after the clock's end is a panic as the one before it lands" {
  lines = [(0, 10), (Int.max_value(), 10)]
  expect clock_after(lines, work: [99]) == 99
  expect panics(() => { _ = clock_after(lines, work: [99, 1]) })
}
