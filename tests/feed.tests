// The proofs start from the lines that the scanner has had, so this checks how it asks for them,
// with a feed such as a user would write.

import scanring { Driver, Feed, Nanos, Settings }
import ./graders { drain }

// Line n has n bytes, which are all n. Each line is written over the last.
type StrictFeed { count: u8, given: u8 = 0, bytes: List<u8> = [], has_ended: Bool = false }

StrictFeed is Feed {
  fn advance(edit self) -> Nanos? {
    if @has_ended { panic("the feed was advanced past its end") }
    @has_ended = @given == @count
    if @has_ended { return none }

    @bytes.clear()
    @bytes.grow_to(@given, @given)
    @given += 1
    0
  }

  fn line(self) -> [u8] {
    if @given == 0 or @has_ended { panic("the feed isn't at a line") }
    @bytes
  }

  fn has_broken_off(self) -> Bool {
    if not @has_ended { panic("the feed hasn't stopped") }
    false
  }
}

test "a feed is advanced once for each line, and read only while it's at one" {
  count = each<u8>(0, 1, 13)
  settings = Settings { ring_size: each(1, 8), buffer_count: 4, buffer_size: 3, budget: each(1, 8) }
  var driver = Driver(StrictFeed { count }, settings)
  expect drain(edit driver).bytes == List.filled_by(count, n => List.filled(n, u8(n)))

  driver.spend(1_000_000)
  expect driver.poll() == 0 and not driver.wait()
}
