// Takes millions of lines as whole planks, and compares all that each line tells with a second copy
// of the feed. The caller keeps each plank until it has the next.

import scanring { Driver, Feed, LineInfo, Plank, Planks, Settings, Traffic }

type Checker { traffic: Traffic, expected: Planks, good_planks: Size = 0 }

fn Checker.is_next_plank(edit self, driver: Driver<Planks>, plank: Plank) -> Bool {
  line_count = @traffic.lines_per_plank
  var size = 0
  for place in 0..line_count {
    if @expected.advance() is none { return false }
    info = LineInfo {
      number: @good_planks * line_count + place,
      size: @expected.line().size,
      plank_number: @good_planks,
      place,
      offset: place * @traffic.line_gap,
      is_last: place == line_count - 1,
    }

    var joined = List.filled(info.size, u8(0))
    driver.copy_line_at(plank, place, edit joined)
    if driver.line_at(plank, place) != info or joined != @expected.line() { return false }
    size += info.size
  }

  plank.line_count() == line_count and plank.size() == size
}

fn Checker.check_and_release(edit self, edit driver: Driver<Planks>, take plank: Plank) {
  if @is_next_plank(driver, plank) { @good_planks += 1 }
  driver.release_plank(take plank)
}

fn all_arrive(traffic: Traffic, settings: Settings) -> Bool {
  var driver = Driver(Planks(traffic), settings), kept: Plank? = none
  var checker = Checker { traffic, expected: Planks(traffic) }
  started = Clock.monotonic()
  while driver.wait_for_plank() catch e { panic("the driver stopped: {e}") } {
    _ = driver.poll()
    while driver.next_plank() is some(plank) {
      if replace(edit kept, take plank) is some(older) {
        checker.check_and_release(edit driver, take older)
      }
    }

    driver.spend(20_000)
  }

  if take kept is some(last) { checker.check_and_release(edit driver, take last) }
  Console.print("{checker.good_planks} good planks in {Clock.monotonic() - started}")
  checker.good_planks == traffic.planks
}

fn main() -> u8 {
  usual = Traffic { planks: 5_000, shortest_line: 0, longest_line: 2_000 }

  // Two of these exactly fill the buffers. They'd take hours if finding a line, or asking for an
  // unfinished plank, went through the lines before it.
  huge = Traffic { planks: 5, lines_per_plank: 1_000_000, shortest_line: 0, longest_line: 8 }
  is_right = all_arrive(usual, Settings { buffer_count: 8_000 })
    and all_arrive(huge, Settings { buffer_count: 2_000_000, buffer_size: 8, budget: 1 })
  if is_right { 0 } else { 1 }
}
