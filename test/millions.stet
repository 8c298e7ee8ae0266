// Passes five million lines through the driver, and compares every byte with a second copy of the
// feed, both joined and in pieces. The caller keeps each turn's lines until after the next turn,
// and returns them newest first. It then passes a million more at a slower speed, gathering them.

import scanring { Driver, Feed, Line, Planks, Settings, Traffic }

const settings = Settings {}

fn is_next_line(driver: Driver<Planks>, line: Line, edit expected: Planks) -> Bool {
  if expected.advance() is none { return false }
  var joined = List.filled(line.size(), u8(0))
  driver.copy_line(line, edit joined)
  if joined != expected.line() { return false }

  var rest = expected.line()
  for piece in driver.pieces(line) { rest = rest.strip_prefix(piece) else return false }
  rest.is_empty()
}

fn all_arrive(traffic: Traffic, lines_to_gather: Size, interrupts_per_plank: Int) -> Bool {
  var driver = Driver(Planks(traffic), settings, lines_to_gather), expected = Planks(traffic)
  var kept = List<Line>(), good_lines = 0, longest_turn = 0
  started = Clock.monotonic()
  while driver.wait() catch e { panic("the driver stopped: {e}") } {
    start = driver.now()
    _ = driver.poll()
    longest_turn = max(longest_turn, driver.now() - start)

    // The lines are checked only now, so the scanner has had time to damage them.
    for line in kept { good_lines += Int(is_next_line(driver, line, edit expected)) }
    while kept.pop() is some(line) { driver.release(take line) }
    while driver.next_line() is some(line) { kept.push(take line) }
    driver.spend(20_000)
  }

  for line in take kept {
    good_lines += Int(is_next_line(driver, line, edit expected))
    driver.release(take line)
  }

  stats = driver.stats()
  Console.print("{good_lines} good lines in {Clock.monotonic() - started}: {stats}")

  good_lines == traffic.planks * traffic.lines_per_plank
    and stats.delivered_lines == good_lines
    and stats.interrupts <= interrupts_per_plank * traffic.planks
    and longest_turn <= settings.longest_turn()
}

fn main() -> u8 {
  bursts = Traffic { planks: 5_000, shortest_line: 0, longest_line: 2_000 }
  slow = Traffic { ..bursts, planks: 500, line_gap: 50_000 }

  // A burst takes one interrupt, and a second if the driver's first turn catches up with the
  // scanner. A million lines can't be gathered, so the ring fills, which takes at least 64 lines.
  is_right = all_arrive(bursts, lines_to_gather: 0, interrupts_per_plank: 2)
    and all_arrive(slow, lines_to_gather: 20, interrupts_per_plank: 50)
    and all_arrive(slow, lines_to_gather: 1_000_000, interrupts_per_plank: 16)
  if is_right { 0 } else { 1 }
}
