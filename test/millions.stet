// Passes five million lines through the driver, and compares every byte with a second copy of the
// feed, both joined and in pieces. The caller keeps each turn's lines until after the next turn,
// and returns them newest first.

import scanring { Driver, Feed, Line, Planks, Settings, Traffic }

const traffic = Traffic { planks: 5_000, shortest_line: 0, longest_line: 2_000 }
const settings = Settings {}

fn is_next_line(driver: Driver<Planks>, line: Line, edit expected: Planks) -> Bool {
  if expected.advance() is none { return false }
  var joined = List.filled(line.size(), u8(0))
  driver.copy_line(line, edit joined)
  if joined != expected.line() { return false }

  var rest = expected.line()
  for piece in driver.pieces(line) { rest = rest.strip_prefix(piece) else return false }
  rest.is_empty()
}

fn main() -> u8 {
  var driver = Driver(Planks(traffic), settings), expected = Planks(traffic)
  var kept = List<Line>(), good_lines = 0, longest_turn = 0
  started = Clock.monotonic()
  while driver.wait() catch e { panic("the driver stopped: {e}") } {
    start = driver.now()
    _ = driver.poll()
    longest_turn = max(longest_turn, driver.now() - start)

    // The lines are checked only now, so the scanner has had time to damage them.
    for line in kept { good_lines += Int(is_next_line(driver, line, edit expected)) }
    while kept.pop() is some(line) { driver.release(take line) }
    while driver.next_line() is some(line) { kept.push(take line) }
    driver.spend(20_000)
  }

  for line in take kept {
    good_lines += Int(is_next_line(driver, line, edit expected))
    driver.release(take line)
  }

  stats = driver.stats()
  Console.print("{good_lines} good lines in {Clock.monotonic() - started}: {stats}")

  // A plank takes one interrupt, and a second if the driver's first turn catches up with the
  // scanner.
  is_right = good_lines == 5_000_000
    and stats.delivered_lines == good_lines
    and stats.interrupts <= 2 * traffic.planks
    and longest_turn <= settings.longest_turn()
  if is_right { 0 } else { 1 }
}
