// A grading program that looks for knots in each scan line, and plans its cuts between the
// driver's turns. It runs under four kinds of traffic, and prints what the driver did in each.

import scanring { Driver, Line, Planks, Settings, Traffic }

// What the program's own work costs, in nanoseconds of virtual time.
const grading_time = 50
const planning_time = 20_000

const widths = [8, 11, 9, 12, 9, 14, 10, 8]

// Each byte is a shade from 0 to 255, and a line that's dark on average crosses a knot.
fn is_knot(driver: Driver<Planks>, line: Line) -> Bool {
  var total = 0
  for piece in driver.pieces(line) {
    for shade in piece { total += shade }
  }

  total < 120 * line.size()
}

fn run(name: Str, traffic: Traffic) {
  var driver = Driver(Planks(traffic)), knots = 0, longest_turn = 0
  while driver.wait() {
    start = driver.now()
    _ = driver.poll()
    longest_turn = max(longest_turn, driver.now() - start)

    while driver.next_line() is some(line) {
      if is_knot(driver, line) { knots += 1 }
      driver.release(take line)
      driver.spend(grading_time)
    }

    driver.spend(planning_time)
  }

  stats = driver.stats()
  print_row([
    name,
    stats.delivered_lines.with_commas(),
    knots.with_commas(),
    stats.interrupts.with_commas(),
    stats.turns.with_commas(),
    "{longest_turn.with_commas()} ns",
    "{(driver.now() / 1_000_000).with_commas()} ms",
    "{stats.held_time * 100 / driver.now()}%",
  ])
}

fn print_row(cells: [Str]) {
  var row = ""
  for column, cell in cells { row.add(cell.pad_start(widths[column])) }
  Console.print(row)
}

fn main() {
  print_row(["traffic", "lines", "knots", "interrupts", "turns", "longest turn", "clock", "held"])
  run("trickle", Traffic { planks: 10, line_gap: 100_000 })
  run("steady", Traffic { planks: 100, line_gap: 2_000 })
  run("bursts", Traffic { planks: 1_000 })
  run("flood", Traffic { planks: 4_000, line_gap: 0, plank_gap: 0 })
  Console.print("No turn can take more than {Settings {}.longest_turn().with_commas()} ns.")
}
