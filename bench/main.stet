// Times a grading program's long run, or with an argument one of a few other loads. Its output
// depends only on the load, so two builds have to print the same.

import scanring { Driver, Planks, Settings, Traffic }

const planning_time = 20_000

fn grade(traffic: Traffic, settings: Settings = Settings {}) {
  var driver = Driver(Planks(traffic), settings), edges = 0
  while driver.wait() {
    _ = driver.poll()
    while driver.next_line() is some(line) {
      for piece in driver.pieces(line) { edges += Int(piece[0]) + piece[piece.size - 1] }
      driver.release(take line)
    }

    driver.spend(planning_time)
  }

  Console.print("{edges} at {driver.now()} ns: {driver.stats()}")
}

// Half of the planks come in bursts, and half in a flood.
fn grade_both_ways(traffic: Traffic, settings: Settings = Settings {}) {
  grade(Traffic { ..traffic, line_gap: 500, plank_gap: 2_000_000 }, settings)
  grade(Traffic { ..traffic, line_gap: 0, plank_gap: 0 }, settings)
}

fn main() -> u8 {
  match Env.args() {
    [] => grade_both_ways(Traffic { planks: 20_000 })
    ["tiny"] => grade_both_ways(Traffic { planks: 1, lines_per_plank: 3 })
    ["trickle"] => grade(Traffic { planks: 10_000, line_gap: 100_000 })
    ["short"] => grade_both_ways(Traffic { planks: 10_000, shortest_line: 1, longest_line: 40 })
    ["long"] => grade_both_ways(
      Traffic { planks: 100, shortest_line: 20_000, longest_line: 100_000 },
      Settings { buffer_count: 300, buffer_size: 9_001 },
    )
    ["starved"] => grade_both_ways(
      Traffic { planks: 1_000 },
      Settings { ring_size: 30, buffer_count: 20, buffer_size: 100, budget: 7 },
    )
    else => {
      Log.line("usage: bench [tiny | trickle | short | long | starved]")
      return 2
    }
  }

  0
}
