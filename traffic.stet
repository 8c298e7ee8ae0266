// Made-up traffic: planks that each give a burst of scan lines, with a quiet gap between them.

import random

import ./feed { Feed, Nanos }

// The times are in nanoseconds and the sizes in bytes. With both gaps at 0, the scanner pushes as
// hard as it can.
pub data Traffic {
  planks: Size = 100,
  lines_per_plank: Size = 1_000,
  line_gap: Nanos = 500,
  plank_gap: Nanos = 2_000_000,
  shortest_line: Size = 200,
  longest_line: Size = 1_400,
  seed: Int = 1,
} where shortest_line <= longest_line

// Each line is cut from one strip of random bytes, at one of this many places. That costs nothing
// per byte, and still makes a line that's misplaced or mixed with another easy to notice.
const starts = 1 << 16

// The same Traffic always gives the same lines, so a second Planks can check what a driver
// delivers.
pub type Planks {
  traffic: Traffic,
  rng: random.Rng,
  grain: List<u8>,
  planks_left: Size,
  lines_left: Size = 0,  // On the plank that's under the scanner.
  start: Size = 0,
  size: Size = 0,
}
  claim @grain.size == starts + @traffic.longest_line and @start + @size <= @grain.size

pub fn Planks.new(traffic: Traffic = Traffic {}) -> Planks {
  var rng = random.new(traffic.seed)
  grain = rng.bytes(starts + traffic.longest_line)
  planks_left = if traffic.lines_per_plank == 0 { 0 } else { traffic.planks }
  Planks { traffic, rng, grain, planks_left }
}

pub Planks is Feed {
  fn advance(edit self) -> Nanos? {
    is_new_plank = @lines_left == 0
    if is_new_plank {
      if @planks_left == 0 { return none }
      @planks_left -= 1
      @lines_left = @traffic.lines_per_plank
    }

    @lines_left -= 1
    @start = @rng.below(starts)
    @size = @traffic.shortest_line + @rng.below(@traffic.longest_line - @traffic.shortest_line + 1)
    if is_new_plank { @traffic.plank_gap } else { @traffic.line_gap }
  }

  fn line(self) -> [u8] { @grain[@start..@start + @size] }

  fn is_marked_last(self) -> Bool { @lines_left == 0 }
}
