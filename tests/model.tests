// Runs generated callers against generated scanners, and compares what arrives with the plain list
// of the lines that were scanned. The worlds are small, so that rings wrap and buffers run out.

import random
import scanring { Driver, Line, LineTooLong, OutOfBuffers, Recording, Scan, Settings, Timing }

type Few = Int where 1 <= it <= 5
type Brief = Int where 0 <= it <= 30
type LineSize = Int where 0 <= it <= 9

data World {
  ring_size: Few,
  buffer_count: Few,
  buffer_size: Few,
  budget: Few,
  costs: [Brief; 4],
  lines: List<(Brief, LineSize)>,
}

// `release` picks one of the lines that the caller has.
type Step = poll | wait | spend(Brief) | keep_next | release(u8)

type Caller {
  settings: Settings,
  driver: Driver<Recording>,
  expected: List<List<u8>>,  // The lines that have to arrive.
  too_long: Int?,            // The size of the line after those, if there is one.
  kept: List<Line> = [],
  received: Size = 0,
  held_time: Int = 0,  // As of the end of the last turn.
}

fn Caller.new(world: World) -> Caller {
  [transfer, descriptor, register, interrupt] = world.costs
  settings = Settings {
    ring_size: world.ring_size,
    buffer_count: world.buffer_count,
    buffer_size: world.buffer_size,
    budget: world.budget,
    timing: Timing { transfer, descriptor, register, interrupt },
  }

  var scans = List<Scan>(), expected = List<List<u8>>(), too_long: Int? = none
  for number, (gap, size) in world.lines {
    bytes = List.filled_by(size, at => u8.wrap(number * 11 + at))
    scans.push(Scan { gap, bytes })
    if too_long is not none { continue }
    if size > world.buffer_count * world.buffer_size {
      too_long = size
    } else {
      expected.push(bytes)
    }
  }

  Caller { settings, driver: Driver(Recording(scans), settings), expected, too_long }
}

// The buffers that a line takes.
fn Caller.buffers_for(self, size: Int) -> Int { max(1, size.ceil_div(@settings.buffer_size)) }

fn Caller.poll(edit self) {
  start = @driver.now()
  turns = @driver.stats().turns
  expect @driver.poll() <= @settings.budget
  expect @driver.now() - start <= @settings.longest_turn()

  // A load that has held the conveyor since the last turn is a heavy one, so the polling goes on.
  stats = @driver.stats()
  if stats.turns == turns { return }
  expect @driver.is_polling or stats.held_time == @held_time
  @held_time = stats.held_time
}

// Returns false if no more lines will come.
fn Caller.wait(edit self) -> Bool {
  has_work = @driver.wait() catch e {
    match e {
      OutOfBuffers(_) => {
        // This is only true if the next line doesn't fit beside the ones that are kept.
        var needed = @buffers_for(@expected[@received].size)
        for line in @kept { needed += @buffers_for(line.size()) }
        expect needed > @settings.buffer_count
        return true
      }
      LineTooLong(line) => {
        expect line.line_number == @received and line.size == @too_long
        expect @received == @expected.size
        return false
      }
    }
  }

  expect has_work == @driver.has_work()
  if not has_work { expect @received == @expected.size and @too_long is none }
  has_work
}

fn Caller.keep_next(edit self) {
  line = @driver.next_line() else return
  number = line.number()
  @kept.push(take line)
  expect number == @received
  @received += 1
}

fn Caller.release(edit self, pick: Size) {
  if @kept.is_empty() { return }
  line = @kept.remove(pick % @kept.size)
  writes = @buffers_for(line.size())
  start = @driver.now()
  @driver.release(take line)
  expect @driver.now() - start <= @settings.longest_release()
  expect @driver.now() - start <= writes * @settings.timing.descriptor
}

fn Caller.check(self) {
  for line in @kept {
    var bytes = List<u8>()
    for piece in @driver.pieces(line) { bytes.extend(piece) }
    expect bytes == @expected[line.number()] and bytes.size == line.size()
  }

  // A line that has been scanned and not received is never left with a sleeping driver.
  stats = @driver.stats()
  expect stats.delivered_lines == @received
  expect @driver.has_work() or stats.scanned_lines == @received
}

// Whatever has happened so far, a caller that returns its lines gets all the rest.
fn Caller.finish(take self) {
  var caller = take self
  while caller.kept.size > 0 { caller.release(0) }
  while caller.wait() {
    caller.poll()
    caller.keep_next()
    caller.check()
    caller.release(0)
  }

  caller.kept.drop_empty()
}

fn run(world: World, steps: [Step]) {
  var caller = Caller(world)
  for step in steps {
    match step {
      :poll => caller.poll()
      :wait => _ = caller.wait()
      :spend(time) => caller.driver.spend(time)
      :keep_next => caller.keep_next()
      :release(pick) => caller.release(pick)
    }

    caller.check()
  }

  caller.finish()
}

test "every line arrives once, whole and in order, whatever the caller does" (
  world: World,
  steps: List<Step>,
) {
  run(world, steps)
}

// Generated lists are short, and often stop at a line that's too long, so these runs are made long.
test "so it does over a long run" (seed: u32) {
  var rng = random.new(seed)
  buffer_count = 1 + rng.below(5)
  buffer_size = 1 + rng.below(5)
  var lines = List<(Brief, LineSize)>(), steps = List<Step>()
  for _ in 0..100 {
    lines.push((rng.below(31), rng.below(min(9, buffer_count * buffer_size) + 1)))
  }

  for _ in 0..600 {
    steps.push(try rng.choice([
      Step.poll,
      :wait,
      :spend(rng.below(31)),
      :keep_next,
      :release(u8(rng.below(5))),
    ]))
  }

  world = World {
    ring_size: 1 + rng.below(5),
    buffer_count,
    buffer_size,
    budget: 1 + rng.below(5),
    costs: [rng.below(31), rng.below(31), rng.below(31), rng.below(31)],
    lines,
  }

  run(world, steps)
}
