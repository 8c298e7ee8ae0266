// Runs generated callers against generated scanners, and compares what arrives with the plain list
// of the lines that were scanned. The worlds are small, so that rings wrap and buffers run out.

import random
import scanring { Driver, Line, LineInfo, Plank, Recording, Scan, Settings, Timing }
import ../helpers { line_bytes, recording }
import ./graders { Waited, wait }

type Few = Int where 1 <= it <= 5
type Brief = Int where 0 <= it <= 30
type LineSize = Int where 0 <= it <= 9

data World {
  ring_size: Few,
  buffer_count: Few,
  buffer_size: Few,
  budget: Few,
  costs: [Brief; 4],
  lines: List<(Brief, LineSize, Bool)>,  // Each has a gap, a size and perhaps a mark.
  breaks_off: Bool,                      // Whether the feed breaks off after those, or just ends.
}

// A release picks one of the lines or planks that the caller has.
type Step =
  | poll
  | wait
  | spend(Brief)
  | keep_next
  | release(u8)
  | wait_for_plank
  | keep_plank
  | release_plank(u8)

type Caller {
  settings: Settings,
  lines_to_gather: Int,
  driver: Driver<Recording>,
  expected: List<List<u8>>,  // The lines that have to arrive.
  infos: List<LineInfo>,     // What each has to tell.
  too_long: Int?,            // The size of the line after those, if there is one.
  breaks_after: Int?,        // How many lines the feed gives before it breaks off, if it does.
  kept: List<Line> = [],
  planks: List<Plank> = [],
  received: Size = 0,
  held_time: Int = 0,  // As of the end of the last turn.
}

fn Caller.new(world: World, lines_to_gather: Size) -> Caller {
  [transfer, descriptor, register, interrupt] = world.costs
  settings = Settings {
    ring_size: world.ring_size,
    buffer_count: world.buffer_count,
    buffer_size: world.buffer_size,
    budget: world.budget,
    timing: Timing { transfer, descriptor, register, interrupt },
  }

  var scans = List<Scan>(), expected = List<List<u8>>(), too_long: Int? = none
  var marked = List<Int>()
  for number, (gap, size, is_marked) in world.lines {
    bytes = line_bytes(number, size)
    scans.push(Scan { gap, bytes })
    if is_marked { marked.push(number) }
    if too_long is not none { continue }
    if size > world.buffer_count * world.buffer_size {
      too_long = size
    } else {
      expected.push(bytes)
    }
  }

  infos = List.filled_by(expected.size, number => world.info(number))
  driver = Driver(recording(scans, marked, world.breaks_off), settings, lines_to_gather)
  breaks_after: Int? = if world.breaks_off { world.lines.size } else { none }
  Caller { settings, lines_to_gather, driver, expected, infos, too_long, breaks_after }
}

fn World.info(self, number: Int) -> LineInfo {
  (_, size, is_marked) = @lines[number]
  first = (@lines[..number].find_last_where(line => line.2) else -1) + 1
  LineInfo {
    number,
    size,
    plank_number: @lines[..number].count(line => line.2),
    place: number - first,
    offset: @lines[first + 1..number + 1].sum(line => line.0),
    is_last: is_marked or (number == @lines.size - 1 and not @breaks_off),
  }
}

// The buffers that a line takes.
fn Caller.buffers_for(self, size: Int) -> Int { max(1, size.ceil_div(@settings.buffer_size)) }

fn Caller.buffers_for_all(self, lines: [LineInfo]) -> Int {
  lines.sum(line => @buffers_for(line.size))
}

// The lines that a plank has to have.
fn Caller.lines_of(self, plank: Plank) -> List<LineInfo> {
  @infos.filter(line => line.plank_number == plank.number() and line.place >= plank.first_place())
}

// The lines of the oldest plank that haven't been taken.
fn Caller.rest_of_plank(self) -> List<LineInfo> {
  @infos[@received..].filter(line => line.plank_number == @infos[@received].plank_number)
}

fn Caller.held_buffers(self) -> Int {
  var held = 0
  for line in @kept { held += @buffers_for(line.size()) }
  for plank in @planks { held += @buffers_for_all(@lines_of(plank)) }
  held
}

fn Caller.poll(edit self) {
  start = @driver.now()
  turns = @driver.stats().turns
  expect @driver.poll() <= @settings.budget
  expect @driver.now() - start <= @settings.longest_turn()

  // A load that has held the conveyor since the last turn is a heavy one, so the polling goes on.
  stats = @driver.stats()
  if stats.turns == turns { return }
  expect @driver.is_polling or stats.held_time == @held_time
  @held_time = stats.held_time
}

// Returns false if no more lines will come.
fn Caller.wait(edit self) -> Bool {
  waited = wait(edit @driver)
  @check_ending(waited)
  match waited {
    :has_work => expect @driver.has_work()
    :finished => expect not @driver.has_work()

    // This is only true if the next line doesn't fit beside the ones that are kept.
    :out_of_buffers => {
      expect @held_buffers() + @buffers_for(@expected[@received].size) > @settings.buffer_count
    }
    :plank_too_long(_) => panic("only the wait for a plank fails so")
    :line_too_long(_) => {}
  }

  waited is :has_work | :out_of_buffers
}

fn Caller.wait_for_plank(edit self) -> Waited {
  held = @held_buffers()
  fits = held + @buffers_for_all(@rest_of_plank()) <= @settings.buffer_count
  waited = wait(edit @driver, for_plank: true)
  @check_ending(waited)
  if waited is :out_of_buffers { expect held > 0 and not fits }
  if waited is :plank_too_long(number) {
    expect held == 0 and not fits and number == @infos[@received].plank_number
  }

  waited
}

// Either wait says that no more lines will come only once every one has, and gives the right
// reason.
fn Caller.check_ending(self, waited: Waited) {
  if waited is :finished { expect @received == @expected.size and @too_long is none }
  if waited is :line_too_long(line) {
    expect line.line_number == @received and line.size == @too_long
    expect @received == @expected.size
  }
}

fn Caller.keep_next(edit self) {
  line = @driver.next_line() else return
  number = line.number()
  @kept.push(take line)
  expect number == @received
  @received += 1
}

fn Caller.release(edit self, pick: Size) {
  if @kept.is_empty() { return }
  line = @kept.remove(pick % @kept.size)
  writes = @buffers_for(line.size())
  start = @driver.now()
  @driver.release(take line)
  expect @driver.now() - start <= @settings.longest_release()
  expect @driver.now() - start <= writes * @settings.timing.descriptor
}

fn Caller.keep_plank(edit self) {
  lines = @rest_of_plank()
  @planks.push(@driver.next_plank() else return)
  expect @lines_of(@planks[@planks.size - 1]) == lines
  @received += lines.size
}

fn Caller.release_plank(edit self, pick: Size) {
  if @planks.is_empty() { return }
  start = @driver.now()
  @driver.release_plank(@planks.remove(pick % @planks.size))
  expect @driver.now() - start <= @settings.longest_release()
}

fn Caller.check_plank(self, plank: Plank) {
  lines = @lines_of(plank)
  expect plank.first_place() == lines[0].place and plank.line_count() == lines.size
  expect plank.size() == lines.sum(line => line.size)
  expect plank.is_cut_short() == not lines.any(line => line.is_last)
  for line in lines {
    var bytes = List<u8>(), copied = List.filled(line.size, u8(0))
    for piece in @driver.pieces_at(plank, line.place) { bytes.extend(piece) }
    @driver.copy_line_at(plank, line.place, edit copied)
    expect bytes == @expected[line.number] and copied == bytes
    expect @driver.line_at(plank, line.place) == line
  }
}

fn Caller.check(self) {
  for line in @kept {
    var bytes = List<u8>()
    for piece in @driver.pieces(line) { bytes.extend(piece) }
    expect bytes == @expected[line.number()] and bytes.size == line.size()

    info = @infos[line.number()]
    expect line.plank_number() == info.plank_number and line.place() == info.place
    expect line.offset() == info.offset and line.is_last() == info.is_last
  }

  for plank in @planks { @check_plank(plank) }

  stats = @driver.stats()
  expect @driver.has_feed_broken_off() == (@breaks_after == stats.scanned_lines)

  // A line that has been scanned and not received is never left with a sleeping driver, unless
  // it's being gathered. Then there aren't enough, none ends a plank, and the scanner can go on.
  expect stats.delivered_lines == @received
  if @driver.has_work() or stats.scanned_lines == @received { return }
  gathered = @infos[@received..stats.scanned_lines]
  expect gathered.size < @lines_to_gather and not gathered.any(line => line.is_last)
  expect stats.scanned_lines < @expected.size and stats.held_time == @held_time
}

fn Caller.take_lines(edit self) {
  while @wait() {
    @poll()
    @keep_next()
    @check()
    @release(0)
  }
}

// A loop that spun would use up its rounds. A buffer takes one to collect it and at most two to end
// the polling, and a line takes one more to leave.
fn Caller.take_planks(edit self) {
  for _ in 0..4 * (@buffers_for_all(@infos) + 1) {
    match @wait_for_plank() {
      :has_work => {
        @poll()
        @keep_plank()
      }
      :plank_too_long(_) => @keep_next()
      :out_of_buffers => panic("the caller holds nothing")
      :finished | :line_too_long(_) => return
    }

    @check()
    @release(0)
    @release_plank(0)
  }

  panic("the loop doesn't end")
}

// Whatever has happened so far, a caller that returns what it has gets all the rest.
fn Caller.finish(take self, by_planks: Bool) {
  var caller = take self
  while caller.kept.size > 0 { caller.release(0) }
  while caller.planks.size > 0 { caller.release_plank(0) }
  if by_planks { caller.take_planks() } else { caller.take_lines() }
  caller.kept.drop_empty()
  caller.planks.drop_empty()
}

fn run(world: World, lines_to_gather: Size, steps: [Step], ends_by_planks: Bool) {
  var caller = Caller(world, lines_to_gather)
  for step in steps {
    match step {
      :poll => caller.poll()
      :wait => _ = caller.wait()
      :spend(time) => caller.driver.spend(time)
      :keep_next => caller.keep_next()
      :release(pick) => caller.release(pick)
      :wait_for_plank => _ = caller.wait_for_plank()
      :keep_plank => caller.keep_plank()
      :release_plank(pick) => caller.release_plank(pick)
    }

    caller.check()
  }

  caller.finish(ends_by_planks)
}

fn run_each_way(world: World, gathered: Few, steps: [Step]) {
  for lines_to_gather in [0, Int(gathered)] {
    for ends_by_planks in [false, true] { run(world, lines_to_gather, steps, ends_by_planks) }
  }
}

test "every line arrives once, whole and in order, whatever the caller does" (
  world: World,
  gathered: Few,
  steps: List<Step>,
) {
  run_each_way(world, gathered, steps)
}

// Generated lists are short, and often stop at a line that's too long, so these runs are made long.
test "so it does over a long run" (seed: u32) {
  var rng = random.new(seed)
  buffer_count = 1 + rng.below(5)
  buffer_size = 1 + rng.below(5)
  var lines = List<(Brief, LineSize, Bool)>(), steps = List<Step>()
  for _ in 0..100 {
    size = rng.below(min(9, buffer_count * buffer_size) + 1)
    lines.push((rng.below(31), size, rng.below(3) == 0))
  }

  for _ in 0..1_000 {
    steps.push(try rng.choice([
      Step.poll,
      :wait,
      :spend(rng.below(31)),
      :keep_next,
      :release(u8(rng.below(5))),
      :wait_for_plank,
      :keep_plank,
      :release_plank(u8(rng.below(5))),
    ]))
  }

  world = World {
    ring_size: 1 + rng.below(5),
    buffer_count,
    buffer_size,
    budget: 1 + rng.below(5),
    costs: [rng.below(31), rng.below(31), rng.below(31), rng.below(31)],
    lines,
    breaks_off: rng.below(2) == 0,
  }

  run_each_way(world, gathered: 1 + rng.below(5), steps)
}
