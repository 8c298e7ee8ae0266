import ./buffers { Buffers }
import ./feed { Recording }
import ./helpers { recording_of_texts }

// A scanner with no driver. It has four buffers of four bytes, and takes 10 ns to write one.
type Rig { scanner: Scanner<Recording>, ring: Ring, buffers: Buffers }

fn Rig.new(lines: [(Int, Str)], posted: Int) -> Rig {
  var rig = Rig {
    scanner: Scanner(recording_of_texts(lines), 10, 16, 4, lines_to_gather: 0),
    ring: Ring(4),
    buffers: Buffers(4, 4),
  }

  for _ in 0..posted { rig.post() }
  rig
}

fn Rig.post(edit self) {
  @ring.post(@buffers.spares.top(1))
  @buffers.mark_posted(1)
}

// Returns the length of each buffer that has landed since the last call, and if it ends a line.
fn Rig.landed_by(edit self, now: Int) -> List<(Int, Bool)> {
  @scanner.fill_then_hold_until(now, edit @ring, edit @buffers.memory)
  var landed = List<(Int, Bool)>()
  while @ring.can_collect() {
    bytes_left = @ring.filled_run(1).bytes_left[0]
    @ring.collect(1)
    landed.push((min(bytes_left, 4), bytes_left <= 4))
  }

  landed
}

test "a long line lands as a chain, one buffer at a time" {
  var rig = Rig([(100, "heartwood")], posted: 4)
  expect rig.landed_by(109) == []
  expect rig.landed_by(110) == [(4, false)]
  expect rig.landed_by(129) == [(4, false)]
  expect rig.landed_by(130) == [(1, true)]
  expect rig.scanner.conveyor is :finished and rig.scanner.landed == 1
}

test "an empty line takes one buffer, and so does one that just fills it" {
  var rig = Rig([(0, ""), (0, "pine")], posted: 4)
  expect rig.landed_by(1000) == [(0, true), (4, true)]
}

test "with no buffer the conveyor is held, and later lines are put off by as long" {
  var rig = Rig([(0, "ash"), (90, "elm"), (90, "fir")], posted: 1)
  expect rig.landed_by(109) == [(3, true)] and rig.scanner.conveyor is :running
  expect rig.landed_by(300) == [] and rig.landed_by(510) == []
  expect rig.scanner.conveyor is :held

  rig.post()
  rig.post()
  expect rig.landed_by(609) == [(3, true)] and rig.landed_by(610) == [(3, true)]
  expect rig.scanner.holds == 1 and rig.scanner.held_time == 400
}

test "a buffer doesn't land before the time that it was posted" {
  var rig = Rig([(0, "ash"), (0, "elm"), (500, "fir")], posted: 3)
  rig.scanner.fill_then_hold_until(300, edit rig.ring, edit rig.buffers.memory, Posting {
    first_at: 100,
    interval: 100,
  })

  expect rig.scanner.landed == 2 and rig.scanner.due == 710
  expect rig.scanner.holds == 2 and rig.scanner.held_time == 180
}

test "only a buffer that lands while the interrupt is enabled raises it" {
  var rig = Rig([(0, "ash"), (90, "elm")], posted: 4)
  rig.scanner.mask_interrupt()
  expect rig.landed_by(50).size == 1 and rig.scanner.interrupt == :masked

  rig.scanner.enable_interrupt()
  expect rig.landed_by(109).size == 0 and rig.scanner.interrupt == :enabled
  expect rig.landed_by(110).size == 1 and rig.scanner.interrupt == :raised
}

test "the scanner stops at a line that's longer than all the buffers" {
  var rig = Rig([(0, "ash"), (0, "seventeen letters"), (0, "elm")], posted: 4)
  expect rig.landed_by(1000) == [(3, true)]
  expect rig.scanner.conveyor == :jammed(LineTooLong { line_number: 1, size: 17, capacity: 16 })
}
