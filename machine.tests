import ./feed { Recording }
import ./helpers { recording_of_texts }

// Its one line lands at `arrival`.
fn machine_with_line(arrival: Int) -> Machine<Recording> {
  timing = Timing { transfer: 0, descriptor: 10, register: 100, interrupt: 1000 }
  Machine(
    recording_of_texts([(arrival, "oak")]),
    Ring(2),
    Buffers(3, 4),
    timing,
    lines_to_gather: 0,
  )
}

test "a read sees a line that lands before the read ends" {
  arrival = each(10, 11)
  var machine = machine_with_line(arrival)
  expect machine.collect(1) == Int(arrival == 10)

  // A buffer that's collected is also replaced, which takes a write.
  expect machine.now == if arrival == 10 { 20 } else { 10 }
}

test "a line that lands while the interrupt is being enabled doesn't raise it" {
  var machine = machine_with_line(150)
  machine.mask_interrupt()
  machine.enable_interrupt()
  machine.pass(1_000_000)
  expect not machine.handle_interrupt() and machine.peek()
}

test "an interrupt is handled once, and takes its time" {
  var machine = machine_with_line(50)
  expect not machine.handle_interrupt() and machine.now == 0
  machine.pass(50)
  expect machine.handle_interrupt() and not machine.handle_interrupt() and machine.now == 1050
}

test "a spare buffer is posted only when the ring has room" {
  var machine = machine_with_line(0)
  machine.refill()
  expect machine.buffers.has_spare() and machine.now == 0
  expect machine.collect(1) == 1
  expect not machine.buffers.has_spare() and machine.ring.room() == 0 and machine.now == 20
}
