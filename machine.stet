// The hardware as the driver sees it, and the one virtual clock.
//
// Each access first takes its time, while the scanner runs on, and only then has its effect. So a
// line can land between any two things that the driver does, just as it could on real hardware.

import ./buffers { BufferId, Buffers }
import ./feed { Feed, Nanos }
import ./ring { Filled, Ring }
import ./scanner { Scanner }

// What each thing costs, in nanoseconds of virtual time.
pub data Timing {
  transfer: Nanos = 100,     // The scanner writes a buffer.
  descriptor: Nanos = 80,    // The driver reads or writes a descriptor.
  register: Nanos = 300,     // The driver enables or masks the interrupt.
  interrupt: Nanos = 2_000,  // The driver enters and leaves its interrupt handler.
}

pub type Machine<F: Feed> {
  pub readonly timing: Timing,
  pub readonly now: Nanos = 0,
  pub readonly scanner: Scanner<F>,
  pub readonly ring: Ring,
  pub buffers: Buffers,
}

// The ring starts full, so the scanner needn't wait for the driver's first turn.
pub fn Machine.new(
  take feed: F,
  take ring: Ring,
  take buffers: Buffers,
  timing: Timing,
) -> Machine<F> {
  while ring.can_post() and buffers.has_spare() { ring.post(buffers.post()) }
  Machine { timing, scanner: Scanner(feed, timing.transfer, buffers.capacity()), ring, buffers }
}

pub fn Machine.pass(edit self, time: Nanos) {
  @now += time
  @scanner.run_until(@now, edit @ring, edit @buffers)
}

// Runs the interrupt handler, which only masks the interrupt, and says whether one was raised.
pub fn Machine.handle_interrupt(edit self) -> Bool {
  if @scanner.interrupt is not :raised { return false }
  @pass(@timing.interrupt)
  @scanner.mask_interrupt()
  true
}

pub fn Machine.enable_interrupt(edit self) {
  @pass(@timing.register)
  @scanner.enable_interrupt()
}

pub fn Machine.mask_interrupt(edit self) {
  @pass(@timing.register)
  @scanner.mask_interrupt()
}

// Reads the next descriptor, and says whether the scanner has filled it.
pub fn Machine.peek(edit self) -> Bool {
  @pass(@timing.descriptor)
  @ring.can_collect()
}

// Reads the next descriptor, and takes it if the scanner has filled it.
pub fn Machine.collect(edit self) -> Filled? {
  if @peek() { @ring.collect() } else { none }
}

// Gives the scanner a spare buffer, and returns false if there's none or the ring is full.
pub fn Machine.post(edit self) -> Bool {
  if not (@ring.can_post() and @buffers.has_spare()) { return false }
  @pass(@timing.descriptor)
  @ring.post(@buffers.post())
  true
}
