// What a caller can choose as it makes a driver, and the time limits that follow from that.

part of scanring

pub type Budget = Int where 1 <= it

pub data Settings {
  ring_size: RingSize = 256,

  // With more buffers than descriptors, the ring stays full while the caller holds some lines.
  buffer_count: BufferCount = 512,
  buffer_size: BufferSize = 512,

  // The most buffers that one turn collects. It doesn't count lines, as one line can be very long.
  budget: Budget = 64,
  timing: Timing = Timing {},
}

// The most virtual time that one call of `poll` can take, whatever the scanner does.
pub fn Settings.longest_turn(self) -> Nanos {
  claim result == turn_limit(@budget, @buffer_count, @timing)

  reads = min(@budget, @buffer_count + 1)
  @timing.interrupt + 2 * reads * @timing.descriptor + 2 * @timing.register
}

// The most virtual time that one call of `release` can take, which is a write for each descriptor.
pub fn Settings.longest_release(self) -> Nanos {
  claim result == release_limit(@ring_size, @timing)

  @ring_size * @timing.descriptor
}
