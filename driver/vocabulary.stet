// The words that the driver's claims are written in. A caller's claims can use those that are
// `pub`. They look inside the machine so that the claims needn't. Nothing here is built.

part of scanring

// Every line that the scanner has had from the feed, in order.
pub spec fn Driver.scanned(self) -> [List<u8>] { @machine.scanner.scanned }

// How many of them have landed whole, how many of those `poll` has completed, and how many of those
// the caller has taken. The code has the same names for these three counts.
pub spec fn Driver.landed(self) -> Int { @machine.scanner.landed }

pub spec fn Driver.completed(self) -> Int { @machine.buffers.log.completed }

pub spec fn Driver.delivered(self) -> Int { @machine.buffers.log.delivered }

// The label of each that has landed whole.
pub spec fn Driver.labels(self) -> [Label] { @machine.scanner.labels.history }

pub spec fn Driver.buffer_count(self) -> Int { @machine.buffers.spares.total() }

pub spec fn Driver.buffer_size(self) -> Int { @machine.buffers.memory.buffer_size }

pub spec fn Driver.lines_to_gather(self) -> Int { @machine.scanner.lines_to_gather }

spec fn Driver.ring_size(self) -> Int { @machine.ring.size() }

// Each descriptor has a buffer that the scanner has yet to fill, one that it has filled, or room.
spec fn Driver.posted_buffers(self) -> Int { @machine.ring.posted.size }

spec fn Driver.filled_buffers(self) -> Int { @machine.ring.filled.size }

spec fn Driver.ring_room(self) -> Int { @machine.ring.room() }

// How many buffers have ever been collected.
spec fn Driver.collected_buffers(self) -> Int { @machine.ring.collected.value }

spec fn Driver.has_spare_buffer(self) -> Bool { @machine.buffers.has_spare() }

spec fn Driver.is_held(self) -> Bool { @machine.conveyor() is :held }

spec fn Driver.has_more_to_scan(self) -> Bool { @machine.scanner.has_more() }

// Buffers have landed, and the interrupt waits for more.
pub spec fn Driver.is_gathering(self) -> Bool {
  @machine.interrupt() is :enabled and @filled_buffers() > 0
}

// Buffers have landed, and aren't being gathered.
spec fn Driver.has_buffers_due(self) -> Bool { @filled_buffers() > 0 and not @is_gathering() }

// The number of the first line that counts toward the interrupt.
spec fn Driver.first_gathered(self) -> Int { @machine.scanner.landed_at_enabling }

spec fn Driver.is_interrupt_late(self) -> Bool { @machine.scanner.is_interrupt_late(@machine.ring) }

// The scanner has had at least the buffers that the last turn left it.
spec fn Driver.is_interrupt_early(self) -> Bool {
  @machine.scanner.is_interrupt_early(@machine.ring, @left_in_ring)
}

// How many buffers a line of this size takes.
pub spec fn Driver.buffers_for(self, size: Int) -> Int { chain_length(size, @buffer_size()) }

// The number of a plank's line at this place.
pub spec fn Plank.line_number(self, place: Int) -> Int {
  @bundle.first.line_number + place - @bundle.label.place
}

// The lines that a plank was lent with.
pub spec fn Driver.lines_of(self, plank: Plank) -> [List<u8>] { plank.bundle.lines(@scanned()) }

// How many buffers the caller has.
pub spec fn Driver.lent_buffers(self) -> Int { @machine.buffers.log.lent_buffers() }

// The scanned lines that the caller hasn't had are all of one plank, and need more buffers than the
// caller has left them.
pub spec fn Driver.plank_overflows(self) -> Bool {
  @delivered() < @scanned().size
    and not has_last(@labels(), @delivered(), @landed())
    and @lent_buffers() + @machine.buffers_for_lines(@scanned()[@delivered()..]) > @buffer_count()
}

// The most calls of `poll` that can collect nothing before there's nothing to poll for.
spec fn Driver.idle_polls_left(self) -> Int {
  if @filled_buffers() > 0 or not @needs_poll() { return 0 }
  if @left_in_ring > 0 { 1 } else { 2 }
}

// An interrupt, a read and a write for each buffer of the budget, and an enabling that's undone.
// However large the budget is, a turn that has collected every buffer ends at its next read.
spec fn turn_limit(budget: Int, buffer_count: Int, timing: Timing) -> Int {
  reads = min(budget, buffer_count + 1)
  timing.interrupt + reads * (timing.descriptor + timing.descriptor) + timing.register * 2
}

// A write for each descriptor.
spec fn release_limit(ring_size: Int, timing: Timing) -> Int { ring_size * timing.descriptor }
