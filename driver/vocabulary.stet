// The words that the driver's claims are written in. A caller's claims can use those that are
// `pub`. Nothing here is built.

part of scanring

// Every line that the scanner has had from the feed, in order.
pub spec fn Driver.scanned(self) -> [List<u8>] { @machine.scanner.scanned }

// How many of them have landed whole, how many of those `poll` has completed, and how many of those
// the caller has taken.
pub spec fn Driver.landed(self) -> Int { @machine.scanner.lines }

pub spec fn Driver.completed(self) -> Int { @machine.buffers.log.whole_lines }

pub spec fn Driver.delivered(self) -> Int { @machine.buffers.log.lent_lines }

// The label of each that has landed whole.
pub spec fn Driver.labels(self) -> [Label] { @machine.scanner.labels.history }

pub spec fn Driver.buffer_count(self) -> Int { @machine.buffers.spares.total() }

pub spec fn Driver.buffer_size(self) -> Int { @machine.buffers.memory.buffer_size }

pub spec fn Driver.lines_to_gather(self) -> Int { @machine.scanner.lines_to_gather }

// Buffers have landed, and the interrupt waits for more.
pub spec fn Driver.is_gathering(self) -> Bool {
  @machine.scanner.interrupt is :enabled and @machine.ring.filled.size > 0
}

// Buffers have landed, and aren't being gathered.
spec fn Driver.has_buffers_due(self) -> Bool {
  @machine.ring.filled.size > 0 and not @is_gathering()
}

// How many buffers a line of this size takes.
pub spec fn Driver.buffers_for(self, size: Int) -> Int { chain_length(size, @buffer_size()) }

// The number of a plank's line at this place.
pub spec fn Plank.line_number(self, place: Int) -> Int {
  @bundle.first.line_number + place - @bundle.label.place
}

// The lines that a plank was lent with.
pub spec fn Driver.lines_of(self, plank: Plank) -> [List<u8>] { plank.bundle.lines(@scanned()) }

// How many buffers the caller has.
pub spec fn Driver.lent_buffers(self) -> Int { @machine.buffers.log.lent_buffers() }

// The scanned lines that the caller hasn't had are all of one plank, and need more buffers than the
// caller has left them.
pub spec fn Driver.plank_overflows(self) -> Bool {
  @delivered() < @scanned().size
    and not has_last(@labels(), @delivered(), @landed())
    and @lent_buffers() + @machine.buffers_for_lines(@scanned()[@delivered()..]) > @buffer_count()
}

// The most calls of `poll` that can collect nothing before there's nothing to poll for.
spec fn Driver.idle_polls_left(self) -> Int {
  if @machine.ring.filled.size > 0 or not @needs_poll() { return 0 }
  if @left_in_ring > 0 { 1 } else { 2 }
}

// An interrupt, a read and a write for each buffer of the budget, and an enabling that's undone.
// However large the budget is, a turn that has collected every buffer ends at its next read.
spec fn turn_limit(budget: Int, buffer_count: Int, timing: Timing) -> Int {
  reads = min(budget, buffer_count + 1)
  timing.interrupt + reads * (timing.descriptor + timing.descriptor) + timing.register * 2
}

// A write for each descriptor.
spec fn release_limit(ring_size: Int, timing: Timing) -> Int { ring_size * timing.descriptor }
