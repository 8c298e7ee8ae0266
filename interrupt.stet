// When the scanner interrupts, and so how lines are gathered.
//
// The driver enables the interrupt as it stops polling. From then on, a buffer that lands raises it
// if any of these is true, and otherwise the lines in the ring are being gathered:
// - The ring has `lines_to_gather` whole lines. At 0, that's always so.
// - One of them is its plank's last.
// - The scanner can't go on, since it has no buffer left or no next line that fits.
//
// `raise_interrupt_if_due` is the only code that decides this, and the spec functions after it say
// the same thing for the proofs. `fill_until` claims what each landing does to the interrupt, in
// `interrupt_after_landing`. From that it follows that the interrupt is never late or early, which
// a Driver claims of itself between any two calls.

part of scanner

// The interrupt is edge-triggered: a buffer raises it only if it's enabled as that buffer lands.
// Enabling it later raises nothing for buffers that are already in the ring.
pub type Interrupt = enabled | raised | masked

// How many whole lines raise the interrupt. At 0, any buffer does, and not just a line's last.
pub type LinesToGather = Int where 0 <= it

pub fn Scanner.enable_interrupt(edit self) {
  @interrupt = :enabled
  @landed_at_enabling = @landed
}

// This also clears an interrupt that has been raised.
pub fn Scanner.mask_interrupt(edit self) { @interrupt = :masked }

// Whether lines that land now may be gathered. If so, running out of buffers even for a moment ends
// the gathering, which `Machine.refill_while_gathering` has to allow for.
pub inline fn Scanner.may_gather(self) -> Bool { @lines_to_gather > 0 and @interrupt is :enabled }

// Call this when buffers have just landed. A scanner that can't go on has to interrupt, since no
// more lines would be gathered, and those in the ring would be stranded.
inline fn Scanner.raise_interrupt_if_due(edit self, ring: Ring) {
  if @interrupt is not :enabled { return }

  gathered = @landed - @landed_at_enabling
  is_due = gathered >= @lines_to_gather
    or @labels.has_recent_last(gathered)
    or not (@has_more() and ring.can_fill())
  if is_due { @interrupt = :raised }
}

// The lines since the interrupt was enabled are too few to raise it, none ends a plank, and the
// feed has another that fits. That's all of the rule but the part about buffers.
spec fn Scanner.needs_more_lines(self) -> Bool {
  @lines_to_gather > 0
    and @landed - @landed_at_enabling < @lines_to_gather
    and not has_last(@labels.history, @landed_at_enabling, @landed)
    and @has_more()
}

// What the interrupt has become, if it was `before` and buffers have since landed.
spec fn Scanner.interrupt_after_landing(self, before: Interrupt, ring: Ring) -> Interrupt {
  may_wait = @needs_more_lines() and ring.posted.size > 0
  if before is :enabled and not may_wait { :raised } else { before }
}

// The driver is still waiting for the interrupt, though the scanner isn't free to run, or the ring
// has a filled buffer and no more lines are needed.
pub spec fn Scanner.is_interrupt_late(self, ring: Ring) -> Bool {
  is_stuck = ring.posted.size == 0 or @conveyor is :held
  @interrupt is :enabled and (is_stuck or (ring.filled.size > 0 and not @needs_more_lines()))
}

// It has been raised for nothing, or while more lines are needed and the scanner can't have run
// out, since it hasn't yet filled the `in_ring` buffers that it's known to have had.
pub spec fn Scanner.is_interrupt_early(self, ring: Ring, in_ring: Int) -> Bool {
  @interrupt is :raised
    and (ring.filled.size == 0 or (ring.filled.size < in_ring and @needs_more_lines()))
}
