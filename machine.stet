// The hardware as the driver sees it, and the one virtual clock.
//
// Each access first takes its time, while the scanner runs on, and only then has its effect. So a
// line can land between any two things that the driver does, just as it could on real hardware.
// A run of accesses is worked out in one step, with just the result that it would have one by one.
//
// Keep a function with a `proved require` `internal`. As `pub`, it can draw the package's proofs
// into a user's release, which then fails if their feed's `line` uses a port.

import ./buffers { Buffers, Chain, Pieces, are_given }
import ./feed { Feed, Nanos }
import ./labels { Label, has_last }
import ./landing {
  Landing, chain_ends, chain_fits, chain_length, is_latest, lines_between, split_at,
  split_is_chained, tickets_between, total_length,
}
import ./ring { Filled, Ring }
import ./scanner { Conveyor, Interrupt, LinesToGather, Posting, Scanner, describes }

// What each thing costs, in nanoseconds of virtual time.
pub data Timing {
  transfer: Nanos = 100,     // The scanner writes a buffer.
  descriptor: Nanos = 80,    // The driver reads or writes a descriptor.
  register: Nanos = 300,     // The driver enables or masks the interrupt.
  interrupt: Nanos = 2_000,  // The driver enters and leaves its interrupt handler.
}

pub type Machine<F: Feed> {
  pub readonly timing: Timing,
  pub readonly now: Nanos = 0,
  pub readonly scanner: Scanner<F>,
  pub readonly ring: Ring,
  pub readonly buffers: Buffers,
}
  claim @buffers.log.buffer_size == @buffers.memory.buffer_size
  claim @buffers.memory.byte_capacity() == @buffers.spares.total() * @buffers.memory.buffer_size
  claim @scanner.labels.slot_count() == @buffers.spares.total()
  // A buffer that's being held back is ready to land.
  claim if @scanner.conveyor is :held { @scanner.due <= @now }
  // The memory, the ring and the log all follow what the scanner has written.
  claim @scanner.has_written(@buffers.memory)
  claim are_told(@buffers.memory.landings, @buffers.log.landings, @ring.filled)
  // The scanner has written just the buffers that were given out, and has the rest of them.
  claim are_given(@buffers.memory.landings, @buffers.spares.given)
  claim @ring.posted == @buffers.spares.given[@buffers.memory.landings.size..]

// Each write has been collected or is waiting in the ring, once and in order.
spec fn are_told(landings: [Landing], collected: [Landing], filled: [Filled]) -> Bool {
  collected.is_prefix_of(landings)
    and landings.size == collected.size + filled.size
    and every n, descriptor in filled { describes(descriptor, landings[collected.size + n]) }
}

// How many buffers the scanned line with this number takes.
pub spec fn Machine.buffers_for_line_number(self, number: Int) -> Int {
  chain_length(@scanner.scanned.get(number)?.size else 0, @buffers.memory.buffer_size)
}

// How many buffers these lines take together.
pub spec fn Machine.buffers_for_lines(self, lines: [List<u8>]) -> Int {
  total_length(lines, @buffers.memory.buffer_size)
}

// A lent line's buffers hold just what was scanned, whatever has happened since it was lent.
pub proof fn Machine.holds_line(self, chain: Chain) {
  require @buffers.log.has_lent(chain)
  claim 0 <= chain.line_number < @scanner.scanned.size
  claim @buffers.bytes_of(chain) == @scanner.scanned[chain.line_number]
  claim @buffers.log.bytes_left[@buffers.log.entry_of(chain)]
    == @scanner.scanned[chain.line_number].size
  claim @buffers.log.spans[chain.first].size() == @buffers_for_line_number(chain.line_number)

  log = @buffers.log
  memory = @buffers.memory
  span = log.spans[chain.first]
  log.open_loan(chain)

  // Its buffers are still out, so none has been given to the scanner again, or written since.
  prove every ticket in span.start..span.end { is_latest(memory.landings, ticket) } by {
    // A later write to the buffer would need a later ticket for it.
    @buffers.spares.not_given_again(ticket)
  }

  memory.holds_rest(@scanner.scanned, span.start, log.ids, log.entry_of(chain))
}

// If no buffer is spare, in the ring or in a whole queued line, then the unfinished line has all
// that aren't lent, and still needs more.
pub proof fn Machine.lacks_only_lent_buffers(self) {
  require @scanner.has_more() and @ring.filled.size == 0 and @ring.posted.size == 0
  require not @buffers.has_spare() and not @buffers.has_line()

  spec log = @buffers.log
  claim log.delivered < @scanner.scanned.size and log.lent_buffers() > 0
  claim log.lent_buffers() + @buffers_for_line_number(log.delivered) > @buffers.spares.total()

  if log.queue().size() > 0 {
    split_at(@buffers.memory.landings, log.buffer_size, @scanner.scanned, log.queue().start)
    chain_ends(log.landings, log.buffer_size, log.queue().start)
  }

  needed = @buffers_for_line_number(log.delivered)
  prove needed > log.queue().size()
  chain_fits(@scanner.scanned[log.delivered].size, log.buffer_size)
  if needed > @buffers.spares.total() {
    mul_monotonic(@buffers.spares.total(), needed - 1, log.buffer_size)
  }
}

// If no buffer is spare or in the ring, then the lines that haven't been lent have all the others,
// and the one that's being written still needs more.
pub proof fn Machine.lacks_buffers_for_rest(self) {
  require @scanner.has_more() and @ring.filled.size == 0 and @ring.posted.size == 0
  require not @buffers.has_spare() and @buffers.log.delivered <= @scanner.landed

  spec log = @buffers.log
  spec rest = @scanner.scanned[log.delivered..]
  claim log.lent_buffers() + @buffers_for_lines(rest) > @buffers.spares.total()

  landings = @buffers.memory.landings
  tickets_between(landings, log.buffer_size, @scanner.scanned, log.queue().start, landings.size)
}

// Each line that has landed and hasn't been lent has a buffer, so its label is still kept.
pub proof fn Machine.keeps_labels(self) {
  spec log = @buffers.log
  claim log.delivered <= log.completed <= @scanner.landed
  claim @scanner.landed <= log.delivered + @scanner.labels.slot_count()

  landings = @buffers.memory.landings
  split_is_chained(landings, log.buffer_size, @scanner.scanned, landings)
  lines_between(landings, log.buffer_size, log.queue().start, log.landings.size)
  lines_between(landings, log.buffer_size, log.landings.size, landings.size)
}

// The ring starts full, so the scanner needn't wait for the driver's first turn.
internal fn Machine.new(
  take feed: F,
  take ring: Ring,
  take buffers: Buffers,
  timing: Timing,
  lines_to_gather: LinesToGather,
) -> Machine<F> {
  proved require ring.filled.size == 0 and ring.posted.size == 0 and buffers.is_new()

  count = min(ring.room(), buffers.spares.count)
  post_spares(edit ring, edit buffers, count)
  byte_capacity = buffers.memory.byte_capacity()
  Machine {
    timing,
    scanner: Scanner(feed, timing.transfer, byte_capacity, buffers.spares.total(), lines_to_gather),
    ring,
    buffers,
  }
}

// The driver can ask these without taking any time.
pub inline fn Machine.conveyor(self) -> Conveyor { @scanner.conveyor }

pub inline fn Machine.is_out_of_lines(self) -> Bool { @scanner.is_out_of_lines() }

pub inline fn Machine.interrupt(self) -> Interrupt { @scanner.interrupt }

// How many buffers the ring has, filled or not.
pub inline fn Machine.in_ring(self) -> Size { @buffers.in_ring }

// Whether the scanner has a buffer to write to.
pub inline fn Machine.can_fill(self) -> Bool { @ring.can_fill() }

// Whether a whole line is waiting to be lent.
pub inline fn Machine.has_line(self) -> Bool { @buffers.has_line() }

pub inline fn Machine.has_lent_any(self) -> Bool { @buffers.has_lent_any() }

pub fn Machine.pass(edit self, time: Nanos) {
  @now += time
  @scanner.fill_then_hold_until(@now, edit @ring, edit @buffers.memory)
}

// Runs the clock on until the scanner's next buffer is due.
pub inline fn Machine.pass_until_due(edit self) { @pass(@scanner.due - @now) }

// Runs the interrupt handler, which only masks the interrupt, and says whether one was raised.
pub fn Machine.handle_interrupt(edit self) -> Bool {
  if @scanner.interrupt is not :raised { return false }
  @pass(@timing.interrupt)
  @scanner.mask_interrupt()
  true
}

pub fn Machine.enable_interrupt(edit self) {
  @pass(@timing.register)
  @scanner.enable_interrupt()
}

pub fn Machine.mask_interrupt(edit self) {
  @pass(@timing.register)
  @scanner.mask_interrupt()
}

// Reads the next descriptor, and says whether the scanner has filled it.
pub fn Machine.peek(edit self) -> Bool {
  @pass(@timing.descriptor)
  @ring.can_collect()
}

// Collects buffers until it has `budget` of them or finds the ring empty, and returns how many.
pub inline fn Machine.collect_turn(edit self, budget: Int) -> Size {
  require budget > 0
  claim @now - old @now <= (2 * result + Int(result < budget)) * @timing.descriptor
  claim result <= budget and @ring.collected.value == old @ring.collected.value + result
  claim if old @ring.filled.size > 0 { result > 0 }
  claim if not (old self).can_refill() { not @can_refill() }
  claim if old @scanner.interrupt is :masked { @scanner.interrupt is :masked }
  claim @ring.size() == (old @ring).size() and @scanner.follows(old @scanner)
  claim @buffers.in_ring >= old @buffers.in_ring - result and result <= @buffers.spares.total()

  var collected = 0
  while collected < budget {
    invariant @now <= old @now + collected * 2 * @timing.descriptor
    invariant collected <= @buffers.log.queue().size()
    invariant if collected == 0 { @ring.filled.size == old @ring.filled.size }

    // The scanner runs on meanwhile, and only adds lines.
    invariant @scanner.follows(old @scanner)
    invariant if not (old self).can_refill() { not @can_refill() }
    invariant if old @scanner.interrupt is :masked { @scanner.interrupt is :masked }

    count = @collect(budget - collected)
    if count == 0 { return collected }
    collected += count
  }

  budget
}

// Queues a run of at most `limit` filled buffers, and returns how many. Each takes a read, and then
// a write if there's a spare to put in its place. It returns 0 if the first read finds none.
pub simd fn Machine.collect(edit self, limit: Int) -> Size {
  require limit > 0
  claim result <= limit and @ring.collected.value == old @ring.collected.value + result
  claim if result == 0 { old @ring.filled.size == 0 and @ring.filled.size == 0 }
  claim @now - old @now <= max(2 * result, 1) * @timing.descriptor
  claim if not (old self).can_refill() { not @can_refill() }
  claim if old @scanner.interrupt is :masked { @scanner.interrupt is :masked }
  claim @ring.size() == (old @ring).size() and @scanner.follows(old @scanner)
  claim @buffers.in_ring >= old @buffers.in_ring - result
  claim @buffers.log.queue().size() == (old @buffers.log).queue().size() + result

  // The scanner can't take back what it has filled, so it needn't catch up before such a read.
  if @ring.can_collect() { @now += @timing.descriptor } else if not @peek() { return 0 }

  run = @ring.filled_run(limit)
  count = run.ids.size
  spec memory = @buffers.memory
  spec collected = @buffers.log.landings
  spec added = memory.landings[collected.size..collected.size + count]
  proof split_is_chained(memory.landings, memory.buffer_size, @scanner.scanned, collected + added)
  @buffers.enqueue(run, proof_only(added))
  @ring.collect(count)

  replaced = min(count, @buffers.spares.count)
  if replaced > 0 { @post(replaced, interval: 2 * @timing.descriptor) }
  if replaced < count { @pass((count - max(replaced, 1)) * @timing.descriptor) }
  count
}

// A queued line is its plank's last, or the last before a break or a line that's too long.
pub spec fn Machine.is_plank_ready(self) -> Bool {
  log = @buffers.log
  has_last(@scanner.labels.history, log.delivered, log.completed)
    or (@scanner.has_stopped_short() and log.delivered < log.completed == @scanner.landed)
}

// Only the two ends of the queue are read, so asking costs no more for a long plank.
pub fn Machine.has_plank(self) -> Bool {
  claim result == @is_plank_ready()

  if not @buffers.has_line() { return false }

  proof {
    @keeps_labels()
    @scanner.labels.compare(@buffers.log.delivered, @buffers.log.completed - 1)
  }

  oldest = @oldest_label()
  newest = @label(@buffers.log.completed - 1)
  newest.is_last
    or newest.plank_number > oldest.plank_number
    or (@scanner.has_stopped_short() and @buffers.log.completed == @scanner.landed)
}

pub inline fn Machine.lend(edit self) -> Chain? {
  claim if result is some(chain) { @scanner.scanned.get(chain.line_number)?.size == chain.size }

  spec memory = @buffers.memory
  spec first = @buffers.log.queue().start
  proof if first < memory.landings.size {
    split_at(memory.landings, memory.buffer_size, @scanner.scanned, first)
  }

  @buffers.lend()
}

// The label of a line that has landed whole, and is queued or has only just been lent.
internal inline fn Machine.label(self, line_number: Int) -> Label {
  proved require 0 <= line_number < @scanner.landed <= line_number + @scanner.labels.slot_count()
  claim result == @scanner.labels.history[line_number]

  @scanner.label(line_number)
}

// The label of the oldest line that hasn't been lent.
internal inline fn Machine.oldest_label(self) -> Label {
  proved require @buffers.log.delivered < @scanner.landed
  claim result == @scanner.labels.history[@buffers.log.delivered]

  proof @keeps_labels()
  @label(@buffers.log.delivered)
}

internal inline fn Machine.pieces(self, chain: Chain) -> Pieces {
  from self
  proved require chain.line_number >= 0
  claim result.unread() == @scanner.scanned[chain.line_number]

  proof if @buffers.log.has_lent(chain) { @holds_line(chain) }
  @buffers.pieces(chain)
}

internal inline fn Machine.take_back(edit self, chain: Chain) {
  proved require chain.line_number >= 0
  claim chain.line_number < @scanner.scanned.size and @buffers.has_spare()
  claim @buffers.log.lent_buffers()
    == (old @buffers.log).lent_buffers() - @buffers_for_line_number(chain.line_number)

  proof if @buffers.log.has_lent(chain) { @holds_line(chain) }
  @buffers.take_back(chain)
}

fn Machine.can_refill(self) -> Bool { @ring.room() > 0 and @buffers.has_spare() }

// The interrupt is enabled or raised, whichever interrupt.stet's rule calls for.
spec fn Machine.is_interrupt_on_time(self, in_ring: Int) -> Bool {
  @scanner.interrupt is not :masked
    and not @scanner.is_interrupt_late(@ring)
    and not @scanner.is_interrupt_early(@ring, in_ring)
}

// Gives the scanner as many spare buffers as the ring has room for, usually as one run.
pub inline fn Machine.refill(edit self) {
  claim not @can_refill() and @ring.size() == (old @ring).size()
  claim @now - old @now <= (old @ring).size() * @timing.descriptor
  claim @scanner.follows(old @scanner) and @buffers.in_ring >= old @buffers.in_ring
  claim if (old self).can_refill() { @ring.posted.size > 0 } else { identical(self, old self) }
  claim if old @scanner.interrupt is not :enabled {
    @scanner.interrupt == old @scanner.interrupt
      and @ring.filled.size >= old @ring.filled.size
      and if @scanner.has_more() { (old @scanner).has_more() }
  }

  claim if (old self).is_interrupt_on_time(old @buffers.in_ring) {
    @is_interrupt_on_time(old @buffers.in_ring)
  }

  @refill_while_gathering()
  if @can_refill() {
    @post(min(@ring.room(), @buffers.spares.count), interval: @timing.descriptor)
  }

  // Each descriptor that was posted took one write, which keeps the proof of the time limit quick.
  spec posted = (old @ring).room() - @ring.room()
  prove @now == old @now + posted * @timing.descriptor
}

// A scanner that's gathering lines interrupts if it runs out between two writes, which posting a
// run of them wouldn't show. So this posts one buffer at a time, for as long as that can happen.
inline fn Machine.refill_while_gathering(edit self) {
  while @scanner.may_gather() and @can_refill() {
    decreases @ring.room()
    invariant @scanner.follows(old @scanner) and @buffers.in_ring >= old @buffers.in_ring
    invariant if (old self).is_interrupt_on_time(old @buffers.in_ring) {
      @is_interrupt_on_time(old @buffers.in_ring)
    }

    @post(1, interval: @timing.descriptor)
  }
}

// Writes `count` descriptors, one every `interval`, and ends just as the last takes effect.
fn Machine.post(edit self, count: Size, interval: Nanos) {
  require count > 0

  posting = Posting { first_at: @now + @timing.descriptor, interval }
  @now = posting.first_at + (count - 1) * interval

  // The scanner first uses the buffers that it already has, and hasn't yet seen the last new one.
  @scanner.fill_until(@now, edit @ring, edit @buffers.memory)
  if count > 1 { post_spares(edit @ring, edit @buffers, count - 1) }
  @scanner.fill_then_hold_until(@now, edit @ring, edit @buffers.memory, posting)
  post_spares(edit @ring, edit @buffers, 1)
}

inline fn post_spares(edit ring: Ring, edit buffers: Buffers, count: Size) {
  ring.post(buffers.spares.top(count))
  buffers.mark_posted(count)
}
