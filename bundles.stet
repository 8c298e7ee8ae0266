// Lends the lines of a plank together, and finds any of them again in a few steps.
//
// Each line is lent just as if it had been taken singly. The bundle's nth buffer then has a slot
// that says where its nth line starts. A line has at least one buffer, so there are always enough
// slots, and nobody else can write to them until the bundle comes back.
//
// Keep a function with a `proved require` `internal`. As `pub`, it can draw the package's proofs
// into a user's release, which then fails if their feed's `line` uses a port.

import ./buffers { BufferCount, BufferId, Chain }
import ./feed { Feed }
import ./labels { Label }
import ./machine { Machine }

// `first` and `label` are those of the first line, and `size` counts the bytes of them all.
pub data Bundle { first: Chain, label: Label, line_count: Int, size: Int, is_cut_short: Bool }

// The number of the line after its last.
pub spec fn Bundle.end(self) -> Int { @first.line_number + @line_count }

pub spec fn Bundle.lines(self, scanned: [List<u8>]) -> [List<u8>] {
  if 0 <= @first.line_number <= @end() <= scanned.size {
    scanned[@first.line_number..@end()]
  } else {
    []
  }
}

// Its lines are all of one plank, place after place, and end at the last unless it's cut short.
pub spec fn Bundle.is_one_plank(self, labels: [Label]) -> Bool {
  0 <= @first.line_number < @end() <= labels.size and every number in @first.line_number..@end() {
    labels[number].plank_number == @label.plank_number
      and labels[number].place == @label.place + number - @first.line_number
      and labels[number].is_last == (number == @end() - 1 and not @is_cut_short)
  }
}

type Slot { first: BufferId, offset: Int }

pub type Bundles { slots: List<Slot> }

pub fn Bundles.new(count: BufferCount) -> Bundles {
  Bundles { slots: List.filled(count, Slot { first: 0, offset: 0 }) }
}

// Lends what's left of the oldest plank, if all of that is queued.
pub fn Bundles.lend<F: Feed>(edit self, edit machine: Machine<F>) -> Bundle? {
  spec before = old machine
  spec start = before.buffers.log.delivered
  spec scanned = before.scanner.scanned
  spec labels = before.scanner.labels.history
  claim (result is not none) == before.is_plank_ready()
  claim if result is none { identical(machine, before) }
  claim if result is some(bundle) {
    bundle.first.line_number == start
      and bundle.end() == machine.buffers.log.delivered
      and bundle.is_one_plank(labels)
      and bundle.size == bundle.lines(scanned).sum(line => line.size)
      and machine.buffers.log.lent_buffers()
        == before.buffers.log.lent_buffers() + before.buffers_for_lines(bundle.lines(scanned))
  }

  claim if result is some(bundle) and bundle.is_cut_short {
    machine.scanner.has_stopped_short() and machine.scanner.landed == bundle.end()
  }

  if not machine.has_plank() { return none }

  proof machine.keeps_labels()
  at = machine.buffers.log.front
  first = try machine.lend()
  var chain = first, line_count = 0, size = 0, is_cut_short = false
  loop {
    decreases machine.buffers.log.completed - chain.line_number
    invariant line_count >= 0 and chain.line_number == start + line_count and not is_cut_short
    invariant chain.line_number + 1 == machine.buffers.log.delivered
    invariant chain.line_number < machine.buffers.log.completed
    invariant chain.size == scanned[chain.line_number].size
    invariant size == scanned[start..chain.line_number].sum(line => line.size)
    invariant machine.buffers.log.lent_buffers()
      == before.buffers.log.lent_buffers()
        + before.buffers_for_lines(scanned[start..chain.line_number + 1])
    invariant every number in start..chain.line_number {
      not labels[number].is_last
        and labels[number].plank_number == labels[start].plank_number
        and labels[number].place == labels[start].place + number - start
    }

    proof machine.scanner.labels.compare(start, chain.line_number)
    label = machine.label(chain.line_number)
    owner = machine.buffers.log.ids[at + line_count]
    @slots[owner] = Slot { first: chain.first, offset: label.offset }
    line_count += 1
    size += chain.size
    if label.is_last { break }
    chain = machine.lend() else {
      is_cut_short = true
      break
    }
  }

  Bundle { first, label: machine.label(first.line_number), line_count, size, is_cut_short }
}

// The bundle's nth line. Its buffers are side by side in the log, wherever packing has moved them.
internal inline fn Bundles.find<F: Feed>(
  self,
  machine: Machine<F>,
  bundle: Bundle,
  n: Int,
) -> (Chain, Label) {
  proved require bundle.first.line_number >= 0 and n >= 0

  log = machine.buffers.log
  slot = @slots[log.ids[log.find(bundle.first) + n]]
  label = Label {
    plank_number: bundle.label.plank_number,
    place: bundle.label.place + n,
    offset: slot.offset,
    is_last: n == bundle.line_count - 1 and not bundle.is_cut_short,
  }

  (log.lent_chain(slot.first, bundle.first.line_number + n), label)
}

// The first line goes back last, since the others are found from it.
internal fn Bundles.take_back<F: Feed>(self, edit machine: Machine<F>, bundle: Bundle) {
  proved require bundle.first.line_number >= 0 and bundle.line_count > 0
  spec before = old machine
  spec scanned = before.scanner.scanned
  claim bundle.end() <= scanned.size and machine.buffers.has_spare()
  claim machine.buffers.log.lent_buffers()
    == before.buffers.log.lent_buffers() - before.buffers_for_lines(bundle.lines(scanned))

  for n in reverse 0..bundle.line_count {
    invariant if n == bundle.line_count {
      identical(machine, before)
    } else {
      bundle.end() <= scanned.size
        and machine.buffers.has_spare()
        and machine.buffers.log.lent_buffers()
          == before.buffers.log.lent_buffers()
            - before.buffers_for_lines(scanned[bundle.first.line_number + n..bundle.end()])
    }

    (chain, _) = @find(machine, bundle, n)
    machine.take_back(chain)
  }
}
