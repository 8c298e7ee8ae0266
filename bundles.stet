// Lends the lines of a plank together, and finds any of them again in a few steps.
//
// Each line is lent just as if it had been taken singly. The bundle's nth buffer then has a slot
// that says where its nth line starts. A line has at least one buffer, so there are always enough
// slots, and nobody else can write to them until the bundle comes back.

import ./buffers { BufferCount, BufferId, Chain }
import ./feed { Feed }
import ./labels { Label }
import ./log { Log }
import ./machine { Machine }

// `first` and `label` are those of the first line, and `size` counts the bytes of them all.
pub data Bundle { first: Chain, label: Label, line_count: Int, size: Int, is_cut_short: Bool }

type Slot { first: BufferId, offset: Int }

pub type Bundles { slots: List<Slot> }

pub fn Bundles.new(count: BufferCount) -> Bundles {
  Bundles { slots: List.filled(count, Slot { first: 0, offset: 0 }) }
}

// Lends what's left of the oldest plank, if all of that is queued.
pub fn Bundles.lend<F: Feed>(edit self, edit machine: Machine<F>) -> Bundle? {
  if not machine.has_plank() { return none }

  proof machine.keeps_labels()
  at = machine.buffers.log.front
  first = try machine.lend()
  var chain = first, line_count = 0, size = 0, is_cut_short = false
  loop {
    invariant line_count >= 0 and chain.line_number == first.line_number + line_count
    invariant chain.line_number + 1
      == machine.buffers.log.lent_lines
      <= machine.buffers.log.whole_lines

    label = machine.scanner.label(chain.line_number)
    owner = machine.buffers.log.buffers[at + line_count]
    @slots[owner] = Slot { first: chain.first, offset: label.offset }
    line_count += 1
    size += chain.size
    if label.is_last { break }
    chain = machine.lend() else {
      is_cut_short = true
      break
    }
  }

  Bundle { first, label: machine.scanner.label(first.line_number), line_count, size, is_cut_short }
}

// The bundle's nth line.
pub inline fn Bundles.find(self, log: Log, bundle: Bundle, n: Int) -> (Chain, Label) {
  proved require bundle.first.line_number >= 0

  slot = @slots[log.buffers[log.find(bundle.first) + n]]
  label = Label {
    plank_number: bundle.label.plank_number,
    place: bundle.label.place + n,
    offset: slot.offset,
    is_last: n == bundle.line_count - 1 and not bundle.is_cut_short,
  }

  (log.lent_chain(slot.first, bundle.first.line_number + n), label)
}

// The first line goes back last, since the others are found from it.
pub fn Bundles.take_back<F: Feed>(self, edit machine: Machine<F>, bundle: Bundle) {
  proved require bundle.first.line_number >= 0

  for n in reverse 0..bundle.line_count {
    (chain, _) = @find(machine.buffers.log, bundle, n)
    machine.take_back(chain)
  }
}
