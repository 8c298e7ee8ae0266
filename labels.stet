// The labels that the scanner gives its lines, which say where each lies on its plank.
//
// Keep a function with a `proved require` `internal`. As `pub`, it can draw the package's proofs
// into a user's release, which then fails if their feed's `line` uses a port.

import ./buffers { BufferCount }
import ./feed { Nanos }

// Planks and places are numbered from 0. `offset` sums the gaps since the plank's first line.
pub data Label { plank_number: Int, place: Int, offset: Int, is_last: Bool }

const blank = Label { plank_number: 0, place: 0, offset: 0, is_last: false }

// The labels of the latest lines. There's a slot for each buffer, and a line that hasn't been lent
// has a buffer, so its label is still here.
pub type Labels {
  slots: List<Label>,
  next_slot: Int = 0,
  next: Label = blank,

  // For the proofs, the label of every line so far.
  pub readonly history: ProofOnly<List<Label>> = proof_only([]),
}
  claim 0 <= @next_slot < @slots.size
  claim are_kept(@slots, @next_slot, @history)
  claim are_numbered(@history) and is_numbered(@history, @history.size, @next)

spec fn are_kept(slots: [Label], next_slot: Int, history: [Label]) -> Bool {
  opaque
  every number, label in history {
    at = next_slot - (history.size - number)
    if history.size - number <= slots.size {
      slots.get(if at >= 0 { at } else { at + slots.size }) == label
    }
  }
}

spec fn are_numbered(history: [Label]) -> Bool {
  opaque
  every number, label in history { is_numbered(history, number, label) }
}

// A line starts a new plank just if the one before it was last.
spec fn is_numbered(history: [Label], number: Int, label: Label) -> Bool {
  before = history.get(number - 1) else return label.plank_number == 0 and label.place == 0
  if before.is_last {
    label.plank_number == before.plank_number + 1 and label.place == 0
  } else {
    label.plank_number == before.plank_number and label.place == before.place + 1
  }
}

// Whether a plank ends at one of the lines from `start` up to `end`.
pub spec fn has_last(labels: [Label], start: Int, end: Int) -> Bool {
  any number, label in labels { start <= number < end and label.is_last }
}

// Two lines are on the same plank just if none ends between them.
pub proof fn Labels.compare(self, earlier: Int, later: Int) {
  require 0 <= earlier <= later < @history.size
  decreases later
  claim if has_last(@history, earlier, later) {
    @history[later].plank_number > @history[earlier].plank_number
  } else {
    @history[later].plank_number == @history[earlier].plank_number
      and @history[later].place == @history[earlier].place + later - earlier
  }

  if earlier < later { @compare(earlier, later - 1) }
}

// A line's place is how many lines there have been since a plank last ended.
proof fn Labels.counts_places(self, number: Int, label: Label) {
  require 0 <= number <= @history.size, is_numbered(@history, number, label)
  decreases number

  spec first = number - label.place
  claim 0 <= first <= number and not has_last(@history, first, number)
  claim if first > 0 { @history[first - 1].is_last }

  if number > 0 { @counts_places(number - 1, @history[number - 1]) }
}

pub spec fn Labels.slot_count(self) -> Int { @slots.size }

pub fn Labels.new(count: BufferCount) -> Labels {
  claim result.slot_count() == count and result.history.size == 0

  Labels { slots: List.filled(count, blank) }
}

// Labels the next line. `gap` is the one after it.
pub inline fn Labels.add(edit self, is_last: Bool, gap: Nanos) {
  claim @history == old @history + [Label { ..old @next, is_last }]

  @history = proof_only(@history + [Label { ..@next, is_last }])
  @slots[@next_slot] = Label { ..@next, is_last }
  @next_slot = if @next_slot + 1 < @slots.size { @next_slot + 1 } else { 0 }
  if is_last {
    @next = Label { ..blank, plank_number: @next.plank_number + 1 }
  } else {
    @next.place += 1
    @next.offset += gap
  }
}

// Whether a plank ends at one of the latest `count` lines.
pub fn Labels.has_recent_last(self, count: Int) -> Bool {
  claim if count <= @history.size {
    result == has_last(@history, @history.size - count, @history.size)
  }

  proof @counts_places(@history.size, @next)
  @next.place < count
}

// The label of the line that came `age` lines before the next.
internal inline fn Labels.recent(self, age: Int) -> Label {
  proved require 0 < age <= @slots.size
  claim if age <= @history.size { result == @history[@history.size - age] }

  @slots[if age <= @next_slot { @next_slot - age } else { @next_slot - age + @slots.size }]
}
