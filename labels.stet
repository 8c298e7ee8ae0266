// The labels that the scanner gives its lines, which say where each lies on its plank.

import ./buffers { BufferCount }
import ./feed { Nanos }

// Planks and places are numbered from 0. `offset` sums the gaps since the plank's first line.
pub data Label { plank_number: Int, place: Int, offset: Int, is_last: Bool }

const blank = Label { plank_number: 0, place: 0, offset: 0, is_last: false }

// The labels of the latest lines. There's a slot for each buffer, and a line that hasn't been lent
// has a buffer, so its label is still here.
pub type Labels { slots: List<Label>, next_slot: Int = 0, next: Label = blank }
  claim 0 <= @next_slot < @slots.size

pub fn Labels.new(count: BufferCount) -> Labels { Labels { slots: List.filled(count, blank) } }

// Labels the next line. `gap` is the one after it.
pub inline fn Labels.add(edit self, is_last: Bool, gap: Nanos) {
  @slots[@next_slot] = Label { ..@next, is_last }
  @next_slot = if @next_slot + 1 < @slots.size { @next_slot + 1 } else { 0 }
  if is_last {
    @next = Label { ..blank, plank_number: @next.plank_number + 1 }
  } else {
    @next.place += 1
    @next.offset += gap
  }
}

// The label of the line that came `age` lines before the next.
pub inline fn Labels.recent(self, age: Int) -> Label {
  proved require 0 < age <= @slots.size

  @slots[if age <= @next_slot { @next_slot - age } else { @next_slot - age + @slots.size }]
}
