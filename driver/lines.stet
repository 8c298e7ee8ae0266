// Lending single lines to the caller, reading them and taking them back.

part of scanring

// A whole scan line, still in the buffers that the scanner wrote it to. It can't be copied or
// dropped, so it goes back by `release` exactly once. Giving it to another driver is a panic.
pub unique type Line { lender: Int, chain: Chain, label: Label } must finish
  claim @chain.line_number >= 0

// Lines are numbered from 0.
pub fn Line.number(self) -> Int { @chain.line_number }

pub fn Line.size(self) -> Int { @chain.size }

// Planks are numbered from 0, and so are the places in each.
pub fn Line.plank_number(self) -> Int { @label.plank_number }

pub fn Line.place(self) -> Int { @label.place }

// The sum of the feed's gaps since the plank's first line. Holding the conveyor doesn't add to it.
pub fn Line.offset(self) -> Nanos { @label.offset }

// Whether it's the last line of its plank.
pub fn Line.is_last(self) -> Bool { @label.is_last }

// Returns the oldest line that `poll` has completed. Only `poll` adds more, so a loop over this
// ends.
pub fn Driver.next_line(edit self) -> Line? {
  // No line is skipped or repeated, and none that's complete is kept back.
  spec number = (old self).delivered()
  claim (result is not none) == (number < (old self).completed())
  claim @delivered() == number + Int(result is not none)
  claim if result is some(line) {
    line.number() == number
      and line.size() == @scanned()[number].size
      and line.label == @labels()[number]
  }

  claim @lent_buffers()
    == (old self).lent_buffers() + if result is some(line) { @buffers_for(line.size()) } else { 0 }

  proof @machine.keeps_labels()
  chain = try @machine.lend()
  Line { lender: @id, chain, label: @machine.label(chain.line_number) }
}

// The line's bytes, as one slice for each of its buffers. Nothing is copied.
pub fn Driver.pieces(self, line: Line) -> Pieces {
  from self

  // It's what was scanned, however long the caller has kept it.
  claim result.unread() == @scanned()[line.number()]

  @check_lender(line.lender)
  @machine.pieces(line.chain)
}

// Copies the line to the start of `out`, for a caller that needs it in one piece.
pub fn Driver.copy_line(self, line: Line, edit out: [u8]) {
  require line.size() <= out.size
  spec bytes = @scanned()[line.number()]
  claim out[..bytes.size] == bytes and out[bytes.size..] == (old out)[bytes.size..]

  join(@pieces(line), edit out)
}

// Returns a line's buffers, and refills the ring. Lines can be released in any order.
pub fn Driver.release(edit self, take line: Line) {
  claim terminates
  claim @now() - old @now() <= release_limit(@ring_size(), @machine.timing)

  // All of its buffers come back, and a scanner that had run out has one again.
  claim @lent_buffers() == (old self).lent_buffers() - @buffers_for(@scanned()[line.number()].size)
  claim if (old self).ring_room() > 0 { @posted_buffers() > 0 }

  Line { lender, chain, label: _ } = take line
  @check_lender(lender)
  @machine.take_back(chain)
  @machine.refill()
}

inline fn Driver.check_lender(self, lender: Int) {
  if lender != @id { panic("that line or plank is another driver's") }
}

inline fn join(pieces: Pieces, edit out: [u8]) {
  spec bytes = pieces.unread()
  var copied = 0
  for piece in copy pieces {
    invariant 0 <= copied <= out.size and out[..copied] + _rest.unread() == bytes

    out[copied..copied + piece.size].copy_from(piece)
    copied += piece.size
  }
}
