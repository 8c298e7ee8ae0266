// The words that the proofs use for what the scanner has written. Nothing here is built.
//
// Buffers are posted, filled, collected and lent in one order, so each use of a buffer has one
// number throughout, which is its ticket. Each part keeps a history, with an item for each ticket.

import ./buffers { BufferId }

// One write of a buffer. `rest` runs from the buffer's start to the end of the line.
pub spec data Landing { buffer: BufferId, line_number: Int, rest: List<u8> }

// The bytes that went into the buffer.
pub spec fn Landing.piece(self, buffer_size: Int) -> [u8] {
  if 0 <= buffer_size < @rest.size { @rest[..buffer_size] } else { @rest }
}

// How many lines have landed whole before this ticket.
pub spec fn lines_before(landings: [Landing], buffer_size: Int, ticket: Int) -> Int {
  last = landings.get(ticket - 1) else return 0
  last.line_number + Int(last.rest.size <= buffer_size)
}

pub spec fn next_landing(
  landings: [Landing],
  buffer_size: Int,
  buffer: BufferId,
  rest: [u8],
) -> Landing {
  Landing { buffer, line_number: lines_before(landings, buffer_size, landings.size), rest }
}

// No later ticket has written to this one's buffer.
pub spec fn is_latest(landings: [Landing], ticket: Int) -> Bool {
  0 <= ticket < landings.size and every later in ticket + 1..landings.size {
    landings[later].buffer != landings[ticket].buffer
  }
}
