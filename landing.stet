// The words that the proofs use for what the scanner has written. Nothing here is built.
//
// Buffers are posted, filled, collected and lent in one order, so each use of a buffer has one
// number throughout, which is its ticket. Each part keeps a history, with an item for each ticket.

import ./buffers { BufferId }

// One write of a buffer. `rest` runs from the buffer's start to the end of the line.
pub spec data Landing { buffer: BufferId, line_number: Int, rest: List<u8> }

// The bytes that went into the buffer.
pub spec fn Landing.piece(self, buffer_size: Int) -> [u8] {
  if 0 <= buffer_size < @rest.size { @rest[..buffer_size] } else { @rest }
}

// How many lines have landed whole before this ticket.
pub spec fn lines_before(landings: [Landing], buffer_size: Int, ticket: Int) -> Int {
  last = landings.get(ticket - 1) else return 0
  last.line_number + Int(last.rest.size <= buffer_size)
}

pub spec fn next_landing(
  landings: [Landing],
  buffer_size: Int,
  buffer: BufferId,
  rest: [u8],
) -> Landing {
  Landing { buffer, line_number: lines_before(landings, buffer_size, landings.size), rest }
}

// No later ticket has written to this one's buffer.
pub spec fn is_latest(landings: [Landing], ticket: Int) -> Bool {
  0 <= ticket < landings.size and every later in ticket + 1..landings.size {
    landings[later].buffer != landings[ticket].buffer
  }
}

// What was left of a line before this ticket, which is nothing if the ticket starts a line.
pub spec fn left_over(landings: [Landing], buffer_size: Int, ticket: Int) -> [u8] {
  last = landings.get(ticket - 1) else return []
  if 0 <= buffer_size < last.rest.size { last.rest[buffer_size..] } else { [] }
}

pub spec fn starts_line(landings: [Landing], buffer_size: Int, ticket: Int) -> Bool {
  last = landings.get(ticket - 1) else return true
  last.rest.size <= buffer_size
}

// The landings are the lines, in order, each cut into buffers from its start. The last line may be
// unfinished, and more may follow it.
pub spec fn is_split(landings: [Landing], buffer_size: Int, lines: [List<u8>]) -> Bool {
  opaque
  every ticket, landing in landings { comes_next(landings, buffer_size, lines, ticket, landing) }
}

pub spec fn comes_next(
  landings: [Landing],
  buffer_size: Int,
  lines: [List<u8>],
  ticket: Int,
  landing: Landing,
) -> Bool {
  landing.line_number == lines_before(landings, buffer_size, ticket)
    and 0 <= landing.line_number < lines.size
    and landing.rest
      == if starts_line(landings, buffer_size, ticket) {
        lines[landing.line_number]
      } else {
        left_over(landings, buffer_size, ticket)
      }
}

pub proof fn split_one_more(
  landings: [Landing],
  buffer_size: Int,
  lines: [List<u8>],
  new: Landing,
) {
  require is_split(landings, buffer_size, lines)
  require comes_next(landings, buffer_size, lines, landings.size, new)
  claim is_split(landings + [new], buffer_size, lines)
}

pub proof fn split_more_lines(
  landings: [Landing],
  buffer_size: Int,
  lines: [List<u8>],
  more: [List<u8>],
) {
  require is_split(landings, buffer_size, lines), lines.is_prefix_of(more)
  claim is_split(landings, buffer_size, more)
}
