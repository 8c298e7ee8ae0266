// The words that the proofs use for what the scanner has written. Nothing here is built.
//
// Buffers are posted, filled, collected and lent in one order, so each use of a buffer has one
// number throughout, which is its ticket. Each part keeps a history, with an item for each ticket.

import ./buffers { BufferId }

// The tickets from `start` up to `end`.
pub spec data Span { start: Int = 0, end: Int = 0 }

pub spec fn Span.size(self) -> Int { @end - @start }

pub spec fn Span.has(self, ticket: Int) -> Bool { @start <= ticket < @end }

// One write of a buffer. `rest` runs from the buffer's start to the end of the line.
pub spec data Landing { buffer: BufferId, line_number: Int, rest: List<u8> }

// The bytes that went into the buffer.
pub spec fn Landing.piece(self, buffer_size: Int) -> [u8] {
  if 0 <= buffer_size < @rest.size { @rest[..buffer_size] } else { @rest }
}

// How many lines have landed whole before this ticket.
pub spec fn lines_before(landings: [Landing], buffer_size: Int, ticket: Int) -> Int {
  last = landings.get(ticket - 1) else return 0
  last.line_number + Int(last.rest.size <= buffer_size)
}

pub spec fn next_landing(
  landings: [Landing],
  buffer_size: Int,
  buffer: BufferId,
  rest: [u8],
) -> Landing {
  Landing { buffer, line_number: lines_before(landings, buffer_size, landings.size), rest }
}

// No later ticket has written to this one's buffer.
pub spec fn is_latest(landings: [Landing], ticket: Int) -> Bool {
  0 <= ticket < landings.size and every later in ticket + 1..landings.size {
    landings[later].buffer != landings[ticket].buffer
  }
}

// What was left of a line before this ticket, which is nothing if the ticket starts a line.
pub spec fn left_over(landings: [Landing], buffer_size: Int, ticket: Int) -> [u8] {
  last = landings.get(ticket - 1) else return []
  if 0 <= buffer_size < last.rest.size { last.rest[buffer_size..] } else { [] }
}

pub spec fn starts_line(landings: [Landing], buffer_size: Int, ticket: Int) -> Bool {
  last = landings.get(ticket - 1) else return true
  last.rest.size <= buffer_size
}

// The landings are the lines, in order, each cut into buffers from its start. The last line may be
// unfinished, and more may follow it.
pub spec fn is_split(landings: [Landing], buffer_size: Int, lines: [List<u8>]) -> Bool {
  opaque
  every ticket, landing in landings { comes_next(landings, buffer_size, lines, ticket, landing) }
}

pub spec fn comes_next(
  landings: [Landing],
  buffer_size: Int,
  lines: [List<u8>],
  ticket: Int,
  landing: Landing,
) -> Bool {
  landing.line_number == lines_before(landings, buffer_size, ticket)
    and 0 <= landing.line_number < lines.size
    and landing.rest.size <= 1 << 48
    and landing.rest
      == if starts_line(landings, buffer_size, ticket) {
        lines[landing.line_number]
      } else {
        left_over(landings, buffer_size, ticket)
      }
}

pub proof fn split_one_more(
  landings: [Landing],
  buffer_size: Int,
  lines: [List<u8>],
  new: Landing,
) {
  require is_split(landings, buffer_size, lines)
  require comes_next(landings, buffer_size, lines, landings.size, new)
  claim is_split(landings + [new], buffer_size, lines)
}

pub proof fn split_more_lines(
  landings: [Landing],
  buffer_size: Int,
  lines: [List<u8>],
  more: [List<u8>],
) {
  require is_split(landings, buffer_size, lines), lines.is_prefix_of(more)
  claim is_split(landings, buffer_size, more)
}

// What the driver can tell of a split from the descriptors alone: each says that a buffer less is
// left of its line than the one before did.
pub spec fn is_chained(landings: [Landing], buffer_size: Int) -> Bool {
  opaque
  every ticket, landing in landings { is_link(landings, buffer_size, ticket, landing) }
}

pub spec fn is_link(landings: [Landing], buffer_size: Int, ticket: Int, landing: Landing) -> Bool {
  landing.line_number == lines_before(landings, buffer_size, ticket)
    and landing.rest.size <= 1 << 48
    and (starts_line(landings, buffer_size, ticket)
      or landing.rest.size == landings[ticket - 1].rest.size - buffer_size)
}

pub proof fn split_at(landings: [Landing], buffer_size: Int, lines: [List<u8>], ticket: Int) {
  require is_split(landings, buffer_size, lines), 0 <= ticket < landings.size
  claim comes_next(landings, buffer_size, lines, ticket, landings[ticket])
}

pub proof fn link_at(landings: [Landing], buffer_size: Int, ticket: Int) {
  require is_chained(landings, buffer_size), 0 <= ticket < landings.size
  claim is_link(landings, buffer_size, ticket, landings[ticket])
}

pub proof fn split_is_chained(
  landings: [Landing],
  buffer_size: Int,
  lines: [List<u8>],
  start: [Landing],
) {
  require buffer_size > 0, is_split(landings, buffer_size, lines), start.is_prefix_of(landings)
  claim is_chained(start, buffer_size)
}

// Counting the descriptors that end a line counts the lines.
pub proof fn count_lines(landings: [Landing], buffer_size: Int, first: Int, bytes_left: [Int]) {
  require is_chained(landings, buffer_size), 0 <= first, first + bytes_left.size <= landings.size
  require every n, left in bytes_left { left == landings[first + n].rest.size }
  decreases bytes_left.size
  claim lines_before(landings, buffer_size, first + bytes_left.size)
    == lines_before(landings, buffer_size, first) + bytes_left.count(left => left <= buffer_size)

  if bytes_left.size > 0 {
    count_lines(landings, buffer_size, first, bytes_left[..bytes_left.size - 1])
  }
}

// A ticket ends at most one line.
pub proof fn lines_between(landings: [Landing], buffer_size: Int, start: Int, end: Int) {
  require is_chained(landings, buffer_size), 0 <= start <= end <= landings.size
  decreases end

  spec lines = lines_before(landings, buffer_size, end) - lines_before(landings, buffer_size, start)
  claim 0 <= lines <= end - start

  if start < end { lines_between(landings, buffer_size, start, end - 1) }
}

// How many buffers a line takes. An empty one takes one.
pub spec fn chain_length(size: Int, buffer_size: Int) -> Int {
  decreases size
  claim result >= 1

  if 0 < buffer_size < size { 1 + chain_length(size - buffer_size, buffer_size) } else { 1 }
}

pub spec fn total_length(lines: [List<u8>], buffer_size: Int) -> Int {
  lines.sum(line => chain_length(line.size, buffer_size))
}

// A run of tickets has the buffers of its whole lines, and some of the next line's.
pub proof fn tickets_between(
  landings: [Landing],
  buffer_size: Int,
  lines: [List<u8>],
  start: Int,
  end: Int,
) {
  require buffer_size > 0, is_split(landings, buffer_size, lines)
  require 0 <= start <= end <= landings.size, starts_line(landings, buffer_size, start)
  decreases end

  spec first = lines_before(landings, buffer_size, start)
  spec next = lines_before(landings, buffer_size, end)
  spec unwritten = chain_length(left_over(landings, buffer_size, end).size, buffer_size)
  claim 0 <= first <= next <= lines.size
  claim if starts_line(landings, buffer_size, end) {
    end - start == total_length(lines[first..next], buffer_size)
  } else {
    next < lines.size
      and end - start + unwritten == total_length(lines[first..next + 1], buffer_size)
  }

  if start < end {
    tickets_between(landings, buffer_size, lines, start, end - 1)
  }
}

pub proof fn chain_fits(size: Int, buffer_size: Int) {
  require buffer_size > 0
  decreases size
  claim (chain_length(size, buffer_size) - 1) * buffer_size < max(size, 1)
  claim size <= chain_length(size, buffer_size) * buffer_size

  if size > buffer_size { chain_fits(size - buffer_size, buffer_size) }
}

// A line ends just where its size says, unless the landings end first.
pub proof fn chain_ends(landings: [Landing], buffer_size: Int, ticket: Int) {
  require buffer_size > 0, is_chained(landings, buffer_size), 0 <= ticket < landings.size
  decreases landings.size - ticket

  spec end = ticket + chain_length(landings[ticket].rest.size, buffer_size)
  spec number = lines_before(landings, buffer_size, ticket)
  claim if end <= landings.size {
    starts_line(landings, buffer_size, end)
      and lines_before(landings, buffer_size, end) == number + 1
  } else {
    lines_before(landings, buffer_size, landings.size) == number
  }

  if landings[ticket].rest.size > buffer_size and ticket + 1 < landings.size {
    chain_ends(landings, buffer_size, ticket + 1)
  }
}

// These tickets are those of one whole line.
pub spec fn is_line(landings: [Landing], buffer_size: Int, tickets: Span, number: Int) -> Bool {
  0 <= tickets.start < tickets.end <= landings.size
    and starts_line(landings, buffer_size, tickets.start)
    and landings[tickets.start].line_number == number
    and tickets.size() == chain_length(landings[tickets.start].rest.size, buffer_size)
}
