// The memory that scan lines land in, and who owns each buffer of it.
//
// A buffer goes round one cycle: spare, posted, filled, queued, lent, and spare again. Each step
// and each access to its bytes requires the right state, so a slip is a panic and never a damaged
// line. The lists of buffers are linked through their headers, so nothing allocates after `new`.

pub type BufferId = u32

// These limits are the widths of a descriptor's fields.
pub type BufferCount = Int where 1 <= it < 1 << 32
pub type BufferSize = Int where 1 <= it < 1 << 16

// The scanner owns a posted buffer, the caller owns a lent one, and the driver owns the rest.
pub type State = spare | posted | filled | queued | lent

type Header {
  state: State = :spare,
  next: BufferId?,  // The next spare or queued buffer, or the next one in a lent line.
  length: u16 = 0,
  ends_line: Bool = false,
  line_number: Int = 0,  // The line that it was last lent as a part of.
}

// The buffers that hold one whole line. Lines are numbered from 0.
pub data Chain { first: BufferId, line_number: Int, size: Int }

pub type Buffers {
  pub readonly buffer_size: BufferSize,
  memory: List<u8>,
  headers: List<Header>,

  // A stack, so that the buffer that's reused first is the likeliest to be in the cache.
  first_spare: BufferId?,

  // A queue of whole lines, followed by as much of the next line as has arrived.
  first_queued: BufferId? = none,
  last_queued: BufferId? = none,
  pub readonly queued_lines: Size = 0,
  pub readonly lent_lines: Size = 0,  // All that have ever been lent.
}

pub fn Buffers.new(count: BufferCount, buffer_size: BufferSize) -> Buffers {
  Buffers {
    buffer_size,
    memory: List.filled(count * buffer_size, u8(0)),
    headers: List.filled_by(count, id => Header {
      next: if id + 1 < count { u32(id + 1) } else { none },
    }),
    first_spare: 0,
  }
}

// The size of the longest line that can be held whole.
pub fn Buffers.capacity(self) -> Size { @memory.size }

pub fn Buffers.has_spare(self) -> Bool { @first_spare is not none }

// Gives a spare buffer to the scanner.
pub fn Buffers.post(edit self) -> BufferId {
  require @has_spare()

  id = @first_spare else never
  edit header = @headers[id]
  header.pass(:spare, :posted)
  @first_spare = header.next
  id
}

// The scanner's only access to the memory. It writes a buffer once, and so gives it up.
pub fn Buffers.fill(edit self, id: BufferId, bytes: [u8]) {
  require bytes.size <= @buffer_size

  @headers[id].pass(:posted, :filled)
  start = Int(id) * @buffer_size
  @memory[start..start + bytes.size].copy_from(bytes)
}

// Adds a filled buffer to the line that's arriving.
pub fn Buffers.enqueue(edit self, id: BufferId, length: u16, ends_line: Bool) {
  require length <= @buffer_size

  edit header = @headers[id]
  header.pass(:filled, :queued)
  header.next = none
  header.length = length
  header.ends_line = ends_line

  if @last_queued is some(last) { @headers[last].next = id } else { @first_queued = id }
  @last_queued = id
  if ends_line { @queued_lines += 1 }
}

// Lends the oldest whole line to the caller.
pub fn Buffers.lend(edit self) -> Chain? {
  if @queued_lines == 0 { return none }

  first = @first_queued else panic("a queued line has a buffer")
  var size = 0
  loop {
    id = @first_queued else panic("a queued line has a last buffer")
    edit header = @headers[id]
    header.pass(:queued, :lent)
    header.line_number = @lent_lines
    size += header.length
    @first_queued = header.next
    if header.ends_line {
      header.next = none
      break
    }
  }

  if @first_queued is none { @last_queued = none }
  @queued_lines -= 1
  @lent_lines += 1
  Chain { first, line_number: @lent_lines - 1, size }
}

// Makes a lent line's buffers spare again.
pub fn Buffers.take_back(edit self, chain: Chain) {
  var rest: BufferId? = chain.first
  while rest is some(id) {
    edit header = @headers[id]
    header.check_lent_as(chain.line_number)
    header.state = :spare
    rest = replace(edit header.next, @first_spare)
    @first_spare = id
  }
}

// The bytes of a lent line, one buffer at a time.
pub type Pieces { buffers: read Buffers, line_number: Int, rest: BufferId? }

pub fn Buffers.pieces(self, chain: Chain) -> Pieces {
  from self

  Pieces { buffers: self, line_number: chain.line_number, rest: chain.first }
}

pub Pieces is Iterator {
  // The caller's only access to the memory.
  fn next(edit self) -> [u8]? {
    id = try @rest
    header = @buffers.headers[id]
    header.check_lent_as(@line_number)
    @rest = header.next
    start = Int(id) * @buffers.buffer_size
    @buffers.memory[start..start + header.length]
  }
}

fn Header.pass(edit self, before: State, after: State) {
  require @state == before

  @state = after
}

fn Header.check_lent_as(self, line_number: Int) {
  if @state != :lent or @line_number != line_number { panic("this driver hasn't lent that line") }
}
