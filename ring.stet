// The ring of descriptors that the driver and the scanner share.
//
// The driver posts empty buffers, the scanner fills them and the driver collects them, all in the
// same order. Each side moves only its own positions, and learns of the other's progress only from
// a descriptor's ownership bit.

import ./buffers { BufferId }

pub type RingSize = Int where 1 <= it < 1 << 32

// Eight bytes. A line that's longer than a buffer takes several descriptors in a row.
pub data Descriptor { buffer: BufferId, length: u16, ends_line: Bool, scanner_owns: Bool }

pub type Ring {
  descriptors: List<Descriptor>,

  // The driver's side. A descriptor is in use from when it's posted until it's collected.
  next_to_post: Size = 0,
  next_to_collect: Size = 0,
  in_use: Size = 0,

  // The scanner's side.
  next_to_fill: Size = 0,
}

pub fn Ring.new(size: RingSize) -> Ring {
  vacant = Descriptor { buffer: 0, length: 0, ends_line: false, scanner_owns: false }
  Ring { descriptors: List.filled(size, vacant) }
}

pub fn Ring.can_post(self) -> Bool { @in_use < @descriptors.size }

// The driver gives the scanner an empty buffer.
pub fn Ring.post(edit self, buffer: BufferId) {
  require @can_post()

  @descriptors[@next_to_post] = Descriptor {
    buffer,
    length: 0,
    ends_line: false,
    scanner_owns: true,
  }

  @next_to_post = @after(@next_to_post)
  @in_use += 1
}

pub fn Ring.can_fill(self) -> Bool { @descriptors[@next_to_fill].scanner_owns }

pub fn Ring.buffer_to_fill(self) -> BufferId {
  require @can_fill()

  @descriptors[@next_to_fill].buffer
}

// The scanner says what it wrote in `buffer_to_fill`, and gives the descriptor back.
pub fn Ring.mark_filled(edit self, length: u16, ends_line: Bool) {
  require @can_fill()

  edit descriptor = @descriptors[@next_to_fill]
  descriptor.length = length
  descriptor.ends_line = ends_line
  descriptor.scanner_owns = false
  @next_to_fill = @after(@next_to_fill)
}

// The bit alone isn't enough, since the driver also owns a descriptor that it has no buffer for.
pub fn Ring.can_collect(self) -> Bool {
  @in_use > 0 and not @descriptors[@next_to_collect].scanner_owns
}

// The driver takes the oldest filled buffer.
pub fn Ring.collect(edit self) -> Descriptor {
  require @can_collect()

  descriptor = @descriptors[@next_to_collect]
  @next_to_collect = @after(@next_to_collect)
  @in_use -= 1
  descriptor
}

fn Ring.after(self, position: Size) -> Size {
  if position + 1 < @descriptors.size { position + 1 } else { 0 }
}
