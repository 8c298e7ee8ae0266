// What passes under the scanner.

// A length of virtual time. std's Duration counts microseconds, which is too coarse for this.
pub type Nanos = Int where 0 <= it

// A source of scan lines. The scanner calls `advance` once for each line, until it returns none.
pub trait Feed: Owned {
  // Moves to the next line, and returns how long the conveyor runs between the last line and it.
  advance(edit self) -> Nanos?

  // The bytes of the line that `advance` last moved to.
  line(self) -> [u8]

  // Whether that line is its plank's last. If the feed just ends there, it is, whatever this says.
  is_marked_last(self) -> Bool { false }

  // Whether `advance` returned none because the feed broke off, and not because it ended. The
  // scanner asks once, straight after that.
  has_broken_off(self) -> Bool { false }
}

// The mark isn't here, since a new field would break callers' patterns that take a Scan apart.
pub data Scan { gap: Nanos, bytes: List<u8> }

// A feed that plays back the lines that it was given.
pub type Recording {
  scans: List<Scan>,
  marks: List<Bool>,
  played: Size = 0,
  breaks_off: Bool = false,
} where played <= scans.size and marks.size == scans.size

pub fn Recording.new(take scans: List<Scan>) -> Recording {
  marks = List.filled(scans.size, false)
  Recording { scans, marks }
}

// Marks a line as its plank's last. Lines are numbered from 0, and one that isn't there is a panic.
pub fn Recording.mark_last(edit self, line_number: Int) { @marks[line_number] = true }

// Has it break off after its scans, in place of ending.
pub fn Recording.break_off_after_scans(edit self) { @breaks_off = true }

pub Recording is Feed {
  fn advance(edit self) -> Nanos? {
    gap = try @scans.get(@played)?.gap
    @played += 1
    gap
  }

  fn line(self) -> [u8] {
    if @played == 0 { [] } else { @scans[@played - 1].bytes }
  }

  fn is_marked_last(self) -> Bool { @played > 0 and @marks[@played - 1] }

  fn has_broken_off(self) -> Bool { @breaks_off and @played == @scans.size }
}
