import sim
import tasks
import ./feed { Recording, Scan }

pub fn panics(action: concurrent fn()) -> Bool {
  sim.allow_panics(1)
  tasks.isolated(() => action()) catch tasks.StopReport(_) { return true }
  false
}

// `marked` has the numbers of the lines that end a plank.
pub fn recording(
  take scans: List<Scan>,
  marked: [Int] = [],
  breaks_off: Bool = false,
) -> Recording {
  var feed = Recording(scans)
  for number in marked { feed.mark_last(number) }
  if breaks_off { feed.break_off_after_scans() }
  feed
}

// Each line is a gap and a text.
pub fn recording_of_texts(lines: [(Int, Str)], marked: [Int] = []) -> Recording {
  recording(lines.map(((gap, text)) => Scan { gap, bytes: copy text.bytes }), marked)
}

// Each line is a gap and a size, and holds `line_bytes`.
pub fn recording_of_sizes(
  lines: [(Int, Int)],
  marked: [Int] = [],
  breaks_off: Bool = false,
) -> Recording {
  var scans = List<Scan>()
  for number, (gap, size) in lines { scans.push(Scan { gap, bytes: line_bytes(number, size) }) }
  recording(scans, marked, breaks_off)
}

// What the line with this number holds.
pub fn line_bytes(number: Int, size: Int) -> List<u8> {
  List.filled_by(size, at => u8.wrap(number * 11 + at))
}
