import sim
import tasks
import ./feed { Recording, Scan }

pub fn panics(action: concurrent fn()) -> Bool {
  sim.allow_panics(1)
  tasks.isolated(() => action()) catch tasks.StopReport(_) { return true }
  false
}

// Each line comes with the gap before it. `marked` has the numbers of those that end a plank.
pub fn recording(lines: [(Int, Str)], marked: [Int] = []) -> Recording {
  var feed = Recording(lines.map(((gap, text)) => Scan { gap, bytes: copy text.bytes }))
  for number in marked { feed.mark_last(number) }
  feed
}
