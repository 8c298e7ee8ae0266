import sim
import tasks

pub fn panics(action: concurrent fn()) -> Bool {
  sim.allow_panics(1)
  tasks.isolated(() => action()) catch tasks.StopReport(_) { return true }
  false
}
