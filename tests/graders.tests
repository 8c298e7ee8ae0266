// The callers that the tests share.

import scanring { Driver, Feed, LineTooLong, OutOfBuffers, PlankTooLong }

// How a wait ended, as a value that a test can compare.
pub type Waited =
  | has_work
  | finished
  | out_of_buffers
  | plank_too_long(Int)
  | line_too_long(LineTooLong)

pub fn wait<F: Feed>(edit driver: Driver<F>, for_plank: Bool = false) -> Waited {
  has_work = (if for_plank { driver.wait_for_plank() } else { driver.wait() }) catch e {
    return match e {
      OutOfBuffers(_) => :out_of_buffers
      PlankTooLong(plank) => :plank_too_long(plank.plank_number)
      LineTooLong(line) => :line_too_long(line)
    }
  }

  if has_work { :has_work } else { :finished }
}
