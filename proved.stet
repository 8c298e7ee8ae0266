// This file is only here for its proofs. A generic type is proved for the types that it's used
// with, so this uses the driver with each of the package's feeds.

import ./scanring { Driver, Feed, Planks, Recording }

// One round of a caller's loop, which makes each of the driver's calls.
fn round<F: Feed>(edit driver: Driver<F>, edit out: [u8]) {
  claim never allocates

  _ = driver.wait()
  _ = driver.poll()
  if driver.next_line() is some(line) {
    for _ in driver.pieces(line) {}
    driver.copy_line(line, edit out)
    driver.release(take line)
  }

  _ = driver.wait_for_plank()
  if driver.next_plank() is some(plank) {
    _ = driver.line_at(plank, plank.first_place())
    for _ in driver.pieces_at(plank, plank.first_place()) {}
    driver.copy_line_at(plank, plank.first_place(), edit out)
    driver.release_plank(take plank)
  }

  driver.spend(1)
  _ = driver.stats()
}

pub fn round_of_planks(edit driver: Driver<Planks>, edit out: [u8]) { round(edit driver, edit out) }

pub fn round_of_recording(edit driver: Driver<Recording>, edit out: [u8]) {
  round(edit driver, edit out)
}
