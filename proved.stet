// This file is only here for its proofs. A generic type is proved for the types that it's used
// with, so this uses the driver with each of the package's feeds, and one like a user's.

import ./scanring { Driver, Feed, Nanos, Planks, Recording }

// One round of a caller's loop, which makes each of the driver's calls.
fn round<F: Feed>(edit driver: Driver<F>, edit out: [u8]) {
  claim never allocates

  _ = driver.wait()
  _ = driver.poll()
  if driver.next_line() is some(line) {
    for _ in driver.pieces(line) {}
    driver.copy_line(line, edit out)
    driver.release(take line)
  }

  _ = driver.wait_for_plank()
  if driver.next_plank() is some(plank) {
    _ = driver.line_at(plank, plank.first_place())
    for _ in driver.pieces_at(plank, plank.first_place()) {}
    driver.copy_line_at(plank, plank.first_place(), edit out)
    driver.release_plank(take plank)
  }

  driver.spend(1)
  _ = driver.has_feed_broken_off()
  _ = driver.stats()
}

pub fn round_of_planks(edit driver: Driver<Planks>, edit out: [u8]) { round(edit driver, edit out) }

pub fn round_of_recording(edit driver: Driver<Recording>, edit out: [u8]) {
  round(edit driver, edit out)
}

// A user's claims about a driver have its proofs made again for their feed, so those mustn't need
// to know what a feed's methods give, or that they return. These may panic, loop or recurse.
pub type Words { text: Text, at: Int }

pub Words is Feed {
  fn advance(edit self) -> Nanos? {
    @at += 1
    if @at < @text.words().count() { 1 } else { none }
  }

  fn line(self) -> [u8] {
    word = @text.words().get(@at) else panic("the feed isn't at a line")
    var end = word.size
    while word[end - 1] == '.' { end -= 1 }
    word.bytes[..end]
  }

  fn is_marked_last(self) -> Bool { is_odd(@at) }
}

fn is_odd(n: Int) -> Bool {
  // allow(may-not-terminate): it counts down to 0, and is never run.
  n > 0 and not is_odd(n - 1)
}

pub fn round_of_words(edit driver: Driver<Words>, edit out: [u8]) { round(edit driver, edit out) }
