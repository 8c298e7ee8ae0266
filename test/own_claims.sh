#!/bin/sh
# Checks that a program with a feed of its own, and claims about its driver, can be released. Its
# claims use each of the spec functions that the package gives a caller, so none can go unnoticed.
set -eu
package=$PWD
project=$(mktemp -d)
trap 'rm -rf "$project"' EXIT
cd "$project"
stet new . tool empty
stet add "$package" mill/scanring
echo '  may use Random' >> package.stet

cat > src/main.stet <<'END'
import mill/scanring { Driver, Feed, Label, Line, Nanos, Plank }

type Capture { rows: List<List<u8>>, at: Int = -1 }

Capture is Feed {
  fn advance(edit self) -> Nanos? {
    @at += 1
    if @at < @rows.size { 10 } else { none }
  }

  fn line(self) -> [u8] { @rows[@at] }
}

spec fn oldest_label(driver: Driver<Capture>) -> Label? { driver.labels().get(driver.delivered()) }

fn poll(edit driver: Driver<Capture>) {
  claim driver.buffer_count() == (old driver).buffer_count()
  claim driver.buffer_size() == (old driver).buffer_size()
  claim driver.lines_to_gather() == (old driver).lines_to_gather()
  claim if (old driver).is_gathering() { driver.now() == (old driver).now() }

  _ = driver.poll()
}

fn is_idle(driver: Driver<Capture>) -> Bool {
  claim if result and not driver.is_gathering() { driver.delivered() == driver.landed() }

  not driver.has_work()
}

fn take_line(edit driver: Driver<Capture>) -> Line? {
  claim (result is not none) == ((old driver).delivered() < (old driver).completed())
  claim if result is some(line) {
    driver.lent_buffers() == (old driver).lent_buffers() + driver.buffers_for(line.size())
  }

  driver.next_line()
}

fn wait_for_plank(edit driver: Driver<Capture>) -> Bool {
  claim if succeeds and not result { driver.delivered() == driver.scanned().size }
  claim if fails scanring.PlankTooLong(plank) {
    driver.plank_overflows() and oldest_label(driver)?.plank_number == plank.plank_number
  }

  driver.wait_for_plank()
}

fn take_plank(edit driver: Driver<Capture>) -> Plank? {
  claim if result is some(plank) { driver.lines_of(plank).size == plank.line_count() }

  driver.next_plank()
}

fn pieces_at(driver: Driver<Capture>, plank: Plank, place: Int) -> scanring.Pieces {
  from driver
  claim result.unread() == driver.scanned()[plank.line_number(place)]

  driver.pieces_at(plank, place)
}

fn main() {
  var driver = Driver(Capture { rows: [[1], [2, 3], [4]] }), bytes = 0
  _ = driver.wait()
  poll(edit driver)
  if take_line(edit driver) is some(line) { driver.release(take line) }
  while wait_for_plank(edit driver) {
    poll(edit driver)
    while take_plank(edit driver) is some(plank) {
      for piece in pieces_at(driver, plank, 1) { bytes += piece.size }
      driver.release_plank(take plank)
    }
  }

  Console.print("{bytes} bytes, idle: {is_idle(driver)}")
}
END

stet release
[ "$(out/main)" = '2 bytes, idle: true' ]
