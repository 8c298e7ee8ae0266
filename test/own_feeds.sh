#!/bin/sh
# Checks that a program with a feed of its own can be released, in a project of its own.
set -eu
package=$PWD
project=$(mktemp -d)
trap 'rm -rf "$project"' EXIT
cd "$project"
stet new . tool empty
stet add "$package" mill/scanring
echo '  may use Random' >> package.stet
status=0

# Releases the program that's on standard input, and checks what it prints.
ships() {
  cat > src/main.stet
  if ! stet release || [ "$(out/main)" != "$1" ]; then
    echo "expected a release that prints: $1"
    status=1
  fi
}

ships '2 lines' <<'END'
import mill/scanring { Driver, Feed, Nanos }

type Capture { rows: List<List<u8>>, gaps: List<Nanos>, at: Int = -1 }

Capture is Feed {
  fn advance(edit self) -> Nanos? {
    @at += 1
    @gaps.get(@at)
  }

  fn line(self) -> [u8] { @rows[@at] }
}

fn main() {
  var driver = Driver(Capture { rows: [[1, 2], [3]], gaps: [10, 20] })
  while driver.wait() {
    _ = driver.poll()
    while driver.next_line() is some(line) { driver.release(take line) }
  }

  Console.print("{driver.stats().delivered_lines} lines")
}
END

ships '3 lines, 5 bytes' <<'END'
import mill/scanring { Driver, Feed, Nanos }

// Each record is a length, and then that many bytes.
type Records { bytes: List<u8>, start: Int = 0, end: Int = 0 }

Records is Feed {
  fn advance(edit self) -> Nanos? {
    length = try @bytes.get(@end)
    @start = @end + 1
    @end = @start + length
    10
  }

  fn line(self) -> [u8] { @bytes[@start..@end] }
}

fn main() {
  var driver = Driver(Records { bytes: [2, 7, 8, 0, 3, 4, 5, 6] }), bytes = 0
  while driver.wait() {
    _ = driver.poll()
    while driver.next_line() is some(line) {
      bytes += line.size()
      driver.release(take line)
    }
  }

  Console.print("{driver.stats().delivered_lines} lines, {bytes} bytes")
}
END

exit $status
