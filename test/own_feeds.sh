#!/bin/sh
# Checks that a program with a feed of its own can be released, in a project of its own.
set -eu
package=$PWD
project=$(mktemp -d)
trap 'rm -rf "$project"' EXIT
cd "$project"
stet new . tool empty
stet add "$package" mill/scanring
echo '  may use Random' >> package.stet
status=0

# Releases the program that's on standard input, and checks what it prints.
ships() {
  cat > src/main.stet
  if ! stet release || [ "$(out/main)" != "$1" ]; then
    echo "expected a release that prints: $1"
    status=1
  fi
}

ships '2 lines' <<'END'
import mill/scanring { Driver, Feed, Nanos }

type Capture { rows: List<List<u8>>, gaps: List<Nanos>, at: Int = -1 }

Capture is Feed {
  fn advance(edit self) -> Nanos? {
    @at += 1
    @gaps.get(@at)
  }

  fn line(self) -> [u8] { @rows[@at] }
}

fn main() {
  var driver = Driver(Capture { rows: [[1, 2], [3]], gaps: [10, 20] })
  while driver.wait() {
    _ = driver.poll()
    while driver.next_line() is some(line) { driver.release(take line) }
  }

  Console.print("{driver.stats().delivered_lines} lines")
}
END

ships '3 lines, 5 bytes' <<'END'
import mill/scanring { Driver, Feed, Nanos }

// Each record is a length, and then that many bytes.
type Records { bytes: List<u8>, start: Int = 0, end: Int = 0 }

Records is Feed {
  fn advance(edit self) -> Nanos? {
    length = try @bytes.get(@end)
    @start = @end + 1
    @end = @start + length
    10
  }

  fn line(self) -> [u8] { @bytes[@start..@end] }
}

fn main() {
  var driver = Driver(Records { bytes: [2, 7, 8, 0, 3, 4, 5, 6] }), bytes = 0
  while driver.wait() {
    _ = driver.poll()
    while driver.next_line() is some(line) {
      bytes += line.size()
      driver.release(take line)
    }
  }

  Console.print("{driver.stats().delivered_lines} lines, {bytes} bytes")
}
END

# No proof can call a method that uses a port, so this one ships only if a release asks for none of
# the package's proofs. That's why a function with a `proved require` is `internal`, and not `pub`.
ships '1 planks, 8 bytes' <<'END'
import mill/scanring { Driver, Feed, Nanos }

type Logged { rows: Map<Int, Text>, at: Int = -1 }

Logged is Feed {
  fn advance(edit self) -> Nanos? {
    @at += 1
    if @rows.has(@at) { Random.below(10) } else { none }
  }

  fn line(self) -> [u8] {
    Log.line("reading row {@at}")
    @rows[@at].bytes
  }
}

fn main() {
  var driver = Driver(Logged { rows: Map.of_pairs([(0, "oak"), (1, "birch")]) })
  var planks = 0, bytes = 0, out = [u8(0); 5]
  while driver.wait_for_plank() {
    _ = driver.poll()
    while driver.next_plank() is some(plank) {
      planks += 1
      for place in 0..plank.line_count() {
        driver.copy_line_at(plank, place, edit out)
        bytes += driver.line_at(plank, place).size
      }

      driver.release_plank(take plank)
    }

    driver.spend(1)
  }

  Console.print("{planks} planks, {bytes} bytes")
}
END

exit $status
