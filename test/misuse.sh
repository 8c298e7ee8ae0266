#!/bin/sh
# Checks that each misuse of a line is refused by the compiler, and for the right reason.
set -u
mkdir -p tmp
program=tmp/misuse.stet
trap 'rm -f "$program"' EXIT
status=0

# Checks a program that has just taken a line, and goes on with the given statements.
check() {
  {
    echo 'import scanring { Driver, Line, Planks }'
    echo 'fn main() {'
    echo '  var driver = Driver(Planks())'
    echo '  line: Line = driver.next_line() else return'
    printf '  %s\n' "$@"
    echo '}'
  } > "$program"
  stet check "$program" 2>&1
}

# The first argument is the error's code.
refused() {
  code=$1
  shift
  if report=$(check "$@") || ! echo "$report" | grep -q "error: $code:"; then
    printf 'expected %s for: %s\n%s\n' "$code" "$*" "$report"
    status=1
  fi
}

release='driver.release(take line)'
read='for piece in driver.pieces(line) { Console.print(piece.utf8_lossy()) }'

# The proper use has to compile, or the refusals below would show nothing.
check "$read" "$release" || status=1

refused not-finished "$read"
refused not-finished "if line.size() > 0 { $release }"
refused use-after-move "$release" "$release"
refused use-after-move "$release" "$read"
refused unmet-trait 'twin = copy line' 'driver.release(take twin)' "$release"

# Nor can a caller get rid of a line by taking it apart.
refused not-yours 'Line { .. } = take line'

# A copy of the driver would take the line for one of its own.
refused unmet-trait 'var twin = copy driver' 'twin.release(take line)'

# A piece lies in the line's buffer, so it mustn't be kept past the release either.
refused borrow-conflict 'var pieces = driver.pieces(line)' "$release" '_ = pieces.next()'
refused borrow-conflict "for piece in driver.pieces(line) { driver.spend(1); _ = piece[0] }" "$release"

exit $status
