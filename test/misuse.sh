#!/bin/sh
# Checks that each misuse of a line or a plank is refused by the compiler, and for the right reason.
set -u
mkdir -p tmp
program=tmp/misuse.stet
trap 'rm -f "$program"' EXIT
status=0

# Checks a program that has just taken a line or a plank, and goes on with the given statements.
check() {
  {
    echo "import scanring { Driver, $type, Planks }"
    echo 'fn main() {'
    echo '  var driver = Driver(Planks())'
    echo "  lent: $type = $next else return"
    printf '  %s\n' "$@"
    echo '}'
  } > "$program"
  stet check "$program" 2>&1
}

# The first argument is the error's code.
refused() {
  code=$1
  shift
  if report=$(check "$@") || ! echo "$report" | grep -q "error: $code:"; then
    printf 'expected %s for: %s\n%s\n' "$code" "$*" "$report"
    status=1
  fi
}

check_misuses() {
  type=$1 next=$2 pieces=$3 give_back=$4
  release="driver.$give_back(take lent)"
  read="for piece in $pieces { Console.print(piece.utf8_lossy()) }"

  # The proper use has to compile, or the refusals below would show nothing.
  check "$read" "$release" || status=1

  refused not-finished "$read"
  refused not-finished "if lent.size() > 0 { $release }"
  refused use-after-move "$release" "$release"
  refused use-after-move "$release" "$read"
  refused unmet-trait 'twin = copy lent' "driver.$give_back(take twin)" "$release"

  # Nor can a caller get rid of it by taking it apart.
  refused not-yours "$type { .. } = take lent"

  # A copy of the driver would take it for one of its own.
  refused unmet-trait 'var twin = copy driver' "twin.$give_back(take lent)"

  # A piece lies in a lent buffer, so it mustn't be kept past the release either.
  refused borrow-conflict "var pieces = $pieces" "$release" '_ = pieces.next()'
  refused borrow-conflict "for piece in $pieces { driver.spend(1); _ = piece[0] }" "$release"
}

check_misuses Line 'driver.next_line()' 'driver.pieces(lent)' release
check_misuses Plank 'driver.next_plank()' 'driver.pieces_at(lent, 0)' release_plank

exit $status
