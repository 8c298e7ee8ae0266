#!/bin/sh
# Checks that each whole program in README.md prints what's shown after it, in a project of its own.
set -eu
package=$PWD
folder=$(mktemp -d)
trap 'rm -rf "$folder"' EXIT
cd "$folder"
stet new grader tool empty
cd grader
stet add "$package" mill/scanring
echo '  may use Random' >> package.stet

# Prints the nth block of code in this language.
block() {
  awk -v fence="\`\`\`$1" -v n="$2" '
    /^```/ { is_inside = $0 == fence && ++seen == n; next }
    is_inside
  ' "$package/README.md"
}

for n in 1 2; do
  block stet $n > src/main.stet
  stet run > "$folder/printed"
  block text $n | diff - "$folder/printed"
done
