#!/bin/sh
# Adds the package to another project, and releases a program there, as a user would.
set -eu

package=$PWD
scratch=$(mktemp -d)
trap 'rm -rf "$scratch"' EXIT

stet new "$scratch/user" tool empty > /dev/null
cd "$scratch/user"
stet add "$package" radio/rainzones > /dev/null

# Prints README.md's first or second block of code.
readme_block() {
  awk -v wanted="$1" '/^```/ { fences++; next } fences == 2 * wanted - 1' "$package/README.md"
}

# The README's example prints what the README says.
readme_block 1 > src/main.stet
stet release
readme_block 2 > "$scratch/expected"
out/main | diff "$scratch/expected" -
