#!/bin/sh
# Adds the package to another project, and releases a program there, as a user would.
set -eu

package=$PWD
scratch=$(mktemp -d)
trap 'rm -rf "$scratch"' EXIT

stet new "$scratch/user" tool empty > /dev/null
cd "$scratch/user"
stet add "$package" radio/rainzones > /dev/null

# Prints README.md's first or second block of code.
readme_block() {
  awk -v wanted="$1" '/^```/ { fences++; next } fences == 2 * wanted - 1' "$package/README.md"
}

# The README's example prints what the README says.
readme_block 1 > src/main.stet
stet release
readme_block 2 > "$scratch/expected"
out/main | diff "$scratch/expected" -

# Any kind of lookup can be released, even by a program that mustn't panic.
cat > src/main.stet <<'STET'
must not panic

import radio/rainzones { Point, Zone }

data OffTheMap {}

port Climate {
  zone_at(point: Point) readonly -> Zone
}

type Drizzle {}

Drizzle is Climate {
  fn zone_at(self, point: Point) -> Zone { plain(point) }
}

fn plain(_point: Point) -> Zone { Zone { name: "plain", rain_rate: 2, k: 1, alpha: 1 } }

fn main() {
  points = [Point { east: 0, north: 0 }, Point { east: 3, north: 4 }]
  zones: List<Zone> = [plain(points[0])]
  hops = [
    rainzones.analyze(points, 1, plain),
    rainzones.analyze(points, 1, point => Zone { ..plain(point), name: "{point.east < 1}" }),
    rainzones.analyze(
      points,
      1,
      point => zones.get(if point.east < 3 { 0 } else { 1 }) else fail OffTheMap {},
    ),
    with Climate = Drizzle {} { rainzones.analyze(points, 1, Climate.zone_at) },
  ]

  for hop in hops { Console.print(hop.total_attenuation.to_fixed(1)) }
}
STET
stet release > "$scratch/report"
test "$(out/main | tr "\n" " ")" = "10.0 10.0 10.0 10.0 "

# That program claims nothing, so any claim in its report is one of the package's. Those are proved
# again for each user's lookups, where they take minutes and can fail.
if grep -E '[0-9]+ claim' "$scratch/report"; then
  echo "a guard or a 'proved require' makes users' releases prove the package's claims" >&2
  exit 1
fi
