#!/bin/sh
# Adds the package to another project, and releases a program there, as a user would.
set -eu

package=$PWD
scratch=$(mktemp -d)
trap 'rm -rf "$scratch"' EXIT

# No guard may need the package's claims. See the comment on `must not panic` in rainzones.stet.
stet check > "$scratch/check" 2>&1
if grep -E 'guards? that needs? claims' "$scratch/check"; then
  echo "a guard rests on the package's claims, and 'stet check -v' says which" >&2
  exit 1
fi

stet new "$scratch/user" tool empty > /dev/null
cd "$scratch/user"
stet add "$package" radio/rainzones > /dev/null

# Prints README.md's nth block of code.
readme_block() {
  awk -v wanted="$1" '/^```/ { fences++; next } fences == 2 * wanted - 1' "$package/README.md"
}

# The README's blocks come in pairs: an example, and then what it prints.
blocks=$(($(grep -c '^```' "$package/README.md") / 2))
test "$blocks" -ge 2
for example in $(seq 1 2 "$blocks"); do
  readme_block "$example" > src/main.stet
  stet release
  readme_block $((example + 1)) > "$scratch/expected"
  out/main | diff "$scratch/expected" -
done

# Any kind of lookup can be released, even by a program that mustn't panic.
cat > src/main.stet <<'STET'
must not panic

import radio/rainzones { Point, Zone }

data OffTheMap {}

port Climate {
  zone_at(point: Point) readonly -> Zone
}

type Drizzle {}

Drizzle is Climate {
  fn zone_at(self, point: Point) -> Zone { plain(point) }
}

fn plain(_point: Point) -> Zone { Zone { name: "plain", rain_rate: 2, k: 1, alpha: 1 } }

fn main() {
  points = [Point { east: 0, north: 0 }, Point { east: 3, north: 4 }]
  zones: List<Zone> = [plain(points[0])]
  hops = [
    rainzones.analyze(points, 1, plain),
    rainzones.analyze(points, 1, point => Zone { ..plain(point), name: "{point.east < 1}" }),
    rainzones.analyze(
      points,
      1,
      point => zones.get(if point.east < 3 { 0 } else { 1 }) else fail OffTheMap {},
    ),
    with Climate = Drizzle {} { rainzones.analyze(points, 1, Climate.zone_at) },
  ]

  for hop in hops { Console.print(hop.total_attenuation.to_fixed(1)) }

  // So can the questions about fades.
  Console.print(hops[0].reference_fade(18).length.text())
  Console.print("{hops[0].outage(18, hops[0].fade_exceeded(18, 1) / 2)}")

  // And so can the table in whole metres.
  for row in hops[1].in_whole_metres().rows { Console.print("{row.metres}") }
}
STET
stet release > "$scratch/report"
test "$(out/main | tr "\n" " ")" = "10.0 10.0 10.0 10.0 5.000000 over 1% 1667 3333 "

# That program claims nothing, so any claim in its report is one of the package's.
if grep -E '[0-9]+ claim' "$scratch/report"; then
  echo "a guard or a 'proved require' makes users' releases prove the package's claims" >&2
  exit 1
fi
