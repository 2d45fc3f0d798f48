import ./helpers { at, coast, linear_zone }
import ./path { legs_of }

// Describes each segment as its zone's name and its two ends.
fn outline(points: [Point], tolerance: Tolerance, lookup: readonly fn(Point) -> Zone) -> Text {
  split(legs_of(points), tolerance, lookup)
    .map(segment => "{segment.zone.name} {F64(segment.start)}-{F64(segment.end)}")
    .join(", ")
}

const tolerances: List<Tolerance> = [0.001, 0.37, 1, 100, 9_000_000_000_000]

test "a path is split at the boundary, whatever the tolerance" {
  expect outline([at(0, 0), at(10, 0)], each(tolerances), coast) == "sea 0-4, land 4-10"
}

test "a slanting leg is split by its own length" {
  expect outline([at(1, 0), at(7, 8)], each(tolerances), coast) == "sea 0-5, land 5-10"
}

test "a corner inside a zone doesn't split it" {
  expect outline([at(0, 0), at(3, 0), at(3, 5)], each(tolerances), coast) == "sea 0-8"
}

test "a corner on a boundary starts the next segment" {
  expect outline([at(0, 0), at(4, 0), at(7, 4)], each(tolerances), coast) == "sea 0-4, land 4-9"
}

test "a path that ends on a boundary gets no segment beyond it" {
  expect outline([at(0, 0), at(4, 0)], each(tolerances), coast) == "sea 0-4"
}

test "a path that only touches a zone spends a millimetre in it" {
  tolerance = each(tolerances)
  expect outline([at(4, 0), at(0, 0)], tolerance, coast) == "land 0-0.000001, sea 0.000001-4"
  expect outline([at(0, 0), at(4, 0), at(0, 0)], tolerance, coast)
    == "sea 0-4, land 4-4.000001, sea 4.000001-8"
}

// The land starts at 4 km east, and there's more of it beyond a channel that's 750 m wide.
fn channel(point: Point) -> Zone {
  if 3.25 <= point.east < 4 { linear_zone("sea", 8) } else { linear_zone("land", 20) }
}

test "a zone that's only touched isn't stretched over a sliver after it" {
  expect outline([at(0, 0), at(4, 0), at(0, 0)], 1, channel)
    == "land 0-3.25, sea 3.25-4, land 4-4.000001, sea 4.000001-4.750001, land 4.750001-8"
  expect outline([at(4, 0), at(0, 0)], 1, channel)
    == "land 0-0.000001, sea 0.000001-0.750001, land 0.750001-4"
}

test "a path along a boundary is counted once, in the zone that owns the line" {
  expect outline([at(4, 0), at(4, 9)], each(tolerances), coast) == "land 0-9"
}

test "a zone as wide as the tolerance is found, wherever it is in a leg" {
  shore = F64(each(1..72)) / 8
  found = outline([at(0, 0), at(10, 0)], 0.5, point => {
    if shore <= point.east < shore + 0.5 {
      linear_zone("island", 30)
    } else {
      linear_zone("sea", 8)
    }
  })

  expect found == "sea 0-{shore}, island {shore}-{shore + 0.5}, sea {shore + 0.5}-10"
}

test "a sliver that's missed counts toward the zone before it" {
  found = outline([at(0, 0), at(10, 0)], 1, point => {
    if 4.25 <= point.east < 4.5 { linear_zone("beach", 30) } else { coast(point - 0.5) }
  })

  expect found == "sea 0-4.5, land 4.5-10"
}

test "zones that share a name but not a rain rate are kept apart" {
  found = outline([at(0, 0), at(10, 0)], 1, point => linear_zone("K", coast(point).rain_rate))
  expect found == "K 0-4, K 4-10"
}

test "zones that differ in just one field are kept apart" {
  west = linear_zone("K", 8)
  east = each(
    Zone { ..west, name: "L" },
    Zone { ..west, rain_rate: 20 },
    Zone { ..west, k: 0.5 },
    Zone { ..west, alpha: 2 },
  )

  // The zone changes back too, so the step and the bisection each have to tell the two apart.
  found = split(legs_of([at(0, 0), at(10, 0)]), 1, point => {
    if 3.5 <= point.east < 6.5 { east } else { west }
  })

  expect found.map(segment => (segment.end, segment.zone)) == [(3.5, west), (6.5, east), (10, west)]
}

test "a rain rate that varies smoothly gets one segment for each step" {
  segments = split(legs_of([at(0, 0), at(10, 0)]), 0.5, point => linear_zone("slope", point.east))

  // Those are the first two millimetres, 20 steps of just under 500 m, and the 18 mm that's left.
  expect segments.size == 2 + 20 + 1
}

test "a bad zone is reported with a point that's in it" {
  legs = legs_of([at(0, 0), at(10, 0)])
  expect split(legs, 1, point => {
    linear_zone("typo", 2.5 - point.east.floor())
  }) fails Problem.bad_zone(linear_zone("typo", -0.5), at(3.999997, 0))

  expect split(legs, 1, _ => linear_zone("gap", F64.nan())) fails Problem.bad_zone(_, _)
}

test "a bad answer that's met while a boundary is narrowed down is refused" {
  flood = Zone { ..linear_zone("flood", 1e200), alpha: 2 }
  bad = each(linear_zone("gap", F64.nan()), linear_zone("typo", -1), flood)
  expect split(legs_of([at(0, 0), at(10, 0)]), 1, point => {
    if 4.2 <= point.east < 4.9 { bad } else { coast(point - 0.5) }
  }) fails Problem.bad_zone(answer, point)
    and answer.name == bad.name
    and 4.2 <= point.east < 4.9
}

data OffTheMap {}

fn map_sheet(point: Point) -> Zone {
  if not (0 <= point.east < 10) { fail OffTheMap {} }
  coast(point)
}

test "the lookup's own failure reaches the caller" {
  expect split(legs_of([at(0, 0), at(11, 0)]), each(tolerances), map_sheet) fails OffTheMap {}
}

test "a lookup's failure while a boundary is narrowed down reaches the caller" {
  expect split(legs_of([at(0, 0), at(10, 0)]), 1, point => {
    if 4.2 <= point.east < 4.9 { fail OffTheMap {} }
    coast(point - 0.5)
  }) fails OffTheMap {}
}

test "the lookup isn't asked about the far end, or anything beyond it" {
  expect split(legs_of([at(0, 0), at(10, 0)]), each(tolerances), map_sheet).size == 2
}
