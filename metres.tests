import ./helpers { at, coast, due_east, zone_at_18_ghz }
import ./rainzones { Hop }

fn listed(hop: Hop) -> Text {
  listing = hop.in_whole_metres()
  "{listing.rows.map(row => "{row.name} {row.metres}").join(", ")} = {listing.metres}"
}

test "each segment gets a row, with its zone's name and its length" {
  hop = rainzones.analyze([at(0, 0), at(8, 6), at(8, 9)], 0.01, coast)
  expect listed(hop) == "sea 5000, land 8000 = 13000"
}

test "the rows are rounded to whole metres, and the hop stays exact" {
  hop = rainzones.analyze([at(0, 0), at(2.0001, 0)], 0.01, point => {
    if point.east < 1.2344 { zone_at_18_ghz(42, "coast") } else { zone_at_18_ghz(28, "inland") }
  })

  expect listed(hop) == "coast 1234, inland 766 = 2000"
  expect hop.segments.map(segment => segment.length()) == [1.2344, 0.7657]
  expect hop.total_attenuation.to_fixed(4) == "6.9749"
}

fn table_of_one_leg_to(east: F64, north: F64) -> Text {
  listed(rainzones.analyze([at(0, 0), at(east, north)], 0.01, _ => zone_at_18_ghz(28, "plain")))
}

test table_of_one_leg_to {
  2.0005, 0   => "plain 2001 = 2001"
  2.000499, 0 => "plain 2000 = 2000"
  0.0004, 0   => "plain 0 = 0"
  100, 100    => "plain 141421 = 141421"
}

test "a zone that's only touched keeps its row" {
  hop = rainzones.analyze([at(4, 0), at(0, 0)], 0.01, coast)
  expect listed(hop) == "land 0, sea 4000 = 4000"
}

test "neighbouring rows with the same name aren't merged" {
  hop = due_east([
    (1, zone_at_18_ghz(28, "plain")),
    (2, zone_at_18_ghz(42, "plain")),
    (0.5, zone_at_18_ghz(28, "plain")),
  ])
  expect listed(hop) == "plain 1000, plain 2000, plain 500 = 3500"
}

test "a hop of zero length has no rows" {
  hop = rainzones.analyze(
    List.filled(each(0..3), at(7, -2)),
    0.01,
    _ => zone_at_18_ghz(28, "plain"),
  )
  expect hop.in_whole_metres() == MetreTable { rows: [], metres: 0 }
}

// The rows and the foot for a hop whose segments have these lengths.
fn rounded(lengths: List<Km>) -> (List<Int>, Int) {
  stretches = List.filled_by(lengths.size, index => (lengths[index], zone_at_18_ghz(28, "{index}")))
  listing = due_east(stretches).in_whole_metres()
  (listing.rows.map(row => row.metres), listing.metres)
}

test "every row is at its nearest metre if the nearest metres add up to the hop's length" {
  expect rounded([0.1004, 0.1004, 0.1006, 0.1006]) == ([100, 100, 101, 101], 402)
  expect rounded([0.100499, 0.1005]) == ([100, 101], 201)
}

test "if the nearest metres come to too little, the row that's closest to a half goes up" {
  expect rounded([0.1003, 0.1, 0.1004, 0.1002]) == ([100, 100, 101, 100], 401)
}

test "if the nearest metres come to too much, the row that's closest to a half goes down" {
  expect rounded([0.1007, 0.1006, 0.1, 0.1008]) == ([101, 100, 100, 101], 402)
}

test "of rows with the same fraction of a metre, the earlier ones get the extra metres" {
  expect rounded([1.0004, 1.0004]) == ([1001, 1000], 2001)
  expect rounded([1.0005, 1.0005]) == ([1001, 1000], 2001)
  expect rounded(List.filled(5, Km.units(20_400))) == ([21, 21, 20, 20, 20], 102)
}

test "the longest length that a Km can hold is rounded without overflow" {
  longest = Km.units(Int.max_value())
  zone = zone_at_18_ghz(28, "plain")
  segment = Segment { start: 0, end: longest, zone, specific_attenuation: 0 }
  metres = 9_223_372_036_854_776
  expect table_of([segment], longest)
    == MetreTable { rows: [MetreRow { name: "plain", metres }], metres }
}
