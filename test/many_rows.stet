// Lists a 140 km hop with 100,000 segments of 1.4 m, whose nearest metres come to only 100 km.
import rainzones { Point, Zone }

fn cells(point: Point) -> Zone {
  // The boundaries lie between two millimetres, so that rounding can't move one.
  cell = ((point.east + 0.0000005) / 0.0014).floor()
  Zone { name: "cell {cell}", rain_rate: 28, k: 0.07078, alpha: 1.0818 }
}

fn main() -> u8 {
  points = [Point { east: 0, north: 0 }, Point { east: 140, north: 0 }]
  hop = rainzones.analyze(points, 0.0014, cells)

  start = Clock.monotonic()
  listing = hop.in_whole_metres()
  elapsed = Clock.monotonic() - start
  Console.print("{listing.rows.size} rows, {listing.metres} m, in {elapsed}")

  expected = List.filled_by(100_000, index => {
    rainzones.MetreRow { name: "cell {index}", metres: if index < 40_000 { 2 } else { 1 } }
  })

  if listing.rows == expected and listing.metres == 140_000 and elapsed < 1s { 0 } else { 1 }
}
