// This file is only here for its proofs, and the package's users can't import it.
import ./path { are_finite, goes_nowhere, millimetres_along }
import ./rainzones { Hop, Point, Tolerance, Zone }
import ./segments { are_faithful }

pub data NoData {}

// A proof knows nothing about a port's answers, so this stands for any lookup, even one that
// fails or contradicts itself.
pub port Climate {
  zone_at(point: Point) readonly -> Zone fails NoData
}

pub fn analyze_any_climate(points: [Point], tolerance: Tolerance) -> Hop uses Climate {
  claim terminates
  claim if succeeds { result.length.units == millimetres_along(points) }
  claim if succeeds and result.length == 0 { Climate.zone_at never called }
  claim if goes_nowhere(points) { Climate.zone_at never called }
  claim if goes_nowhere(points) and are_finite(points) { succeeds and result.length == 0 }

  rainzones.analyze(points, tolerance, Climate.zone_at)
}

// A claim can't ask a port what it would have answered, so this stands for any lookup that's a
// plain function. A path has only so many millimetres, and a chart can list each one's answer.
pub data Chart { zones: Map<(u64, u64), Zone> }

fn Chart.zone_at(self, point: Point) -> Zone fails NoData {
  @zones.get((point.east.bits(), point.north.bits())) else fail NoData {}
}

pub fn analyze_any_chart(points: [Point], tolerance: Tolerance, chart: Chart) -> Hop {
  finds_the_zones(points, tolerance, point => chart.zone_at(point))
}

fn finds_the_zones<E>(
  points: [Point],
  tolerance: Tolerance,
  lookup: readonly fn(Point) -> Zone fails E,
) -> Hop {
  claim if succeeds { are_faithful(result.segments, points, tolerance, lookup) }

  rainzones.analyze(points, tolerance, lookup)
}
