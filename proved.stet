// This file is only here for its proofs, and the package's users can't import it.
import ./path { are_finite, goes_nowhere, millimetres_along }
import ./rainzones { Hop, Point, Tolerance, Zone }

pub data NoData {}

// A proof knows nothing about a port's answers, so this stands for any lookup, even one that
// fails or contradicts itself.
pub port Climate {
  zone_at(point: Point) readonly -> Zone fails NoData
}

pub fn analyze_any_climate(points: [Point], tolerance: Tolerance) -> Hop uses Climate {
  claim terminates
  claim if succeeds { result.length.units == millimetres_along(points) }
  claim if succeeds and result.length == 0 { Climate.zone_at never called }
  claim if goes_nowhere(points) { Climate.zone_at never called }
  claim if goes_nowhere(points) and are_finite(points) { succeeds and result.length == 0 }

  rainzones.analyze(points, tolerance, Climate.zone_at)
}
