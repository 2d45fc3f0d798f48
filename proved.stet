// Proves the rules that don't fit on a Hop or on one of its methods. Users can't import this file.
//
// A rule about every Hop, or about what one method returns, is a claim on that type or method in
// rainzones.stet. The other modules' claims are steps toward those and these. A rule belongs here
// if it's about several questions together, or about how `analyze` treats its input. `analyze` is
// generic, so those are proved on a call of it with a stand-in for the user's lookup.
//
// There are three sections: fades, any lookup, and lookups that are plain functions. Each function
// that has claims is named for its rule.

import ./path { are_finite, goes_nowhere, millimetres_along }
import ./rainzones { Hop, Km, Point, Problem, Segment, Tolerance, Zone }
import ./total
import ./walk {
  an_answer_was_bad, answers_were_sound, are_faithful, is_faithful, is_in, is_recent, reach_of,
}

part proofs/proved

// Fades: how the answers to several questions about one hop agree.

// No fade is above the one at 0.001%, or below the one at 1%.
pub proof fn fades_lie_between_the_ends(hop: Hop, frequency: F64, percent: F64) {
  claim if hop.fade_exceeded(frequency, percent) returns fade
      and hop.fade_exceeded(frequency, 0.001) returns deepest {
    fade <= deepest
  }

  claim if hop.fade_exceeded(frequency, percent) returns fade
      and hop.fade_exceeded(frequency, 1) returns shallowest {
    fade >= shallowest
  }
}

// The outage for a fade that the hop gave is a figure, unless the reference fade is 0. That a
// fade is never negative is only tested, since the prover doesn't know the sign of a `pow`.
pub proof fn every_fade_has_a_figure(hop: Hop, frequency: F64, percent: F64) {
  claim if hop.fade_exceeded(frequency, percent) returns fade
      and fade >= 0
      and hop.reference_fade(frequency).attenuation > 0 {
    hop.outage(frequency, fade) is :about(_)
  }
}

// Any lookup: what `analyze` measures, asks and refuses.

// How either stand-in fails.
pub data NoData {}

// A proof knows nothing about a port's answers, so this stands for any lookup, even one that
// fails or contradicts itself.
pub port Climate {
  zone_at(point: Point) readonly -> Zone fails NoData
}

pub fn ends_and_measures_the_path(points: [Point], tolerance: Tolerance) -> Hop uses Climate {
  claim terminates
  claim if succeeds { result.length.units == millimetres_along(points) }

  rainzones.analyze(points, tolerance, Climate.zone_at)
}

pub fn asks_nothing_of_an_empty_path(points: [Point], tolerance: Tolerance) -> Hop uses Climate {
  claim if succeeds and result.length == 0 { Climate.zone_at never called }
  claim if goes_nowhere(points) { Climate.zone_at never called }
  claim if goes_nowhere(points) and are_finite(points) { succeeds and result.length == 0 }

  rainzones.analyze(points, tolerance, Climate.zone_at)
}

// Bad input is always refused. Good input never is, unless its attenuation overflows.
pub fn refuses_only_bad_input(points: [Point], tolerance: Tolerance) -> Hop uses Climate {
  claim if succeeds { are_finite(points) and answers_were_sound() }
  claim if are_finite(points) and millimetres_along(points) is not none {
    succeeds or fails Problem.attenuation_overflow or an_answer_was_bad()
  }

  rainzones.analyze(points, tolerance, Climate.zone_at)
}

// The claims above only see the calls that go through `ask`, so there mustn't be any others. And
// the lookup's own failure is the one that the caller gets.
pub fn hides_no_answer(points: [Point], tolerance: Tolerance) -> Hop uses Climate {
  claim Climate.zone_at.calls.size == walk.ask.calls.size
  claim (fails NoData) == (Climate.zone_at failed _)

  rainzones.analyze(points, tolerance, Climate.zone_at)
}

// Lookups that are plain functions: which zones are found, and where.

// A claim can't ask a port what it would have answered, so this stands for any lookup that's a
// plain function. A path has only so many millimetres, and a chart can list each one's answer.
pub data Chart { zones: Map<(u64, u64), Zone> }

fn Chart.zone_at(self, point: Point) -> Zone fails NoData {
  @zones.get((point.east.bits(), point.north.bits())) else fail NoData {}
}

pub fn finds_the_zones(points: [Point], tolerance: Tolerance, chart: Chart) -> Hop {
  finds_the_zones_of(points, tolerance, point => chart.zone_at(point))
}

// The claims are here so that they can name the lookup. They're proved for the chart above.
fn finds_the_zones_of<E>(
  points: [Point],
  tolerance: Tolerance,
  lookup: readonly fn(Point) -> Zone fails E,
) -> Hop {
  // Distances are rounded to the millimetre, so a stretch that's really as long as the tolerance
  // may hold one fewer of them. The claims below have to cover that one too.
  spec reach = max(1, tolerance.units - 1)

  claim if succeeds { are_faithful(result.segments, points, tolerance, lookup) }

  // Only an absurd total is refused as too large.
  claim if path.legs_of(points) returns legs and walk.split(legs, tolerance, lookup) returns found {
    succeeds or total.weighted_sum(found) > 1e50
  }

  // No zone is missed: by the time that the path has been in one for the tolerance, so is the hop.
  claim if succeeds {
    every distance in reach - 1..result.length.units, zone: Zone {
      if stays_in(zone, distance + 1 - reach, distance + 1, points, lookup) {
        result.segment_at(Km.units(distance))?.zone == zone
      }
    }
  }

  // No zone is made up, or carried on for as long as the tolerance after the path has left it.
  claim if succeeds {
    every distance in 0..result.length.units {
      result.segment_at(Km.units(distance)) is some(segment)
        and any seen in max(0, distance + 1 - reach)..distance + 1 {
          is_in(segment.zone, seen, points, lookup)
        }
    }
  }

  // A boundary between two zones that both last for the tolerance is placed to the millimetre.
  claim every boundary: Int, left: Zone, entered: Zone {
    if succeeds
        and reach <= boundary <= result.length.units - reach
        and left != entered
        and stays_in(left, boundary - reach, boundary, points, lookup)
        and stays_in(entered, boundary, boundary + reach, points, lookup) {
      result.segment_at(Km.units(boundary + reach - 1)) is some(segment)
        and segment.start.units == boundary
        and segment.zone == entered
    }
  } by {
    if result.segment_at(Km.units(boundary + reach - 1)) is some(segment) {
      starts_at_boundary(segment, boundary, left, entered, points, tolerance, lookup)
    }
  }

  rainzones.analyze(points, tolerance, lookup)
}

// The path is in the zone from one distance up to, but not including, another.
spec fn stays_in<E>(
  zone: Zone,
  from: Int,
  to: Int,
  points: [Point],
  lookup: readonly fn(Point) -> Zone fails E,
) -> Bool {
  every distance in from..to { is_in(zone, distance, points, lookup) }
}
