// Works out how much rain weakens a microwave hop that crosses several rain climates.
//
//     hop = rainzones.analyze(points, 0.01, point => climate.zone_at(point))
//     Console.print("{hop.total_attenuation} dB over {hop.length} km")

pub module

// A user's release mustn't have to prove this package's claims.
//
// Because of the line below, each user's release proves that no guard in the package fails, and it
// checks the generic functions again for each of their lookups. That takes seconds, so long as
// every guard follows from the types, the `require` lines, the code before it and short claims. If
// a guard needs a long claim, or a function has a `proved require`, the release has to prove the
// claims behind it too. That takes minutes, and can fail in a way that the user can't mend.
//
// So the code keeps each sum plainly in range where it's made, even if a claim says that it is, and
// a claim states its own conditions with `if`. test/importers.sh fails if either is forgotten.
must not panic

import ./fade
import ./metres
import ./outage
import ./path
import ./problem
import ./segments
import ./total
import ./walk
import ./zone

// A place on a flat map, in kilometres east and north of any origin.
pub type Point = path.Point

// A distance in kilometres, exact to the millimetre.
pub type Km = path.Km

// The distance to within which changes of zone are found. It's a Km above zero.
pub type Tolerance = walk.Tolerance

// A name, a rain rate in mm/h, and the coefficients k and alpha.
pub type Zone = zone.Zone

// A stretch of the path in one zone, which includes its start but not its end.
pub type Segment = segments.Segment

pub type Problem = problem.Problem

// A fade in dB, with the length and the factor r of the group of segments that causes it.
pub type ReferenceFade = fade.ReferenceFade

// How much of the year a margin is exceeded: `:under` 0.001%, `:about` a Downtime, or `:over` 1%.
pub type Outage = outage.Outage

// A share of the year, as a percentage and in minutes.
pub type Downtime = outage.Downtime

pub type FadeProblem = problem.FadeProblem

// A hop's `rows` and its length in whole `metres`, for a report.
pub type MetreTable = metres.MetreTable

// A segment's zone `name`, and its length in whole `metres`.
pub type MetreRow = metres.MetreRow

// A path that has been split into its rain zones.
pub type Hop {
  pub readonly length: Km,
  pub readonly segments: List<Segment>,   // These are in order along the path.
  pub readonly total_attenuation: F64,    // This is in dB.
  pub readonly average_attenuation: F64,  // This is in dB/km, and 0 if the length is.
}
  claim segments.covers(@segments, @length)
  claim @segments.sum(segment => segment.length().units) == @length.units
  claim segments.follow_power_law(@segments)
  claim @total_attenuation == total.weighted_sum(@segments)
  claim @average_attenuation
    == if @length == 0 { 0.0 } else { @total_attenuation / (F64(@length.units) / 1e6) }
  claim if @length == 0 { @total_attenuation == 0 }
  claim @total_attenuation.is_finite() and @average_attenuation.is_finite()
  claim @total_attenuation >= 0 and @average_attenuation >= 0

// Splits the line through the points wherever the lookup's answer changes, and adds up the
// attenuation. The lookup is asked in steps of just under the tolerance, so a zone that the path
// is in for less than that may be missed. If the lookup fails, this gives the same failure.
pub fn analyze<E>(
  points: [Point],
  tolerance: Tolerance,
  lookup: readonly fn(Point) -> Zone fails E,
) -> Hop fails Problem | E {
  legs = path.legs_of(points)
  found = walk.split(legs, tolerance, lookup)
  length = legs.last()?.end else 0
  total_attenuation = total.attenuation_of(found)
  average_attenuation = if length == 0 {
    0.0
  } else {
    total_attenuation / path.in_kilometres(length)
  }

  if not (total_attenuation.is_finite() and average_attenuation.is_finite()) {
    fail Problem.attenuation_overflow
  }

  proof segments.lengths_add_up(found, length)
  Hop { length, segments: found, total_attenuation, average_attenuation }
}

// Returns the segment that has the point at this distance along the path. Returns none before the
// path's start, and from its far end on.
pub fn Hop.segment_at(self, distance: Km) -> read Segment? {
  claim (result is not none) == (0 <= distance < @length)
  claim if result is some(segment) { segment.start <= distance < segment.end }
  claim @segments.count(segment => segment.start <= distance < segment.end)
    == if result is none { 0 } else { 1 }
  claim every segment in @segments {
    segment.has(distance) == (result is some(found) and identical(found, segment))
  }

  proof segments.has_one_owner(@segments, @length, distance)
  if distance < 0 { return none }
  @segments.get(@segments.partition_point(segment => segment.end <= distance))
}

// Returns a row for each segment, and the hop's length, in whole metres. Lengths are rounded to the
// nearest metre, and half a metre goes up. If the rows wouldn't then add up to the hop's length,
// those closest to half a metre are rounded the other way until they do.
pub fn Hop.in_whole_metres(self) -> MetreTable {
  claim terminates
  claim result.metres == (@length.units + 500) / 1000
  claim metres.are_rows_of(result.rows, @segments)
  claim result.rows.sum(row => row.metres) == result.metres
  claim if @segments.sum(metres.spec_nearest_metre) == result.metres {
    every index, row in result.rows { row.metres == metres.spec_nearest_metre(@segments[index]) }
  }

  metres.table_of(@segments, @length)
}

// Returns the fade that ITU-R P.530 scales to each percentage of the year. It's the largest of any
// group of the wettest segments, which is this package's own extension of P.530.
//
// The frequency is in GHz, from 1 to 100, and must be the one that the zones' coefficients are for.
// Rain rates are taken as those exceeded for 0.01% of the year. The hop can be up to 60 km long.
pub fn Hop.reference_fade(self, frequency: F64) -> ReferenceFade fails FadeProblem {
  claim terminates
  claim (fails FadeProblem.bad_frequency(_)) == not (1 <= frequency <= 100)
  claim (fails FadeProblem.hop_too_long) == (1 <= frequency <= 100 and @length > 60)
  claim if 1 <= frequency <= 100 and @length <= 60 { succeeds or fails FadeProblem.fade_overflow }
  claim if succeeds { result.attenuation >= 0 and result.attenuation.is_finite() }
  claim if succeeds { 0 <= result.length <= @length and 0 <= result.factor <= 2.5 }
  claim if 1 <= frequency <= 100 and @length <= 60 and fade.are_dry(@segments) {
    succeeds and result == ReferenceFade { attenuation: 0, length: 0, factor: 1 }
  }

  fade.reference_fade(@segments, frequency)
}

// Returns the fade in dB that's exceeded for a percentage of the year, from 0.001 to 1. The
// frequency and the hop are as for `reference_fade`.
pub fn Hop.fade_exceeded(self, frequency: F64, percent: F64) -> F64 fails FadeProblem {
  claim terminates
  claim (fails FadeProblem.bad_percent(_)) == not (0.001 <= percent <= 1)
  claim if succeeds {
    1 <= frequency <= 100 and @length <= 60 and result.is_finite()
  }

  claim if 0.001 <= percent <= 1 and 1 <= frequency <= 100 and @length <= 60 {
    succeeds or fails FadeProblem.fade_overflow
  }

  outage.fade_exceeded(@segments, frequency, percent)
}

// Returns how much of the year the fade exceeds a margin in dB, which undoes `fade_exceeded`. It's
// always `:under` if the reference fade is 0.
pub fn Hop.outage(self, frequency: F64, margin: F64) -> Outage fails FadeProblem {
  claim terminates
  claim (fails FadeProblem.bad_margin(_)) == not (0 <= margin < F64.infinity())
  claim succeeds == (0 <= margin < F64.infinity() and @reference_fade(frequency) returns _)
  claim if succeeds and result is :about(downtime) {
    0.001 <= downtime.percent <= 1 and downtime.minutes.is_near(downtime.percent * 5259.6, 1e-9)
  }

  claim if succeeds and @reference_fade(frequency) returns reference {
    if reference.attenuation == 0 {
      result == :under
    } else if @fade_exceeded(frequency, 0.001) returns deepest
        and @fade_exceeded(frequency, 1) returns shallowest {
      match result {
        :under => margin > deepest
        :about(_) => shallowest <= margin <= deepest
        :over => margin < shallowest
      }
    }
  }

  outage.for_margin(@segments, frequency, margin)
}
