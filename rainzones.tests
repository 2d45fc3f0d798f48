import ./helpers { at, coast, linear_zone }

test "each segment is weighted by its length" {
  hop = analyze([at(0, 0), at(10, 0)], 0.01, coast)
  expect hop.length == 10
  expect hop.segments.map(segment => (segment.length(), segment.specific_attenuation))
    == [(4, 2.0), (6, 5.0)]
  expect hop.total_attenuation == 38
  expect hop.average_attenuation == 3.8
}

test "a boundary point is in the segment that starts there" {
  hop = analyze([at(0, 0), at(10, 0)], 0.01, coast)
  expect hop.segment_at(-0.000001) is none
  expect hop.segment_at(0)?.start == 0
  expect hop.segment_at(3.999999)?.start == 0
  expect hop.segment_at(4)?.start == 4
  expect hop.segment_at(9.999999)?.start == 4
  expect hop.segment_at(10) is none
}

test "surveying more points on the same line changes nothing" {
  plain = analyze([at(0, 0), at(10, 0)], 0.3, coast)
  detailed = analyze([at(0, 0), at(1, 0), at(4, 0), at(4, 0), at(10, 0)], 0.3, coast)
  expect detailed == plain
}

test "a storm as wide as the tolerance is found, though floats can't hold its edges exactly" {
  hop = analyze([at(0.1, -1), at(0.1, 0), at(6.1, 0)], 0.1, point => {
    if 0.8 <= point.east < 0.9 { linear_zone("storm", 100) } else { linear_zone("dry", 0) }
  })

  expect hop.segments.map(segment => segment.zone.name) == ["dry", "storm", "dry"]

  // That's 100 m at 25 dB/km, give or take a millimetre.
  expect hop.total_attenuation.is_near(2.5, 26e-6)
}

test "a tolerance has to be above zero, and may be one millimetre" {
  distance: Km = each(0, -0.01)
  expect Tolerance.of(distance) is none
  expect Tolerance.of(Km.units(1)) == 0.000001
}

port Climate {
  zone_at(point: Point) readonly -> Zone
}

test "a path of zero length has no attenuation, and the lookup isn't asked" {
  hop = analyze(List.filled(each(0..4), at(7, -2)), 0.01, Climate.zone_at)
  expect hop.length == 0 and hop.segments.is_empty()
  expect hop.total_attenuation == 0 and hop.average_attenuation == 0
  expect Climate.zone_at never called
}

type Coast {}

Coast is Climate {
  fn zone_at(self, point: Point) -> Zone { coast(point) }
}

test "the lookup is asked once a step, and a few more times for a boundary"
    with Climate = Coast {} {
  expect analyze([at(0, 0), at(10, 0)], 1, Climate.zone_at).total_attenuation == 38

  // That's the first two millimetres, 11 steps of just under 1 km, and 20 halvings of one.
  expect Climate.zone_at.calls.size <= 2 + 11 + 20
}

test "a 10 km hop asks the lookup at most 1,017 times, and its questions don't ask it again"
    with Climate = Coast {} {
  hop = analyze([at(0, 0), at(10, 0)], 0.01, Climate.zone_at)
  asked = Climate.zone_at.calls.size
  expect asked <= 1017

  expect hop.reference_fade(18) succeeds
  expect hop.fade_exceeded(18, 0.1) succeeds
  expect hop.outage(18, 15) is :about(_)
  expect hop.in_whole_metres().rows.size == 2
  expect Climate.zone_at.calls.size == asked
}

// The zone between 4 km east and the far shore has bad data.
type Strait { far_shore: F64 }

Strait is Climate {
  fn zone_at(self, point: Point) -> Zone {
    if 4 <= point.east < @far_shore { linear_zone("gap", -1) } else { coast(point) }
  }
}

// The claims about answers only see the calls that go through `ask`, but this sees them all.
test "a hop is refused just when the lookup has given a bad answer" {
  far_shore = 4 + F64(each(0..=16)) / 8
  with Climate = Strait { far_shore } {
    is_refused = {
      _ = analyze([at(each(0.0, 0.3, 3.99), 0), at(10, 0)], each(0.5, 1, 7), Climate.zone_at)
      false
    } catch _ {
      true
    }

    expect is_refused == Climate.zone_at.calls.any(call => call.result?.name == "gap")
  }
}

test "a bad point is refused before the lookup is asked" {
  expect analyze(
    [at(0, 0), at(1, 0), at(F64.nan(), 0)],
    1,
    Climate.zone_at,
  ) fails Problem.point_not_finite(2)
  expect Climate.zone_at never called
}

test "a total that overflows is refused" {
  expect analyze(
    [at(0, 0), at(10, 0)],
    1,
    _ => linear_zone("flood", 1e308),
  ) fails Problem.attenuation_overflow
}

test "an average that overflows by rounding is refused, though the total fits" {
  expect analyze([at(0, 0), at(0.000011, 0)], 1, point => {
    Zone { name: "{point.east > 0}", rain_rate: F64.max_value(), k: 1, alpha: 1 }
  }) fails Problem.attenuation_overflow
}

fn problem_message(problem: Problem) -> Text { "{problem}" }

test problem_message {
  :point_not_finite(2)                        => "the point at index 2 isn't finite"
  :too_long                                   => "the path is too long to measure in millimetres"
  :attenuation_overflow                       => "the attenuation is too large for a float"
  :bad_zone(linear_zone("K", -1), at(3, 4.5)) => "zone K, at 3 km east and 4.5 km north, has a figure that's negative, not a number or too large"
}
