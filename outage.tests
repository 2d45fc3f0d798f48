import ./helpers {
  due_east, expect_round_trip, hop_at_7_ghz, hops_without_loss, mixed_hop, uniform_hops,
  zone_losing,
}

test "the reference fade is scaled to each percentage, even 0.01" {
  hop = each(uniform_hops())
  expect [0.001, 0.01, 0.1, 1.0].map(percent => hop.fade_exceeded(18, percent).to_fixed(3))
    == ["56.354", "29.066", "10.991", "3.047"]
}

test "below 10 GHz the reference fade is scaled to a percentage with a fixed C0" {
  expect hop_at_7_ghz(60).fade_exceeded(7, 0.001).to_fixed(3) == "14.680"
}

test "the fade of a hop with two zones is scaled to 0.001% and to 1%" {
  expect [0.001, 1.0].map(percent => mixed_hop().fade_exceeded(14, percent).to_fixed(4))
    == ["50.9073", "2.7721"]
}

test "a hop with no attenuation has no fade at any percentage" {
  expect each(hops_without_loss()).fade_exceeded(18, each(0.001, 0.03, 1.0)) == 0
}

test "the percentage has to be from 0.001 to 1, even on a dry or empty hop" {
  hop = each([mixed_hop()] + hops_without_loss())
  bad = each(0.0, 0.0009, 1.001, F64.nan(), F64.infinity())
  expect hop.fade_exceeded(18, bad) fails :bad_percent(given) and given.bits() == bad.bits()
}

test "if the reference fade is refused, so are the fade at a percentage and the outage" {
  hop = each([mixed_hop()] + hops_without_loss())
  frequency = each(0.5, 0.999, 100.001, F64.nan())
  expect hop.fade_exceeded(frequency, 0.01) fails :bad_frequency(_)
  expect hop.outage(frequency, 0) fails :bad_frequency(_)
  expect hop_at_7_ghz(60.000001).fade_exceeded(7, 0.01) fails :hop_too_long
  expect hop_at_7_ghz(60.000001).outage(7, 10) fails :hop_too_long
  expect due_east([(1, zone_losing(1e308))]).fade_exceeded(18, 1) fails :fade_overflow
  expect due_east([(1, zone_losing(1e308))]).outage(18, 10) fails :fade_overflow
}

test "if the reference fade fits, only the fades that overflow are refused" {
  hop = due_east([(0.5, zone_losing(1e308))])
  expect hop.fade_exceeded(18, 0.001) fails :fade_overflow
  expect hop.fade_exceeded(18, 0.01).is_near(1.2476e308, 1e304)
  expect_round_trip(hop, 18, 0.01)
}

fn outage_at_18_ghz(margin: F64) -> Text { "{mixed_hop().outage(18, margin)}" }

test outage_at_18_ghz {
  60 => "under 0.001%"
  30 => "0.004934%, or 25.95 minutes a year"
  20 => "0.015836%, or 83.29 minutes a year"
  2  => "over 1%"
  0  => "over 1%"
}

test "the fades at 0.001% and 1% have outage figures, and the next floats beyond them have none" {
  (hop, frequency) = (mixed_hop(), each(1.0, 9.999, 10.0, 14.0, 18.0, 100.0))
  (deepest, shallowest) = (hop.fade_exceeded(frequency, 0.001), hop.fade_exceeded(frequency, 1))
  expect_round_trip(hop, frequency, 0.001)
  expect hop.outage(frequency, shallowest) == :about(Downtime { percent: 1, minutes: 5259.6 })
  expect hop.outage(frequency, deepest.nextafter(F64.infinity())) == :under
  expect hop.outage(frequency, shallowest.nextafter(0)) == :over
}

test "the last fade of a plot with six steps a decade has an outage figure" {
  var percent = 1.0
  for _ in 0..18 { percent /= 10.0.pow(1.0 / 6.0) }
  expect percent == 0.0010000000000000009

  hop = mixed_hop()
  found = hop.fade_exceeded(14, percent)
  expect found.to_fixed(4) == "50.9073"
  expect found <= hop.fade_exceeded(14, 0.001)
  expect_round_trip(hop, 14, percent)
}

test "the fade three floats above 0.001% has an outage figure, at 13 and 38 GHz" {
  (hop, (frequency, expected)) = (mixed_hop(), each((13.0, "52.5469"), (38.0, "34.8683")))
  percent = 0.0010000000000000007
  expect hop.fade_exceeded(frequency, percent).to_fixed(4) == expected
  expect_round_trip(hop, frequency, percent)
}

test "the 60 percentages nearest each of 0.001 and 1 come back from their fades" {
  hop = mixed_hop()
  for frequency in List.filled_by(100, index => F64(index + 1)) + [10.7] {
    for (end, other_end) in [(0.001, 1.0), (1.0, 0.001)] {
      var percent = end
      for _ in 0..60 {
        expect_round_trip(hop, frequency, percent)
        percent = percent.nextafter(other_end)
      }
    }
  }
}

test "the outage of a hop with no attenuation is under 0.001%, even with no margin" {
  expect each(hops_without_loss()).outage(18, each(0.0, -0.0, 30.0)) == :under
}

test "a fade that rounds to zero still has an outage in the range" {
  hop = due_east([(1, zone_losing(5e-324))])
  expect hop.reference_fade(18).attenuation > 0 and hop.fade_exceeded(18, 1) == 0
  expect hop.outage(18, 0) is :about(downtime) and downtime.percent == 1
}

test "the margin has to be finite and not negative, even on a dry or empty hop" {
  hop = each([mixed_hop()] + hops_without_loss())
  bad = each(-1.0, -5e-324, F64.infinity(), F64.nan())
  expect hop.outage(18, bad) fails :bad_margin(given) and given.bits() == bad.bits()
}

test "a bad percentage or margin is reported first, and then a bad frequency" {
  hop = hop_at_7_ghz(61)
  expect hop.fade_exceeded(0, 0) fails :bad_percent(_)
  expect hop.outage(0, -1) fails :bad_margin(_)
  expect hop.reference_fade(0) fails :bad_frequency(_)
}
