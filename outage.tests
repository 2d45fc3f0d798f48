import ./helpers { due_east, hop_at_7_ghz, hop_without_loss, losing, mixed_hop, uniform_hop }

test "the reference fade is scaled to each percentage, even 0.01" {
  hop = uniform_hop()
  expect [0.001, 0.01, 0.1, 1.0].map(percent => hop.fade_exceeded(18, percent).to_fixed(3))
    == ["56.354", "29.066", "10.991", "3.047"]
}

test "below 10 GHz it's scaled by a fixed C0" {
  expect hop_at_7_ghz(60).fade_exceeded(7, 0.001).to_fixed(3) == "14.680"
}

test "a hop with no attenuation has no fade at any percentage" {
  expect hop_without_loss().fade_exceeded(18, each(0.001, 0.03, 1.0)) == 0
}

test "the percentage has to be from 0.001 to 1, even on a dry or empty hop" {
  hop = each(mixed_hop(), hop_without_loss())
  bad = each(0.0, 0.0009, 1.001, F64.nan(), F64.infinity())
  expect hop.fade_exceeded(18, bad) fails :bad_percent(given) and given.bits() == bad.bits()
}

test "a hop with no reference fade has no other answer either" {
  hop = each(mixed_hop(), hop_without_loss())
  frequency = each(0.5, 0.999, 100.001, F64.nan())
  expect hop.fade_exceeded(frequency, 0.01) fails :bad_frequency(_)
  expect hop_at_7_ghz(60.000001).fade_exceeded(7, 0.01) fails :hop_too_long
  expect due_east([(1, losing(1e308))]).fade_exceeded(18, 1) fails :fade_overflow
}

test "if the reference fade fits, only the fades that overflow are refused" {
  hop = due_east([(0.5, losing(1e308))])
  expect hop.fade_exceeded(18, 0.001) fails :fade_overflow
  expect hop.fade_exceeded(18, 0.01).is_near(1.2476e308, 1e304)
}
