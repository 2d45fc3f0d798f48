import ./helpers {
  due_east, hop_at_7_ghz, hops_without_loss, mixed_hop, uniform_hops, zone_at_18_ghz, zone_losing,
}
import ./rainzones { Hop, Zone }

// The reference fade and its working, rounded as a planner would show them.
fn working(hop: Hop, frequency: F64 = 18) -> Text {
  found = hop.reference_fade(frequency)
  "{found.attenuation.to_fixed(3)} dB, {F64(found.length)} km, r = {found.factor.to_fixed(4)}"
}

test "one rain rate gives P.530's fade, whatever its zones are named, and the total stays" {
  hop = each(uniform_hops())
  expect working(hop) == "29.122 dB, 13 km, r = 0.5551"
  expect hop.total_attenuation.to_fixed(3) == "52.467"
}

test "lighter rain counts if it makes the fade larger" {
  expect due_east([(5, zone_at_18_ghz(42))]).reference_fade(18).attenuation.to_fixed(3) == "15.101"
  expect working(mixed_hop()) == "23.737 dB, 13 km, r = 0.5789"
}

test "a long quiet stretch doesn't dilute the storms on either side of it" {
  hop = due_east(
    each(
      [(1, zone_at_18_ghz(95)), (37, zone_at_18_ghz(2)), (2, zone_at_18_ghz(95))],
      [(1, zone_at_18_ghz(95)), (37, zone_at_18_ghz(0)), (2, zone_at_18_ghz(95))],
      [(3, zone_at_18_ghz(95))],
    )
  )

  expect working(hop) == "23.999 dB, 3 km, r = 0.8197"
}

test "a short hop's factor is capped, and its fade is above its total" {
  hop = due_east([(0.1, zone_at_18_ghz(42))])
  expect working(hop) == "1.009 dB, 0.1 km, r = 2.5000"
  expect hop.total_attenuation.to_fixed(3) == "0.404"
}

test "of two groups with the same fade the longer wins, and it never has a dry segment" {
  hop = due_east([(0.1, zone_losing(1)), (0.02, zone_losing(1e-30)), (0.04, zone_at_18_ghz(0))])
  expect hop.reference_fade(18) == ReferenceFade { attenuation: 0.25, length: 0.12, factor: 2.5 }
}

test "segments with the same specific attenuation are always in the same groups" {
  // Both lose 1 dB/km, but the second has a far larger W, which shrinks the factor.
  heavy = Zone { name: "heavy", rain_rate: 1024, k: 1.0.ldexp(-40), alpha: 4 }
  hop = due_east(each([(1, zone_losing(1)), (1, heavy)], [(1, heavy), (1, zone_losing(1))]))
  expect hop.reference_fade(18).length == 2
  expect hop.reference_fade(18).attenuation
    < due_east([(1, zone_losing(1))]).reference_fade(18).attenuation
}

test "a hop with no attenuation or no length has no fade" {
  expect each(hops_without_loss()).reference_fade(18)
    == ReferenceFade { attenuation: 0, length: 0, factor: 1 }
}

test "a hop of 60 km has a reference fade, and a longer one has none, even if it's dry" {
  expect working(hop_at_7_ghz(60), 7) == "7.196 dB, 60 km, r = 0.2470"
  hop = each(
    hop_at_7_ghz(60.000001),
    due_east([(60.000001, zone_at_18_ghz(0))]),
    due_east([(1, zone_at_18_ghz(42)), (59.000001, zone_at_18_ghz(0))]),
  )

  expect hop.length == 60.000001
  expect hop.reference_fade(7) fails :hop_too_long
}

test "the frequency has to be from 1 to 100 GHz, even on a dry or empty hop" {
  hop = each([mixed_hop()] + hops_without_loss())
  expect hop.reference_fade(each(1.0, 100.0)) succeeds
  bad = each(0.5, 0.999, 100.001, F64.nan(), F64.infinity())
  expect hop.reference_fade(bad) fails :bad_frequency(given) and given.bits() == bad.bits()
}

test "a reference fade that overflows is refused, though the total fits" {
  shorter = due_east([(0.1, zone_losing(1e308))])
  expect shorter.reference_fade(18).attenuation.is_near(2.5e307, 1e293)
  hop = due_east([(1, zone_losing(1e308))])
  expect hop.total_attenuation == 1e308
  expect hop.reference_fade(18) fails :fade_overflow
}

test "the factor is right where A × W would overflow, or A would round to zero" {
  zone = Zone { name: "flood", rain_rate: 1e8, k: 1, alpha: 1 }
  plain = due_east([(1, zone)]).reference_fade(18)
  huge = due_east([(1, Zone { ..zone, k: 1e300 })]).reference_fade(18)
  expect huge.factor == plain.factor
    and (huge.attenuation / plain.attenuation).is_near(1e300, 1e286)

  expect due_east([(0.1, zone_losing(5e-324))]).reference_fade(18)
    == ReferenceFade { attenuation: 0, length: 0.1, factor: 2.5 }
}

fn fade_problem_message(problem: FadeProblem) -> Text { "{problem}" }

test fade_problem_message {
  :bad_frequency(0.5) => "the frequency must be from 1 to 100 GHz, but is 0.5"
  :hop_too_long       => "the hop is over 60 km, which is too long to give a fade for"
  :bad_percent(0)     => "the percentage must be from 0.001 to 1, but is 0"
  :bad_margin(-1)     => "the margin must be finite and at least 0 dB, but is -1"
  :fade_overflow      => "the fade is too large for a float"
}
