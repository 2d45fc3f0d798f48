// Compares fades with a plain model, and tries the rules that always hold on generated hops.
import rainzones { Hop, Km, ReferenceFade, Zone }
import random
import ../helpers { due_east, expect_round_trip, zone_losing }

// There are few figures, so that stretches often share a specific attenuation, even across zones.
const rain_rates = [0.0, 0.5, 1.0, 2.0, 4.0, 16.0, 42.0, 150.0]
const alphas = [0.0, 0.5, 1.0, 2.0]
const ks = [0.0, 0.0625, 0.25, 1.0]

type Quarter = Int where 0 <= it <= 3
type Eighth = Int where 0 <= it <= 7
type Decametres = Int where 1 <= it <= 800
data RainStretch { length: Decametres, rain_rate: Eighth, k: Quarter, alpha: Quarter }
type RainStretches = List<RainStretch> where it.size <= 6

fn RainStretch.zone(self, name: Str = "") -> Zone {
  Zone { name, rain_rate: rain_rates[@rain_rate], k: ks[@k], alpha: alphas[@alpha] }
}

fn RainStretch.width(self) -> Km { Km.units(@length * 10_000) }

fn RainStretch.specific_attenuation(self) -> F64 {
  zone = @zone()
  if zone.rain_rate == 0 { 0.0 } else { zone.k * zone.rain_rate.pow(zone.alpha) }
}

fn RainStretch.attenuation(self) -> F64 { @specific_attenuation() * F64(@width()) }

fn hop_through(stretches: [RainStretch]) -> Hop {
  due_east(stretches.map(stretch => (stretch.width(), stretch.zone())))
}

// Any frequency from 1 to 100 GHz. Half are rounded down to a whole one, so that 10 GHz comes up.
type Megahertz = Int where 1000 <= it <= 100_000
data Frequency { megahertz: Megahertz, is_whole: Bool }

fn Frequency.in_ghz(self) -> F64 {
  gigahertz = F64(@megahertz) / 1000
  if @is_whole { gigahertz.floor() } else { gigahertz }
}

fn is_close(found: F64, expected: F64) -> Bool { found.is_near(expected, expected * 1e-12) }

fn are_close(found: ReferenceFade, expected: ReferenceFade) -> Bool {
  is_close(found.attenuation, expected.attenuation)
    and is_close(found.factor, expected.factor)
    and found.length == expected.length
}

// Gathers each group afresh, and works in dB.
fn model_reference(stretches: [RainStretch], f: F64) -> ReferenceFade {
  var best = ReferenceFade { attenuation: 0, length: 0, factor: 1 }
  for least in stretches.map(stretch => stretch.specific_attenuation()) {
    if least == 0 { continue }
    group = stretches.filter(stretch => stretch.specific_attenuation() >= least)
    length = group.sum(stretch => stretch.width())
    var a = 0.0, weighted = 0.0
    for stretch in group {
      a += stretch.attenuation()
      weighted += stretch.attenuation() * stretch.zone().rain_rate.pow(0.073 * stretch.zone().alpha)
    }

    (d, w) = (F64(length), weighted / a)
    r = 1 / max(0.477 * d.pow(0.633) * w * f.pow(0.123) - 10.579 * (1 - (-0.024 * d).exp()), 0.4)
    if (a * r, length) > (best.attenuation, best.length) {
      best = ReferenceFade { attenuation: a * r, length, factor: r }
    }
  }

  best
}

test "the reference fade agrees with the model" (stretches: RainStretches, frequency: Frequency) {
  f = frequency.in_ghz()
  expect are_close(hop_through(stretches).reference_fade(f), model_reference(stretches, f))
}

test "the reference fade doesn't depend on the segments' order or names" (
  stretches: RainStretches,
  frequency: Frequency,
  seed: u64,
) {
  var shuffled = copy stretches, rng = random.new(seed)
  rng.shuffle(edit shuffled)
  renamed = due_east(shuffled.map(stretch => (stretch.width(), stretch.zone("{rng.below(3)}"))))
  f = frequency.in_ghz()
  expect are_close(renamed.reference_fade(f), hop_through(stretches).reference_fade(f))
}

test "adding a stretch that's quieter than all the rest never lowers the reference fade" (
  stretches: RainStretches,
  frequency: Frequency,
) {
  least = stretches.map(stretch => stretch.specific_attenuation()).min() else return
  without = hop_through(stretches.filter(stretch => stretch.specific_attenuation() > least))
  f = frequency.in_ghz()
  expect hop_through(stretches).reference_fade(f).attenuation
    >= without.reference_fade(f).attenuation * (1 - 1e-12)
}

// Percentages from 1 down to 0.001, with as many in each decade.
type Rarity = Int where 0 <= it <= 3000

fn percent_of(rarity: Rarity) -> F64 { 10.0.pow(-F64(rarity) / 1000) }

fn model_fade(stretches: [RainStretch], f: F64, p: F64) -> F64 {
  c0 = 0.12 + if f < 10 { 0.0 } else { 0.4 * (f.log10() - 1).pow(0.8) }
  c1 = 0.07.pow(c0) * 0.12.pow(1 - c0)
  c2 = 0.855 * c0 + 0.546 * (1 - c0)
  c3 = 0.139 * c0 + 0.043 * (1 - c0)
  model_reference(stretches, f).attenuation * c1 / p.pow(c2 + c3 * p.log10())
}

test "the fade at a percentage agrees with the model" (
  stretches: RainStretches,
  frequency: Frequency,
  rarity: Rarity,
) {
  (f, p) = (frequency.in_ghz(), percent_of(rarity))
  expect is_close(hop_through(stretches).fade_exceeded(f, p), model_fade(stretches, f, p))
}

test "the outage for the fade at a percentage is that percentage again" (
  stretches: RainStretches,
  frequency: Frequency,
  rarity: Rarity,
) {
  (hop, f) = (hop_through(stretches), frequency.in_ghz())
  for p in [0.001, percent_of(rarity), 1.0] {
    if model_reference(stretches, f).attenuation == 0 {
      expect hop.outage(f, hop.fade_exceeded(f, p)) == :under
    } else {
      expect_round_trip(hop, f, p)
    }
  }
}

test "the outage for a huge or a tiny fade is the fade's own percentage" (
  frequency: Frequency,
  rarity: Rarity,
) {
  f = frequency.in_ghz()
  for hop in [4e-308, 1e-150, 1e150, 1e308].map(loss => due_east([(0.1, zone_losing(loss))])) {
    for p in [0.001, percent_of(rarity), 1.0] { expect_round_trip(hop, f, p) }
  }
}

// Percentages that close in on each end of the range, from half of it away down to the next float.
fn percents_near_the_ends() -> List<F64> {
  List.filled_by(53, index => 0.5.powi(index + 1)).flat_map(gap => [0.001 * (1 + gap), 1 - gap])
}

test "a fade near an end of the range is within the ends' fades, and gives its percentage again" (
  stretches: RainStretches,
  frequency: Frequency,
) {
  (hop, f) = (hop_through(stretches), frequency.in_ghz())
  for p in percents_near_the_ends() {
    expect hop.fade_exceeded(f, 1) <= hop.fade_exceeded(f, p) <= hop.fade_exceeded(f, 0.001)
    if model_reference(stretches, f).attenuation > 0 { expect_round_trip(hop, f, p) }
  }
}

// A zone whose figures may be of any size.
type Exponent = Int where -1074 <= it <= 1023
data WildStretch { length: Decametres, rain_rate: Exponent, k: Exponent, alpha: Quarter }
type WildStretches = List<WildStretch> where it.size <= 4

fn WildStretch.zone(self) -> Zone {
  Zone { name: "", rain_rate: 1.0.ldexp(@rain_rate), k: 1.0.ldexp(@k), alpha: alphas[@alpha] }
}

test "no fade or outage is negative, infinite or NaN" (
  stretches: WildStretches,
  frequency: Frequency,
  rarity: Rarity,
  margin: Exponent,
) {
  hop = due_east(
    stretches.map(stretch => (Km.units(stretch.length * 10_000), stretch.zone()))
  ) catch _ {
    return
  }

  f = frequency.in_ghz()
  reference = hop.reference_fade(f) catch :fade_overflow { return }
  fade = hop.fade_exceeded(f, percent_of(rarity)) catch :fade_overflow { return }
  expect 0 <= reference.attenuation < F64.infinity() and 0 < reference.factor <= 2.5
  expect 0 <= fade < F64.infinity()
  for tried in [0.0, fade, 1.0.ldexp(margin)] {
    if hop.outage(f, tried) is :about(downtime) {
      expect 0.001 <= downtime.percent <= 1 and 5 < downtime.minutes <= 5259.6
    }
  }
}
