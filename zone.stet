// Describes a rain zone, and works out how much its rain weakens a signal.

// The rain rate is in mm/h. k and alpha are the coefficients of ITU-R P.838, for the link's
// frequency and polarization. Two zones are the same only if all four fields are.
pub data Zone { name: Text, rain_rate: F64, k: F64, alpha: F64 }

// Returns the attenuation in dB/km, which is k * rain_rate ^ alpha. Returns none if one of those
// figures is negative or isn't finite, or if the attenuation overflows.
pub fn Zone.specific_attenuation(self) -> F64? {
  claim (result is not none) == is_sound(self)
  claim if result is some(attenuation) { attenuation == power_law(self) }
  claim if result is some(attenuation) { attenuation >= 0 and attenuation.is_finite() }

  if not (is_amount(@rain_rate) and is_amount(@k) and is_amount(@alpha)) { return none }

  // 0 ^ 0 is 1, which would give a dry zone an attenuation of k.
  if @rain_rate == 0 { return 0.0 }
  attenuation = @k * @rain_rate.pow(@alpha)
  if is_amount(attenuation) { attenuation } else { none }
}

// The attenuation that ITU-R P.838 gives for a zone, in dB/km. Without rain there's none.
pub spec fn power_law(zone: Zone) -> F64 {
  if zone.rain_rate == 0 { 0.0 } else { zone.k * zone.rain_rate.pow(zone.alpha) }
}

// None of the zone's figures is negative, infinite or NaN, and nor is its attenuation.
pub spec fn is_sound(zone: Zone) -> Bool {
  0 <= zone.rain_rate < F64.infinity()
    and 0 <= zone.k < F64.infinity()
    and 0 <= zone.alpha < F64.infinity()
    and 0 <= power_law(zone) < F64.infinity()
}

fn is_amount(figure: F64) -> Bool { figure.is_finite() and figure >= 0 }
