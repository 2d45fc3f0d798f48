fn attenuation(rain_rate: F64, k: F64, alpha: F64) -> F64? {
  Zone { name: "test", rain_rate, k, alpha }.specific_attenuation()
}

test "specific attenuation is k times the rain rate to the power alpha" {
  expect attenuation(16, 0.5, 1.5) == 32.0
  expect attenuation(42, 0.1286, 1.0214) is some(figure) and figure.is_near(5.850968955, 1e-9)
}

test "a dry zone has no attenuation, whatever its coefficients" {
  expect attenuation(0, each(0.0, 0.3), each(0.0, 1.1)) == 0.0
}

test "a figure that's negative or isn't finite is refused" {
  bad = each(-1.0, F64.nan(), F64.infinity())
  rain_rate = each(0.0, 1.0, 30.0)
  expect attenuation(bad, 0.1, 2) is none
  expect attenuation(rain_rate, bad, 2) is none
  expect attenuation(rain_rate, 0.1, bad) is none
}

test "an attenuation that overflows is refused" { expect attenuation(1e200, 1, 2) is none }
