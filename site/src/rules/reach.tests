// 2.08 × (√21 + √4) is 13.69, and 2.08 × (√9 + √4) is exactly 10.4.
expect horizon_range(21 * meter, 4 * meter) == 136
expect horizon_range(9 * meter, 4 * meter) == 104
expect horizon_range(0, 0) == 0

test "the horizon range is the textbook's, rounded down" (light: Height, eye: Height) {
  exact = 2.08 * ((F64(light) / 100.0).sqrt() + (F64(eye) / 100.0).sqrt())
  worked = F64(horizon_range(light, eye)) / 10.0
  expect exact - 0.102 < worked <= exact + 0.000_001
}

test "a light is in sight up to the shorter limit, and at it" {
  weak = Reach { stated: 110, horizon: 136 }
  expect [110, 111, 136, 137].map(distance => weak.visibility(distance))
    == [:in_sight, :too_faint, :too_faint, :too_faint_and_below_horizon]

  strong = Reach { stated: 150, horizon: 136 }
  expect [136, 137, 150, 151].map(distance => strong.visibility(distance))
    == [:in_sight, :below_horizon, :below_horizon, :too_faint_and_below_horizon]
}

expect Reach { stated: none, horizon: 136 }.limit() == 136
expect Reach { stated: 40, horizon: none }.limit() == 40
expect Reach { stated: none, horizon: none }.limit() is none
