// 2.08 × (√21 + √4) is 13.69, and 2.08 × (√9 + √4) is exactly 10.4.
expect horizon_range(21 * meter, 4 * meter) == 136
expect horizon_range(9 * meter, 4 * meter) == 104
expect horizon_range(0, 0) == 0

// 2.08 × (√26 + √6) is 15.7009, which comes to 15.699 if each part is first cut to three places.
expect horizon_range(26 * meter, 6 * meter) == 157
expect horizon_range(5000 * meter, 5000 * meter) == 2941

fn is_textbook(light: Height, eye: Height) -> Bool {
  tenths = 2.08 * (F64(light).sqrt() + F64(eye).sqrt())

  // The allowance is for a float that falls just short of a whole number of tenths.
  F64(horizon_range(light, eye)) == (tenths + 1e-10).floor()
}

test "the horizon range is the textbook's, rounded down" (light: Height, eye: Height) {
  expect is_textbook(light, eye)
}

test "it's the textbook's for each lamp up to 300 m, from each eye that can be set" {
  for meters in 0..=300 {
    for eye in 100..=5000 by 10 { expect is_textbook(meters * meter, eye) }
  }
}

test "a light is in sight up to the shorter limit, and at it" {
  weak = Reach { stated: 110, horizon: 136 }
  expect [110, 111, 136, 137].map(distance => weak.visibility(distance))
    == [:in_sight, :too_faint, :too_faint, :too_faint_and_below_horizon]

  strong = Reach { stated: 150, horizon: 136 }
  expect [136, 137, 150, 151].map(distance => strong.visibility(distance))
    == [:in_sight, :below_horizon, :below_horizon, :too_faint_and_below_horizon]
}

expect Reach { stated: none, horizon: 136 }.limit() == 136
expect Reach { stated: 40, horizon: none }.limit() == 40
expect Reach { stated: none, horizon: none }.limit() is none
