import ./reach { horizon_range }

test "the lowest ray meets the eye where the light dips" (lamp: u8, eye: u8) {
  profile = Profile { span: 20.0, lamp: F64(lamp) }
  expect profile.lowest_ray_at(profile.touch()).is_near(profile.sea_at(profile.touch()), 0.001)

  just_beyond = F64(horizon_range(Int(lamp) * 100, Int(eye) * 100)) / 10.0 + 0.11
  ray_above_sea = profile.lowest_ray_at(just_beyond) - profile.sea_at(just_beyond)
  expect F64(eye) < ray_above_sea < F64(eye) + 2.0
}
