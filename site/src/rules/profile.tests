import ./reach { horizon_range }

test "the lowest ray meets the eye where the light dips" (lamp: u8, eye: u8) {
  profile = Profile { span: 20.0, lamp: F64(lamp) }
  expect profile.lowest_ray_at(profile.touch()).is_near(profile.sea_at(profile.touch()), 0.001)

  // At the horizon range the eye is in the light, and a tenth farther out it's under the ray.
  range = horizon_range(Int(lamp) * 100, Int(eye) * 100)
  if F64(range) / 10.0 > profile.touch() { expect ray_above_sea(profile, range) < F64(eye) + 1e-9 }
  expect F64(eye) < ray_above_sea(profile, range + 1) < F64(eye) + 2.0
}

fn ray_above_sea(profile: Profile, tenths: Int) -> F64 {
  miles = F64(tenths) / 10.0
  profile.lowest_ray_at(miles) - profile.sea_at(miles)
}
