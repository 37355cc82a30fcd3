const anchored = Ship { bearing_to_light: 0, distance: 10, eye: 400 }

fn fix_at(east: F64, north: F64) -> (Int, Int) {
  ship = anchored.moved_to(Offset { east, north }, 200)
  (ship.bearing_to_light, ship.distance)
}

test "the bearing is from the ship to the light" {
  expect fix_at(0.0, -5.0) == (0, 50)
  expect fix_at(-5.0, 0.0) == (900, 50)
  expect fix_at(0.0, 5.0) == (1800, 50)
  expect fix_at(5.0, 0.0) == (2700, 50)
  expect fix_at(-3.0, -4.0) == (370, 50)
}

test "she stays off the light and on the chart" {
  expect fix_at(0.0, 0.0).1 == 1
  expect fix_at(900.0, 0.0) == (2700, 200)
}

test "she's drawn where she was put" (distance: Offing) {
  for degrees in 0..360 {
    ship = Ship { bearing_to_light: degrees * 10, distance, eye: 400 }
    expect anchored.moved_to(ship.offset(), 9990) == ship
  }
}
