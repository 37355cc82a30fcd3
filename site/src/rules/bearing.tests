test "an arc that crosses north covers both sides of it, and nothing else" {
  arc = Arc { from: 3500, to: 100 }
  expect arc.crosses_north() and arc.width() == 200 and arc.middle() == 0
  expect [3500, 3599, 0, 99].all(bearing => arc.covers(bearing))
  expect not [3499, 100, 1800].any(bearing => arc.covers(bearing))
}

test "an arc that ends at north doesn't cross it" {
  arc = Arc { from: 2700, to: 0 }
  expect not arc.crosses_north() and arc.covers(3599) and not arc.covers(0)
}

test "an arc that ends where it starts is the whole circle" (limit: Bearing, bearing: Bearing) {
  expect Arc { from: limit, to: limit }.covers(bearing)
}

test "neighbors that share a limit don't overlap" {
  arc = Arc { from: 3500, to: 100 }
  expect not arc.overlaps(Arc { from: 100, to: 3500 })
  expect arc.overlaps(Arc { from: 99, to: 200 })
  expect arc.overlaps(Arc { from: 10, to: 20 })
}

expect [0, 50, 3475].map(bearing => bearing_text(bearing)) == ["000°", "005°", "347.5°"]

expect arc_text(Arc { from: 2700, to: 0 }) == "270° to 360°"

expect [0, 224, 225, 900, 2250, 3374, 3375].map(bearing => compass_point(bearing))
  == ["north", "north", "northeast", "east", "southwest", "northwest", "north"]
