import ./bearing { bearing_text }

fn tenths_in(text: Str) -> Int? {
  if read_limit(text) is :tenths(tenths) { tenths } else { none }
}

expect ["045", " 45° ", "347.5", "347,5°", "347°30′", "10° 15'", "360"].map(tenths_in)
  == [450, 450, 3475, 3475, 3475, 103, 3600]

expect ["361", "360°30'", "-5", "north", "10°60'", "10.5°30'", "1.25", "°"].all(
  text => tenths_in(text) is none
)

test "every bearing is read as itself, however it's written" {
  for tenths in 0..=3600 {
    (whole, tenth) = (tenths / 10, tenths % 10)
    for text in ["{whole}.{tenth}", "{whole.zero_pad(3)},{tenth}°", "{whole}°{tenth * 6}′"] {
      expect tenths_in(text) == tenths
    }

    if tenth == 0 {
      expect tenths_in("{whole}") == tenths and tenths_in(whole.zero_pad(3)) == tenths
    }

    if tenths < 3600 { expect tenths_in(bearing_text(tenths)) == tenths }
  }
}

test "minutes go to the nearest tenth of a degree" {
  expect ["10°02'", "10°03'", "10°08'", "10°09'", "10°56'", "10°57'"].map(tenths_in)
    == [100, 101, 101, 102, 109, 110]
}
