fn ranges_of(colors: Colors, ranges: Ranges?) -> List<(Int, Int)> {
  light = Light(:flashing([1]), colors, false, none, none, ranges)
  colors
    .filter_map(color => light.range_of(color))
    .map(range => (Int(range.least), Int(range.most)))
}

const from_15_to_11 = Ranges.span(Range { least: 110, most: 150 })

test "a span gives white the longest range and green the shortest, and leaves red open" {
  expect ranges_of([:white, :red, :green], from_15_to_11) == [(150, 150), (110, 150), (110, 110)]
  expect ranges_of([:green, :white, :red], from_15_to_11) == [(110, 110), (150, 150), (110, 150)]
}

expect ranges_of([:white, :red], from_15_to_11) == [(150, 150), (110, 110)]
expect ranges_of([:green, :red], from_15_to_11) == [(110, 150), (110, 150)]
expect ranges_of([:yellow, :red, :blue], :per_color([150, 110])).all(range => range == (110, 150))
expect ranges_of([:white], from_15_to_11) == [(110, 150)]
expect ranges_of([:red, :white], :per_color([90, 120])) == [(90, 90), (120, 120)]
expect ranges_of([:white, :red], none).is_empty()

test "two ranges are a span unless they're for two colors, but a longer list has to match" {
  expect ranges_of([:white, :red], :per_color([120, 150, 110])) fails Mismatch {
    range_count: 3,
    color_count: 2,
  }

  expect ranges_of([:red, :green, :white], :per_color([110, 150]))
    == [(110, 150), (110, 110), (150, 150)]
}
