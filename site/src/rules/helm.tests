test read_figure {
  "2,5"      => 25
  "2,55"     => 26
  ",5"       => 5
  "0,125"    => 1
  "5."       => 50
  "−10"      => -100
  "\u{a0}12" => 120
  "1,200.5"  => 12_005
  "1,200"    => none
  "2,5.1"    => none
  "1,2,3"    => none
  "4. 5"     => none
  "20°"      => none
  "inf"      => none
  ""         => none
}

test read_bearing {
  "360°"   => 3600
  "370"    => 3700
  "-10"    => -100
  "45.55"  => 456
  "370°"   => none
  "10°60′" => none
  "O10"    => none
}

test "a figure is read as itself, with a point or a comma" {
  for tenths in 0..=3600 {
    for mark in [".", ","] {
      text = "{tenths / 10}{mark}{tenths % 10}"
      expect read_figure(text) == tenths and read_bearing(text) == tenths
    }
  }
}

test "any text is read or refused, and a plain number is read as one" (text: Text, number: i32) {
  expect read_bearing(text) is not none or read_figure(text) is none
  expect read_figure("{number}") == (Int(number) * 10).clamp(-1_000_000, 1_000_000)
}
