import test_tabs { css, open_tab }

with test_tabs

test "the page fits a small phone, even with a long rhythm and a long mistake" {
  tab = open_tab("/")
  tab.resize(340, 700)
  expect not tab.overflows_horizontally(css("html"))
  tab.type(
    "Light description",
    "Aero Dir IUQ WRGY 120s 1234.5ft 99/50/20/10.5M(occas)xxxxxxxxxxxxxxxxxxxxxxxxxx",
  )
  expect not tab.overflows_horizontally(css("html"))
}

test "the page survives being used at random" {
  set_time_limit(120s)
  tab = open_tab("/")
  tab.set_frame_rate(2)
  tab.run_random_steps(80)
}

test "the page draws lights at the ends of every scale" {
  text = each(
    "Fl 0.4s 0m 0.1M",
    "Iso 0.5s 5000m",
    "Al.WRGYBuViOrAm 120s 1m 99-1M",
    "Fl(30+30+30+30)",
    "Mo(0000)",
  )
  tab = open_tab("/")
  tab.type("Light description", text)
  expect not tab.has_text(css("main"), "Still showing")
  for (label, figure) in [("Distance off", "0"), ("Distance off", "999"), ("Height of eye", "50")] {
    tab.type(label, figure)
    tab.press("enter")
    expect tab.count(css("svg[role=img]")) >= 2 and tab.count(css("#verdict")) == 1
  }
}
