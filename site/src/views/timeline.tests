import test_tabs { css, open_blank_tab, open_tab, wait }
import ../helpers { is_lit, open_light, place, text_of }

with test_tabs

// How many times the light goes out in this many twentieths of a second.
fn eclipses(tab: test_tabs.BrowserTab, twentieths: Int) -> Int {
  var count = 0, was_lit = true
  for _ in 0..twentieths {
    wait(50ms)
    is_lit_now = is_lit(tab)
    if was_lit and not is_lit_now { count += 1 }
    was_lit = is_lit_now
  }

  count
}

test "the intervals are listed and drawn to scale, and their lengths are labeled as assumed" {
  tab = open_tab("/")
  expect text_of(tab, ".sequence") == "0.5 + (1) + 0.5 + (1) + 0.5 + (11.5) = 15 s"
  expect text_of(tab, ".totals")
    == "That's 1.5 s of light and 13.5 s of dark, which is in brackets."
  expect text_of(tab, ".assumed") == "Flash lengths assumed"
  expect tab.count(css(".period .is-bright")) == 3
  expect tab.attribute(css(".period .interval:nth-child(6)"), "style") is some(style)
    and style.contains("76.67%")
}

test "only what the chart doesn't give is labeled as assumed" {
  (text, label) = each(
    ("Iso 4s", ""),
    ("F", ""),
    ("Iso", "Period and flash lengths assumed"),
    ("Q(3)", "Period and flash lengths assumed"),
    ("Oc 6s", "Flash lengths assumed"),
    ("Al.WR 6s", "Flash lengths assumed"),
  )

  tab = open_tab("/")
  tab.type("Light description", text)
  expect text_of(tab, ".assumed") == label
}

test "each light has its own rhythm and its own label" {
  tab = open_light("Fl(2)10s41m17M & Iso.R.4s & Q.G")
  expect tab.texts(css(".sequence"))
    == ["0.5 + (1) + 0.5 + (8) = 10 s", "2 + (2) = 4 s", "0.4 + (0.6) = 1 s"]
  expect [1, 2, 3].map(number => text_of(tab, ".light-{number} .assumed"))
    == ["Flash lengths assumed", "", "Period and flash lengths assumed"]
}

test "the strip has the color of the ship's sector, and the playhead keeps pace along it" {
  tab = open_tab("/")
  first_flash = css(".period .interval:first-child")
  expect (tab.attribute(first_flash, "style") else "").contains("rgb(255, 90, 95)")
  place(tab, "300", "5")
  expect (tab.attribute(first_flash, "style") else "").contains("rgb(53, 224, 141)")

  tab.type("Light description", "Fl WRG 4s")
  wait(3s)
  (strip, playhead) = (tab.bounding_box(css(".period")), tab.bounding_box(css(".playhead")))
  expect ((playhead.x - strip.x) / strip.width).is_near(0.75, 0.02)
}

test "an alternating light's strip has each color in its turn" {
  tab = open_tab("/")
  tab.type("Light description", "Al.RG 6s")
  for (nth, paint) in [(1, "rgb(255, 90, 95)"), (2, "rgb(53, 224, 141)")] {
    style = tab.attribute(css(".period .interval:nth-child({nth})"), "style") else ""
    expect style.contains(paint) and style.contains("50%")
  }
}

test "the light blinks three times in each period, and keeps time" {
  tab = open_tab("/")
  wait(250ms)
  var lit_at = List<Int>()
  for half_second in 0..60 {
    if is_lit(tab) { lit_at.push(half_second) }
    wait(500ms)
  }

  expect lit_at == [0, 3, 6, 30, 33, 36]
}

test "pausing holds the light on, and a new rhythm starts from its beginning" {
  tab = open_tab("/")
  wait(5s)
  expect not is_lit(tab)
  tab.click("Pause")
  tab.type("Light description", "Oc WRG 6s")
  wait(6500ms)
  expect is_lit(tab)
  tab.click("Play")
  wait(500ms)
  expect not is_lit(tab)
  wait(7s)
  tab.type("Light description", "Fl WRG 9s")
  wait(250ms)
  expect is_lit(tab)
}

// How far along its strip each playhead is, to the nearest tenth.
fn playheads(tab: test_tabs.BrowserTab) -> List<Text> {
  strips = tab.bounding_boxes(css(".period:has(.playhead)"))
  heads = tab.bounding_boxes(css(".playhead"))
  List.filled_by(
    heads.size,
    at => ((heads[at].x + 1.0 - strips[at].x) / strips[at].width).abs().to_fixed(1),
  )
}

test "each light keeps its own period, and one Pause holds them all" {
  tab = open_light("F & Fl 10s & Iso.R.5s")
  wait(7s)
  expect playheads(tab) == ["0.7", "0.4"]
  tab.click("Pause")
  wait(3s)
  expect playheads(tab) == ["0.0", "0.0"]
  tab.click("Play")
  wait(1s)
  expect playheads(tab) == ["0.1", "0.2"]

  tab.type("Light description", "F & F.R")
  expect not tab.is_visible("Pause") and not tab.is_visible("Play")
}

test "it starts paused for someone who wants less motion" {
  tab = open_blank_tab()
  tab.set_reduced_motion(true)
  tab.visit("/")
  wait(5s)
  expect tab.is_visible("Play") and is_lit(tab)
}

const why_paused = "It starts paused, since it flashes more than three times a second. That can harm someone who's sensitive to flashing."

const why_all_paused = "They start paused, since together they can flash more than three times a second. That can harm someone who's sensitive to flashing."

test "a light that flashes over three times a second waits for Play, even after a reload" {
  (text, in_two_seconds) = each(("UQ 0.2s", 10), ("UQ 0.33s", 6))
  tab = open_light(text)
  expect eclipses(tab, 20) == 0 and tab.is_visible(why_paused)
  tab.click("Play")
  expect eclipses(tab, 40) == in_two_seconds and not tab.is_visible(why_paused)
  tab.reload()
  expect eclipses(tab, 20) == 0 and tab.is_visible(why_paused)
}

test "a light that's just slow enough blinks by itself" {
  tab = open_light(each("UQ 0.34s", "UQ", "VQ"))
  expect eclipses(tab, 20) >= 2 and not tab.is_visible(why_paused)
}

test "lights begin paused just when their flashes add up to four in a second" {
  (text, is_too_fast) =
    each(("VQ & Q.R", false), ("2VQ(vert)", false), ("VQ & VQ.R", true), ("Fl 5s & UQ 0.2s", true))

  tab = open_light(text)
  expect tab.is_visible(why_all_paused) == is_too_fast
  expect (eclipses(tab, 20) == 0) == is_too_fast
}

test "a change of color counts as a flash, wherever the ship is" {
  (text, is_too_fast) = each(
    ("Al.WR 0.5s 30m 15/5M & VQ.G", true),
    ("Al.WR 0.5s", true),
    ("Al.WR 1s & VQ.G", true),
    ("Al.WR 1s & Q.G", false),
    ("Al.WR 8s 36m 18/14M", false),
  )

  tab = open_light(text)
  for miles in ["8", "1"] {
    place(tab, "45", miles)
    expect tab.is_visible(if is_too_fast { "Play" } else { "Pause" })
    expect text_of(tab, "#why-paused").contains("paused") == is_too_fast
  }
}

test "a slower light that follows a fast one blinks, unless she had pressed Pause" {
  had_paused = each(false, true)
  tab = open_tab("/")
  if had_paused { tab.click("Pause") }
  tab.type("Light description", "UQ 0.2s")
  expect eclipses(tab, 20) == 0
  tab.type("Light description", "Fl 5s")
  expect eclipses(tab, 20) == (if had_paused { 0 } else { 1 })
}

test "Play holds while she types the rest of a fast light, but not once Undo brings it back" {
  tab = open_light("UQ 0.2s")
  tab.click("Play")
  for key in ["end", "9", "m"] { tab.press_in("Light description", key) }
  expect tab.is_visible("9\u{a0}m above the sea") and eclipses(tab, 20) > 3
  tab.click("Pier head: F.G.7m3M")
  tab.click("Undo")
  expect eclipses(tab, 20) == 0 and tab.is_visible(why_paused)
}

test "Play doesn't hold once another light joins in" {
  tab = open_light("VQ & VQ.R")
  tab.click("Play")
  expect eclipses(tab, 20) == 2 and not tab.is_visible(why_all_paused)
  for key in ["end", "&", "Q"] { tab.press_in("Light description", key) }
  expect eclipses(tab, 20) == 0 and tab.is_visible(why_all_paused)
}

test "Play doesn't hold once new colors make a light change more often" {
  tab = open_light("Al.WWR 0.75s")
  for button in ["Pause", "Play"] { tab.click(button) }
  tab.press_in("Light description", "ctrl+a")
  tab.paste("Light description", "Al.WGR 0.75s")
  expect tab.value("Light description") == "Al.WGR 0.75s"
  expect tab.is_visible("Play") and tab.is_visible(why_paused)
}

// `span` is the shortest time from the start of a flash to the start of the third after it, worked
// out by hand. Those of a group may run on into the next period.
table Blinker | text: Str    | span: Duration {
  fastest     | "UQ 0.2s"    | 600ms
  just_fast   | "UQ 0.33s"   | 990ms
  just_slow   | "UQ 0.34s"   | 1020ms
  four        | "Fl(4) 1.5s" | 900ms
  three       | "Fl(3) 1.2s" | 1200ms
  running_on  | "UQ(3) 0.8s" | 800ms
}

type Step = describe(Blinker) | press_button | reload | undo_an_example
type Steps = List<Step> where it.size <= 5

test "however a light is reached, it blinks unless she paused it or it's fast and unasked for" (
  first: Blinker,
  steps: Steps,
) {
  set_time_limit(120s)
  tab = open_light(first.text)
  tab.set_frame_rate(20)
  var light = first, is_paused = false, is_asked_for = false, blinks = first.span >= 1s
  for step in [Step.describe(first)] + steps {
    match step {
      :describe(next) => {
        tab.type("Light description", next.text)

        // Even the same light is typed anew, by way of a slower one such as "UQ".
        (light, is_asked_for) = (next, false)
      }
      :press_button => {
        tab.click(if blinks { "Pause" } else { "Play" })
        (is_paused, is_asked_for) = (blinks, not blinks)
      }
      :reload => {
        tab.reload()
        (is_paused, is_asked_for) = (false, false)
      }
      :undo_an_example => {
        tab.click("Pier head: F.G.7m3M")
        tab.click("Undo")
        is_asked_for = false
      }
    }

    blinks = not is_paused and (light.span >= 1s or is_asked_for)
    expect (eclipses(tab, 8) > 0) == blinks
  }
}
