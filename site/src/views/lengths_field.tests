import test_tabs { BrowserTab, css, open_tab, wait }
import ../helpers { headline, is_lit, label_of, lengths_field, open_light, real_lengths, text_of }

with test_tabs

const assumed_line = "0.5 + (1) + 0.5 + (1) + 0.5 + (11.5) = 15 s"

// Whether the lamp is lit from the deck, which the chart has to agree with.
fn is_lamp_seen(tab: BrowserTab) -> Bool {
  lamps = tab.count(css(".lamp"))
  expect lamps == (if is_lit(tab) { 1 } else { 0 })
  lamps == 1
}

// The first example's second flash is assumed to cover 1.6 s, but really covers 2.6 s.
fn blinks_real_lengths(tab: BrowserTab) -> Bool {
  wait(1600ms)
  is_early = is_lamp_seen(tab)
  wait(1s)
  expect is_lamp_seen(tab) != is_early
  not is_early
}

test "the line, the strip, the deck and the chart follow her lengths, until she empties the field" {
  tab = open_tab("/")
  wait(5s)
  tab.type(lengths_field, real_lengths)
  expect text_of(tab, ".sequence") == "0.3 + (2.2) + 0.3 + (2.2) + 0.3 + (9.7) = 15 s"
  expect text_of(tab, ".totals")
    == "That's 0.9 s of light and 14.1 s of dark, which is in brackets."
  expect text_of(tab, ".timeline .badge") == "Lengths from your list"
  expect (tab.attribute(css(".period .interval:nth-child(6)"), "style") else "").contains("64.67%")
  expect blinks_real_lengths(tab) and headline(tab) == "You see red"
  expect text_of(tab, ".lengths-refusal") == ""

  tab.type(lengths_field, "")
  expect text_of(tab, ".sequence") == assumed_line and not blinks_real_lengths(tab)
  expect text_of(tab, ".timeline .badge") == "Flash lengths assumed"
  expect text_of(tab, ".lengths-refusal") == ""
}

test "a long flash, a single flash and a composite group take lengths" {
  (description, typed, line, totals) = each(
    ("LFl 10s 8m 6M", "2,5 + (7,5)", "2.5 + (7.5) = 10 s", "2.5 s of light and 7.5 s"),
    ("Fl 5s", "0.25+(4.75)", "0.25 + (4.75) = 5 s", "0.25 s of light and 4.75 s"),
    (
      "Fl(2+1) R 10s 5m 4M",
      "0.5+(0.7)+0.5+(2.1)+0.5+(5.7)",
      "0.5 + (0.7) + 0.5 + (2.1) + 0.5 + (5.7) = 10 s",
      "1.5 s of light and 8.5 s",
    ),
  )

  tab = open_light(description)
  tab.type(lengths_field, typed)
  expect text_of(tab, ".sequence") == line
  expect text_of(tab, ".totals") == "That's {totals} of dark, which is in brackets."
}

test "her list decides the proportions" {
  (description, typed) = each(
    ("Fl(2) 5s", "0.5+(1.5)+0.5+(2.5)"),
    ("Oc(2) 10s", "(1)+3+(1)+5"),
    ("Fl(3) 10s", "0.3+(1.6)+0.3+(1.7)+0.3+(5.8)"),
    ("Fl(2) 10s", "0.3+(2)+0.4+(7.3)"),
    ("Fl(2+1) 12s", "1+(1)+1+(4)+1+(4)"),
    ("Fl(2+1) 15s", "1+(1)+1+(7)+1+(4)"),
  )

  tab = open_light(description)
  tab.type(lengths_field, typed)
  expect text_of(tab, ".lengths-refusal") == ""
  expect text_of(tab, ".timeline .badge") == "Lengths from your list"
  expect text_of(tab, ".sequence").starts_with("{typed.replace("+", " + ")} = ")
}

test "lengths that can't be used stay beside their reason, and the light blinks as it did" {
  (typed, reason) = each(
    ("0.3+(14.7)", "There are too few lengths."),
    ("(9.7)+0.3+(2.2)+0.3+(2.2)+0.3", "Length 1 is dark"),
    ("0.3+(x)", "“(x)” can't be read."),
    ("0.3+(2.2)+0.3+(2.2)+0.3+(9.8)", "They add up to 15.1 s, but the period is 15 s."),
  )

  tab = open_tab("/")
  tab.type(lengths_field, real_lengths)
  tab.type(lengths_field, typed)
  expect tab.value(lengths_field) == typed and text_of(tab, ".lengths-refusal").starts_with(reason)
  expect tab.attribute(lengths_field, "aria-invalid") == "true"
  expect text_of(tab, ".sequence") == assumed_line and not blinks_real_lengths(tab)
  expect text_of(tab, ".timeline .badge") == "Flash lengths assumed"
}

test "lengths that would show some other light are refused" {
  pause = "The dark after each group has to be longer than every dark within a group."
  (description, typed, reason) = each(
    ("Fl(2) 10s", "0.5+(4.5)+0.5+(4.5)", pause),
    ("Fl(2+1) 15s", "1+(3)+1+(2)+1+(7)", pause),
    ("Fl 10s", "2+(8)", "A flash (Fl) lasts less than two seconds."),
    ("Fl(2) 10s", "0.5+(1)+2+(6.5)", "A flash (Fl) lasts less than two seconds."),
    ("LFl(2) 20s", "2+(2)+1.5+(14.5)", "A long flash (LFl) lasts two seconds or more."),
    ("Oc 4s", "(3)+1", "An occulting light is lit for longer than it's dark."),
    ("Fl(2) 10s", "0.5+(1)+0.5+(7)", "They add up to 9 s,"),
  )

  tab = open_light(description)
  tab.type(lengths_field, typed)
  expect text_of(tab, ".lengths-refusal").starts_with(reason)
  expect text_of(tab, ".timeline .badge") == "Flash lengths assumed"
}

test "her text waits unused while the light has no field" {
  tab = open_light("Fl 5s")
  tab.type(lengths_field, "0.25+(4.75)")
  for description in ["F.G.7m3M", "Iso 4s", "VQ(3) 5s", "Al.Fl.WR.10s", "Fl.R"] {
    tab.type("Light description", description)
    expect tab.count(css(".lengths, .lengths-refusal, .listed")) == 0
    expect not text_of(tab, ".sequence").contains("0.25")
  }

  tab.type("Light description", "Fl.R.6s")
  expect text_of(tab, ".lengths-refusal") == "They add up to 5 s, but the period is 6 s."
  tab.type("Light description", "Fl.R.5s")
  expect text_of(tab, ".sequence") == "0.25 + (4.75) = 5 s"
  expect tab.value(lengths_field) == "0.25+(4.75)" and tab.count(css(".lengths, .listed")) == 2
}

test "one light's lengths don't break into another's rhythm" {
  tab = open_light("Fl 10s & Oc.R.4s")
  wait(5s)
  tab.type(label_of(lengths_field, 2, 2), "(1.5)+2.5")
  expect tab.texts(css(".sequence")) == ["0.5 + (9.5) = 10 s", "(1.5) + 2.5 = 4 s"]
  expect text_of(tab, ".timeline .badge") == "Flash lengths assumed | Lengths from your list"
  wait(250ms)
  expect tab.count(css(".light-1.eclipsed")) == 1
  wait(5s)
  expect tab.count(css(".light-1.eclipsed")) == 0
}

test "lengths that start four flashes in a second wait for Play, each time that they change" {
  tab = open_light("Fl(4) 10s")
  for typed in [
    "0.1+(0.23)+0.1+(0.23)+0.1+(0.23)+0.1+(8.91)", "0.1+(0.1)+0.1+(0.1)+0.1+(0.1)+0.1+(9.3)",
  ] {
    expect tab.is_visible("Pause")
    tab.type(lengths_field, typed)
    expect tab.has_text(css("#why-paused"), "It starts paused")
    tab.click("Play")
  }

  tab.type(lengths_field, "0.1+(0.24)+0.1+(0.24)+0.1+(0.24)+0.1+(8.88)")
  expect tab.is_visible("Pause") and tab.is_visible("Lengths from your list")
}

test "her lengths count toward the flashes of several lights" {
  tab = open_light("Fl(2) 10s & VQ.R")
  expect tab.is_visible("Pause")
  tab.type(label_of(lengths_field, 1, 2), "0.2+(0.6)+0.2+(9)")
  expect tab.has_text(css("#why-paused"), "They start paused") and tab.is_visible("Play")
}

test "the briefest flash shows on a phone's strip" {
  tab = open_light("Fl(2) 120s")
  tab.resize(340, 700)
  tab.type(lengths_field, "0.01+(9.99)+0.01+(109.99)")
  expect tab.bounding_boxes(css(".period .is-bright")).count(box => box.width >= 1.0) == 2
}

test "the most lengths that three lights can have fit a small phone, and outlast a reload" {
  set_time_limit(120s)
  group = List.filled(30, "0.25").join(" + (0.55) + ")
  typed = "{List.filled(4, group).join(" + (3.15) + ")} + (16.75)"
  tab = open_light(List.filled(3, "Fl(30+30+30+30) 120s").join(" & "))
  tab.resize(340, 700)
  for number in 1..=3 { tab.paste(label_of(lengths_field, number, 3), typed) }
  wait(1s)
  tab.reload()
  expect tab.texts(css(".sequence")) == List.filled(3, "{typed} = 120 s")
  expect not tab.overflows_horizontally(css("html, .timeline, .period .strip"))
}
