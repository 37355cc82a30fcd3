import ./helpers { light_in }
import ./timing { sequence_text, source_text }

fn has_field(description: Str) -> Bool { light_in(description).takes_lengths() }

expect [
  "Fl 5s", "Fl(2+1) R 10s", "LFl 10s", "LFl(2) 20s", "Oc.R.4s", "Dir Oc(2) WR 10s",
  "2Fl.R.5s(vert)",
].all(has_field)

expect not [
  "F.G.7m3M", "Iso 4s", "VQ(3) 5s", "Al.Fl.WR.10s", "Al.Oc.BuY.3s", "Fl.R", "Fl.R Horn(1)30s",
  "FFl 5s", "Q(6)+LFl 15s", "Mo(U) 15s",
].any(has_field)

// The reason for refusing the lengths, or else the line of figures.
fn outcome(description: Str, typed: Str) -> Text {
  applied = apply_lengths(light_in(description), typed)
  (applied.refusal else sequence_text(applied.light.rhythm)).replace("\u{a0}", " ")
}

test outcome {
  "LFl 10s 8m 6M", "2,5 + (7,5)"   => "2.5 + (7.5) = 10 s"
  "Fl 5s", "0.25+(4.75)"           => "0.25 + (4.75) = 5 s"
  "Fl 5s", " "                     => "0.5 + (4.5) = 5 s"
  "Fl", "0.25+(4.75)"              => "0.5 + (4.5) = 5 s"
  "Iso 4s", "x"                    => "2 + (2) = 4 s"
  "Fl 5s", "5"                     => "There are too few lengths. This light has 2, and you've typed 1."
  "Fl 5s", "1+(3)+1"               => "There are too many lengths. This light has 2, and you've typed 3."
  "Fl 5s", "(4)+1"                 => "Length 1 is dark, but has to be a light one, with no brackets."
  "Fl 5s", "1+4"                   => "Length 2 has to be a dark one, in brackets."
  "Fl 5s", "0+(5)"                 => "A length can't be zero."
  "Fl 5s", "1+(3.99)"              => "They add up to 4.99 s, but the period is 5 s."
  "Fl 5s", "2+(3)"                 => "A flash (Fl) lasts less than two seconds. Is this a long flash (LFl)?"
  "LFl 5s", "1+(4)"                => "A long flash (LFl) lasts two seconds or more."
  "LFl 5s", "3+(2)"                => "A flashing light is dark for longer than it's lit."
  "Oc 5s", "(3)+2"                 => "An occulting light is lit for longer than it's dark."
  "Oc(2) 9s", "(1)+1+(2)+5"        => "(1) + 1 + (2) + 5 = 9 s"
  "Fl(2) 9s", "1+(5)+1+(2)"        => "The dark after each group has to be longer than every dark within a group."
  "Oc(3) 12s", "(1)+1+(1)+2+(1)+6" => "(1) + 1 + (1) + 2 + (1) + 6 = 12 s"
  "Oc(2) 9s", "(1)+4+(1)+3"        => "The light after each group has to be longer than every light within a group."
  "Fl(2) 9s", "1+(3)+1+(4)"        => "1 + (3) + 1 + (4) = 9 s"
}

test "lengths with two mistakes or more get one reason" {
  (typed, reason) = each(
    ("0+(1)+3", "There are too few lengths."),
    ("(0)+1+(3)+5", "Length 1 is dark"),
    ("0+(1)+3+(5)", "A length can't be zero."),
    ("3+(1)+0.5+(1)", "They add up to 5.5 s"),
    ("3+(4)+0.5+(2.5)", "A flash (Fl) lasts less than two seconds."),
  )

  expect outcome("Fl(2) 10s", typed).starts_with(reason)
}

test "the label says whose lengths they are, even if hers are the ones that were assumed" {
  light = light_in("Fl 5s")
  expect ["", "0.5+(4.5)", "0.5+(4)"].map(
    typed => source_text(apply_lengths(light, typed).light.rhythm) else ""
  ) == ["Flash lengths assumed", "Lengths from your list", "Flash lengths assumed"]
}
