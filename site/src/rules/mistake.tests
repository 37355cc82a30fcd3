import unicode
import ./character { Character }
import ./helpers { complaint, written }
import ./notation { read_description }

test "a refusal names the mistake that was made" {
  (text, expected) = each(
    // Words that the notation lacks
    ("WRG 15s", "“WRG” isn't understood"),
    ("Fl(3) WXG 15s", "“WXG” isn't understood"),
    ("Fl é", "“é” isn't understood"),
    ("Qk.Fl.R", "“Qk.Fl.R” isn't understood"),
    ("Fl 5s Reed", "“Reed” isn't understood"),
    ("VQ(6)+LFl 10s YB", "“YB” isn't understood"),
    ("Fl 5s Unterbrochenesfeuer", "“Unterbrochenesfeuer” isn't understood"),
    ("Fl Rød 5s", "“Rød” isn't understood"),
    ("Fl 5s 10 St M", "“St” isn't understood"),
    ("Fl 5s 9m 10 miles", "“miles” isn't understood"),
    ("Diamond Fl 5s", "“Diamond” isn't understood"),
    ("", "starts with its rhythm"),
    ("MoA", "letters in brackets"),
    // Numbers
    ("Fl 15", "“15” needs a unit"),
    ("Fl 3 15s", "“3” needs a unit"),
    ("Fl .5s", "Put a zero"),
    ("Fl ,5s", "Put a zero"),
    ("Fl 1.2.3s", "should be one number"),
    ("Fl 1,200ft", "The comma in “1,200”"),
    ("Fl WR 15,10M", "The comma in “15,10”"),
    ("Fl WR 15,9M", "The comma in “15,9M”"),
    ("Fl 1.200ft", "The point in “1.200”"),
    ("Fl.WR.15.10M", "The point in “15.10”"),
    // Periods, heights and ranges
    ("Fl 0s", "from 0.1 to 120 seconds"),
    ("Fl 150M", "from 0.1 to 99 miles"),
    ("Fl 5s 6s", "two periods"),
    ("Fl 5s 6sHorn", "two periods"),
    ("Fl 15s 21m 15m", "two heights"),
    ("Fl 15s 21M 15M", "two ranges"),
    ("Fl WR 15s 15-11m", "Ranges take a capital M"),
    ("Fl 9999m", "5,000 meters"),
    ("Fl WR 12/15/11M", "3 ranges here for 2 colors"),
    ("Fl RWG 10-15-12M", "A dash goes between"),
    ("Fl 5s 15-M", "“15-M” lacks a figure"),
    ("Fl WRG 15//9 NM", "“15//9 NM” lacks a figure"),
    // Periods that the rhythm can't keep to
    ("Fl(9) 2s", "doesn't fit"),
    ("LFl 4s", "doesn't fit in so short a period"),
    ("LFl(30)", "So many flashes don't fit in 120\u{a0}s"),
    ("LFl(15+15) 60s", "So many flashes don't fit in 120\u{a0}s"),
    ("LFl(29) 60s", "so short a period"),
    ("Q 10s", "Is a count missing"),
    ("F 5s", "Did you mean Fl"),
    // Alternating lights
    ("Al.W", "two colors or more"),
    ("Al.Fl(2)WR 10s", "which color"),
    ("Al.Mo(A)WR 10s", "which color"),
    ("Al.WRWRWRWRW", "up to eight colors"),
  )

  expect complaint(read_description, text).contains(expected)
}

test "a description with two mistakes gets one reason" {
  (text, expected) = each(
    (`Fl 5s R "3"`, "“3” is a mark's name"),
    ("Fl 5s R 6s", "Colors come straight after the rhythm"),
    ("Fl 5s 6s R", "There are two periods"),
    ("5F.RG(vert)", "A count of lamps is from 2 to 4"),
    ("5Fl(3", "A bracket isn't closed"),
    ("5Horn", "There's no light here"),
    ("Al.Fl(2)W", "An alternating light needs two colors"),
    ("F WR 5s 15,9M", "The comma in “15,9M”"),
    ("2F.RG 5s", "A fixed light (F) is steady"),
    ("Fl(9) 2s 9/8/7M", "That rhythm doesn't fit"),
  )

  expect complaint(read_description, text).starts_with(expected)
}

type Seconds = Int where 5 <= it <= 98

test "a period is called too short only if she gave one, and a longer one would do" (
  character: Character,
  seconds: Seconds?,
) {
  reason =
    complaint(read_description, written(character) + (seconds.map(given => " {given}s") else ""))
  fits_longest = not complaint(read_description, "{written(character)} 120s").contains("n't fit")
  expect reason.starts_with("So many flashes") == not fits_longest
  if reason.contains("so short a period") { expect seconds is not none and fits_longest }
}

test "an unknown word is what's refused, whichever abbreviation it starts like" {
  parts: List<Text> = ["Dir", "Fl(3)", "WRG", "15s", "21m", "15-11M", "Horn"]
  for stem in ["", "F", "Fl", "Q", "Al", "Oc", "Ldg", "R", "Bu", "WG", "Dia", "AIS", "S", "m"] {
    for at in 0..=parts.size {
      text = (parts[..at] + ["{stem}xø"] + parts[at..]).join(" ")
      expect complaint(read_description, text).starts_with("“{stem}xø” isn't understood")
    }
  }

  for figures in ["10", "0", "200 ", "15-11 ", "15-", "1.234"] {
    for unit in ["s", "Sec", "m", "M", "NM", "ft", "sW"] {
      for at in 2..parts.size {
        text = (parts[..at] + ["{figures}{unit}xø"] + parts[at..]).join(" ")
        expect complaint(read_description, text).starts_with("“{unit}xø” isn't understood")
      }
    }
  }
}

const pieces: List<Text> = [
  "Fl", "F", "Oc", "Iso", "Q", "VQ", "IUQ", "LFl", "Mo", "Al", "(", ")", "(3)", "(30+30)", "(A0)",
  "+", "W", "RG", ".", " ", "-", "/", "0", "1", "120", "999999999999", "s", "m", "M", "ft", "é",
  "Horn", "Racon", "AIS", "(3&10cm)", "2", "(vert)",
]

test "any jumble of pieces is read or refused, without a panic" (picks: List<u8>, tail: Text) {
  text = picks.map(pick => pieces[Int(pick) % pieces.size]).join("")
  expect not complaint(read_description, text).is_empty()
    and not complaint(read_description, "Fl {text}{tail}").is_empty()
}

fn joins_letters(before: Str, after: Str) -> Bool {
  not unicode.split_suffix_where(before, unicode.is_letter).1.is_empty()
    and not unicode.split_prefix_where(after, unicode.is_letter).0.is_empty()
}

// A chart may run a range straight into the next abbreviation, as in "15MHorn".
fn stands_whole_in(text: Str, quote: Str) -> Bool {
  is_range = quote.bytes.first() is some('0'..='9') and quote.ends_with("M")
  text.bytes.size >= quote.size and List.filled_by(text.size - quote.size + 1, at => at).any(at => {
    text.bytes[at..].starts_with(quote)
      and not joins_letters(text[..at], quote)
      and (is_range or not joins_letters(quote, text[at + quote.size..]))
  })
}

const strays: List<Text> = [
  "k",
  "eed",
  "ø",
  "St",
  "15-",
  "/M",
  "\u{2009}",
  "\n",
  "Unterbrochenesfeuer",
]

test "what a refusal quotes is in the text, and is never blank or part of a word" (
  picks: List<u8>,
) {
  choices = pieces + strays
  jumble = picks.map(pick => choices[Int(pick) % choices.size]).join("")
  for text in [jumble, "Fl {jumble}", "Fl 5s 15{jumble}"] {
    quoted = complaint(read_description, text).cut_text("“").1 else continue
    quote = quoted.cut_text("”").0
    expect not unicode.trim(quote).is_empty()
    expect stands_whole_in(text.replace("\u{2009}", " ").replace("\n", " "), quote)
  }
}
