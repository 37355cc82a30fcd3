import test_tabs { BrowserTab, css, open_tab }
import ./rules/examples { Example }

pub fn enter(tab: BrowserTab, label: Str, text: Str) {
  tab.type(label, text)
  tab.press("enter")
}

pub fn place(tab: BrowserTab, bearing: Str, miles: Str) {
  enter(tab, "Bearing to the light", bearing)
  enter(tab, "Distance off", miles)
}

// `sectors` are packed as in the address, such as "W-350-010_R-010-050", with a "~" before each
// later light's.
pub fn open_light(description: Str, sectors: Str = "") -> BrowserTab {
  open_tab("/?light={description.percent_encode()}&sectors={sectors}")
}

pub fn text_of(tab: BrowserTab, selector: Str) -> Text { tab.texts(css(selector)).join(" | ") }

pub fn headline(tab: BrowserTab) -> Text { text_of(tab, ".headline") }

// Whether the chart has a lone light lit.
pub fn is_lit(tab: BrowserTab) -> Bool { tab.count(css("#chart .eclipsed")) == 0 }

// A control's label. It ends with its light's number if the page has more lights than one.
pub fn label_of(label: Str, light: Int, lights: Int) -> Text {
  if lights > 1 { "{label}, light {light}" } else { label }
}

pub fn number_in(tab: BrowserTab, target: Str, attribute: Str) -> F64 {
  (tab.attribute(target, attribute) else "").to_float() else panic("{attribute} isn't a number")
}

// F8 goes to the newest notice's button.
pub fn undo(tab: BrowserTab) {
  tab.press("f8")
  tab.press("enter")
}

pub table Typing | text: Str {
  far_green      | "Oc G 6s 80m 30M"
  near_sectored  | "Fl(2+1) WRG 10s 4m 3M"
  three_lights   | "Q&2F.R&F.G AIS"
  half_typed     | "Iso WR 4s 12"
  mistaken       | "5% & ?=#"
  emptied        | ""
}

pub type Tenths = Int where 1 <= it <= 400

// Something that a trainee does on the page.
pub type Move =
  | describe(Typing)
  | pick(Example)
  | add_sector(Typing)
  | remove_sector
  | clear_sectors
  | type_lengths(is_mistaken: Bool)
  | sail(Tenths)

pub type Moves = List<Move> where it.size <= 8

// She works on the sectors and lengths of the last light.
pub fn make(tab: BrowserTab, move: Move) {
  light = tab.count(css("#sectors ol"))
  rows = tab.count(css("#sectors-{light} li"))
  match move {
    :describe(typing) => tab.type("Light description", typing.text)
    :pick(example) => tab.click("{example.title}: {example.text}")
    :add_sector(typing) => {
      tab.click(label_of("Add a sector", light, light))
      tab.type(label_of("Sector {rows + 1} to", light, light), typing.text.first_chars(12))
    }
    :remove_sector => if rows > 0 { tab.click(label_of("Remove sector 1", light, light)) }
    :clear_sectors => if rows > 0 { tab.click(label_of("Clear all", light, light)) }
    :type_lengths(is_mistaken) => if tab.count(lengths_of(light)) > 0 {
      tab.type(lengths_of(light), if is_mistaken { " 1 + ~%41&" } else { real_lengths })
    }
    :sail(tenths) => place(tab, "{tenths}", "{tenths / 10}.{tenths % 10}")
  }
}

// All that she has typed, and what the page makes of it.
pub fn work_in(tab: BrowserTab) -> List<Text> {
  var work: List<Text> = [tab.value("Light description"), text_of(tab, "#complaint, .written")]
  for light in 1..=tab.count(css("#sectors ol")) {
    for number in 1..=tab.count(css("#sectors-{light} li")) {
      limits = ["from", "to"].map(end => {
        tab.value(css("#sectors-{light} li:nth-child({number}) [placeholder={end}]"))
      })

      work.push("{light}: {limits.join(" to ")}")
    }
  }

  for light in 1..=tab.count(css("#sectors ol")) {
    if tab.count(lengths_of(light)) > 0 { work.push(tab.value(lengths_of(light))) }
  }

  work + [text_of(tab, ".fix, .headline, .direction, .distance, .outcome, .sequence")]
}

// A big white light, with a red one lower down that shows over a shoal.
pub const with_shoal = "Fl(4)20s43m25M & F.R.19m13M"

pub fn open_shoal() -> BrowserTab { open_light(with_shoal, "W-221-141~R-271-291") }

pub const lengths_field = "Lengths from the list of lights"

fn lengths_of(light: Int) -> Text { css(".light-{light} .lengths input") }

// These suit the first example.
pub const real_lengths = "0.3+(2.2)+0.3+(2.2)+0.3+(9.7)"

// The first limit of each row, in each list that shows.
pub fn lists_in(tab: BrowserTab) -> List<List<Text>> {
  count = tab.count(css("#sectors ol"))
  List.filled_by(count, index => {
    rows = tab.count(css("#sectors-{index + 1} li"))
    List.filled_by(rows, row => tab.value(label_of("Sector {row + 1} from", index + 1, count)))
  })
}
