// What the trainee has copied from the chart and the list of lights.
import ./rules/entry { most_lights, read_entry }
import ./rules/examples { Example }
import ./rules/sector_rows { Row, next_row, suit }
import ./rules/station { Lengths, Lists, chart_lights, no_lengths }

pub const longest_description = 80 * most_lights

pub var typed: Text = Example.sector_light.text

// While what's typed can't be read, the page goes on showing the last description that could.
pub var readable: Text = Example.sector_light.text

// An example's sectors are made up, so they step aside for a light of other colors. Once the
// trainee has changed them they're hers, and they stay whatever she types.
data Kept { rows: List<Row>, is_an_example: Bool }

// A list belongs to its light's number, and waits here while no light has that number.
var kept = Example.sector_light.lists().map(rows => Kept { rows, is_an_example: true })

// The lengths belong to a number too, and wait while its light has no field for them.
pub var lengths: Lengths = no_lengths

pub live complaint = complaint_about(@typed)
pub live entry = read_entry(@readable) catch _ { panic("only readable text is kept") }

pub live lists: Lists = List.filled_by(most_lights, index => {
  list = @kept[index]
  if list.is_an_example and is_for_another_light(list.rows, index) { [] } else { list.rows }
})

// The numbers of the lights that have sectors of her own.
pub live own_lists: List<Int> = List
  .filled_by(most_lights, index => index + 1)
  .filter(number => not @kept[number - 1].is_an_example and not @kept[number - 1].rows.is_empty())

pub live lights = chart_lights(@entry, @lists, @lengths)
pub live has_several = @lights.size > 1

fn complaint_about(text: Str) -> Text? {
  _ = read_entry(text) catch problem { return problem.message }
  none
}

pub fn set_description(text: Str) {
  @typed = text
  if complaint_about(text) is none { @readable = text.trim() }
}

fn is_for_another_light(rows: [Row], index: Int) -> Bool {
  @entry.get(index) is some(it) and not suit(rows, it.light)
}

// Brings in the lists that go with the present description. `own` numbers those that are hers. An
// old link numbers none, but a list has to be hers if no example could be showing it here.
pub fn set_lists(replacement: Lists, own: [Int]) {
  @kept = List.filled_by(most_lights, index => {
    rows = replacement[index]
    is_an_example = not own.has(index + 1)
      and Example.all.any(example => example.lists().has(rows))
      and not is_for_another_light(rows, index)
    Kept { rows, is_an_example }
  })
}

pub fn set_lengths(replacement: Lengths) { @lengths = replacement }

// Below, `number` is the light's.
pub fn change_lengths(number: Int, text: Str) { @lengths[number - 1] = text }

fn keep_as_own(number: Int, take rows: List<Row>) {
  @kept[number - 1] = Kept { rows, is_an_example: false }
}

// Returns the new row.
pub fn add_row(number: Int) -> Row {
  rows = @lists[number - 1]
  id = (rows.map(row => row.id).max() else 0) + 1
  row = next_row(rows, @entry[number - 1].light, id)
  keep_as_own(number, rows + [row])
  row
}

pub fn change_row(number: Int, changed: Row) {
  keep_as_own(number, @lists[number - 1].map(row => if row.id == changed.id {
    changed
  } else {
    row
  }))
}

pub fn remove_row(number: Int, id: Int) {
  keep_as_own(number, @lists[number - 1].filter(row => row.id != id))
}

pub fn clear_rows(number: Int) { keep_as_own(number, []) }
