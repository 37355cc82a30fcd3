// What the trainee has copied from the chart.
import ./rules/entry { most_lights, read_entry }
import ./rules/examples { Example }
import ./rules/sector_rows { Row, next_row, suit }

pub const longest_description = 80 * most_lights

pub var typed: Text = Example.sector_light.text

// While what's typed can't be read, the page goes on showing the last description that could.
pub var readable: Text = Example.sector_light.text

var kept_rows = Example.sector_light.rows()

// An example's sectors are made up, so they step aside for a light of other colors. Once the
// trainee has changed them they're hers, and they stay whatever she types.
var are_rows_an_example = true

pub live rows: List<Row> = if @are_rows_an_example and not suit(@kept_rows, @light) {
  []
} else {
  @kept_rows
}

pub live complaint = complaint_about(@typed)
pub live descriptions = read_entry(@readable) catch _ { panic("only readable text is kept") }
pub live has_several = @descriptions.size > 1
pub live description = @descriptions[0]
pub live light = @description.light
pub live survey = sector_rows.survey(@rows, @light)
pub live sectors = @survey.sectors
pub live made_up = examples.made_up(@rows)

fn complaint_about(text: Str) -> Text? {
  _ = read_entry(text) catch problem { return problem.message }
  none
}

pub fn set_description(text: Str) {
  @typed = text
  if complaint_about(text) is none { @readable = text.trim() }
}

pub fn set_rows(take replacement: List<Row>) {
  @are_rows_an_example = Example.all.any(example => example.rows() == replacement)
  @kept_rows = replacement
}

fn keep_as_own(take changed: List<Row>) {
  @kept_rows = changed
  @are_rows_an_example = false
}

// Returns the new row.
pub fn add_row() -> Row {
  id = (@rows.map(row => row.id).max() else 0) + 1
  row = next_row(@rows, @light, id)
  keep_as_own(@rows + [row])
  row
}

pub fn change_row(changed: Row) {
  keep_as_own(@rows.map(row => if row.id == changed.id { changed } else { row }))
}

pub fn remove_row(id: Int) { keep_as_own(@rows.filter(row => row.id != id)) }
