// What the trainee has copied from the chart.
import ./rules/examples { Example }
import ./rules/notation { read_description }
import ./rules/sector_rows { Row, next_row }

pub const longest_description = 80

pub var typed: Text = Example.sector_light.text

// While what's typed can't be read, the page goes on showing the last description that could.
pub var readable: Text = Example.sector_light.text

pub var rows = Example.sector_light.rows()

pub live complaint = complaint_about(@typed)
pub live description = read_description(@readable) catch _ { panic("only readable text is kept") }
pub live light = @description.light
pub live survey = sector_rows.survey(@rows, @light)
pub live sectors = @survey.sectors

fn complaint_about(text: Str) -> Text? {
  _ = read_description(text) catch problem { return problem.message }
  none
}

pub fn set_description(text: Str) {
  @typed = text
  if complaint_about(text) is none { @readable = text.trim() }
}

pub fn set_rows(take replacement: List<Row>) { @rows = replacement }

// Returns the new row.
pub fn add_row() -> Row {
  id = (@rows.map(row => row.id).max() else 0) + 1
  row = next_row(@rows, @light, id)
  @rows.push(row)
  row
}

pub fn change_row(changed: Row) {
  for edit row in @rows {
    if row.id == changed.id { row = changed }
  }
}

pub fn remove_row(id: Int) { @rows.retain(row => row.id != id) }
