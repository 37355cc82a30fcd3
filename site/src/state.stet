// What the trainee has copied from the chart.
import ./rules/notation { read_description }
import ./rules/sector_rows { Row, next_row }

const first_text = "Fl(3) WRG 15s 21m 15-11M"

pub var typed: Text = first_text

// While what's typed can't be read, the page goes on showing the last description that could.
pub var readable: Text = first_text

pub live complaint = complaint_about(@typed)
pub live description = read_description(@readable) catch _ { panic("only readable text is kept") }
pub live light = @description.light

pub var rows: List<Row> = [
  Row { id: 0, color: :green, from: "270", to: "340" },
  Row { id: 1, color: :white, from: "340", to: "020" },
  Row { id: 2, color: :red, from: "020", to: "095" },
  Row { id: 3, color: :white, from: "095", to: "165" },
]

var next_id = 4

pub live survey = sector_rows.survey(@rows, @light)
pub live sectors = @survey.sectors

fn complaint_about(text: Str) -> Text? {
  _ = read_description(text) catch problem { return problem.message }
  none
}

pub fn set_description(text: Str) {
  @typed = text
  if complaint_about(text) is none { @readable = text.trim() }
}

// Returns the new row's id.
pub fn add_row() -> Int {
  @rows.push(next_row(@rows, @light, @next_id))
  @next_id += 1
  @next_id - 1
}

pub fn change_row(changed: Row) {
  for edit row in @rows {
    if row.id == changed.id { row = changed }
  }
}

pub fn remove_row(id: Int) { @rows.retain(row => row.id != id) }
