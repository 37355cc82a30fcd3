// The rows where the trainee copies each sector's color and limits.
import icons { Icon }
import ../replacing
import ../rules/bearing { Arc }
import ../rules/color { Color }
import ../rules/numbers { scaled_text }
import ../rules/sector_rows { Outcome, Row, most_rows }
import ../rules/words { listed }
import ../state
import ../voyage

fn add_sector() {
  row = state.add_row()
  Window.focus(if row.from.is_blank() { "from-{row.id}" } else { "to-{row.id}" })
}

pub view SectorEditor() {
  <section id="sectors" class="panel" aria-label="Sectors" tabindex="-1">
    <header>
      <h2>"Sectors"</h2>
      <button
        class="ghost small end"
        disabled={state.rows.is_empty()}
        on.click={replacing.clear_sectors()}
      >
        "Clear all"
      </button>
      <button class="small" disabled={state.rows.size >= most_rows} on.click={add_sector()}>
        <Icon name={icons.plus}/>"Add a sector"
      </button>
    </header>
    <p class="muted">
      "Copy the true bearings as they're printed. They run clockwise, from the ship toward the light, "
      "so a sector from 340° to 020° lies to the south of it."
    </p>
    if state.rows.is_empty() { <p class="none">"There are no sectors yet."</p> }
    <ol>
      for index, row in state.rows {
        <SectorRow row={row} number={index + 1} outcome={state.survey.outcomes[index]}/>
      }
    </ol>
    if not state.made_up.is_empty() {
      <small class="made-up">{made_up_text(state.made_up)}</small>
    }
  </section>
}

fn made_up_text(numbers: [Int]) -> Text {
  which = listed(numbers.map(number => "{number}"))
  if numbers.size == 1 {
    "Sector {which} is made up. Type your chart's over it, or remove it."
  } else {
    "Sectors {which} are made up. Type your chart's over them, or remove them."
  }
}

view SectorRow(row: Row, number: Int, outcome: Outcome) {
  // The row's own color stays on the list even if the description has dropped it.
  live choices = Color.all.filter(color => color == row.color or state.light.colors.has(color))
  live is_here = outcome is :accepted(arc) and arc.covers(voyage.ship.bearing_to_light)

  <li class.here={@is_here} class.refused={outcome is :refused(_)}>
    <span class="row-number">"{number}"</span>
    if state.light.is_alternating {
      <span class="color">"Lit"</span>
    } else {
      <span class="color">
        <i style.background-color={row.color.paint}></i>
        <select
          aria-label="Color of sector {number}"
          value={row.color}
          on.change={state.change_row(Row { ..row, color: value })}
        >
          for color in @choices { <option value={color.name}>{color.title}</option> }
        </select>
      </span>
    }
    <input
      id="from-{row.id}"
      aria-label="Sector {number} from"
      placeholder="from"
      inputmode="decimal"
      autocomplete="off"
      maxlength="12"
      value={row.from}
      on.input={state.change_row(Row { ..row, from: value })}
    />
    <span class="muted">"to"</span>
    <input
      id="to-{row.id}"
      aria-label="Sector {number} to"
      placeholder="to"
      inputmode="decimal"
      autocomplete="off"
      maxlength="12"
      value={row.to}
      on.input={state.change_row(Row { ..row, to: value })}
    />
    <small class="outcome">
      match outcome {
        :accepted(arc) => { {summary(arc, @is_here)} }
        :unfinished => "It needs both bearings."
        :refused(reason) => { {reason} }
      }
    </small>
    <button
      class="ghost icon"
      aria-label="Remove sector {number}"
      on.click={replacing.remove_sector(row.id)}
    >
      <Icon name={icons.x}/>
    </button>
  </li>
}

fn summary(arc: Arc, is_here: Bool) -> Text {
  var text = "{scaled_text(arc.width(), 1)}° wide"
  if arc.crosses_north() { text.add(", across north") }
  if is_here { text.add(" · you're in it") }
  text
}
