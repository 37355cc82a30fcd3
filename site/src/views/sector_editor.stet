// The rows where the trainee copies each sector's color and limits.
import icons { Icon }
import ../replacing
import ../rules/bearing { Arc }
import ../rules/color { Color }
import ../rules/examples { made_up }
import ../rules/numbers { scaled_text }
import ../rules/sector_rows { Outcome, Row, most_rows }
import ../rules/station { ShownLight }
import ../rules/words { numbered_with_verb }
import ../state
import ../voyage
import ./light_name { LightName, labeled }

fn add_sector(number: Int) {
  row = state.add_row(number)
  Window.focus(if row.from.is_blank() { "from-{number}-{row.id}" } else { "to-{number}-{row.id}" })
}

pub view SectorEditor() {
  <section id="sectors" class="panel" aria-label="Sectors" tabindex="-1">
    <header>
      <h2>"Sectors"</h2>
      if state.lights is [only] { <Buttons shown={only}/> }
    </header>
    <p class="muted">
      "Copy the true bearings as they're printed. They run clockwise, from the ship toward the light, "
      "so a sector from 340° to 020° lies to the south of it."
    </p>
    for shown in state.lights { <SectorList shown={shown}/> }
  </section>
}

view Buttons(shown: ShownLight) {
  <div class="buttons">
    <button
      class="ghost small"
      aria-label={labeled(shown, "Clear all")}
      disabled={shown.rows.is_empty()}
      on.click={replacing.clear_sectors(shown.number)}
    >
      "Clear all"
    </button>
    <button
      class="small"
      aria-label={labeled(shown, "Add a sector")}
      disabled={shown.rows.size >= most_rows}
      on.click={add_sector(shown.number)}
    >
      <Icon name={icons.plus}/>"Add a sector"
    </button>
  </div>
}

view SectorList(shown: ShownLight) {
  live invented = made_up(shown.rows)

  <div
    id="sectors-{shown.number}"
    class="light-{shown.number}"
    class.one-of-several={state.has_several}
    tabindex="-1"
  >
    if state.has_several {
      <header><LightName shown={shown}/><Buttons shown={shown}/></header>
    }
    if shown.rows.is_empty() { <p class="none">"There are no sectors yet."</p> }
    <ol>
      for index, row in shown.rows {
        <SectorRow
          shown={shown}
          row={row}
          number={index + 1}
          outcome={shown.survey.outcomes[index]}
        />
      }
    </ol>
    if not @invented.is_empty() { <small class="made-up">{made_up_text(@invented)}</small> }
  </div>
}

fn made_up_text(numbers: [Int]) -> Text {
  subject = numbered_with_verb("Sector", numbers, "is", "are")
  them = if numbers.size == 1 { "it" } else { "them" }
  "{subject} made up. Type your chart's over {them}, or remove {them}."
}

view SectorRow(shown: ShownLight, row: Row, number: Int, outcome: Outcome) {
  // The row's own color stays on the list even if the description has dropped it.
  live choices = Color.all.filter(color => color == row.color or shown.light().colors.has(color))
  live is_here = outcome is :accepted(arc) and arc.covers(voyage.ship.bearing_to_light)

  <li class.here={@is_here} class.refused={outcome is :refused(_)}>
    <span class="row-number">"{number}"</span>
    if shown.light().is_alternating {
      <span class="color">"Lit"</span>
    } else {
      <span class="color">
        <i style.background-color={row.color.paint}></i>
        <select
          aria-label={labeled(shown, "Color of sector {number}")}
          value={row.color}
          on.change={state.change_row(shown.number, Row { ..row, color: value })}
        >
          for color in @choices { <option value={color.name}>{color.title}</option> }
        </select>
      </span>
    }
    <input
      id="from-{shown.number}-{row.id}"
      aria-label={labeled(shown, "Sector {number} from")}
      placeholder="from"
      inputmode="decimal"
      autocomplete="off"
      maxlength="12"
      value={row.from}
      on.input={state.change_row(shown.number, Row { ..row, from: value })}
    />
    <span class="muted">"to"</span>
    <input
      id="to-{shown.number}-{row.id}"
      aria-label={labeled(shown, "Sector {number} to")}
      placeholder="to"
      inputmode="decimal"
      autocomplete="off"
      maxlength="12"
      value={row.to}
      on.input={state.change_row(shown.number, Row { ..row, to: value })}
    />
    <small class="outcome">
      match outcome {
        :accepted(arc) => { {summary(arc, @is_here)} }
        :unfinished => "It needs both bearings."
        :refused(reason) => { {reason} }
      }
    </small>
    <button
      class="ghost icon"
      aria-label={labeled(shown, "Remove sector {number}")}
      on.click={replacing.remove_sector(shown.number, row.id)}
    >
      <Icon name={icons.x}/>
    </button>
  </li>
}

fn summary(arc: Arc, is_here: Bool) -> Text {
  var text = "{scaled_text(arc.width(), 1)}° wide"
  if arc.crosses_north() { text.add(", across north") }
  if is_here { text.add(" · you're in it") }
  text
}
