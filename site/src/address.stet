// Keeps the light and the ship in the page's address, so that they outlast a reload and can be sent
// to a shipmate.
import browser
import router
import widgets/toasts
import ./rules/link {
  pack_lengths, pack_lists, pack_own, unpack_lengths, unpack_lists, with_owners,
}
import ./rules/numbers { read_scaled, scaled_text }
import ./rules/ship { Ship }
import ./rules/work { Work }
import ./state
import ./voyage

live wanted = link_to(state.work, voyage.ship)

fn link_to(work: Work, ship: Ship) -> Href {
  // While what's typed can't be read, the link has both that and the light that's still showing.
  description: Href = if work.complaint is none {
    "?light={work.typed}"
  } else {
    "?light={work.readable}&typed={work.typed}"
  }

  sectors = pack_lists(work.rows())
  own = pack_own(work.lists)
  lengths = pack_lengths(work.lengths)
  bearing = scaled_text(ship.bearing_to_light, 1)
  off = scaled_text(ship.distance, 1)
  eye = scaled_text(ship.eye, 2)
  "{description}&sectors={sectors}&bearing={bearing}&off={off}&eye={eye}&lengths={lengths}&own={own}"
}

// The address is left alone until something changes, so the page's own address stays short.
var written: Href? = none

task follow_changes {
  restart on @wanted

  if @written is none {
    read_address()
    @written = @wanted
  }

  // Browsers limit how often an address may change, and a drag would change it at every frame.
  await sleep(300ms)
  if @written != @wanted { write_address() }
}

fn read_address() {
  // The work goes in before the ship, since its lights decide how far off she can be.
  state.replace_work(work_in_address() else return)
  if tenths_in("bearing") is some(bearing) { voyage.set_bearing(bearing) }
  if tenths_in("off") is some(distance) { voyage.set_distance(distance) }
  if tenths_in("eye") is some(tenths) { voyage.set_eye(tenths * 10) }
}

fn work_in_address() -> Work? {
  var work = Work(state.first_example)

  // These are entered in the order that she typed them. `light` is then the last description that
  // could be read, and goes on showing beside a `typed` that can't be.
  work.describe(try description_in("light"))
  if description_in("typed") is some(typed) { work.describe(typed) }

  lists = unpack_lists(router.query("sectors") else "")
  work.lists = with_owners(lists, router.query("own") else "", work)
  work.lengths = unpack_lengths(router.query("lengths") else "")
  work
}

fn description_in(name: Str) -> Text? {
  router.query(name).map(text => Text(text.first_chars(state.longest_description)))
}

fn tenths_in(name: Str) -> Int? { read_scaled(try router.query(name), 1) }

fn write_address() {
  @written = @wanted
  router.replace(@wanted)
}

pub action copy_link() {
  skip if running

  write_address()
  if await Clipboard.write(window.location.href) {
    toasts.show("A link to this light was copied.", kind: :success)
  } else {
    toasts.show("This browser wouldn't copy it. The link is in the address bar.", kind: :warning)
  }
}
