// Keeps the light and the ship in the page's address, so that they outlast a reload and can be sent
// to a shipmate.
import browser
import router
import widgets/toasts
import ./rules/link {
  pack_lengths, pack_lists, pack_numbers, unpack_lengths, unpack_lists, unpack_numbers,
}
import ./rules/numbers { read_scaled, scaled_text }
import ./state
import ./voyage

live wanted = current_link()

// While what's typed can't be read, the link has both that and the light that's still showing.
fn current_link() -> Href {
  sectors = pack_lists(state.lists)
  own = pack_numbers(state.own_lists)
  lengths = pack_lengths(state.lengths)
  bearing = scaled_text(voyage.ship.bearing_to_light, 1)
  off = scaled_text(voyage.ship.distance, 1)
  eye = scaled_text(voyage.ship.eye, 2)
  if state.complaint is none {
    "?light={state.typed}&sectors={sectors}&bearing={bearing}&off={off}&eye={eye}&lengths={lengths}&own={own}"
  } else {
    "?light={state.readable}&typed={state.typed}&sectors={sectors}&bearing={bearing}&off={off}&eye={eye}&lengths={lengths}&own={own}"
  }
}

// The address is left alone until something changes, so the page's own address stays short.
var written: Href? = none

task follow_changes {
  restart on @wanted

  if @written is none {
    read_address()
    @written = @wanted
  }

  // Browsers limit how often an address may change, and a drag would change it at every frame.
  await sleep(300ms)
  if @written != @wanted { write_address() }
}

fn read_address() {
  light = router.query("light") else return
  state.set_description(light.first_chars(state.longest_description))
  if router.query("typed") is some(typed) {
    state.set_description(typed.first_chars(state.longest_description))
  }

  own = unpack_numbers(router.query("own") else "")
  state.set_lists(unpack_lists(router.query("sectors") else ""), own)
  state.set_lengths(unpack_lengths(router.query("lengths") else ""))
  if tenths_in("bearing") is some(bearing) { voyage.set_bearing(bearing) }
  if tenths_in("off") is some(distance) { voyage.set_distance(distance) }
  if tenths_in("eye") is some(tenths) { voyage.set_eye(tenths * 10) }
}

fn tenths_in(name: Str) -> Int? { read_scaled(try router.query(name), 1) }

fn write_address() {
  @written = @wanted
  router.replace(@wanted)
}

pub action copy_link() {
  skip if running

  write_address()
  if await Clipboard.write(window.location.href) {
    toasts.show("A link to this light was copied.", kind: :success)
  } else {
    toasts.show("This browser wouldn't copy it. The link is in the address bar.", kind: :warning)
  }
}
