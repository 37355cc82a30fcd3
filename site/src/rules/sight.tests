import ./bearing { Arc }
import ./helpers { light_in }
import ./sectors { Sector }

fn three_sectors() -> Sectors {
  var sectors = Sectors()
  sectors.add(Sector { color: :green, arc: Arc { from: 2900, to: 3500 } })
  sectors.add(Sector { color: :white, arc: Arc { from: 3500, to: 150 } })
  sectors.add(Sector { color: :red, arc: Arc { from: 150, to: 800 } })
  sectors
}

fn sight_of(text: Str, sectors: Sectors, degrees: Int, tenths: Int, eye_meters: Int = 4) -> Sight {
  ship = Ship { bearing_to_light: degrees * 10, distance: tenths, eye: eye_meters * 100 }
  look(light_in(text), sectors, ship)
}

test "the trainee's light, from all round" {
  (text, sectors) = ("Fl(3) WRG 15s 21m 15-11M", three_sectors())
  expect sight_of(text, sectors, 0, 136) == :seen([:white])
  expect sight_of(text, sectors, 0, 137) == :out_of_reach(:white, :below_horizon)
  expect sight_of(text, sectors, 0, 150, eye_meters: 16) == :seen([:white])
  expect sight_of(text, sectors, 0, 151, eye_meters: 16) == :out_of_reach(:white, :too_faint)
  expect sight_of(text, sectors, 349, 110) == :seen([:green])
  expect sight_of(text, sectors, 349, 111) == :out_of_reach(:green, :too_faint)
  expect sight_of(text, sectors, 15, 110) == :seen([:red])
  expect sight_of(text, sectors, 15, 111) == :out_of_reach(:red, :too_faint)
  expect sight_of(text, sectors, 180, 10) == :obscured
}

test "without sectors, one color shows all round, and several can't be placed" {
  expect sight_of("Fl R 5s 9m 4M", Sectors(), 180, 40) == :seen([:red])
  expect sight_of("Fl WR 5s 9m 4M", Sectors(), 180, 40) == :needs_sectors
}

test "an alternating light loses its weaker color first" {
  text = "Al.RW 10s 50m 10/14M"
  expect sight_of(text, Sectors(), 90, 100) == :seen([:red, :white])
  expect sight_of(text, Sectors(), 90, 101) == :seen([:white])
  expect sight_of(text, Sectors(), 90, 141) == :out_of_reach(:white, :too_faint)
  expect sight_of(text, three_sectors(), 0, 50) == :seen([:red, :white])
  expect sight_of(text, three_sectors(), 180, 50) == :obscured
}
