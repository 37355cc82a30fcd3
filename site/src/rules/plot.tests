import ./helpers { light_in }

fn sectors_of(limits: [(Bearing, Bearing)]) -> Sectors {
  var sectors = Sectors()
  for (from, to) in limits { sectors.add(Sector { color: :white, arc: Arc { from, to } }) }
  sectors
}

fn radius_for(text: Str) -> Int { chart_radius(light_in(text)) }

expect ["Fl WRG 15-11M", "Fl 99M", "Fl 1M", "Fl 21m", "Fl"].map(text => radius_for(text))
  == [200, 1200, 20, 320, 60]

test "the gaps between sectors are obscured, across north too" {
  light = light_in("Fl 5s")
  expect obscured_arcs(light, sectors_of([(2000, 3000), (100, 900), (900, 1000)]))
    == [Arc { from: 3000, to: 100 }, Arc { from: 1000, to: 2000 }]
  expect obscured_arcs(light, sectors_of([(0, 0)])).is_empty()
}

test "only the labels of a narrow sector are moved" {
  found = limits(sectors_of([(3590, 10), (900, 1800)]).all)
  expect found.map(limit => (limit.bearing, limit.label_at))
    == [(10, 55), (900, 900), (1800, 1800), (3590, 3545)]
}

expect limits(sectors_of([(0, 0)]).all).is_empty()
