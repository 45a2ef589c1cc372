import ./logbook { Day }

fn flight(drifts: [Vector]) -> Logbook {
  Logbook { days: drifts.map(drift => Day { resting: none, calls: [sky.hover; 6], drift }) }
}

// Whether the palace is drawn in the dotted area, going by the cell on its right.
fn is_on_dots(position: Vector) -> Bool { draw(flight([position])).contains("@.") }

test "the dots cover the places from which the palace lands on Lake Halcyon" {
  corner = sky.home.minus(Vector { east: sky.leeway, south: sky.leeway })
  expect is_on_dots(corner)
  expect not is_on_dots(corner.minus(Vector { east: 0, south: 1 }))
  expect draw(flight([corner.minus(Vector { east: 1, south: 0 })])).contains("@" + ".".repeat(30))
}

test "the track runs from the start to the palace" {
  lines = draw(flight([Vector { east: 7, south: 11 }, Vector { east: 6, south: 9 }])).lines()
  expect lines[..5].map(line => line.first_bytes(30).trim_end())
    == ["  | +", "  |", "  |", "  |        1", "  |              @"]
}

type Leagues = Int where -19 <= it <= 19

test "the palace is on the map wherever it drifts" (drifts: [(Leagues, Leagues); 7]) {
  map = draw(flight(drifts.map(((east, south)) => Vector { east, south })))
  expect map.lines().count(line => line.starts_with("  |") and line.contains("@")) == 1
}
