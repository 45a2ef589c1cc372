import ./logbook { Day }
import ./sky { Pull, Vector }

const south = Pull { east: 0, south: 3 }
const east = Pull { east: 3, south: 0 }

// Everybody called south but Snow, who called east, and the palace drifted this far west of that.
fn picks(lookout: Flock, west: Int) -> List<Flock> {
  calls = [south, south, south, south, south, east]
  drift = logbook.total(calls, none).minus(Vector { east: west, south: 0 })
  log = Logbook { days: [Day { resting: none, calls, drift }] }
  var lots = random.new(1)
  List.filled_by(500, _ => pick(log, lookout, edit lots))
}

test "with nothing to go on, a lookout may watch any other flock, including yours" {
  expect Set.of(picks(:canada, 0)) == Set.of(logbook.workers(:canada))
}

test "a lookout favors the flock that it suspects, but not always" {
  // With no favorite, Snow would be watched about 100 times.
  expect 150 < picks(:canada, 2).count(flock => flock == :snow) < 500
}

test "a cornered stray still watches somebody else" { expect not picks(:snow, 6).has(:snow) }
