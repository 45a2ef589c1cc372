import ./fixtures { day_with_gap }

// Whom the lookout watches in 500 tries, after a first day with a gap this far west.
fn picks(lookout: Flock, west: Int) -> List<Flock> {
  log = Logbook { days: [day_with_gap(none, -west, 0)] }
  var lots = random.new(1)
  List.filled_by(500, _ => pick(log, lookout, edit lots))
}

test "with nothing to go on, a lookout may watch any other flock, including yours" {
  expect Set.of(picks(:canada, 0)) == Set.of(logbook.workers(:canada))
}

test "a lookout favors the flock that it suspects, but not always" {
  // With no favorite, Snow would be watched about 100 times.
  expect 150 < picks(:canada, 2).count(flock => flock == :snow) < 500
}

test "a cornered stray still watches somebody else" { expect not picks(:snow, 6).has(:snow) }
