import ./fixtures { Offset, day_with_gap, south, west }

// Canada rests.
fn cleared_for_you(across: Int, down: Int, your_pull: Pull) -> List<Flock> {
  day = day_with_gap(:canada, across, down)
  Flock.all[1..].filter(flock => is_cleared_for_you([day], [your_pull], flock))
}

test "a gap that the wind could make clears nobody" {
  expect cleared_for_you(each(-1..2), each(-1..2), south) == []
}

test "a lie clears the flock that was resting" {
  expect cleared_for_you(-2, 0, south) == [Flock.canada]
}

test "a big lie clears the flocks whose calls left no room for it" {
  expect cleared_for_you(-6, 0, south)
    == [Flock.barnacle, Flock.canada, Flock.greylag, Flock.pinkfoot]
}

test "your own lie doesn't clear a resting stray, for you or for anybody" {
  expect cleared_for_you(-3, -3, west) == []
  expect not is_cleared([day_with_gap(:canada, -3, -3)], :canada)
}

test "the other flocks clear a suspect when your lie couldn't be the cause" {
  days = [day_with_gap(:canada, -6, 0)]
  expect Flock.all.filter(flock => not is_cleared(days, flock)) == [Flock.snow]
}

// Tries every pull that you and the suspect could have made, and sees what that leaves to the wind.
fn could_happen(day: Day, suspect: Flock, your_pull: Pull?) -> Bool {
  for yours in sky.all_pulls {
    if your_pull is some(known) and known != yours { continue }
    for theirs in sky.all_pulls {
      var wind_east = day.drift.east, wind_south = day.drift.south
      for flock in Flock.all {
        if day.resting == flock { continue }
        pull = if flock == :you {
          yours
        } else if flock == suspect {
          theirs
        } else {
          day.calls[Int(flock)]
        }

        wind_east -= pull.east
        wind_south -= pull.south
      }

      if -1 <= wind_east <= 1 and -1 <= wind_south <= 1 { return true }
    }
  }

  false
}

test "a suspect is cleared exactly when a search finds no way for it to be the stray" (
  resting: Flock?,
  calls: logbook.Pulls,
  across: Offset,
  down: Offset,
  your_pull: Pull?,
) {
  drift = logbook.total(calls, resting).plus(Vector { east: across, south: down })
  day = Day { resting, calls, drift }
  for suspect in Flock.all {
    expect rules_out(day, suspect, your_pull) == not could_happen(day, suspect, your_pull)
  }
}
