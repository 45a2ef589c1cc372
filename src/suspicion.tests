import ./fixtures { Offset, day_with_gap, east, south, west }

fn prime_suspect(days: [Day]) -> Flock? {
  Flock.all.max_by(flock => share(weigh(Logbook { days: copy days }), flock))
}

test "a lie that fits one flock's call points to that flock" {
  expect prime_suspect([day_with_gap(none, -4, 0)]) == :snow
}

test "a quiet day points to the flock that rested" {
  expect prime_suspect([day_with_gap(:greylag, 0, 0)]) == :greylag
}

test "a lie points away from the flock that rested" {
  expect share(weigh(Logbook { days: [day_with_gap(:greylag, -3, -3)] }), :greylag) < 0.05
}

test "steering away openly draws suspicion" {
  calls = [west, south, south, south, south, east]
  expect prime_suspect([Day { resting: none, calls, drift: logbook.total(calls, none) }]) == :you
}

// The suspect's share after one day, on which the lookout said that Canada made this pull.
fn share_after(day: Day, pull: Pull, suspect: Flock) -> F64 {
  share(updated(even_weights, Day { ..day, report: Sighting { flock: :canada, pull } }), suspect)
}

test "a report that the drift bears out points to the flock that it accuses" {
  day = day_with_gap(each(Flock.you, Flock.greylag), -3, -3)
  expect share_after(day, west, :canada) > 0.9
  expect share_after(day, south, :canada) < 0.05
}

test "a report that the drift belies points to the lookout" {
  lookout = each(Flock.you, Flock.greylag)
  expect share_after(day_with_gap(lookout, 0, 0), west, lookout) > 0.5
}

test "a suspect has no weight exactly when the drift rules it out, whatever is reported" (
  resting: Flock?,
  calls: logbook.Pulls,
  across: Offset,
  down: Offset,
  report: Sighting?,
) {
  drift = logbook.total(calls, resting).plus(Vector { east: across, south: down })
  day = Day { resting, calls, drift }
  for suspect in Flock.all {
    expect (fit(day, suspect) == 0.0) == evidence.rules_out(day, suspect, none)
    expect (fit(Day { ..day, report }, suspect) == 0.0) == evidence.rules_out(day, suspect, none)
  }
}

test "the chances of all the drifts add up to one" {
  resting: Flock? = each(none, Flock.you, Flock.snow)
  suspect = each(Flock.you, Flock.snow)
  var sum = 0.0
  for across in -13..=13 {
    for down in -13..=13 {
      sum += day_chance(day_with_gap(resting, across, down), suspect)
    }
  }

  expect (sum - 1.0).abs() < 0.000001
}

test "the chances of all the reports about a flock add up to that of the drift" {
  lookout = each(Flock.you, Flock.snow, Flock.canada)
  day = day_with_gap(lookout, -1, -1)
  for suspect in Flock.all {
    for flock in logbook.workers(lookout) {
      sum = sky.all_pulls.sum(
        pull => day_chance(Day { ..day, report: Sighting { flock, pull } }, suspect)
      )
      expect (sum - day_chance(day, suspect)).abs() < 0.000001
    }
  }
}
