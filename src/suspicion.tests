const south = Pull { east: 0, south: 3 }
const east = Pull { east: 3, south: 0 }

// Everybody calls south but Snow, who calls east.
fn day_with_gap(resting: Flock?, across: Int, down: Int) -> Day {
  calls = [south, south, south, south, south, east]
  Day {
    resting,
    calls,
    drift: logbook.total(calls, resting).plus(Vector { east: across, south: down }),
  }
}

fn prime_suspect(days: [Day]) -> Flock? { Flock.all.max_by(flock => share(weigh(days), flock)) }

test "a lie that fits one flock's call points to that flock" {
  expect prime_suspect([day_with_gap(none, -4, 0)]) == :snow
}

test "a quiet day points to the flock that rested" {
  expect prime_suspect([day_with_gap(:greylag, 0, 0)]) == :greylag
}

test "a lie points away from the flock that rested" {
  expect share(weigh([day_with_gap(:greylag, -3, -3)]), :greylag) < 0.05
}

test "steering away openly draws suspicion" {
  calls = [Pull { east: -3, south: 0 }, south, south, south, south, east]
  expect prime_suspect([Day { resting: none, calls, drift: logbook.total(calls, none) }]) == :you
}

type Offset = Int where -9 <= it <= 9

test "a suspect has no weight exactly when the day rules it out" (
  resting: Flock?,
  calls: logbook.Pulls,
  across: Offset,
  down: Offset,
) {
  drift = logbook.total(calls, resting).plus(Vector { east: across, south: down })
  day = Day { resting, calls, drift }
  for suspect in Flock.all {
    expect (fit(day, suspect) == 0.0) == evidence.rules_out(day, suspect, none)
  }
}

test "the chances of all the drifts add up to one" {
  resting: Flock? = each(none, Flock.you, Flock.snow)
  suspect = each(Flock.you, Flock.snow)
  var sum = 0.0
  for across in -13..=13 {
    for down in -13..=13 {
      sum += drift_chance(day_with_gap(resting, across, down), suspect)
    }
  }

  expect (sum - 1.0).abs() < 0.000001
}
