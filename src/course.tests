import ./fixtures { usual }
import ./logbook { Day }

// Flies every day but the last `days_left` just as it was called, with no wind.
fn honest_flight(seed: Int, your_call: Pull, resting: Flock, days_left: Int = 0) -> Logbook {
  var log = Logbook {}, rng = random.new(seed)
  while log.days_left() > days_left {
    calls = fill_in(log, your_call, edit rng)
    log.days.push(Day { resting: log.resting(), calls, drift: logbook.total(calls, log.resting()) })
    log.polls.push([resting; 6])
  }

  log
}

test "honest flocks reach home, whoever rests and however you split your beats" (
  seed: Int,
  resting: Flock,
) {
  east = each(0..4)
  log = honest_flight(seed, Pull { east, south: 3 - east }, resting)
  expect to_home(log).beats() <= 2
}

test "computer flocks call a full pull toward home, and a resting flock calls nothing" (
  seed: Int,
  your_call: Pull,
  resting: Flock,
) {
  for day in honest_flight(seed, your_call, resting).days {
    for flock in Flock.all {
      call = day.calls[Int(flock)]
      if day.resting == flock {
        expect call == sky.hover
      } else if flock == :you {
        expect call == your_call
      } else {
        expect call.waste() == 0
      }
    }
  }
}

test "slack falls by the beats that are wasted" {
  expect slack(Logbook {}) == 2 * sky.leeway
  expect slack(honest_flight(1, usual, :snow, days_left: 1)) == 2 * sky.leeway
  expect slack(honest_flight(1, sky.hover, :snow, days_left: 5)) == 2 * sky.leeway - 6
}
