import ./fixtures { day_with_gap, snow_calls_east, usual }

const calls: Pulls = [usual; 6]
const snow = Stray { flock: :snow, wanted: :westmere, caution: 2.0 }

// A flight in which Canada has rested, with one day to go, that's headed this far short of home.
fn last_morning(east: Int, south: Int) -> Logbook {
  so_far = sky.home.minus(Vector { east, south }).minus(logbook.total(calls, :canada))
  var days = List.filled(5, Day { resting: :canada, calls, drift: sky.still })
  days.push(Day { resting: :canada, calls, drift: so_far })
  Logbook { days, polls: List.filled(6, [Flock.canada; 6]) }
}

test "a reckless stray pulls as hard as it can toward its own lake" {
  expect Stray { ..snow, caution: 0.0 }.pull(Logbook {}, calls).letters() == "www"
  expect Stray { ..snow, wanted: :northwater, caution: 0.0 }.pull(Logbook {}, calls).letters()
    == "nnn"
}

test "a timid stray keeps its word when a lie would give it away" {
  expect Stray { ..snow, caution: 100.0 }.pull(Logbook {}, snow_calls_east).letters() == "eee"
}

test "on the last day, even a timid stray goes for its lake" {
  expect Stray { ..snow, caution: 100.0 }.pull(last_morning(sky.leeway - 2, 0), calls).letters()
    == "www"
}

test "the stray changes its vote only to save itself" {
  expect snow.vote(Logbook {}, [:canada, :snow, :snow, :canada, :snow, :you]) == :canada
  expect snow.vote(Logbook {}, [:canada, :snow, :snow, :snow, :snow, :you]) == :you
  expect snow.vote(Logbook {}, [:canada, :canada, :snow, :canada, :snow, :you]) == :you
}

test "to save itself, the stray passes over a cleared flock for one that's still a suspect" {
  // Canada rested on a day with a gap that you couldn't have made alone.
  drift = logbook.total(calls, :canada).minus(Vector { east: 6, south: 0 })
  log = Logbook { days: [Day { resting: :canada, calls, drift }] }
  ballots: Ballots = [:canada, :greylag, :snow, :snow, :barnacle, :you]
  expect snow.vote(Logbook {}, ballots) == :canada
  expect snow.vote(log, ballots) == :greylag
}

// What Snow reports of Canada's pull, in 400 tries. Snow was the only flock to call east on the
// first day, when the palace drifted this far west of the calls.
fn reports_after(west: Int) -> List<Pull> {
  log = Logbook {
    days: [
      day_with_gap(none, -west, 0),
      Day { resting: :snow, calls, drift: logbook.total(calls, :snow) },
    ],
  }

  seen = Sighting { flock: :canada, pull: usual }
  List.filled_by(400, at => snow.report(log, seen, F64(at) / 400.0))
}

fn frames_after(west: Int) -> Int { reports_after(west).count(pull => pull != usual) }

test "the stray sometimes frames a flock, and more often when it's suspected already" {
  expect 0 < frames_after(0) < frames_after(2) - 50 and frames_after(2) < 400
}

// The next test tries every gap, but with just one lot and no earlier day.
test "a frame fits the drift" {
  expect reports_after(2).all(pull => pull.vector().minus(usual.vector()).beats_beyond_wind() == 0)
}

// The pulls that would make this gap along with some wind, if all the other calls were kept.
fn pulls_for_gap(call: Pull, gap: Vector) -> List<Pull> {
  sky.all_pulls.filter(pull => {
    -1 <= call.east + gap.east - pull.east <= 1 and -1 <= call.south + gap.south - pull.south <= 1
  })
}

test "whatever the call and the gap, the stray frames if a false pull fits, and only then" {
  (call, flock) = (each(sky.all_pulls), each(Flock.you, Flock.canada))
  var today = calls
  today[Int(flock)] = call
  for east in -8..=8 {
    for south in -8..=8 {
      gap = Vector { east, south }
      log = Logbook {
        days: [Day { resting: :snow, calls: today, drift: logbook.total(today, :snow).plus(gap) }],
      }

      lies = pulls_for_gap(call, gap).filter(pull => pull != call)
      said = snow.report(log, Sighting { flock, pull: call }, 0.0)
      expect if lies.is_empty() { said == call } else { lies.has(said) }
    }
  }
}

test "the stray doesn't frame a flock that the drifts have cleared" { expect frames_after(6) == 0 }

// Whom Snow is willing to frame, after a calm day for each of these lookouts and the flock that it
// accused.
fn framed_after(accusations: [(Flock, Flock)]) -> List<Flock> {
  var log = Logbook { days: [Day { resting: none, calls, drift: logbook.total(calls, none) }] }
  for (lookout, accused) in accusations {
    report = Sighting { flock: accused, pull: Pull { east: 0, south: 2 } }
    log.days.push(Day { resting: lookout, calls, drift: logbook.total(calls, lookout), report })
  }

  log.days.push(Day { resting: :snow, calls, drift: logbook.total(calls, :snow) })
  logbook.workers(:snow)
    .filter(flock => snow.report(log, Sighting { flock, pull: usual }, 0.0) != usual)
}

test "once it's at odds with a computer flock, the stray frames just that one, or you" {
  expect framed_after([(:snow, :canada)]) == [Flock.you, Flock.canada]
  expect framed_after([(:canada, :snow)]) == [Flock.you, Flock.canada]
  expect framed_after([(:snow, :canada), (:greylag, :snow)]) == [Flock.you]
}

test "a quarrel with you, or between others, doesn't tie the stray to a story" {
  quarrel: (Flock, Flock) = each((:snow, :you), (:you, :snow), (:canada, :you), (:you, :canada))
  expect framed_after([quarrel]) == logbook.workers(:snow)
}

test "a lookout makes a small lie not worth the risk" {
  wary = Stray { ..snow, caution: 12.0 }
  day = Day { resting: none, calls, drift: logbook.total(calls, none) }
  watched = Logbook { days: [day], polls: [[Flock.canada; 6]] }
  small_lie = Pull { east: 0, south: 2 }
  expect wary.payoff(Logbook {}, calls, small_lie) > wary.payoff(Logbook {}, calls, usual)
  expect wary.payoff(watched, calls, small_lie) < wary.payoff(watched, calls, usual)
}
