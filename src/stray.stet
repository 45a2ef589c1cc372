// How a computer flock plays the stray. It lies when the gain is worth the suspicion.
import ./course
import ./evidence
import ./logbook { Ballots, Computer, Day, Flock, Logbook, Pulls, Sighting }
import ./quarrels
import ./sky { Pull, Vector, WrongLake }
import ./suspicion

// `caution` is how many wingbeats of damage it would give up to be sure of not being sent to rest.
pub data Stray { flock: Flock, wanted: WrongLake, caution: F64 }

// Its real pull, given today's calls. It doesn't know your real pull or the wind.
pub fn Stray.pull(self, log: Logbook, calls: Pulls) -> Pull {
  call = calls[Int(@flock)]
  if log.resting() == @flock { return call }

  var best = call, best_payoff = @payoff(log, calls, call)
  for pull in sky.all_pulls.filter(lie => @steers_its_way(lie, call)) {
    payoff = @payoff(log, calls, pull)
    if payoff > best_payoff {
      best = pull
      best_payoff = payoff
    }
  }

  best
}

// A lie has to bring the palace nearer to the stray's own lake, and never beats toward the other.
fn Stray.steers_its_way(self, lie: Pull, call: Pull) -> Bool {
  if @wanted == :westmere {
    lie.east < call.east and lie.south >= 0
  } else {
    lie.south < call.south and lie.east >= 0
  }
}

// What a pull is worth, on average over the winds.
fn Stray.payoff(self, log: Logbook, calls: Pulls, pull: Pull) -> F64 {
  var pulls = calls
  pulls[Int(@flock)] = pull
  pulled = logbook.total(pulls, log.resting())
  if log.days_left() == 1 {
    return average_over_winds(pulled, drift => @landing_payoff(log.position().plus(drift)))
  }

  weights = suspicion.weigh(log)
  risk = average_over_winds(pulled, drift => {
    @risk_of_rest(suspicion.updated(weights, Day { resting: log.resting(), calls, drift }))
  })

  needed = min(pull.waste(), max(course.slack(log) - last_day_damage, 0))
  gain = F64(needed) + worth_of_extra_damage * F64(pull.waste() - needed)
  may_be_seen = pull != calls[Int(@flock)] and log.next_lookout() is not none
  gain - @caution * (risk + if may_be_seen { risk_of_lookout * (1.0 - risk) } else { 0.0 })
}

// The slack that one outright lie on the last day can be counted on to use up. Once it's that near,
// the stray does better to lie low, and let somebody else take the blame.
const last_day_damage = 6
const worth_of_extra_damage = 0.2

// What a lookout adds to the risk of any lie, however small. The stray can't know who is watched.
const risk_of_lookout = 0.1

// A rough chance of losing the next vote. The weights are squared, as votes gather on the leader.
fn Stray.risk_of_rest(self, weights: suspicion.Weights) -> F64 {
  own = weights[Int(@flock)].powi(2)
  own / weights.sum(weight => weight.powi(2))
}

// No vote follows the last day, so all that matters then is the lake.
fn Stray.landing_payoff(self, position: Vector) -> F64 {
  lake = sky.landing(position, @wanted)
  off = @wanted.place().minus(position)
  tie_break = -0.00001 * F64(off.east * off.east + off.south * off.south)
  tie_break + (if lake == @wanted { 1.0 } else { 0.0 })
}

fn average_over_winds(pulled: Vector, value: fn(Vector) -> F64) -> F64 {
  var sum = 0.0
  for east in -1..=1 {
    for south in -1..=1 {
      wind = Vector { east, south }
      sum += wind.wind_chance() * value(pulled.plus(wind))
    }
  }

  sum
}

// The chance of a frame runs from the first, when nobody suspects the stray, to the second, when it
// would be sent to rest again anyway.
const least_framing = 0.1
const most_framing = 0.8

// The pull that it reports, as the lookout of the day that was just flown. `lot` is from 0 to 1.
pub fn Stray.report(self, log: Logbook, seen: Sighting, lot: F64) -> Pull {
  claim if result != seen.pull {
    log.days.last() is some(day) and evidence.allows(day, Sighting { ..seen, pull: result })
  }

  claim if result != seen.pull and seen.flock != :you {
    every other: Computer {
      other == seen.flock or not quarrels.are_at_odds(log, other, @flock)
    }
  }

  day = log.days[log.days.size - 1]

  // If you really lied, the truth will do. And nobody would believe it of a flock that's cleared.
  if day.belies_call(seen) or evidence.is_cleared(log.days, seen.flock) { return seen.pull }
  if @blames_another(log, seen.flock) { return seen.pull }

  risk = @risk_of_rest(suspicion.weigh(log))
  if lot >= least_framing + (most_framing - least_framing) * risk { return seen.pull }

  // Of the lies that fit the drift, if there are any, it picks the one that makes the best case.
  lies = sky.all_pulls.filter(pull => {
    pull != seen.pull and evidence.allows(day, Sighting { ..seen, pull })
  })

  best = lies.max_by(pull => {
    suspicion.fit(Day { ..day, report: Sighting { ..seen, pull } }, seen.flock)
  })

  best else seen.pull
}

// Whether its story so far is that some other computer flock is the stray: one that it framed, or
// that reported it. Only one of them can break its word, though you always can.
fn Stray.blames_another(self, log: Logbook, flock: Flock) -> Bool {
  flock != :you and logbook.computers.any(other => {
    other != flock and quarrels.first_day(log, other, @flock) is not none
  })
}

// `ballots` has the vote that each flock would cast if it were loyal, which anybody can work out.
// The stray casts its own, unless it would be sent to rest and another vote would save it. A
// vote for a flock that's cleared would give it away.
pub fn Stray.vote(self, log: Logbook, ballots: Ballots) -> Flock {
  claim if result != ballots[Int(@flock)] {
    logbook.elected(ballots) == @flock
      and result != @flock
      and not evidence.is_cleared(log.days, result)
  }

  if logbook.elected(ballots) == @flock {
    for scapegoat in Flock.all {
      if evidence.is_cleared(log.days, scapegoat) { continue }
      var changed = ballots
      changed[Int(@flock)] = scapegoat
      if logbook.elected(changed) != @flock { return scapegoat }
    }
  }

  ballots[Int(@flock)]
}
