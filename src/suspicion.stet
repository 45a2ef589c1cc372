// Weighs the suspects by Bayes' rule: how likely would these drifts and reports be, if that flock
// were the stray?
import ./evidence
import ./logbook { Day, Flock, Logbook, Sighting }
import ./sky { Pull, Vector }

// A number for each flock, in the table's order.
pub type Weights = [F64; logbook.flock_count]

pub const even_weights: Weights = [1.0; logbook.flock_count]

// What the flocks believe about how often a word is kept.
const stray_honesty = 0.5
const your_honesty_if_loyal = 0.85

// And about how often a lookout's report is true. They don't quite trust even a loyal flock's, so
// that no report ever rules a suspect out. They expect far fewer frames from one another than the
// stray makes. Otherwise a frame wouldn't pay, and a loyal player would hardly ever lose.
table truthfulness(is_you: Bool, is_stray: Bool) -> F64 {
  true  | false => 0.97
  true  | true  => 0.85
  false | false => 0.999
  false | true  => 0.97
}

// You start with this much more weight than the others. Without it, a player who is the stray can
// win too easily by lying outright every day.
const distrust_of_newcomer = 1.5

// The chance of each of `sky.all_pulls`, for a flock that made this call.
fn habits(call: Pull, honesty: F64, appeal: fn(Pull) -> F64) -> List<F64> {
  whole = sky.all_pulls.sum(pull => if pull == call { 0.0 } else { appeal(pull) })
  sky.all_pulls.map(pull => if pull == call {
    honesty
  } else {
    (1.0 - honesty) * appeal(pull) / whole
  })
}

// A stray's lies nearly always hold the palace back. Any other is unlikely, but not impossible.
fn stray_habits(call: Pull) -> List<F64> {
  habits(call, stray_honesty, pull => if pull.waste() > call.waste() { 1.0 } else { 0.05 })
}

// The chance that a flock with these habits and the wind, between them, move the palace this far.
fn chance_with_wind(distance: Vector, chances: [F64]) -> F64 {
  if distance.beats_beyond_wind() > sky.max_beats { return 0.0 }
  var sum = 0.0
  for at, pull in sky.all_pulls {
    sum += chances[at] * distance.minus(pull.vector()).wind_chance()
  }

  sum
}

// The chance of this report, if the suspect is the stray and the watched flock made the real pull.
fn report_chance(day: Day, report: Sighting, suspect: Flock, real: Pull) -> F64 {
  trust = truthfulness(day.resting == :you, day.resting == suspect)
  if report.pull == real { trust } else { (1.0 - trust) / F64(sky.all_pulls.size - 1) }
}

// A flock's habits. If the report is about it, each is the chance of that pull and the report too.
fn habits_with_report(day: Day, suspect: Flock, flock: Flock) -> List<F64> {
  call = day.calls[Int(flock)]
  var chances = if flock == suspect {
    stray_habits(call)
  } else {
    habits(call, your_honesty_if_loyal, _ => 1.0)
  }

  if day.report is some(said) and said.flock == flock {
    for at, pull in sky.all_pulls { chances[at] *= report_chance(day, said, suspect, pull) }
  }

  chances
}

// The chance of this day's drift and its report, if the suspect is the stray.
fn day_chance(day: Day, suspect: Flock) -> F64 {
  // Any other flock kept its word, so a report about it has no bearing on the drift.
  if day.report is some(said) and said.flock != suspect and said.flock != :you {
    call = day.calls[Int(said.flock)]
    return report_chance(day, said, suspect, call)
      * day_chance(Day { ..day, report: none }, suspect)
  }

  rest = evidence.unexplained(day, suspect, :you)
  suspect_habits = habits_with_report(day, suspect, suspect)
  if suspect == :you or day.resting == :you {
    return if day.resting == suspect {
      rest.wind_chance()
    } else {
      chance_with_wind(rest, suspect_habits)
    }
  }

  your_habits = habits_with_report(day, suspect, :you)
  if day.resting == suspect { return chance_with_wind(rest, your_habits) }

  var sum = 0.0
  for at, yours in sky.all_pulls {
    sum += your_habits[at] * chance_with_wind(rest.minus(yours.vector()), suspect_habits)
  }

  sum
}

// Whether the flock was working, and called for less than a full pull toward home.
pub fn called_astray(day: Day, flock: Flock) -> Bool {
  day.resting != flock and day.calls[Int(flock)].waste() > 0
}

// How well this day and its report fit the suspect's being the stray. Steering away openly counts
// as well as lying.
pub fn fit(day: Day, suspect: Flock) -> F64 {
  waste = if called_astray(day, suspect) { day.calls[Int(suspect)].waste() } else { 0 }
  day_chance(day, suspect) * F64(1 + 2 * waste)
}

pub fn weigh(log: Logbook) -> Weights {
  var weights = even_weights
  weights[Int(Flock.you)] = distrust_of_newcomer
  for day in log.days { weights = updated(weights, day) }
  weights
}

pub fn updated(weights: Weights, day: Day) -> Weights {
  var next = weights
  for flock in Flock.all { next[Int(flock)] *= fit(day, flock) }
  next
}

// The suspect's part of all the suspicion, from 0 to 1.
pub fn share(weights: Weights, suspect: Flock) -> F64 { weights[Int(suspect)] / weights.sum() }
