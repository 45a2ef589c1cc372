// What the recorded drifts rule out. Only two flocks can break their word: the stray, and you.
import ./logbook { Day, Flock, Sighting }
import ./sky { Pull, Vector }

// The part of a day's drift that's left once the calls of all but these flocks are taken out.
pub fn unexplained(day: Day, first: Flock, second: Flock) -> Vector {
  var rest = day.gap()
  if day.resting != first { rest = rest.plus(day.calls[Int(first)].vector()) }
  if day.resting != second and second != first { rest = rest.plus(day.calls[Int(second)].vector()) }
  rest
}

// Whether the wind could have made the rest of the drift, if just this flock broke its word.
pub fn allows(day: Day, sighting: Sighting) -> Bool {
  rest = unexplained(day, sighting.flock, sighting.flock)
  rest.minus(sighting.pull.vector()).beats_beyond_wind() == 0
}

// Whether no wind and no lies could have made this drift, if the suspect were the stray.
// `your_pull` is none for a computer flock, which can't know whether you kept your word.
pub fn rules_out(day: Day, suspect: Flock, your_pull: Pull?) -> Bool {
  var rest = unexplained(day, suspect, :you), unknown_beats = 0
  if suspect != :you and day.resting != suspect { unknown_beats += sky.max_beats }
  if day.resting != :you {
    match your_pull {
      some(pull) => rest = rest.minus(pull.vector())
      none => unknown_beats += sky.max_beats
    }
  }

  rest.beats_beyond_wind() > unknown_beats
}

// Whether the logbook alone clears the suspect, so that every flock knows it.
pub fn is_cleared(days: [Day], suspect: Flock) -> Bool {
  claim result == any day in days { rules_out(day, suspect, none) }

  days.any(day => rules_out(day, suspect, none))
}

// The same for you, who know your own pull on each day.
pub fn is_cleared_for_you(days: [Day], your_pulls: [Pull], suspect: Flock) -> Bool {
  require your_pulls.size == days.size

  for at, day in days {
    if rules_out(day, suspect, your_pulls[at]) { return true }
  }

  false
}
