// All that you know during a flight. What's printed before the ending is made from this alone.
import ./evidence
import ./logbook { Flock, Logbook, Sighting }
import ./sky { Pull, Vector, WrongLake }

pub data View {
  log: Logbook,
  your_pulls: List<Pull>,
  your_sightings: List<Sighting?>,  // A day's is none unless you kept lookout.
  wanted: WrongLake?,               // This is none unless you're the stray.
} where your_pulls.size == log.days.size and your_sightings.size == log.days.size

// If you're the stray, what matters is what the others can rule out.
pub fn View.is_cleared(self, suspect: Flock) -> Bool {
  // Another flock is cleared exactly when some day rules it out, however long ago that was.
  claim if suspect != :you {
    result == any at, day in @log.days {
      evidence.rules_out(day, suspect, if @wanted is none { @your_pulls[at] } else { none })
    }
  }

  if @wanted is not none { return evidence.is_cleared(@log.days, suspect) }
  suspect != :you and evidence.is_cleared_for_you(@log.days, @your_pulls, suspect)
}

// What you added to the gap on the day at this index, by breaking your word.
pub fn View.your_lie(self, at: Int) -> Vector {
  day = @log.days[at]
  if day.resting == :you { return sky.still }
  @your_pulls[at].vector().minus(day.calls[Int(Flock.you)].vector())
}

// What you saw on the day that was just flown, if you kept lookout.
pub fn View.your_last_sighting(self) -> Sighting? { try @your_sightings.last() }

// If you're loyal, a computer flock that you saw break its word, or that falsely reported you. Only
// the stray does either.
pub fn View.known_stray(self) -> Flock? {
  if @wanted is not none { return none }

  for at, day in @log.days {
    if @your_sightings[at] is some(seen) and day.belies_call(seen) { return seen.flock }
    if day.report is some(report) and report.flock == :you and report.pull != @your_pulls[at] {
      return day.resting
    }
  }

  none
}
