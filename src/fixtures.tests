// The pulls, days and flights that several modules' tests start from.
import ./journey { Journey }
import ./logbook { Computer, Day, Flock, Pulls }
import ./sky { Pull, Vector, WrongLake }

pub const usual = Pull { east: 1, south: 2 }
pub const south = Pull { east: 0, south: 3 }
pub const east = Pull { east: 3, south: 0 }
pub const west = Pull { east: -3, south: 0 }
pub const north = Pull { east: 0, south: -3 }

// Everybody calls south but Snow, so a big gap to the west can only be Snow's doing.
pub const snow_calls_east: Pulls = [south, south, south, south, south, east]

// A day with those calls, whose drift is this far east and south of them.
pub fn day_with_gap(resting: Flock?, across: Int, down: Int) -> Day {
  // The sums are written out, so that the gap doesn't depend on the code that's being tested.
  called = match resting {
    none => Vector { east: 3, south: 15 }
    some(:snow) => Vector { east: 0, south: 15 }
    some(_) => Vector { east: 3, south: 12 }
  }

  Day { resting, calls: snow_calls_east, drift: called.plus(Vector { east: across, south: down }) }
}

// For a generated gap, on one axis.
pub type Offset = Int where -9 <= it <= 9

// Every flock calls this pull on every day and keeps its word, and Canada rests.
pub fn fly_to_the_end(pull: Pull, stray: Flock, wanted: WrongLake) -> Journey {
  var journey = Journey.new(stray, wanted)
  stray_pull: Pull? = if stray == :you { none } else { pull }
  loop {
    watched = journey.log.next_lookout().map(_ => Flock.snow)
    journey.fly([pull; 6], pull, stray_pull, sky.calm, watched)
    if journey.is_over() { return journey }
    if journey.log.reporter() is not none { journey.record_report(pull) }
    journey.record_poll([Flock.canada; 6])
  }
}

// Your answer to each question that a day can ask. No day asks all five.
pub data Turn { call: Pull, pull: Pull, watch: Computer, report: Pull, vote: Computer }
