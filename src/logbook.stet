// Everything that happens in the open: calls, drifts and ballots. There are no secrets here, so
// whatever is worked out from a Logbook is something that any flock could know.
import ./sky { Pull, Vector }

pub table Flock | title: Str {
  you           | "You"
  barnacle      | "Barnacle"
  canada        | "Canada"
  greylag       | "Greylag"
  pinkfoot      | "Pinkfoot"
  snow          | "Snow"
}

pub type Computer = Flock where it != :you

pub const computers: [Computer; 5] = [:barnacle, :canada, :greylag, :pinkfoot, :snow]
pub const flock_count = 6
pub const day_count = 7

// The code finds a day by its index, which is `at` in every list that has an entry for each day.
// The player hears of it by its number, counted from 1, so a number is only for what's said.
pub type DayNumber = Int where it >= 1

pub fn day_number(at: Int) -> DayNumber { at + 1 }

// These have an entry for each flock, in the table's order.
pub type Pulls = [Pull; flock_count]
pub type Ballots = [Flock; flock_count]

// One working flock's pull, as a lookout saw it, or says that it did.
pub data Sighting { flock: Flock, pull: Pull }

// Nobody rests on the first day. On days 2 to 6, the resting flock adds its report once the drift
// is known. A report may be false.
pub data Day { resting: Flock?, calls: Pulls, drift: Vector, report: Sighting? = none }

// A poll follows each day but the last, and chooses who rests on the next.
pub data Logbook { days: List<Day> = [], polls: List<Ballots> = [] }

pub fn workers(resting: Flock?) -> List<Flock> { Flock.all.filter(flock => resting != flock) }

// The sum of the working flocks' pulls.
pub fn total(pulls: Pulls, resting: Flock?) -> Vector {
  var sum = sky.still
  for flock in Flock.all {
    if resting != flock { sum = sum.plus(pulls[Int(flock)].vector()) }
  }

  sum
}

pub fn Day.called(self) -> Vector { total(@calls, @resting) }

// What the wind and any lies added to the calls.
pub fn Day.gap(self) -> Vector { @drift.minus(@called()) }

// Whether the sighting has its flock breaking its word.
pub fn Day.belies_call(self, sighting: Sighting) -> Bool {
  sighting.pull != @calls[Int(sighting.flock)]
}

// Whether the lookout said that the accused had broken its word.
pub fn Day.accuses(self, lookout: Flock, accused: Flock) -> Bool {
  report = @report else return false
  @resting == lookout and report.flock == accused and @belies_call(report)
}

pub fn votes_for(ballots: Ballots, flock: Flock) -> Int { ballots.count(named => named == flock) }

// The flock with the most votes. A tie goes to the one that was named first.
pub fn elected(ballots: Ballots) -> Flock {
  claim every flock: Flock { votes_for(ballots, flock) <= votes_for(ballots, result) }
  claim every at, named in ballots {
    if votes_for(ballots, named) == votes_for(ballots, result) { ballots[..at + 1].has(result) }
  }

  var leader = ballots[0]
  for named in ballots {
    if votes_for(ballots, named) > votes_for(ballots, leader) { leader = named }
  }

  leader
}

// The flock that the latest poll sent to rest.
pub fn Logbook.resting(self) -> Flock? { elected(try @polls.last()) }

pub fn Logbook.days_left(self) -> Int { day_count - @days.size }

// Who keeps lookout on the day that's about to be flown. On the last, there's no vote to report to.
pub fn Logbook.next_lookout(self) -> Flock? {
  if @days_left() > 1 { @resting() } else { none }
}

// The lookout of the day that was just flown, if it has yet to report.
pub fn Logbook.reporter(self) -> Flock? {
  day = try @days.last()
  if @days_left() > 0 and day.report is none { day.resting } else { none }
}

pub fn Logbook.position(self) -> Vector {
  Vector { east: @days.sum(day => day.drift.east), south: @days.sum(day => day.drift.south) }
}
