// The whole truth about a flight: the public logbook, and the secrets behind it.
import ./evidence
import ./logbook { Ballots, Computer, Day, Flock, Logbook, Pulls, Sighting }
import ./quarrels
import ./sky { Lake, Pull, Wind, WrongLake }
import ./view { View }

part lemmas/journey

// What really moved the palace on one day, and whose rope the lookout watched, if there was one.
pub data Secret { pulls: Pulls, wind: Wind, watched: Flock? = none }

// All that the lookout learned.
pub fn Secret.sighting(self) -> Sighting? {
  flock = try @watched
  Sighting { flock, pull: @pulls[Int(flock)] }
}

pub type Journey {
  pub readonly stray: Flock,
  pub readonly wanted: WrongLake,
  pub readonly log: Logbook = Logbook {},
  pub readonly secrets: List<Secret> = [],
}
  claim @secrets.size == @log.days.size
  claim every at, day in @log.days { explains(@secrets[at], day, @stray) }

  // Each day but the first and the last has a lookout, which rests and watches a working flock.
  claim @log.days.first()?.resting is none
  claim @log.polls.size <= @log.days.size <= @log.polls.size + 1 <= logbook.day_count
  claim every at, day in @log.days {
    if 0 < at < logbook.day_count - 1 {
      day.resting is not none and @secrets[at].watched is some(flock) and flock != day.resting
    } else {
      @secrets[at].watched is none
    }
  }

  // It reports before that day's poll, and nobody else ever does.
  claim every at, day in @log.days {
    if day.report is some(report) {
      could_report(report, @secrets[at], day, @stray)
    } else {
      @secrets[at].watched is none or at == @log.polls.size
    }
  }

  // The stray and its lake are the same from start to finish.
  claim every method { @stray == old @stray and @wanted == old @wanted }

// Whether the day could have gone this way, if that flock is the stray: the drift is the sum of the
// pulls and the wind, and no other computer flock broke its word.
pub spec fn explains(secret: Secret, day: Day, stray: Flock) -> Bool {
  day.drift.east == working_sum(secret.pulls, day.resting).0 + secret.wind.east
    and day.drift.south == working_sum(secret.pulls, day.resting).1 + secret.wind.south
    and every flock: Flock {
      flock == :you or flock == stray or secret.pulls[Int(flock)] == day.calls[Int(flock)]
    }
}

// A report names the flock that was really watched, and only you or the stray can make a false one.
spec fn could_report(report: Sighting, secret: Secret, day: Day, stray: Flock) -> Bool {
  secret.watched == report.flock
    and (day.resting == :you
      or day.resting == stray
      or report.pull == secret.pulls[Int(report.flock)])
}

// Whether the last day has gained its report, and nothing else in the logbook has changed.
pub spec fn adds_just_a_report(before: Logbook, after: Logbook) -> Bool {
  before.days.last() is some(day)
    and day.report is none
    and after.days.last()?.report is some(report)
    and after.days == before.days[..before.days.size - 1] + [Day { ..day, report }]
    and after.polls == before.polls
}

// Whether the reported pull, the other working flocks' calls and a possible wind make the drift.
pub spec fn adds_up(report: Sighting, day: Day) -> Bool {
  var pulls = day.calls
  pulls[Int(report.flock)] = report.pull
  (east, south) = shortfall(day, pulls)
  -1 <= east <= 1 and -1 <= south <= 1
}

// What these pulls leave of the day's drift, east and south.
spec fn shortfall(day: Day, pulls: Pulls) -> (Int, Int) {
  (east, south) = working_sum(pulls, day.resting)
  (day.drift.east - east, day.drift.south - south)
}

// East and south, added up over all six flocks, less the one that rests.
pub spec fn working_sum(pulls: Pulls, resting: Flock?) -> (Int, Int) {
  [a, b, c, d, e, f] = pulls
  idle = if resting is some(flock) { pulls[Int(flock)] } else { sky.hover }
  (
    a.east + b.east + c.east + d.east + e.east + f.east - idle.east,
    a.south + b.south + c.south + d.south + e.south + f.south - idle.south,
  )
}

pub fn Journey.new(stray: Flock, wanted: WrongLake) -> Journey { Journey { stray, wanted } }

pub fn Journey.is_over(self) -> Bool { @log.days.size == logbook.day_count }

pub fn Journey.is_time_to_fly(self) -> Bool { @log.polls.size == @log.days.size }

// Flies one day. `stray_pull` is none if you're the stray. A resting flock's pull is ignored.
pub fn Journey.fly(
  edit self,
  calls: Pulls,
  your_pull: Pull,
  stray_pull: Pull?,
  wind: Wind,
  watched: Flock? = none,
) {
  require @is_time_to_fly()
  require (stray_pull is none) == (@stray == :you)
  require (watched is none) == (@log.next_lookout() is none)
  require watched is none or watched != @log.resting()
  claim @log.days.size == old @log.days.size + 1
  claim @log.days.last() is some(day)
    and day.calls == calls
    and day.resting == old @log.resting()
    and day.report is none
  claim @secrets.last() is some(secret)
    and secret.wind == wind
    and secret.watched == watched
    and secret.pulls[Int(Flock.you)] == your_pull
    and (@stray == :you or secret.pulls[Int(@stray)] == stray_pull)
  claim @secrets[..old @secrets.size] == old @secrets
  claim @log.days[..old @log.days.size] == old @log.days
  claim @log.position().minus(old @log.position()) == @log.days[@log.days.size - 1].drift

  resting = @log.resting()
  var pulls = calls
  if stray_pull is some(pull) { pulls[Int(@stray)] = pull }
  pulls[Int(Flock.you)] = your_pull
  drift = logbook.total(pulls, resting).plus(wind.vector())
  @log.days.push(Day { resting, calls, drift })
  @secrets.push(Secret { pulls, wind, watched })
}

// What the lookout saw on the day that was just flown.
pub fn Journey.last_sighting(self) -> Sighting {
  @secrets.last()?.sighting() else panic("that day had no lookout")
}

// A loyal computer flock reports what it saw, so `claimed` is ignored unless the lookout is you or
// the stray. The game asks only those two for a report, but this doesn't take that on trust: every
// journey claims that a loyal report is true, whoever calls this.
pub fn Journey.record_report(edit self, claimed: Pull) {
  require @log.reporter() is not none
  claim adds_just_a_report(old @log, @log) and @secrets == old @secrets
  claim @log.days.last()?.report is some(report)
    and report.flock == @last_sighting().flock
    and report.pull
      == if old @log.reporter() == :you or old @log.reporter() == @stray {
        claimed
      } else {
        @last_sighting().pull
      }

  seen = @last_sighting()
  may_lie = @log.reporter() == :you or @log.reporter() == @stray
  @log.days[@log.days.size - 1].report = if may_lie {
    Sighting { ..seen, pull: claimed }
  } else {
    seen
  }
}

pub fn Journey.record_poll(edit self, ballots: Ballots) {
  require not @is_time_to_fly(), not @is_over(), @log.reporter() is none

  // A vote doesn't move the palace, and nobody has more votes than the flock that it sends to rest.
  claim @log.days == old @log.days and @secrets == old @secrets
  claim @log.resting() == logbook.elected(ballots)
  claim @log.resting() is some(chosen) and every other: Flock {
    ballots.count(named => named == other) <= ballots.count(named => named == chosen)
  }

  @log.polls.push(ballots)
}

// Whether, on the day at this index, the witness really saw the suspect break its word, or was
// falsely reported by it.
spec fn Journey.has_caught_on(self, at: Int, witness: Flock, suspect: Flock) -> Bool {
  day = @log.days.get(at) else return false
  secret = @secrets.get(at) else return false
  saw_lie = day.resting == witness
    and secret.watched == suspect
    and secret.pulls[Int(suspect)] != day.calls[Int(suspect)]
  was_framed = day.resting == suspect
    and day.report is some(report)
    and report.flock == witness
    and report.pull != secret.pulls[Int(witness)]
  saw_lie or was_framed
}

// No flock can ask this, as it reads the secrets. They go by `quarrels.are_at_odds` instead.
pub spec fn Journey.has_caught(self, witness: Flock, suspect: Flock) -> Bool {
  any at in 0..@log.days.size { @has_caught_on(at, witness, suspect) }
}

// The report about the day that was just flown, if a computer flock made it and it's false.
pub spec fn Journey.computer_frame(self) -> Sighting? {
  day = try @log.days.last()
  secret = try @secrets.last()
  report = try day.report
  is_false = report.pull != secret.pulls[Int(report.flock)]
  if day.resting != :you and is_false { report } else { none }
}

pub fn Journey.landing(self) -> Lake { sky.landing(@log.position(), @wanted) }

// If the palace lands on the third lake, which nobody wanted, everybody loses.
pub fn Journey.has_won(self, flock: Flock) -> Bool {
  require @is_over()

  if flock == @stray { @landing() == @wanted } else { @landing() == :halcyon }
}

fn Journey.your_pulls(self) -> List<Pull> { @secrets.map(secret => secret.pulls[Int(Flock.you)]) }

fn Journey.your_sightings(self) -> List<Sighting?> {
  List.filled_by(@secrets.size, at => {
    if @log.days[at].resting == :you { @secrets[at].sighting() } else { none }
  })
}

pub fn Journey.view(self) -> View {
  // You see your own pulls, and the stray's lake only if you're the stray.
  claim result.log == @log and (result.wanted is none) == (@stray != :you)
  claim if @stray == :you { result.wanted == @wanted }
  claim every at, pull in result.your_pulls { pull == @secrets[at].pulls[Int(Flock.you)] }

  // Of the other flocks' pulls, you see just the one that you watched on each day that you rested.
  claim every at, seen in result.your_sightings {
    seen == if @log.days[at].resting == :you { @secrets[at].sighting() } else { none }
  }

  View {
    log: @log,
    your_pulls: @your_pulls(),
    your_sightings: @your_sightings(),
    wanted: if @stray == :you { @wanted } else { none },
  }
}
