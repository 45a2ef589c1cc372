// Which flocks are at odds, going by the reports in the logbook.
import ./logbook { Flock, Logbook }

// Whether either flock has ever reported that the other broke its word.
//
// This is the public counterpart of `Journey.has_caught`, which goes by the secrets. A loyal
// computer flock reports what it saw and pulls what it called, so it's at odds with another
// computer flock exactly when it has caught that one out, as `the_log_shows_who_was_caught` proves.
// The stray goes by the same rule, and so stands by its own lies.
pub spec fn are_at_odds(log: Logbook, first: Flock, second: Flock) -> Bool {
  any day in log.days { day.accuses(first, second) or day.accuses(second, first) }
}

// The index of the first day on which either flock accused the other.
pub fn first_day(log: Logbook, first: Flock, second: Flock) -> Int? {
  claim (result is not none) == are_at_odds(log, first, second)

  log.days.find_where(day => day.accuses(first, second) or day.accuses(second, first))
}
