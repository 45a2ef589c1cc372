// The grounds that a computer flock gives for its vote. Like the vote, they come from the logbook
// and your vote, and no secrets.
import ./evidence
import ./logbook { Computer, Day, DayNumber, Flock, Logbook, day_number }
import ./quarrels
import ./sky
import ./suspicion
import ./voting { Bias, bias_of, is_biased_against }

// A reason is said aloud, so it names a day by its number.
pub type Reason =
  | cornered
  | only_suspect
  | saw_lie(day: DayNumber)
  | framed(day: DayNumber)
  | bias(Bias)
  | persuaded
  | accused(day: DayNumber)
  | doubtful_report(day: DayNumber)
  | quiet_rest(day: DayNumber)
  | called_astray(day: DayNumber)
  | gap_fits(day: DayNumber)
  | newcomer
  | hunch

// The day that a listener takes this number to mean.
spec fn cited_day(log: Logbook, number: DayNumber) -> Day? { log.days.get(number - 1) }

// Whether that day's report was the lookout's, and had the accused pulling other than it called.
spec fn has_accusation(log: Logbook, number: DayNumber, lookout: Flock, accused: Flock) -> Bool {
  cited_day(log, number) is some(day)
    and day.report is some(report)
    and day.resting == lookout
    and report.flock == accused
    and report.pull != day.calls[Int(accused)]
}

// Whether the logbook and your vote bear out what the voter says. The wind can make a gap of one
// beat on each axis, and a full pull is three. Those are written out so as not to trust the code.
spec fn is_borne_out(
  grounds: Reason,
  log: Logbook,
  voter: Computer,
  your_vote: Flock,
  vote: Flock,
) -> Bool {
  match grounds {
    :cornered => every flock: Flock { flock == voter or evidence.is_cleared(log.days, flock) }
    :only_suspect => every flock: Flock {
      flock == voter or flock == vote or evidence.is_cleared(log.days, flock)
    }
    :saw_lie(number) => has_accusation(log, number, voter, vote)
    :framed(number) => has_accusation(log, number, vote, voter)
    :accused(number) => any lookout: Flock { has_accusation(log, number, lookout, vote) }
    :doubtful_report(number) => any accused: Flock { has_accusation(log, number, vote, accused) }
    :bias(bias) => bias == bias_of(voter) and is_biased_against(log, voter, your_vote, vote)
    :persuaded => vote == your_vote
    :quiet_rest(number) => cited_day(log, number) is some(day)
      and day.resting == vote
      and -1 <= day.gap().east <= 1
      and -1 <= day.gap().south <= 1
    :called_astray(number) => cited_day(log, number) is some(day)
      and day.resting != vote
      and day.calls[Int(vote)].east + day.calls[Int(vote)].south < 3
    :gap_fits(number) =>
      cited_day(log, number) is some(day) and day.resting != vote and day.drift != day.called()
    :newcomer => vote == :you
    :hunch => true
  }
}

// Another suspect has to weigh this many times more before a vote counts as against the evidence.
const clear_lead = 1.01

// The grounds that a flock gives for a vote. They're worked out the same way for the stray.
pub fn reason(log: Logbook, voter: Computer, your_vote: Flock, vote: Flock) -> Reason {
  claim is_borne_out(result, log, voter, your_vote, vote)

  left = voting.suspects(log, voter)
  if left.is_empty() { return :cornered }
  if left == [vote] { return :only_suspect }

  if quarrels.first_day(log, voter, vote) is some(at) {
    number = day_number(at)
    return if log.days[at].accuses(voter, vote) { :saw_lie(number) } else { :framed(number) }
  }

  weights = voting.weights_for(log, voter)
  if left.any(other => weights[Int(other)] > clear_lead * weights[Int(vote)]) {
    if is_biased_against(log, voter, your_vote, vote) { return :bias(bias_of(voter)) }
    if vote == your_vote { return :persuaded }
  }

  if worst_day(log, vote) is some(at) {
    if report_against(log, at, vote) is some(grounds) { return grounds }

    day = log.days[at]
    if day.resting == vote { return :quiet_rest(day_number(at)) }
    return if suspicion.called_astray(day, vote) {
      :called_astray(day_number(at))
    } else {
      :gap_fits(day_number(at))
    }
  }

  if vote == your_vote { :persuaded } else if vote == :you { :newcomer } else { :hunch }
}

// An accusation on the day at this index casts doubt on the accused, and on the lookout too.
fn report_against(log: Logbook, at: Int, suspect: Flock) -> Reason? {
  day = log.days[at]
  if day.accuses(try day.resting, suspect) { return :accused(day_number(at)) }
  if day.accuses(suspect, try day.report?.flock) { :doubtful_report(day_number(at)) } else { none }
}

// A day points to a suspect if it gives it a quarter more than an even share of the suspicion.
const telling_share = 1.25 / F64(logbook.flock_count)

// The day that points most clearly to the suspect, if any points there more than chance would.
fn worst_day(log: Logbook, suspect: Flock) -> Int? {
  claim if result is some(at) { 0 <= at < log.days.size and can_be_cited(log, at, suspect) }

  var worst: Int? = none, worst_share = telling_share
  for at, day in log.days {
    share = suspicion.share(suspicion.updated(suspicion.even_weights, day), suspect)
    if share > worst_share and can_be_cited(log, at, suspect) {
      worst = at
      worst_share = share
    }
  }

  worst
}

// Whether the day shows anything to hold against the suspect. The odds alone don't settle that: a
// gap that looks like your lie can point to the resting flock, though the day was far from quiet.
fn can_be_cited(log: Logbook, at: Int, suspect: Flock) -> Bool {
  if report_against(log, at, suspect) is not none { return true }

  day = log.days[at]
  if day.resting == suspect { return day.gap().beats_beyond_wind() == 0 }
  suspicion.called_astray(day, suspect) or day.gap() != sky.still
}
