// The words for each part of a day.
import unicode
import ./course
import ./evidence
import ./logbook { Ballots, Computer, Day, Flock, Logbook, Pulls, Sighting }
import ./reasons
import ./sky { Vector }
import ./suspicion
import ./view { View }
import ./voices

// A table with left-aligned columns, set in from the margin.
pub fn columns(rows: [List<Text>]) -> Text {
  unicode.format_table(rows, []).lines().map(line => "  {line}").join("\n")
}

pub fn role(view: View) -> Text {
  if view.wanted is some(lake) {
    "YOU ARE THE STRAY. Bring the palace down on {lake.title}, and don't get caught."
  } else {
    "You are LOYAL. Find the stray, keep it resting, and reach Lake Halcyon."
  }
}

pub fn morning(log: Logbook) -> Text {
  outlook = if course.is_in_reach(log, sky.calm) {
    "with at most {course.slack(log).with_noun("wingbeat", "wingbeats")} to spare"
  } else if course.is_in_reach(log, sky.tailwind) {
    "out of reach unless the wind helps"
  } else {
    "and out of reach"
  }

  resting = match log.resting() {
    none => "All six flocks are on the ropes."
    some(:you) if log.next_lookout() == :you => "You rest today, and can only watch."
    some(:you) => "You rest today."
    some(flock) => "{flock.title} rests today."
  }

  """
    ======== Day {logbook.day_number(log.days.size)} of {logbook.day_count} ========
    Lake Halcyon is {course.to_home(log).words()}, {outlook}.
    {resting}
    """
}

pub fn call_cells(calls: Pulls, resting: Flock?) -> List<Text> {
  Flock.all.map(flock => if resting == flock { "(rests)" } else { calls[Int(flock)].letters() })
}

pub fn heading(corner: Text) -> List<Text> { [corner] + Flock.all.map(flock => "{flock.title}") }

// Where a position is, from the point of view of somebody who hoped for Lake Halcyon.
pub fn bearing(position: Vector) -> Text {
  off = position.minus(sky.home)
  if off == sky.still { "right over Lake Halcyon" } else { "{off.words()} of Lake Halcyon" }
}

pub fn calls(log: Logbook, called: Pulls) -> Text {
  columns([heading(""), ["Calls"] + call_cells(called, log.resting())])
}

// Where the last day's calls would leave the palace, and how much room that leaves for a gap.
pub fn forecast(log: Logbook, called: Pulls) -> Text {
  end = log.position().plus(logbook.total(called, log.resting()))
  room = match sky.margin(end) {
    some(margin) => "A gap of {margin.west} west or {margin.north} north would miss it."
    none => "That misses it."
  }

  "As called, the palace ends up {bearing(end)}.\n{room}"
}

// The latest day's drift, and what you can make of it.
pub fn evening(view: View) -> Text {
  at = view.log.days.size - 1
  day = view.log.days[at]
  lie = view.your_lie(at)
  var rows: List<List<Text>> = [
    ["Called", day.called().words()],
    ["Drifted", day.drift.words()],
    ["Gap", day.gap().words()],
  ]

  if lie != sky.still { rows.push(["Your lie", lie.words()]) }
  "{columns(rows)}\n{if view.wanted is none { deduction(view, at) } else { cover(view, at) }}"
}

fn deduction(view: View, at: Int) -> Text {
  day = view.log.days[at]
  lie = view.your_lie(at)
  gap = day.gap().minus(lie)
  subject = if lie == sky.still { "That" } else { "The rest" }
  if gap.beats_beyond_wind() == 0 { return "{subject} could be just the wind." }

  var needs: List<Text> = ["Needs", "-"], is_stretch = false
  for flock in logbook.computers {
    if view.is_cleared(flock) {
      needs.push("cleared")
    } else {
      needed = day.calls[Int(flock)].vector().plus(gap)
      needs.push(needed.letters())
      if needed.beats() > sky.max_beats { is_stretch = true }
    }
  }

  caveat = if is_stretch { "\n  (Past three beats, the wind must have helped.)" } else { "" }
  """
    {subject} is more than wind. Somebody lied! What would each have had to pull?
    {columns([heading(""), needs])}{caveat}
    """
}

// As the stray, you're shown how the others see it.
fn cover(view: View, at: Int) -> Text {
  if view.log.days[at].gap().beats_beyond_wind() == 0 {
    "To the others, that gap could be just the wind."
  } else {
    "That gap is more than wind, and every neck turns."
  }
}

// How much the others doubt each flock, given the drifts and the reports.
pub fn doubt(log: Logbook) -> Text {
  weights = suspicion.weigh(log)
  shares = Flock.all.map(flock => "{(100.0 * suspicion.share(weights, flock)).to_fixed(0)}%")
  columns([heading(""), ["Doubt"] + shares])
}

pub fn sighting(seen: Sighting) -> Text { "You saw {seen.flock.title} pull {seen.pull.letters()}." }

// It's given no secret, so a false report reads just like a true one.
pub fn testimony(day: Day, report: Sighting) -> Text {
  lookout = day.resting else panic("a lookout is a resting flock")
  speaker = if lookout == :you { "You say" } else { "{lookout.title} says" }
  subject = if report.flock == :you { "you" } else { report.flock.title }
  call = day.calls[Int(report.flock)]
  contrast = if report.pull == call { "as called" } else { "not {call.letters()}" }
  "{speaker} {subject} pulled {report.pull.letters()}, {contrast}."
}

// The report that was just made.
pub fn report(log: Logbook) -> Text {
  day = log.days[log.days.size - 1]
  "Lookout: {testimony(day, day.report else panic("there's no report yet"))}"
}

fn names(flocks: [Computer]) -> Text {
  if flocks.is_empty() { "nobody" } else { flocks.map(flock => flock.title).join(", ") }
}

pub fn suspects(view: View) -> Text {
  cleared = names(logbook.computers.filter(flock => view.is_cleared(flock)))
  left = names(logbook.computers.filter(flock => not view.is_cleared(flock)))
  var text = "Cleared: {cleared}.\nSuspects: {left}."
  if view.known_stray() is some(stray) { text.add("\nYou know that {stray.title} is the stray.") }
  if view.wanted is none and evidence.is_cleared(view.log.days, :you) {
    text.add("\nThe drifts have cleared your flock for everybody.")
  }

  text
}

fn ballot_rows(log: Logbook, ballots: Ballots) -> List<List<Text>> {
  // Each flock has one row, which names the flock that it voted for.
  claim result.size == ballots.size
  claim every voter: Flock {
    result[Int(voter)][0] == voter.title
      and result[Int(voter)][1] == "-> {ballots[Int(voter)].title}"
  }

  your_vote = ballots[Int(Flock.you)]
  var rows: List<List<Text>> = [["You", "-> {your_vote.title}"]]
  for voter in logbook.computers {
    vote = ballots[Int(voter)]
    reason = reasons.reason(log, voter, your_vote, vote)
    rows.push([voter.title, "-> {vote.title}", "\"{voices.remark(voter, reason)}\""])
  }

  rows
}

// `log` is as it was when the ballots were cast.
pub fn poll(log: Logbook, ballots: Ballots) -> Text {
  claim result.starts_with(columns(ballot_rows(log, ballots)))

  rows = ballot_rows(log, ballots)
  chosen = logbook.elected(ballots)
  count = logbook.votes_for(ballots, chosen)
  is_tied = Flock.all.count(flock => logbook.votes_for(ballots, flock) == count) > 1
  tie = if is_tied { " A tie goes to the first one named." } else { "" }
  "{columns(rows)}\n{chosen.title} must rest, with {count} of {ballots.size} votes.{tie}"
}
