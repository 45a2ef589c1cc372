// Looking back over a flight: the log that you can ask for, and the ending, which reveals all.
import ./chart
import ./journey { Journey }
import ./logbook { Flock, Logbook, Sighting, day_number }
import ./narration
import ./sky
import ./view { View }

// The calls, gaps, ballots and reports so far.
pub fn log(view: View) -> Text {
  if view.log.days.is_empty() { return "The log is empty." }

  var rows: List<List<Text>> = [narration.heading("Day") + ["Gap"]]
  for at, day in view.log.days {
    var cells = narration.call_cells(day.calls, day.resting)
    if view.your_lie(at) != sky.still {
      cells[Int(Flock.you)].add(">{view.your_pulls[at].letters()}")
    }

    rows.push(["{day_number(at)}"] + cells + [day.gap().words()])
    if view.log.polls.get(at) is some(ballots) {
      rows.push(["vote"] + ballots.map(flock => flock.title.lower_ascii()))
    }
  }

  reports = report_lines(view.log, view.your_sightings, "You saw")
  ([narration.columns(rows)] + reports + [narration.suspects(view)]).join("\n")
}

// A line for each report. `known` has each day's sighting, if the reader may know it, and a report
// that differs from that is followed by `correction` and the real pull.
fn report_lines(logged: Logbook, known: [Sighting?], correction: Str) -> List<Text> {
  var lines = List<Text>()
  for at, day in logged.days {
    report = day.report else continue
    var line = "  Day {day_number(at)}: {narration.testimony(day, report)}"
    if known[at] is some(seen) and seen != report {
      line.add(" ({correction} {seen.pull.letters()}.)")
    }

    lines.push(line)
  }

  lines
}

// Every real pull and every wind.
fn true_log(journey: Journey) -> Text {
  var rows: List<List<Text>> = [narration.heading("Day") + ["Wind", "Drift"]]
  for at, day in journey.log.days {
    secret = journey.secrets[at]
    var cells = narration.call_cells(day.calls, day.resting)
    for flock in logbook.workers(day.resting) {
      pull = secret.pulls[Int(flock)]
      if pull != day.calls[Int(flock)] { cells[Int(flock)].add(">{pull.letters().upper_ascii()}") }
    }

    wind = if secret.wind.vector() == sky.still { "calm" } else { secret.wind.vector().letters() }
    rows.push(["{day_number(at)}"] + cells + [wind, day.drift.figures()])
  }

  narration.columns(rows)
}

fn verdict(journey: Journey) -> Text {
  if not journey.is_over() { return "The flight is abandoned." }
  if journey.has_won(:you) {
    if journey.stray == :you {
      "YOU WIN. It's just as lovely as you dreamed."
    } else {
      "YOU WIN. The palace is home."
    }
  } else if journey.has_won(journey.stray) {
    "YOU LOSE. {journey.stray.title} is already paddling in it."
  } else if journey.stray == :you and journey.landing() == :halcyon {
    "YOU LOSE. The palace is home, in spite of you."
  } else {
    "EVERYBODY LOSES. Not even the stray wanted this lake."
  }
}

pub fn ending(journey: Journey) -> Text {
  var lines: List<Text> = ["======== The end ========", chart.draw(journey.log), ""]
  if not journey.log.days.is_empty() {
    lines.push("Every pull, with a lie shown as call>PULL:\n{true_log(journey)}\n")
  }

  if journey.log.days.any(day => day.report is not none) {
    sightings = journey.secrets.map(secret => secret.sighting())
    reports = report_lines(journey.log, sightings, "FALSE: the real pull was")
    lines.push("Every report:\n{reports.join("\n")}\n")
  }

  if journey.is_over() {
    lines.push("The flight ends {narration.bearing(journey.log.position())}.")
    lines.push("The palace comes down on {journey.landing().title}.")
  }

  who = if journey.stray == :you { "you" } else { journey.stray.title }
  lines.push("The goose who strayed was {who}, longing for {journey.wanted.title}.")
  lines.push(verdict(journey))
  lines.join("\n")
}
