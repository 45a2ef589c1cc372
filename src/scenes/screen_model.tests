// Checks the screen of a generated game against its secrets. The rehearsal takes its words from
// narration and review. This works them out for itself, so it mustn't call either.
import server/scenarios
import ../evidence
import ../fixtures { Turn }
import ../game { Role }
import ../journey { Journey }
import ../logbook { Computer, Day, Flock, Sighting }
import ../main { play }
import ../sky { Pull }
import ./rehearsal { rehearse }
import ./screen { beats_in, cells, day_pages, from_ending, labeled, vote_question, watch_question }

with scenarios

// `opening` is all that was printed before the first day.
fn check_side(opening: Str, journey: Journey) {
  expect opening.contains("You are LOYAL") == (journey.stray != :you)
  expect opening.contains("YOU ARE THE STRAY. Bring the palace down on {journey.wanted.title},")
    == (journey.stray == :you)
}

fn called_cells(day: Day) -> List<Text> {
  Flock.all.map(flock => if day.resting == flock {
    "(rests)"
  } else {
    day.calls[Int(flock)].letters()
  })
}

// Whether the day at this index, or any before it, rules the suspect out.
fn is_ruled_out(journey: Journey, last_day: Int, suspect: Flock) -> Bool {
  for at in 0..=last_day {
    known: Pull? = if journey.stray == :you {
      none
    } else {
      journey.secrets[at].pulls[Int(Flock.you)]
    }

    if evidence.rules_out(journey.log.days[at], suspect, known) { return true }
  }

  false
}

// `page` is all that was printed on the day at this index.
fn check_flight(page: Str, journey: Journey, at: Int) {
  day = journey.log.days[at]
  expect page.lines()[2] == match day.resting {
    none => "All six flocks are on the ropes."
    some(:you) if page.contains(watch_question) => "You rest today, and can only watch."
    some(:you) => "You rest today."
    some(flock) => "{flock.title} rests today."
  }

  expect cells(labeled(page, "Calls")[0]) == called_cells(day)

  expect labeled(page, "Drifted")[0] == day.drift.words()

  seen = if day.resting == :you { journey.secrets[at].watched } else { none }
  expect labeled(page, "You saw")
    == if seen is some(flock) {
      ["{flock.title} pull {journey.secrets[at].pulls[Int(flock)].letters()}."]
    } else {
      []
    }

  for needs in labeled(page, "Needs") {
    for flock in logbook.computers {
      expect (cells(needs)[Int(flock)] == "cleared") == is_ruled_out(journey, at, flock)
    }
  }
}

fn report_on(journey: Journey, at: Int) -> Sighting {
  journey.log.days[at].report else panic("that day has no report")
}

// The report about the day at this index, in the words that should be used for it.
fn report_words(journey: Journey, at: Int) -> Text {
  day = journey.log.days[at]
  watched = journey.secrets[at].watched else panic("nobody was watched")
  (said, called) = (report_on(journey, at).pull.letters(), day.calls[Int(watched)].letters())
  "{day.resting?.title else "Nobody"} says {watched.title} pulled {said}, not {called}."
    .replace("You says", "You say")
    .replace("says You", "says you")
    .replace("not {said}.", "as called.")
}

// The same, followed by `correction` and the real pull if the report was false.
fn corrected_words(journey: Journey, at: Int, correction: Str) -> Text {
  report = report_on(journey, at)
  real = journey.secrets[at].pulls[Int(report.flock)]
  report_words(journey, at)
    + if report.pull == real { "" } else { " ({correction} {real.letters()}.)" }
}

fn check_report(page: Str, journey: Journey, at: Int) {
  if at is 0 | 6 {
    expect not page.contains("Lookout:") and not page.contains("Whose rope")
  } else {
    expect labeled(page, "Lookout:") == [report_words(journey, at)[..]]
  }
}

fn listing(flocks: [Computer]) -> Text {
  if flocks.is_empty() { "nobody." } else { flocks.map(flock => flock.title).join(", ") + "." }
}

// Whether, by the evening of the day at this index, you've seen the stray lie or been framed by it.
fn have_you_caught_it(journey: Journey, last_day: Int) -> Bool {
  for at in 1..=last_day {
    (day, secret) = (journey.log.days[at], journey.secrets[at])
    (stray, you) = (Int(journey.stray), Int(Flock.you))
    if day.resting == :you and secret.watched == journey.stray {
      if secret.pulls[stray] != day.calls[stray] { return true }
    } else if day.resting == journey.stray and secret.watched == :you {
      if report_on(journey, at).pull != secret.pulls[you] { return true }
    }
  }

  false
}

fn check_poll(page: Str, journey: Journey, at: Int) {
  cleared = listing(logbook.computers.filter(flock => is_ruled_out(journey, at, flock)))
  suspects = listing(logbook.computers.filter(flock => not is_ruled_out(journey, at, flock)))

  var lists = "Cleared: {cleared}\nSuspects: {suspects}\n"
  if have_you_caught_it(journey, at) {
    lists.add("You know that {journey.stray.title} is the stray.\n")
  }

  if journey.log.days[..at + 1].any(day => evidence.rules_out(day, :you, none)) {
    lists.add("The drifts have cleared your flock for everybody.\n")
  }

  // The lists come before the question, and again at the end of the log.
  expect page.count("{lists}{vote_question}") == 2

  ballots = journey.log.polls[at]
  shown = page.lines().filter(line => line.contains("->")).map(line => cells(line)[..3].join(" "))
  expect shown == Flock.all.map(voter => "{voter.title} -> {ballots[Int(voter)].title}")

  chosen = journey.log.days[at + 1].resting else panic("somebody rests after a poll")
  votes = ballots.count(named => named == chosen)
  expect page.contains("\n{chosen.title} must rest, with {votes} of 6 votes.")
}

// The log that was asked for just before the poll on the day at this index.
fn check_log(page: Str, journey: Journey, today: Int) {
  log = page.cut_text(vote_question).1 else panic("no poll")
  expect labeled(log, "vote ").map(row => cells(row))
    == journey.log.polls[..today].map(ballots => ballots.map(named => "{named.name}"))

  for at, day in journey.log.days[..today + 1] {
    var expected = called_cells(day)
    pull = journey.secrets[at].pulls[Int(Flock.you)]
    if day.resting != :you and pull != day.calls[Int(Flock.you)] {
      expected[Int(Flock.you)].add(">{pull.letters()}")
    }

    expect cells(labeled(log, "{at + 1} ")[0]) == expected + cells(day.gap().words())
    expect labeled(log, "Day {at + 1}:").join("")
      == if at == 0 {
        ""
      } else if day.resting == :you {
        corrected_words(journey, at, "You saw")
      } else {
        report_words(journey, at)
      }
  }
}

pub fn check_outcome(ending: Str, journey: Journey) {
  who = if journey.stray == :you { "you" } else { journey.stray.title }
  expect ending.contains("strayed was {who}, longing for {journey.wanted.title}.")
  expect ending.contains("The palace comes down on {journey.landing().title}.")

  for at in 0..7 {
    expect labeled(ending, "Day {at + 1}:").join("")
      == if at is 0 | 6 { "" } else { corrected_words(journey, at, "FALSE: the real pull was") }
  }

  goal: sky.Lake = if journey.stray == :you { journey.wanted } else { :halcyon }
  expect ending.contains("YOU WIN") == (journey.landing() == goal)
}

// `row` is that day's row in the ending's table.
fn check_revealed(row: Str, journey: Journey, at: Int) {
  secret = journey.secrets[at]
  for flock in Flock.all {
    pull = if journey.log.days[at].resting == flock { sky.hover } else { secret.pulls[Int(flock)] }
    expect beats_in(cells(row)[Int(flock)]) == (pull.east, pull.south)
  }

  expect beats_in(cells(row)[6]) == (secret.wind.east, secret.wind.south)
}

test "your side, the calls, reports, cleared flocks, ballots, log and ending on the screen are the real ones" (
  seed: Int,
  role: Role,
  turns: [Turn; 7],
) {
  set_time_limit(120s)
  (script, journey) = rehearse(seed, role, turns)
  output = play(seed, role, script.replies)
  pages = day_pages(output)
  expect pages.size == 7
  check_side(output.cut_text("======== Day ").0, journey)
  check_outcome(from_ending(output), journey)
  for at, page in pages {
    check_flight(page, journey, at)
    check_report(page, journey, at)
    if at < 6 {
      check_poll(page, journey, at)
      check_log(page, journey, at)
    }

    check_revealed(labeled(from_ending(output), "{at + 1} ")[0], journey, at)
  }
}
