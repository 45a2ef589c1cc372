import ./fixtures { fly_to_the_end, south, usual, west }
import ./sky { Lake, Pull, Wind, WrongLake, calm }

// Snow lies on the first day, and you lie on the second, while Canada rests.
fn two_days() -> Journey {
  var journey = Journey.new(:snow, :westmere)
  journey.fly([usual; 6], usual, west, Wind { east: 1, south: -1 })
  journey.record_poll([:canada, :canada, :you, :snow, :canada, :canada])
  journey.fly([usual; 6], south, usual, calm, :snow)
  journey
}

test "the log shows your own lie, and not the stray's" {
  expect log(two_days().view()).lines() == [
    "  Day   You      Barnacle  Canada   Greylag  Pinkfoot  Snow    Gap",
    "  1     sse      sse       sse      sse      sse       sse     3 west, 3 north",
    "  vote  canada   canada    you      snow     canada    canada",
    "  2     sse>sss  sse       (rests)  sse      sse       sse     1 west, 1 south",
    "Cleared: nobody.",
    "Suspects: Barnacle, Canada, Greylag, Pinkfoot, Snow.",
  ]
}

test "two strays that make the same drift look the same until the ending" {
  var first = Journey.new(:snow, :westmere), second = Journey.new(:canada, :northwater)
  first.fly([usual; 6], usual, Pull { east: -1, south: 1 }, calm)
  second.fly([usual; 6], usual, Pull { east: 0, south: 0 }, Wind { east: -1, south: 1 })
  expect first.view() == second.view()
  expect ending(first) != ending(second)
}

test "the ending shows every pull and wind, and names the stray" {
  expect true_log(two_days()).lines() == [
    "  Day  You      Barnacle  Canada   Greylag  Pinkfoot  Snow     Wind  Drift",
    "  1    sse      sse       sse      sse      sse       sse>WWW  ne    9s 3e",
    "  2    sse>SSS  sse       (rests)  sse      sse       sse      calm  11s 4e",
  ]

  expect ending(two_days()).ends_with("was Snow, longing for Westmere.\nThe flight is abandoned.")
}

test "the stray's false report is marked in the ending, and not in the log" {
  var journey = Journey.new(:snow, :westmere)
  journey.fly([usual; 6], usual, usual, calm)
  journey.record_poll([Flock.snow; 6])
  journey.fly([usual; 6], usual, usual, calm, :canada)
  journey.record_report(south)

  words = "\n  Day 2: Snow says Canada pulled sss, not sse."
  expect log(journey.view()).contains("{words}\n")
  expect ending(journey).contains("{words} (FALSE: the real pull was sse.)\n")
}

fn verdict_after(pull: Pull, stray: Flock, wanted: WrongLake) -> Text {
  verdict(fly_to_the_end(pull, stray, wanted))
}

expect verdict_after(usual, :snow, :westmere) == "YOU WIN. The palace is home."
expect verdict_after(usual, :you, :westmere) == "YOU LOSE. The palace is home, in spite of you."
expect verdict_after(south, :snow, :westmere) == "YOU LOSE. Snow is already paddling in it."
expect verdict_after(south, :you, :westmere).starts_with("YOU WIN")
expect verdict_after(south, each(Flock.you, Flock.snow), :northwater).starts_with("EVERYBODY LOSES")
