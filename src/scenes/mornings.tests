// What each morning says, and the forecast under day 7's calls.
import server/scenarios
import ../main { play }
import ./screen { from_ending, labeled }

with scenarios

test "beats to spare in the east are no use in the south" {
  // The last day's 15 beats and the wind leave the palace 11 north, which is nearer Northwater.
  output = play(12124, :loyal, "ssw nee s ssw nee p ssw nee g ssw nee s ssw nee s ssw nee b")
  expect labeled(output, "Lake Halcyon is").last() == "8 east, 27 south, and out of reach."
}

test "the morning holds out no hope of a wind that can't blow" {
  output = play(3, :loyal, "eee nnn s eee nnn s eee - c eee nnn g eee - s eee - g")
  expect labeled(output, "Lake Halcyon is").last() == "23 east, 24 south, and out of reach."
}

// The last morning's figure, and the two lines under that day's calls.
fn last_outlook(output: Str) -> List<Str> {
  lines = (output.cut_text("======== Day 7").1 else panic("no last day")).lines()
  at = lines.find_where(line => line.starts_with("As called")) else panic("no forecast")
  [lines[1], lines[at], lines[at + 1]]
}

test "the mornings promise no more than the best case, and day 7 gives the margin" {
  output = play(772, :loyal, "sss sss b ".repeat(7))
  expect labeled(output, "Lake Halcyon is")[0]
    == "42 east, 66 south, with at most 20 wingbeats to spare."
  expect last_outlook(output) == [
    "Lake Halcyon is 10 east, 12 south, with at most 13 wingbeats to spare.",
    "As called, the palace ends up 4 west, 3 north of Lake Halcyon.",
    "A gap of 7 west or 8 north would miss it.",
  ]

  expect labeled(output, "Gap")[6] == "7 west"
  expect output.contains("The palace comes down on Westmere.")
}

// As the stray, you tell this lie for three days, which gets you sent to rest for the others.
fn lying_openly(lie: Str) -> Text { "- {lie} b ".repeat(3) + "b - b ".repeat(3) }

test "the stray is shown the margin too, unless the calls alone would miss" {
  expect last_outlook(play(0, :stray, lying_openly("www"))) == [
    "Lake Halcyon is 15 east, 16 south, with at most 4 wingbeats to spare.",
    "As called, the palace ends up 8 west, 8 north of Lake Halcyon.",
    "A gap of 3 west or 3 north would miss it.",
  ]

  expect last_outlook(play(5, :stray, lying_openly("nnn"))) == [
    "Lake Halcyon is 15 east, 19 south, with at most 1 wingbeat to spare.",
    "As called, the palace ends up 10 west, 9 north of Lake Halcyon.",
    "A gap of 1 west or 2 north would miss it.",
  ]

  expect last_outlook(play(2, :stray, lying_openly("nnn"))) == [
    "Lake Halcyon is 17 east, 20 south, out of reach unless the wind helps.",
    "As called, the palace ends up 11 west, 11 north of Lake Halcyon.",
    "That misses it.",
  ]
}

test "on day 7, which has no lookout, you just rest" {
  expect play(0, :stray, lying_openly("www")).lines().filter(line => line.starts_with("You rest"))
    == [
      "You rest today, and can only watch.",
      "You rest today, and can only watch.",
      "You rest today, and can only watch.",
      "You rest today.",
    ]
}

test "calls that overshoot widen the margin, and the palace can end right over the lake" {
  output = play(164, :loyal, "- - g ".repeat(7))
  expect last_outlook(output)[1..] == [
    "As called, the palace ends up 1 south of Lake Halcyon.",
    "A gap of 11 west or 12 north would miss it.",
  ]

  expect labeled(output, "Gap")[6] == "1 north"
  expect from_ending(output).contains("\nThe flight ends right over Lake Halcyon.\n")
  expect from_ending(output).contains("\nYOU WIN. The palace is home.\n")
}
