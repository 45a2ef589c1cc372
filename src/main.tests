// These tests run the real main on a simulated machine.
import server/scenarios { becomes_true, run_command, start_command }
import ./logbook { Day, Flock }
import ./replies { Mistake }
import ./scenes/screen {
  beats_in, before_ending, call_question, cells, day_pages, from_ending, labeled, pull_question,
  report_question, vote_question, watch_question,
}
import ./sky { Pull }

with scenarios

fn with_tool(scene: fn()) { scenarios.run(main, autostart: false, scene) }

// Returns all that a game prints. Each word of `replies` is typed as a line, where - stands for an
// empty line and _ for a space. If they run out before the last day, the game is abandoned.
pub fn play(seed: Int, role: Role?, replies: [u8]) -> Text {
  role_option = if role is some(chosen) { " --role {chosen.name}" } else { "" }
  var input = List<u8>(), output = ""
  for reply in replies.words() {
    input += concat([reply.replace("-", "").replace("_", " "), "\n"])
  }

  with_tool(() => {
    outcome = run_command("--seed {seed}{role_option}", input)
    expect outcome.exit_code == 0 and outcome.stderr == ""
    output = outcome.stdout
  })

  output
}

// Enter is a pull and never a flock, and "g" is a flock and never a pull. So these replies play a
// whole game, keeping your word, and watching and voting for Greylag, whether or not you're sent to
// rest.
pub const whole_game: Text = "- - g ".repeat(12)

test "a game runs for seven days, and ends with a verdict" {
  output = play(1, each(Role.all), whole_game)
  expect output.count("======== Day ") == 7 and output.count("must rest, with") == 6
  expect from_ending(output).contains("The palace comes down on")
}

test "mistakes and commands never cost a turn" {
  noise = concat(["south ssss help map log me ", [u8(255)]])
  var noisy = List<u8>()
  for reply in whole_game.words() { noisy += concat([noise, " {reply} "]) }
  expect from_ending(play(2, none, noisy)) == from_ending(play(2, none, whole_game))
}

test "your real pull is the one that's flown, and the ending shows it" {
  output = play(3, :stray, "EEE www quit")
  expect output.contains("Your lie  6 west")
  expect from_ending(output).contains("eee>WWW") and output.contains("strayed was you")
}

test "the game ends politely when the input does" {
  expect play(4, none, each("", "sse", "sse sse")).contains("The flight is abandoned.")
}

test "quitting at any question reveals the stray and the pulls so far" {
  // This is README.md's example. It stops at the first vote, or the second call or pull.
  replies = each("- -", "- - g", "- - g -") + each("", " quit {whole_game}")
  output = play(11, :loyal, replies)
  expect labeled(output, "Needs") == ["-    wwww      cleared  wwww     wwww      nnww"]
  expect from_ending(output).lines().last_items(6) == [
    "  Day  You  Barnacle  Canada  Greylag  Pinkfoot  Snow  Wind  Drift",
    "  1    sse  sse>WWW   sss     sse      sse       eee   w     9s 2e",
    "",
    "The goose who strayed was Barnacle, longing for Westmere.",
    "The flight is abandoned.",
    "To play this deal again: --seed 11 --role loyal",
  ]
}

test "beats to spare in the east are no use in the south" {
  // The last day's 15 beats and the wind leave the palace 11 north, which is nearer Northwater.
  output = play(12124, :loyal, "ssw nee s ssw nee p ssw nee g ssw nee s ssw nee s ssw nee b")
  expect labeled(output, "Lake Halcyon is").last() == "8 east, 27 south, and out of reach."
}

test "the morning holds out no hope of a wind that can't blow" {
  output = play(3, :loyal, "eee nnn s eee nnn s eee - c eee nnn g eee - s eee - g")
  expect labeled(output, "Lake Halcyon is").last() == "23 east, 24 south, and out of reach."
}

// The last morning's figure, and the two lines under that day's calls.
fn last_outlook(output: Str) -> List<Str> {
  lines = (output.cut_text("======== Day 7").1 else panic("no last day")).lines()
  at = lines.find_where(line => line.starts_with("As called")) else panic("no forecast")
  [lines[1], lines[at], lines[at + 1]]
}

test "the mornings promise no more than the best case, and day 7 gives the margin" {
  output = play(772, :loyal, "sss sss b ".repeat(7))
  expect labeled(output, "Lake Halcyon is")[0]
    == "42 east, 66 south, with at most 20 wingbeats to spare."
  expect last_outlook(output) == [
    "Lake Halcyon is 10 east, 12 south, with at most 13 wingbeats to spare.",
    "As called, the palace ends up 4 west, 3 north of Lake Halcyon.",
    "A gap of 7 west or 8 north would miss it.",
  ]

  expect labeled(output, "Gap")[6] == "7 west"
  expect output.contains("The palace comes down on Westmere.")
}

// As the stray, you tell this lie for three days, which gets you sent to rest for the others.
fn lying_openly(lie: Str) -> Text { "- {lie} b ".repeat(3) + "b - b ".repeat(3) }

test "the stray is shown the margin too, unless the calls alone would miss" {
  expect last_outlook(play(0, :stray, lying_openly("www"))) == [
    "Lake Halcyon is 15 east, 16 south, with at most 4 wingbeats to spare.",
    "As called, the palace ends up 8 west, 8 north of Lake Halcyon.",
    "A gap of 3 west or 3 north would miss it.",
  ]

  expect last_outlook(play(5, :stray, lying_openly("nnn"))) == [
    "Lake Halcyon is 15 east, 19 south, with at most 1 wingbeat to spare.",
    "As called, the palace ends up 10 west, 9 north of Lake Halcyon.",
    "A gap of 1 west or 2 north would miss it.",
  ]

  expect last_outlook(play(2, :stray, lying_openly("nnn"))) == [
    "Lake Halcyon is 17 east, 20 south, out of reach unless the wind helps.",
    "As called, the palace ends up 11 west, 11 north of Lake Halcyon.",
    "That misses it.",
  ]
}

test "no flock says that a day with a lie in it went smoothly" {
  output = play(8, :loyal, "sse sse p sss eee p")
  expect labeled(output, "Gap").last() == "4 east, 2 north"
  expect not output.contains("Day 2 went smoothly")
}

// In this game you rest on day 2, when Barnacle calls sse, and Greylag calls eee and pulls nnn.
fn as_lookout(replies: Str) -> Text { play(1, :loyal, "sse sse c {replies}") }

test "as the lookout, you see the real pull of the flock that you watch" {
  expect labeled(as_lookout("g"), "You saw") == ["Greylag pull nnn."]
  expect labeled(as_lookout("b"), "You saw") == ["Barnacle pull sse."]
}

test "the lookout reports what it likes, and that clears nobody" {
  (replies, words) = each(
    ("g -", "You say Greylag pulled nnn, not eee."),
    ("b -", "You say Barnacle pulled sse, as called."),
    ("b www", "You say Barnacle pulled www, not sse."),
  )

  output = as_lookout(replies)
  expect labeled(output, "Gap").last() == "2 west, 4 north"
  expect output.contains(
    "\nLookout: {words}\nCleared: nobody.\nSuspects: Barnacle, Canada, Greylag, Pinkfoot, Snow.\n"
  )
}

test "once you've seen a flock break its word, you know it, whatever you report" {
  output = as_lookout("g {each("-", "eee")} log {whole_game}")
  known = "You know that Greylag is the stray."
  after_lists = output.split_text("\nSuspects: ").map(rest => rest.lines()[1])[1..]
  expect after_lists.size == 7 and after_lists[0] != known
  expect after_lists[1..].all(line => line == known)

  expect not as_lookout("b {each("-", "www")} log").contains("You know")
}

test "a lookout's mistakes get advice and the same question, and cost nothing" {
  output = as_lookout("- me x log Grey ssss ns map - {whole_game}")
  (watch, report) = (watch_question, report_question("nnn"))
  (no_such, own, bad) = (Mistake.no_such_flock, Mistake.own_rope, Mistake.bad_pull)
  expect output.contains(
    "{watch}{no_such.advice}\n{watch}{own.advice}\n{watch}{no_such.advice}\n{watch}  Day"
  )
  expect output.contains("{report}{bad.advice}\n{report}{bad.advice}\n{report}  |")
  expect output.cut_text("\nLookout:").1 == as_lookout("g - {whole_game}").cut_text("\nLookout:").1
}

test "quitting at the watch question reveals the days before it" {
  output = as_lookout("quit")
  expect output.contains("{watch_question}\n======== The end")
  expect labeled(from_ending(output), "1 ").size == 1 and labeled(from_ending(output), "2 ") == []
}

test "your false report is corrected in your log, and marked in the ending" {
  expect labeled(as_lookout("b www log"), "Day 2:") == [
    "You say Barnacle pulled www, not sse. (You saw sse.)",
    "You say Barnacle pulled www, not sse. (FALSE: the real pull was sse.)",
  ]
}

test "quitting at the report question reveals that day's pulls, and no report" {
  output = as_lookout(each("g quit", "g"))
  ending = from_ending(output)
  expect not output.contains("You say")
  expect labeled(ending, "1 ").size == 1 and labeled(ending, "2 ")[0].contains("eee>NNN")
  expect not ending.contains("report")
}

// The output of the first game in which you keep your word, and a computer lookout frames you.
fn first_framing() -> Text {
  for seed in 0..100 {
    output = play(seed, :loyal, whole_game)
    if labeled(from_ending(output), "Day")
        .any(line => line.contains("says you") and line.contains("FALSE")) {
      return output
    }
  }

  panic("you were never framed")
}

test "if you're framed you know the stray, though nothing marks the report" {
  output = first_framing()
  stray = labeled(output, "The goose who strayed was")[0].cut(',').0
  played = before_ending(output)
  report = labeled(played, "Lookout: {stray} says you pulled")
      .first_where(rest => rest.contains("not"))
    else panic("no frame")
  expect report.cut(',').1 == " not sse."

  after = played.cut_text("Lookout: {stray} says you pulled {report}\n").1 else panic("no frame")
  expect after.lines()[2] == "You know that {stray} is the stray."
  expect not played.contains("FALSE")
}

// The flock that this one voted for, at each poll.
fn votes_by(output: Str, voter: Str) -> List<Text> {
  labeled(output, voter).filter_map(row => cells(try row.strip_prefix("->"))[0])
}

test "a stray that has framed one computer flock doesn't frame another" {
  output = play(309, :loyal, "- - p - - p - - p")
  expect labeled(output, "Lookout:")
    == ["Pinkfoot says Greylag pulled ee, not eee.", "Pinkfoot says Canada pulled sse, as called."]

  expect votes_by(output, "Pinkfoot")[2] == "Greylag"
}

test "a stray that has called a lookout a liar doesn't frame another flock" {
  output = play(18, :loyal, "- - c - - g - - s")
  expect labeled(output, "Lookout:")
    == ["Canada says Pinkfoot pulled www, not sse.", "Pinkfoot says Snow pulled sss, as called."]

  expect votes_by(output, "Pinkfoot")[2] == "Canada"
}

test "the stray reports the truth when no false pull fits the drift" {
  (seed, gap, words) = each(
    (1127, "1 east, 1 south", "Greylag says you pulled sse, as called."),
    (411, "1 south", "Greylag says Barnacle pulled sss, as called."),
  )

  output = play(seed, :loyal, "- - g - -")
  expect labeled(output, "Gap")[1] == gap
  expect labeled(output, "Lookout:") == [words]
  expect not output.contains("You know that")
}

test "the stray doesn't vote for a cleared flock, even to save itself" {
  output = play(12344, :loyal, "- - p")
  expect labeled(output, "Cleared:") == ["Canada, Pinkfoot."]
  expect votes_by(output, "Greylag")[0] is "Barnacle" | "Snow"
  expect output.contains("Greylag must rest, with 2 of 6 votes. A tie goes to the first one named.")
}

test "if you rest all week, you keep lookout on days 2 to 6 alone" {
  // Calling www gets you sent to rest, and false reports keep you there.
  output = play(1, :stray, "www - g  g nnn g  b nnn g  c nnn g  p nnn g  s nnn g")
  pages = day_pages(output)
  expect pages[1..].all(page => page.contains("You rest today"))
  expect pages.map(page => page.count(watch_question)) == [0, 1, 1, 1, 1, 1, 0]
  expect pages.map(page => page.count("\nLookout: You say")) == [0, 1, 1, 1, 1, 1, 0]
}

test "on day 7, which has no lookout, you just rest" {
  expect play(0, :stray, lying_openly("www")).lines().filter(line => line.starts_with("You rest"))
    == [
      "You rest today, and can only watch.",
      "You rest today, and can only watch.",
      "You rest today, and can only watch.",
      "You rest today.",
    ]
}

test "a question is shown before the game waits for its answer" {
  with_tool(() => {
    process = start_command("--seed 5")
    expect becomes_true(1s, () => process.stdout().ends_with(call_question))
    process.type_text("see\n")
    expect becomes_true(1s, () => process.stdout().ends_with(pull_question("see")))
    process.type_text("quit\n")
    expect process.wait_for_exit(1s) == 0
  })
}

// The seed that's shown at the end of a game that was given none.
fn fresh_seed() -> Int {
  labeled(run_command("").stdout, "To play this deal again: --seed")[0].to_int()
    else panic("the seed is a number")
}

test "there are too many fresh games to search" {
  with_tool(() => {
    seeds = List.filled_by(40, _ => fresh_seed())
    expect seeds.all(seed => seed >= 1_000_000)

    opening = first_calls(seeds[0])
    for bit in 0..56 {
      // Each of these bits is left to chance, and each makes for another game.
      expect Set.of(seeds.map(seed => (seed >> bit) & 1)).size == 2
      expect first_calls(seeds[0] ^ (1 << bit)) != opening
    }
  })
}

// The lots alone tell two seeds apart, given a few draws.
fn first_calls(seed: Int) -> List<logbook.Pulls> {
  var game = Game.new(seed, none)
  List.filled_by(10, _ => game.call(sky.hover))
}

test "a wrong option is refused" {
  with_tool(() => {
    expect run_command(each("--role swan", "--seed x", "extra")).exit_code == 2
  })
}

fn in_words(east: Int, south: Int) -> Text { sky.Vector { east, south }.words() }

test "the pulls and winds in the ending add up to the drifts that were shown" {
  output = play(each(0..10), each(Role.all), "see nw g {whole_game}")
  shown = output.lines().filter_map(line => line.strip_prefix("  Drifted")?.trim())
  revealed = from_ending(output).lines().filter(line => line.size > 2 and line[2].is_digit())
  expect shown.size == 7 and revealed.size == 7

  var all_east = 0, all_south = 0
  for at, row in revealed {
    beats = row.words().list()[1..8].map(cell => beats_in(cell))
    east = beats.sum(pair => pair.0)
    south = beats.sum(pair => pair.1)
    expect shown[at] == in_words(east, south)
    all_east += east
    all_south += south
  }

  expect output.contains(
    "The flight ends {in_words(all_east - 42, all_south - 66)} of Lake Halcyon"
  )
}
