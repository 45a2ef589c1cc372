// These tests run the real main on a simulated machine.
import server/scenarios { becomes_true, run_command, start_command }
import ./chart
import ./evidence
import ./fixtures { Turn }
import ./logbook { Day, Flock }
import ./narration
import ./replies { Mistake }
import ./scenes/screen {
  beats_in, before_ending, call_question, cells, day_pages, from_ending, labeled, pull_question,
  report_question, vote_question, watch_question,
}
import ./sky { Pull }
import ./view { View }
import ./voting

with scenarios

fn with_tool(scene: fn()) { scenarios.run(main, autostart: false, scene) }

// Returns all that a game prints. Each word of `replies` is typed as a line, where - stands for an
// empty line and _ for a space. If they run out before the last day, the game is abandoned.
fn play(seed: Int, role: Role?, replies: [u8]) -> Text {
  role_option = if role is some(chosen) { " --role {chosen.name}" } else { "" }
  var input = List<u8>(), output = ""
  for reply in replies.words() {
    input += concat([reply.replace("-", "").replace("_", " "), "\n"])
  }

  with_tool(() => {
    outcome = run_command("--seed {seed}{role_option}", input)
    expect outcome.exit_code == 0 and outcome.stderr == ""
    output = outcome.stdout
  })

  output
}

// Enter is a pull and never a flock, and "g" is a flock and never a pull. So these replies play a
// whole game, keeping your word, and watching and voting for Greylag, whether or not you're sent to
// rest.
const whole_game: Text = "- - g ".repeat(12)

test "a game runs for seven days, and ends with a verdict" {
  output = play(1, each(Role.all), whole_game)
  expect output.count("======== Day ") == 7 and output.count("must rest, with") == 6
  expect from_ending(output).contains("The palace comes down on")
}

test "mistakes and commands never cost a turn" {
  noise = concat(["south ssss help map log me ", [u8(255)]])
  var noisy = List<u8>()
  for reply in whole_game.words() { noisy += concat([noise, " {reply} "]) }
  expect from_ending(play(2, none, noisy)) == from_ending(play(2, none, whole_game))
}

test "your real pull is the one that's flown, and the ending shows it" {
  output = play(3, :stray, "EEE www quit")
  expect output.contains("Your lie  6 west")
  expect from_ending(output).contains("eee>WWW") and output.contains("strayed was you")
}

test "the game ends politely when the input does" {
  expect play(4, none, each("", "sse", "sse sse")).contains("The flight is abandoned.")
}

test "quitting at any question reveals the stray and the pulls so far" {
  // This is README.md's example. It stops at the first vote, or the second call or pull.
  replies = each("- -", "- - g", "- - g -") + each("", " quit {whole_game}")
  output = play(11, :loyal, replies)
  expect labeled(output, "Needs") == ["-    wwww      cleared  wwww     wwww      nnww"]
  expect from_ending(output).lines().last_items(6) == [
    "  Day  You  Barnacle  Canada  Greylag  Pinkfoot  Snow  Wind  Drift",
    "  1    sse  sse>WWW   sss     sse      sse       eee   w     9s 2e",
    "",
    "The goose who strayed was Barnacle, longing for Westmere.",
    "The flight is abandoned.",
    "To play this deal again: --seed 11 --role loyal",
  ]
}

test "beats to spare in the east are no use in the south" {
  // The last day's 15 beats and the wind leave the palace 11 north, which is nearer Northwater.
  output = play(12124, :loyal, "ssw nee s ssw nee p ssw nee g ssw nee s ssw nee s ssw nee b")
  expect labeled(output, "Lake Halcyon is").last() == "8 east, 27 south, and out of reach."
}

test "the morning holds out no hope of a wind that can't blow" {
  output = play(3, :loyal, "eee nnn s eee nnn s eee - c eee nnn g eee - s eee - g")
  expect labeled(output, "Lake Halcyon is").last() == "23 east, 24 south, and out of reach."
}

// The last morning's figure, and the two lines under that day's calls.
fn last_outlook(output: Str) -> List<Str> {
  lines = (output.cut_text("======== Day 7").1 else panic("no last day")).lines()
  at = lines.find_where(line => line.starts_with("As called")) else panic("no forecast")
  [lines[1], lines[at], lines[at + 1]]
}

test "the mornings promise no more than the best case, and day 7 gives the margin" {
  output = play(772, :loyal, "sss sss b ".repeat(7))
  expect labeled(output, "Lake Halcyon is")[0]
    == "42 east, 66 south, with at most 20 wingbeats to spare."
  expect last_outlook(output) == [
    "Lake Halcyon is 10 east, 12 south, with at most 13 wingbeats to spare.",
    "As called, the palace ends up 4 west, 3 north of Lake Halcyon.",
    "A gap of 7 west or 8 north would miss it.",
  ]

  expect labeled(output, "Gap")[6] == "7 west"
  expect output.contains("The palace comes down on Westmere.")
}

// As the stray, you tell this lie for three days, which gets you sent to rest for the others.
fn lying_openly(lie: Str) -> Text { "- {lie} b ".repeat(3) + "b - b ".repeat(3) }

test "the stray is shown the margin too, unless the calls alone would miss" {
  expect last_outlook(play(0, :stray, lying_openly("www"))) == [
    "Lake Halcyon is 15 east, 16 south, with at most 4 wingbeats to spare.",
    "As called, the palace ends up 8 west, 8 north of Lake Halcyon.",
    "A gap of 3 west or 3 north would miss it.",
  ]

  expect last_outlook(play(5, :stray, lying_openly("nnn"))) == [
    "Lake Halcyon is 15 east, 19 south, with at most 1 wingbeat to spare.",
    "As called, the palace ends up 10 west, 9 north of Lake Halcyon.",
    "A gap of 1 west or 2 north would miss it.",
  ]

  expect last_outlook(play(2, :stray, lying_openly("nnn"))) == [
    "Lake Halcyon is 17 east, 20 south, out of reach unless the wind helps.",
    "As called, the palace ends up 11 west, 11 north of Lake Halcyon.",
    "That misses it.",
  ]
}

test "no flock says that a day with a lie in it went smoothly" {
  output = play(8, :loyal, "sse sse p sss eee p")
  expect labeled(output, "Gap").last() == "4 east, 2 north"
  expect not output.contains("Day 2 went smoothly")
}

// In this game you rest on day 2, when Barnacle calls sse, and Greylag calls eee and pulls nnn.
fn as_lookout(replies: Str) -> Text { play(1, :loyal, "sse sse c {replies}") }

test "as the lookout, you see the real pull of the flock that you watch" {
  expect labeled(as_lookout("g"), "You saw") == ["Greylag pull nnn."]
  expect labeled(as_lookout("b"), "You saw") == ["Barnacle pull sse."]
}

test "the lookout reports what it likes, and that clears nobody" {
  (replies, words) = each(
    ("g -", "You say Greylag pulled nnn, not eee."),
    ("b -", "You say Barnacle pulled sse, as called."),
    ("b www", "You say Barnacle pulled www, not sse."),
  )

  output = as_lookout(replies)
  expect labeled(output, "Gap").last() == "2 west, 4 north"
  expect output.contains(
    "\nLookout: {words}\nCleared: nobody.\nSuspects: Barnacle, Canada, Greylag, Pinkfoot, Snow.\n"
  )
}

test "once you've seen a flock break its word, you know it, whatever you report" {
  output = as_lookout("g {each("-", "eee")} log {whole_game}")
  known = "You know that Greylag is the stray."
  after_lists = output.split_text("\nSuspects: ").map(rest => rest.lines()[1])[1..]
  expect after_lists.size == 7 and after_lists[0] != known
  expect after_lists[1..].all(line => line == known)

  expect not as_lookout("b {each("-", "www")} log").contains("You know")
}

test "a lookout's mistakes get advice and the same question, and cost nothing" {
  output = as_lookout("- me x log Grey ssss ns map - {whole_game}")
  (watch, report) = (watch_question, report_question("nnn"))
  (no_such, own, bad) = (Mistake.no_such_flock, Mistake.own_rope, Mistake.bad_pull)
  expect output.contains(
    "{watch}{no_such.advice}\n{watch}{own.advice}\n{watch}{no_such.advice}\n{watch}  Day"
  )
  expect output.contains("{report}{bad.advice}\n{report}{bad.advice}\n{report}  |")
  expect output.cut_text("\nLookout:").1 == as_lookout("g - {whole_game}").cut_text("\nLookout:").1
}

test "quitting at the watch question reveals the days before it" {
  output = as_lookout("quit")
  expect output.contains("{watch_question}\n======== The end")
  expect labeled(from_ending(output), "1 ").size == 1 and labeled(from_ending(output), "2 ") == []
}

test "your false report is corrected in your log, and marked in the ending" {
  expect labeled(as_lookout("b www log"), "Day 2:") == [
    "You say Barnacle pulled www, not sse. (You saw sse.)",
    "You say Barnacle pulled www, not sse. (FALSE: the real pull was sse.)",
  ]
}

test "quitting at the report question reveals that day's pulls, and no report" {
  output = as_lookout(each("g quit", "g"))
  ending = from_ending(output)
  expect not output.contains("You say")
  expect labeled(ending, "1 ").size == 1 and labeled(ending, "2 ")[0].contains("eee>NNN")
  expect not ending.contains("report")
}

// The output of the first game in which you keep your word, and a computer lookout frames you.
fn first_framing() -> Text {
  for seed in 0..100 {
    output = play(seed, :loyal, whole_game)
    if labeled(from_ending(output), "Day")
        .any(line => line.contains("says you") and line.contains("FALSE")) {
      return output
    }
  }

  panic("you were never framed")
}

test "if you're framed you know the stray, though nothing marks the report" {
  output = first_framing()
  stray = labeled(output, "The goose who strayed was")[0].cut(',').0
  played = before_ending(output)
  report = labeled(played, "Lookout: {stray} says you pulled")
      .first_where(rest => rest.contains("not"))
    else panic("no frame")
  expect report.cut(',').1 == " not sse."

  after = played.cut_text("Lookout: {stray} says you pulled {report}\n").1 else panic("no frame")
  expect after.lines()[2] == "You know that {stray} is the stray."
  expect not played.contains("FALSE")
}

// The flock that this one voted for, at each poll.
fn votes_by(output: Str, voter: Str) -> List<Text> {
  labeled(output, voter).filter_map(row => cells(try row.strip_prefix("->"))[0])
}

test "a stray that has framed one computer flock doesn't frame another" {
  output = play(309, :loyal, "- - p - - p - - p")
  expect labeled(output, "Lookout:")
    == ["Pinkfoot says Greylag pulled ee, not eee.", "Pinkfoot says Canada pulled sse, as called."]

  expect votes_by(output, "Pinkfoot")[2] == "Greylag"
}

test "a stray that has called a lookout a liar doesn't frame another flock" {
  output = play(18, :loyal, "- - c - - g - - s")
  expect labeled(output, "Lookout:")
    == ["Canada says Pinkfoot pulled www, not sse.", "Pinkfoot says Snow pulled sss, as called."]

  expect votes_by(output, "Pinkfoot")[2] == "Canada"
}

test "the stray reports the truth when no false pull fits the drift" {
  (seed, gap, words) = each(
    (1127, "1 east, 1 south", "Greylag says you pulled sse, as called."),
    (411, "1 south", "Greylag says Barnacle pulled sss, as called."),
  )

  output = play(seed, :loyal, "- - g - -")
  expect labeled(output, "Gap")[1] == gap
  expect labeled(output, "Lookout:") == [words]
  expect not output.contains("You know that")
}

test "the stray doesn't vote for a cleared flock, even to save itself" {
  output = play(12344, :loyal, "- - p")
  expect labeled(output, "Cleared:") == ["Canada, Pinkfoot."]
  expect votes_by(output, "Greylag")[0] is "Barnacle" | "Snow"
  expect output.contains("Greylag must rest, with 2 of 6 votes. A tie goes to the first one named.")
}

test "if you rest all week, you keep lookout on days 2 to 6 alone" {
  // Calling www gets you sent to rest, and false reports keep you there.
  output = play(1, :stray, "www - g  g nnn g  b nnn g  c nnn g  p nnn g  s nnn g")
  pages = day_pages(output)
  expect pages[1..].all(page => page.contains("You rest today"))
  expect pages.map(page => page.count(watch_question)) == [0, 1, 1, 1, 1, 1, 0]
  expect pages.map(page => page.count("\nLookout: You say")) == [0, 1, 1, 1, 1, 1, 0]
}

test "on day 7, which has no lookout, you just rest" {
  expect play(0, :stray, lying_openly("www")).lines().filter(line => line.starts_with("You rest"))
    == [
      "You rest today, and can only watch.",
      "You rest today, and can only watch.",
      "You rest today, and can only watch.",
      "You rest today.",
    ]
}

// What's on the screen when `undo` is refused at this question.
fn refusal(question: Str) -> Text { "{question}That can't be taken back.\n{question}" }

fn calls_shown(output: Str) -> List<Text> {
  labeled(output, "Calls").map(row => cells(row).join(" "))
}

test "undo takes back a call, and the others fill in around the new one" {
  output = play(1, :loyal, "ssw undo sse -")
  expect calls_shown(output) == ["ssw sss sse eee sse see", "sse sss sss eee sse see"]
  expect output.contains("{pull_question("ssw")}Taken back.\n{call_question}")
  expect output.count("======== Day 1") == 1 and output.contains(pull_question("sse"))
  expect labeled(output, "Drifted") == ["4 east, 9 south"]
}

test "calls that were taken back leave no trace, on either side" {
  role = each(Role.all)
  direct = play(1, role, "sse {whole_game}")
  mended = play(1, role, "ssw undo nnn _UNDO_ hover undo sse {whole_game}")
  expect direct.contains("The palace comes down on")
  expect mended.split_text("Taken back.\n{call_question}").get(3)
    == direct.cut_text(call_question).1
}

test "there's nothing to take back at a day's first question" {
  expect play(1, :loyal, "undo").contains(refusal(call_question))
  expect play(1, :loyal, "ssw undo undo").contains("Taken back.\n{refusal(call_question)}")

  // Nor does it reach yesterday's vote.
  day_3 = play(1, :loyal, "sse sse c g - g undo").cut_text("======== Day 3").1 else panic("no day")
  expect day_3.contains(refusal(call_question))
}

test "undo passes over commands and refused lines, and has to be typed in full" {
  (again, advice) = (pull_question("ssw"), Mistake.bad_pull.advice)
  empty_log = review.log(Game.new(1, :loyal).view())
  expect play(1, :loyal, "ssw log xyz und undo").contains(
    "{again}{empty_log}\n{again}{advice}\n{again}{advice}\n{again}Taken back.\n{call_question}"
  )
}

test "a pull can't be taken back at the vote, nor a vote on the next day" {
  output = play(1, :loyal, "sse sse undo c undo")
  (day_1, some(day_2)) = output.cut_text("======== Day 2") else panic("no second day")
  expect day_1.contains(refusal(vote_question))
  expect day_2.contains("You rest today") and day_2.contains(refusal(watch_question))
}

test "a watch can't be taken back, so a lookout never sees a second pull" {
  output = as_lookout("b undo g - undo")
  expect output.contains(refusal(report_question("sse")))
  expect labeled(output, "You saw") == ["Barnacle pull sse."]
  expect labeled(output, "Lookout:") == ["You say Barnacle pulled sse, as called."]
  expect output.contains(refusal(vote_question)) and not output.contains("Taken back.")
}

test "undo works on a later day, and the log has the new call" {
  output = play(1, :loyal, "sse sse c g - g eee undo sse - log")
  expect calls_shown(output).last() == "sse eee sse (rests) sss sse"
  expect labeled(output, "Drifted").last() == "6 east, 10 south"
  expect cells(labeled(before_ending(output), "3 ")[0])[0] == "sse"
}

test "quitting after an undo reveals no pulls" {
  output = play(1, :loyal, "ssw undo quit")
  expect labeled(from_ending(output), "1 ") == []
  expect from_ending(output) == from_ending(play(1, :loyal, "quit"))
}

test "the help lists undo, and says what it takes back" {
  help = play(1, :loyal, "help").cut_text(call_question).1 else panic("no question")
  expect help.contains("help, map, log, undo or quit")
  expect help.contains("undo takes back today's call")
}

test "a question is shown before the game waits for its answer" {
  with_tool(() => {
    process = start_command("--seed 5")
    expect becomes_true(1s, () => process.stdout().ends_with(call_question))
    process.type_text("see\n")
    expect becomes_true(1s, () => process.stdout().ends_with(pull_question("see")))
    process.type_text("quit\n")
    expect process.wait_for_exit(1s) == 0
  })
}

// The seed that's shown at the end of a game that was given none.
fn fresh_seed() -> Int {
  labeled(run_command("").stdout, "To play this deal again: --seed")[0].to_int()
    else panic("the seed is a number")
}

test "there are too many fresh games to search" {
  with_tool(() => {
    seeds = List.filled_by(40, _ => fresh_seed())
    expect seeds.all(seed => seed >= 1_000_000)

    opening = first_calls(seeds[0])
    for bit in 0..56 {
      // Each of these bits is left to chance, and each makes for another game.
      expect Set.of(seeds.map(seed => (seed >> bit) & 1)).size == 2
      expect first_calls(seeds[0] ^ (1 << bit)) != opening
    }
  })
}

// The lots alone tell two seeds apart, given a few draws.
fn first_calls(seed: Int) -> List<logbook.Pulls> {
  var game = Game.new(seed, none)
  List.filled_by(10, _ => game.call(sky.hover))
}

test "a wrong option is refused" {
  with_tool(() => {
    expect run_command(each("--role swan", "--seed x", "extra")).exit_code == 2
  })
}

fn in_words(east: Int, south: Int) -> Text { sky.Vector { east, south }.words() }

test "the pulls and winds in the ending add up to the drifts that were shown" {
  output = play(each(0..10), each(Role.all), "see nw g {whole_game}")
  shown = output.lines().filter_map(line => line.strip_prefix("  Drifted")?.trim())
  revealed = from_ending(output).lines().filter(line => line.size > 2 and line[2].is_digit())
  expect shown.size == 7 and revealed.size == 7

  var all_east = 0, all_south = 0
  for at, row in revealed {
    beats = row.words().list()[1..8].map(cell => beats_in(cell))
    east = beats.sum(pair => pair.0)
    south = beats.sum(pair => pair.1)
    expect shown[at] == in_words(east, south)
    all_east += east
    all_south += south
  }

  expect output.contains(
    "The flight ends {in_words(all_east - 42, all_south - 66)} of Lake Halcyon"
  )
}

// What to type, and all that should be printed in reply.
data Script { replies: Text = "", screen: Text = "" }

fn Script.show(edit self, text: Str) { @screen.add("{text}\n") }

// Looks at the map and the log, and makes a mistake, before it gives the real answer.
fn Script.answer(edit self, view: View, question: Str, mistake: Mistake, reply: Str) {
  @replies.add("map log oops {reply} ")
  for response in [chart.draw(view.log), review.log(view), "{mistake.advice}"] {
    @show("{question}{response}")
  }

  @screen.add(question)
}

fn Script.answer_pull(edit self, view: View, question: Str, pull: Pull) {
  if view.log.resting() != :you { @answer(view, question, :bad_pull, pull.letters()) }
}

// Plays these turns with no session. The script is written from views, calls and ballots alone.
fn rehearse(seed: Int, role: Role, turns: [Turn; 7]) -> (Script, Journey) {
  var game = Game.new(seed, role), script = Script {}
  script.show(narration.role(game.view()))
  for turn in turns {
    morning = game.view()
    script.show("\n{narration.morning(morning.log)}")
    script.answer_pull(morning, call_question, turn.call)
    calls = game.call(turn.call)
    script.show(narration.calls(morning.log, calls))
    script.answer_pull(morning, pull_question(turn.call.letters()), turn.pull)
    if morning.log.resting() == :you and morning.log.days.size < 6 {
      script.answer(morning, watch_question, :no_such_flock, turn.watch.name)
    }

    game.fly(calls, turn.pull, turn.watch)

    script.show(narration.evening(game.view()))
    if game.view().your_last_sighting() is some(seen) {
      script.show(narration.sighting(seen))
      question = report_question(seen.pull.letters())
      script.answer(game.view(), question, :bad_pull, turn.report.letters())
    }

    if 1 <= morning.log.days.size <= 5 {
      game.report(turn.report)
      script.show(narration.report(game.view().log))
    }

    if role == :stray { script.show(narration.doubt(game.view().log)) }
    if game.is_over() { break }

    evening = game.view()
    script.show(narration.suspects(evening))
    script.answer(evening, vote_question, :no_such_flock, turn.vote.name)
    script.show(narration.poll(evening.log, game.vote(turn.vote)))
  }

  (script, game.end())
}

test "nothing is printed before the ending but what you could know" (
  seed: Int,
  role: Role,
  turns: [Turn; 7],
) {
  set_time_limit(120s)
  (script, _) = rehearse(seed, role, turns)

  // Up to your role, every game opens in the same way.
  opening = play(0, :loyal, "").cut_text("You are LOYAL").0
  output = play(seed, role, script.replies)
  expect before_ending(output) == opening + script.screen
}

// The calls that you make on one day and then take back.
type Slips = List<Pull> where it.size <= 3

// The replies for a whole game, with each day's slips first, and an `undo` that has to be refused
// before every answer that can't take one back.
fn with_undos(journey: Journey, turns: [Turn; 7], slips: [Slips; 7]) -> Text {
  var replies = ""
  for at, turn in turns {
    if journey.log.days[at].resting != :you {
      for slip in slips[at] { replies.add("undo {slip.letters()} log oops undo ") }
      replies.add("undo {turn.call.letters()} {turn.pull.letters()} ")
    } else if at < 6 {
      replies.add("undo {turn.watch.name} undo {turn.report.letters()} ")
    }

    if at < 6 { replies.add("undo {turn.vote.name} ") }
  }

  replies
}

// Cuts out each refused `undo`, and all that's printed from asking for a call to taking it back.
fn without_undos(output: Str) -> Text {
  var kept = List<Str>()
  for line in output.lines() {
    if line == "That can't be taken back." {
      _ = kept.pop()
    } else if line == "Taken back." {
      asked = kept.find_last_where(earlier => earlier == call_question.trim_end())
      kept.truncate(asked else panic("no call was asked for"))
    } else {
      kept.push(line)
    }
  }

  kept.join("\n") + "\n"
}

test "however often you type undo, the rest of the screen is that of the game without it" (
  seed: Int,
  role: Role,
  turns: [Turn; 7],
  slips: [Slips; 7],
) {
  set_time_limit(120s)
  (_, journey) = rehearse(seed, role, turns)
  direct = play(seed, role, with_undos(journey, turns, [[]; 7]).replace("undo ", ""))
  mended = play(seed, role, with_undos(journey, turns, slips))
  check_outcome(from_ending(direct), journey)
  expect without_undos(mended) == direct

  // A slip is taken back on its own day, and nothing else ever is.
  for at, page in day_pages(mended) {
    expect page.count("\nTaken back.\n")
      == if journey.log.days[at].resting == :you { 0 } else { slips[at].size }
  }
}

fn called_cells(day: Day) -> List<Text> {
  Flock.all.map(flock => if day.resting == flock {
    "(rests)"
  } else {
    day.calls[Int(flock)].letters()
  })
}

fn listing(flocks: [voting.Computer]) -> Text {
  if flocks.is_empty() { "nobody." } else { flocks.map(flock => flock.title).join(", ") + "." }
}

// Whether the day at this index, or any before it, rules the suspect out.
fn is_ruled_out(journey: Journey, last_day: Int, suspect: Flock) -> Bool {
  for at in 0..=last_day {
    known: Pull? = if journey.stray == :you {
      none
    } else {
      journey.secrets[at].pulls[Int(Flock.you)]
    }

    if evidence.rules_out(journey.log.days[at], suspect, known) { return true }
  }

  false
}

// `page` is all that was printed on the day at this index.
fn check_flight(page: Str, journey: Journey, at: Int) {
  day = journey.log.days[at]
  expect page.lines()[2] == match day.resting {
    none => "All six flocks are on the ropes."
    some(:you) if page.contains(watch_question) => "You rest today, and can only watch."
    some(:you) => "You rest today."
    some(flock) => "{flock.title} rests today."
  }

  expect cells(labeled(page, "Calls")[0]) == called_cells(day)

  expect labeled(page, "Drifted")[0] == day.drift.words()

  seen = if day.resting == :you { journey.secrets[at].watched } else { none }
  expect labeled(page, "You saw")
    == if seen is some(flock) {
      ["{flock.title} pull {journey.secrets[at].pulls[Int(flock)].letters()}."]
    } else {
      []
    }

  for needs in labeled(page, "Needs") {
    for flock in voting.computers {
      expect (cells(needs)[Int(flock)] == "cleared") == is_ruled_out(journey, at, flock)
    }
  }
}

// The report about the day at this index, in the words that should be used for it.
fn report_words(journey: Journey, at: Int) -> Text {
  day = journey.log.days[at]
  watched = journey.secrets[at].watched else panic("nobody was watched")
  (said, called) = (journey.log.reports[at - 1].pull.letters(), day.calls[Int(watched)].letters())
  "{day.resting?.title else "Nobody"} says {watched.title} pulled {said}, not {called}."
    .replace("You says", "You say")
    .replace("says You", "says you")
    .replace("not {said}.", "as called.")
}

// The same, followed by `correction` and the real pull if the report was false.
fn corrected_words(journey: Journey, at: Int, correction: Str) -> Text {
  report = journey.log.reports[at - 1]
  real = journey.secrets[at].pulls[Int(report.flock)]
  report_words(journey, at)
    + if report.pull == real { "" } else { " ({correction} {real.letters()}.)" }
}

fn check_report(page: Str, journey: Journey, at: Int) {
  if at is 0 | 6 {
    expect not page.contains("Lookout:") and not page.contains("Whose rope")
  } else {
    expect labeled(page, "Lookout:") == [report_words(journey, at)[..]]
  }
}

// Whether, by the evening of the day at this index, you've seen the stray lie or been framed by it.
fn have_you_caught_it(journey: Journey, last_day: Int) -> Bool {
  for at in 1..=last_day {
    (day, secret) = (journey.log.days[at], journey.secrets[at])
    (stray, you) = (Int(journey.stray), Int(Flock.you))
    if day.resting == :you and secret.watched == journey.stray {
      if secret.pulls[stray] != day.calls[stray] { return true }
    } else if day.resting == journey.stray and secret.watched == :you {
      if journey.log.reports[at - 1].pull != secret.pulls[you] { return true }
    }
  }

  false
}

fn check_poll(page: Str, journey: Journey, at: Int) {
  cleared = listing(voting.computers.filter(flock => is_ruled_out(journey, at, flock)))
  suspects = listing(voting.computers.filter(flock => not is_ruled_out(journey, at, flock)))

  var lists = "Cleared: {cleared}\nSuspects: {suspects}\n"
  if have_you_caught_it(journey, at) {
    lists.add("You know that {journey.stray.title} is the stray.\n")
  }

  if journey.log.days[..at + 1].any(day => evidence.rules_out(day, :you, none)) {
    lists.add("The drifts have cleared your flock for everybody.\n")
  }

  // The lists come before the question, and again at the end of the log.
  expect page.count("{lists}{vote_question}") == 2

  ballots = journey.log.polls[at]
  shown = page.lines().filter(line => line.contains("->")).map(line => cells(line)[..3].join(" "))
  expect shown == Flock.all.map(voter => "{voter.title} -> {ballots[Int(voter)].title}")

  chosen = journey.log.days[at + 1].resting else panic("somebody rests after a poll")
  votes = ballots.count(named => named == chosen)
  expect page.contains("\n{chosen.title} must rest, with {votes} of 6 votes.")
}

// The log that was asked for just before the poll on the day at this index.
fn check_log(page: Str, journey: Journey, today: Int) {
  log = page.cut_text(vote_question).1 else panic("no poll")
  expect labeled(log, "vote ").map(row => cells(row))
    == journey.log.polls[..today].map(ballots => ballots.map(named => "{named.name}"))

  for at, day in journey.log.days[..today + 1] {
    var expected = called_cells(day)
    pull = journey.secrets[at].pulls[Int(Flock.you)]
    if day.resting != :you and pull != day.calls[Int(Flock.you)] {
      expected[Int(Flock.you)].add(">{pull.letters()}")
    }

    expect cells(labeled(log, "{at + 1} ")[0]) == expected + cells(day.gap().words())
    expect labeled(log, "Day {at + 1}:").join("")
      == if at == 0 {
        ""
      } else if day.resting == :you {
        corrected_words(journey, at, "You saw")
      } else {
        report_words(journey, at)
      }
  }
}

// `opening` is all that was printed before the first day.
fn check_side(opening: Str, journey: Journey) {
  expect opening.contains("You are LOYAL") == (journey.stray != :you)
  expect opening.contains("YOU ARE THE STRAY. Bring the palace down on {journey.wanted.title},")
    == (journey.stray == :you)
}

fn check_outcome(ending: Str, journey: Journey) {
  who = if journey.stray == :you { "you" } else { journey.stray.title }
  expect ending.contains("strayed was {who}, longing for {journey.wanted.title}.")
  expect ending.contains("The palace comes down on {journey.landing().title}.")

  for at in 0..7 {
    expect labeled(ending, "Day {at + 1}:").join("")
      == if at is 0 | 6 { "" } else { corrected_words(journey, at, "FALSE: the real pull was") }
  }

  goal: sky.Lake = if journey.stray == :you { journey.wanted } else { :halcyon }
  expect ending.contains("YOU WIN") == (journey.landing() == goal)
}

// `row` is that day's row in the ending's table.
fn check_revealed(row: Str, journey: Journey, at: Int) {
  secret = journey.secrets[at]
  for flock in Flock.all {
    pull = if journey.log.days[at].resting == flock { sky.hover } else { secret.pulls[Int(flock)] }
    expect beats_in(cells(row)[Int(flock)]) == (pull.east, pull.south)
  }

  expect beats_in(cells(row)[6]) == (secret.wind.east, secret.wind.south)
}

// Unlike the test above, this one doesn't trust narration or review to get it right.
test "your side, the calls, reports, cleared flocks, ballots, log and ending on the screen are the real ones" (
  seed: Int,
  role: Role,
  turns: [Turn; 7],
) {
  set_time_limit(120s)
  (script, journey) = rehearse(seed, role, turns)
  output = play(seed, role, script.replies)
  pages = day_pages(output)
  expect pages.size == 7
  check_side(output.cut_text("======== Day ").0, journey)
  check_outcome(from_ending(output), journey)
  for at, page in pages {
    check_flight(page, journey, at)
    check_report(page, journey, at)
    if at < 6 {
      check_poll(page, journey, at)
      check_log(page, journey, at)
    }

    check_revealed(labeled(from_ending(output), "{at + 1} ")[0], journey, at)
  }
}
