// Taking back a call, and what can't be taken back.
import server/scenarios
import ../fixtures { Turn }
import ../game { Game, Role }
import ../journey { Journey }
import ../main { play, whole_game }
import ../replies { Mistake }
import ../review
import ../sky { Pull }
import ./rehearsal { rehearse }
import ./screen {
  before_ending, call_question, cells, day_pages, from_ending, labeled, pull_question,
  report_question, vote_question, watch_question,
}
import ./screen_model { check_outcome }

with scenarios

// What's on the screen when `undo` is refused at this question.
fn refusal(question: Str) -> Text { "{question}That can't be taken back.\n{question}" }

fn calls_shown(output: Str) -> List<Text> {
  labeled(output, "Calls").map(row => cells(row).join(" "))
}

test "undo takes back a call, and the others fill in around the new one" {
  output = play(1, :loyal, "ssw undo sse -")
  expect calls_shown(output) == ["ssw sss sse eee sse see", "sse sss sss eee sse see"]
  expect output.contains("{pull_question("ssw")}Taken back.\n{call_question}")
  expect output.count("======== Day 1") == 1 and output.contains(pull_question("sse"))
  expect labeled(output, "Drifted") == ["4 east, 9 south"]
}

test "calls that were taken back leave no trace, on either side" {
  role = each(Role.all)
  direct = play(1, role, "sse {whole_game}")
  mended = play(1, role, "ssw undo nnn _UNDO_ hover undo sse {whole_game}")
  expect direct.contains("The palace comes down on")
  expect mended.split_text("Taken back.\n{call_question}").get(3)
    == direct.cut_text(call_question).1
}

test "there's nothing to take back at a day's first question" {
  expect play(1, :loyal, "undo").contains(refusal(call_question))
  expect play(1, :loyal, "ssw undo undo").contains("Taken back.\n{refusal(call_question)}")

  // Nor does it reach yesterday's vote.
  day_3 = play(1, :loyal, "sse sse c g - g undo").cut_text("======== Day 3").1 else panic("no day")
  expect day_3.contains(refusal(call_question))
}

test "undo passes over commands and refused lines, and has to be typed in full" {
  (again, advice) = (pull_question("ssw"), Mistake.bad_pull.advice)
  empty_log = review.log(Game.new(1, :loyal).view())
  expect play(1, :loyal, "ssw log xyz und undo").contains(
    "{again}{empty_log}\n{again}{advice}\n{again}{advice}\n{again}Taken back.\n{call_question}"
  )
}

test "a pull can't be taken back at the vote, nor a vote on the next day" {
  output = play(1, :loyal, "sse sse undo c undo")
  (day_1, some(day_2)) = output.cut_text("======== Day 2") else panic("no second day")
  expect day_1.contains(refusal(vote_question))
  expect day_2.contains("You rest today") and day_2.contains(refusal(watch_question))
}

test "a watch can't be taken back, so a lookout never sees a second pull" {
  output = play(1, :loyal, "sse sse c b undo g - undo")
  expect output.contains(refusal(report_question("sse")))
  expect labeled(output, "You saw") == ["Barnacle pull sse."]
  expect labeled(output, "Lookout:") == ["You say Barnacle pulled sse, as called."]
  expect output.contains(refusal(vote_question)) and not output.contains("Taken back.")
}

test "undo works on a later day, and the log has the new call" {
  output = play(1, :loyal, "sse sse c g - g eee undo sse - log")
  expect calls_shown(output).last() == "sse eee sse (rests) sss sse"
  expect labeled(output, "Drifted").last() == "6 east, 10 south"
  expect cells(labeled(before_ending(output), "3 ")[0])[0] == "sse"
}

test "quitting after an undo reveals no pulls" {
  output = play(1, :loyal, "ssw undo quit")
  expect labeled(from_ending(output), "1 ") == []
  expect from_ending(output) == from_ending(play(1, :loyal, "quit"))
}

test "the help lists undo, and says what it takes back" {
  help = play(1, :loyal, "help").cut_text(call_question).1 else panic("no question")
  expect help.contains("help, map, log, undo or quit")
  expect help.contains("undo takes back today's call")
}

// The calls that you make on one day and then take back.
type Slips = List<Pull> where it.size <= 3

// The replies for a whole game, with each day's slips first, and an `undo` that has to be refused
// before every answer that can't take one back.
fn with_undos(journey: Journey, turns: [Turn; 7], slips: [Slips; 7]) -> Text {
  var replies = ""
  for at, turn in turns {
    if journey.log.days[at].resting != :you {
      for slip in slips[at] { replies.add("undo {slip.letters()} log oops undo ") }
      replies.add("undo {turn.call.letters()} {turn.pull.letters()} ")
    } else if at < 6 {
      replies.add("undo {turn.watch.name} undo {turn.report.letters()} ")
    }

    if at < 6 { replies.add("undo {turn.vote.name} ") }
  }

  replies
}

// Cuts out each refused `undo`, and all that's printed from asking for a call to taking it back.
fn without_undos(output: Str) -> Text {
  var kept = List<Str>()
  for line in output.lines() {
    if line == "That can't be taken back." {
      _ = kept.pop()
    } else if line == "Taken back." {
      asked = kept.find_last_where(earlier => earlier == call_question.trim_end())
      kept.truncate(asked else panic("no call was asked for"))
    } else {
      kept.push(line)
    }
  }

  kept.join("\n") + "\n"
}

test "however often you type undo, the rest of the screen is that of the game without it" (
  seed: Int,
  role: Role,
  turns: [Turn; 7],
  slips: [Slips; 7],
) {
  set_time_limit(120s)
  (_, journey) = rehearse(seed, role, turns)
  direct = play(seed, role, with_undos(journey, turns, [[]; 7]).replace("undo ", ""))
  mended = play(seed, role, with_undos(journey, turns, slips))
  check_outcome(from_ending(direct), journey)
  expect without_undos(mended) == direct

  // A slip is taken back on its own day, and nothing else ever is.
  for at, page in day_pages(mended) {
    expect page.count("\nTaken back.\n")
      == if journey.log.days[at].resting == :you { 0 } else { slips[at].size }
  }
}
