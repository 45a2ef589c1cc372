// How the computer flocks report, frame, doubt and vote.
import server/scenarios
import ../main { play, whole_game }
import ./screen { before_ending, cells, day_pages, from_ending, labeled }

with scenarios

// The output of the first game in which you keep your word, and a computer lookout frames you.
fn first_framing() -> Text {
  for seed in 0..100 {
    output = play(seed, :loyal, whole_game)
    if labeled(from_ending(output), "Day")
        .any(line => line.contains("says you") and line.contains("FALSE")) {
      return output
    }
  }

  panic("you were never framed")
}

test "if you're framed you know the stray, though nothing marks the report" {
  output = first_framing()
  stray = labeled(output, "The goose who strayed was")[0].cut(',').0
  played = before_ending(output)
  report = labeled(played, "Lookout: {stray} says you pulled")
      .first_where(rest => rest.contains("not"))
    else panic("no frame")
  expect report.cut(',').1 == " not sse."

  after = played.cut_text("Lookout: {stray} says you pulled {report}\n").1 else panic("no frame")
  expect after.lines()[2] == "You know that {stray} is the stray."
  expect not played.contains("FALSE")
}

// The flock that this one voted for, at each poll.
fn votes_by(output: Str, voter: Str) -> List<Text> {
  labeled(output, voter).filter_map(row => cells(try row.strip_prefix("->"))[0])
}

test "a stray that has framed one computer flock doesn't frame another" {
  output = play(309, :loyal, "- - p - - p - - p")
  expect labeled(output, "Lookout:")
    == ["Pinkfoot says Greylag pulled ee, not eee.", "Pinkfoot says Canada pulled sse, as called."]

  expect votes_by(output, "Pinkfoot")[2] == "Greylag"
}

test "a stray that has called a lookout a liar doesn't frame another flock" {
  output = play(18, :loyal, "- - c - - g - - s")
  expect labeled(output, "Lookout:")
    == ["Canada says Pinkfoot pulled www, not sse.", "Pinkfoot says Snow pulled sss, as called."]

  expect votes_by(output, "Pinkfoot")[2] == "Canada"
}

test "the stray reports the truth when no false pull fits the drift" {
  (seed, gap, words) = each(
    (1127, "1 east, 1 south", "Greylag says you pulled sse, as called."),
    (411, "1 south", "Greylag says Barnacle pulled sss, as called."),
  )

  output = play(seed, :loyal, "- - g - -")
  expect labeled(output, "Gap")[1] == gap
  expect labeled(output, "Lookout:") == [words]
  expect not output.contains("You know that")
}

test "the stray doesn't vote for a cleared flock, even to save itself" {
  output = play(12344, :loyal, "- - p")
  expect labeled(output, "Cleared:") == ["Canada, Pinkfoot."]
  expect votes_by(output, "Greylag")[0] is "Barnacle" | "Snow"
  expect output.contains("Greylag must rest, with 2 of 6 votes. A tie goes to the first one named.")
}

test "no flock says that a day with a lie in it went smoothly" {
  output = play(8, :loyal, "sse sse p sss eee p")
  expect labeled(output, "Gap").last() == "4 east, 2 north"
  expect not output.contains("Day 2 went smoothly")
}

test "a stray that rests all week reports each day, and the ending marks just its frames" {
  output = play(1, :loyal, "- - g ".repeat(7))
  expect output.contains("The goose who strayed was Greylag,")
  expect day_pages(output).map(page => labeled(page, "Lookout: Greylag says").size)
    == [0, 1, 1, 1, 1, 1, 0]
  expect labeled(output, "Lookout: Greylag says").map(rest => cells(rest)[0])
    == ["Barnacle", "Barnacle", "Canada", "Snow", "Barnacle"]

  marked = from_ending(output).lines().filter(line => line.contains("FALSE"))
  expect marked.map(line => line.trim().cut(':').0) == ["Day 3", "Day 6"]
}

test "as the stray, you see how little doubt a lie draws if it could be the wind" {
  output = play(0, :stray, "- ss")
  expect labeled(output, "Gap") == ["1 west, 1 south"]
  expect output.contains("\nTo the others, that gap could be just the wind.\n")
  expect labeled(output, "Doubt").map(row => cells(row).join(" ")) == ["26% 16% 13% 13% 16% 15%"]
}
