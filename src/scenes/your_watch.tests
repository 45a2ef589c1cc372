// The days on which you're the lookout.
import server/scenarios
import ../main { play, whole_game }
import ../replies { Mistake }
import ./screen { day_pages, from_ending, labeled, report_question, watch_question }

with scenarios

// In this game you rest on day 2, when Barnacle calls sse, and Greylag calls eee and pulls nnn.
fn as_lookout(replies: Str) -> Text { play(1, :loyal, "sse sse c {replies}") }

test "as the lookout, you see the real pull of the flock that you watch" {
  expect labeled(as_lookout("g"), "You saw") == ["Greylag pull nnn."]
  expect labeled(as_lookout("b"), "You saw") == ["Barnacle pull sse."]
}

test "the lookout reports what it likes, and that clears nobody" {
  (replies, words) = each(
    ("g -", "You say Greylag pulled nnn, not eee."),
    ("b -", "You say Barnacle pulled sse, as called."),
    ("b www", "You say Barnacle pulled www, not sse."),
  )

  output = as_lookout(replies)
  expect labeled(output, "Gap").last() == "2 west, 4 north"
  expect output.contains(
    "\nLookout: {words}\nCleared: nobody.\nSuspects: Barnacle, Canada, Greylag, Pinkfoot, Snow.\n"
  )
}

test "once you've seen a flock break its word, you know it, whatever you report" {
  output = as_lookout("g {each("-", "eee")} log {whole_game}")
  known = "You know that Greylag is the stray."
  after_lists = output.split_text("\nSuspects: ").map(rest => rest.lines()[1])[1..]
  expect after_lists.size == 7 and after_lists[0] != known
  expect after_lists[1..].all(line => line == known)

  expect not as_lookout("b {each("-", "www")} log").contains("You know")
}

test "a lookout's mistakes get advice and the same question, and cost nothing" {
  output = as_lookout("- me x log Grey ssss ns map - {whole_game}")
  (watch, report) = (watch_question, report_question("nnn"))
  (no_such, own, bad) = (Mistake.no_such_flock, Mistake.own_rope, Mistake.bad_pull)
  expect output.contains(
    "{watch}{no_such.advice}\n{watch}{own.advice}\n{watch}{no_such.advice}\n{watch}  Day"
  )
  expect output.contains("{report}{bad.advice}\n{report}{bad.advice}\n{report}  |")
  expect output.cut_text("\nLookout:").1 == as_lookout("g - {whole_game}").cut_text("\nLookout:").1
}

test "your false report is corrected in your log, and marked in the ending" {
  expect labeled(as_lookout("b www log"), "Day 2:") == [
    "You say Barnacle pulled www, not sse. (You saw sse.)",
    "You say Barnacle pulled www, not sse. (FALSE: the real pull was sse.)",
  ]
}

test "quitting at the watch question reveals the days before it" {
  output = as_lookout("quit")
  expect output.contains("{watch_question}\n======== The end")
  expect labeled(from_ending(output), "1 ").size == 1 and labeled(from_ending(output), "2 ") == []
}

test "quitting at the report question reveals that day's pulls, and no report" {
  output = as_lookout(each("g quit", "g"))
  ending = from_ending(output)
  expect not output.contains("You say")
  expect labeled(ending, "1 ").size == 1 and labeled(ending, "2 ")[0].contains("eee>NNN")
  expect not ending.contains("report")
}

test "if you rest all week, you keep lookout on days 2 to 6 alone" {
  // Calling www gets you sent to rest, and false reports keep you there.
  output = play(1, :stray, "www - g  g nnn g  b nnn g  c nnn g  p nnn g  s nnn g")
  pages = day_pages(output)
  expect pages[1..].all(page => page.contains("You rest today"))
  expect pages.map(page => page.count(watch_question)) == [0, 1, 1, 1, 1, 1, 0]
  expect pages.map(page => page.count("\nLookout: You say")) == [0, 1, 1, 1, 1, 1, 0]
}

test "covering for a flock is a false report too, though it reads as called" {
  expect labeled(as_lookout("g eee log quit"), "Day 2:") == [
    "You say Greylag pulled eee, as called. (You saw nnn.)",
    "You say Greylag pulled eee, as called. (FALSE: the real pull was nnn.)",
  ]
}
