// What the ending reveals, whether you play to the last day or stop early.
import server/scenarios
import ../game { Role }
import ../main { play, whole_game }
import ../sky
import ./screen { beats_in, from_ending, labeled }

with scenarios

test "your real pull is the one that's flown, and the ending shows it" {
  output = play(3, :stray, "EEE www quit")
  expect output.contains("Your lie  6 west")
  expect from_ending(output).contains("eee>WWW") and output.contains("strayed was you")
}

test "the game ends politely when the input does" {
  expect play(4, none, each("", "sse", "sse sse")).contains("The flight is abandoned.")
}

test "quitting at any question reveals the stray and the pulls so far" {
  // It stops at the first vote, or the second call or pull.
  replies = each("- -", "- - g", "- - g -") + each("", " quit {whole_game}")
  output = play(11, :loyal, replies)
  expect labeled(output, "Needs") == ["-    wwww      cleared  wwww     wwww      nnww"]
  expect from_ending(output).lines().last_items(6) == [
    "  Day  You  Barnacle  Canada  Greylag  Pinkfoot  Snow  Wind  Drift",
    "  1    sse  sse>WWW   sss     sse      sse       eee   w     9s 2e",
    "",
    "The goose who strayed was Barnacle, longing for Westmere.",
    "The flight is abandoned.",
    "To play this deal again: --seed 11 --role loyal",
  ]
}

fn in_words(east: Int, south: Int) -> Text { sky.Vector { east, south }.words() }

test "the pulls and winds in the ending add up to the drifts that were shown" {
  output = play(each(0..10), each(Role.all), "see nw g {whole_game}")
  shown = output.lines().filter_map(line => line.strip_prefix("  Drifted")?.trim())
  revealed = from_ending(output).lines().filter(line => line.size > 2 and line[2].is_digit())
  expect shown.size == 7 and revealed.size == 7

  var all_east = 0, all_south = 0
  for at, row in revealed {
    beats = row.words().list()[1..8].map(cell => beats_in(cell))
    east = beats.sum(pair => pair.0)
    south = beats.sum(pair => pair.1)
    expect shown[at] == in_words(east, south)
    all_east += east
    all_south += south
  }

  expect output.contains(
    "The flight ends {in_words(all_east - 42, all_south - 66)} of Lake Halcyon"
  )
}
