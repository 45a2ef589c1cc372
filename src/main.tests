// Runs the real main on a simulated machine. The tests here are of the command line and of typing,
// and those in scenes/ play games by `play` to look at one topic each.
import server/scenarios { becomes_true, run_command, start_command }
import ./logbook
import ./scenes/screen { call_question, from_ending, labeled, pull_question, vote_question }
import ./sky

with scenarios

fn with_tool(scene: fn()) { scenarios.run(main, autostart: false, scene) }

// Returns all that a game prints. Each word of `replies` is typed as a line, where - stands for an
// empty line and _ for a space. If they run out before the last day, the game is abandoned.
pub fn play(seed: Int, role: Role?, replies: [u8]) -> Text {
  role_option = if role is some(chosen) { " --role {chosen.name}" } else { "" }
  var input = List<u8>(), output = ""
  for reply in replies.words() {
    input += concat([reply.replace("-", "").replace("_", " "), "\n"])
  }

  with_tool(() => {
    outcome = run_command("--seed {seed}{role_option}", input)
    expect outcome.exit_code == 0 and outcome.stderr == ""
    output = outcome.stdout
  })

  output
}

// Enter is a pull and never a flock, and "g" is a flock and never a pull. So these replies play a
// whole game, keeping your word, and watching and voting for Greylag, whether or not you're sent to
// rest.
pub const whole_game: Text = "- - g ".repeat(12)

test "a game runs for seven days, and ends with a verdict" {
  output = play(1, each(Role.all), whole_game)
  expect output.count("======== Day ") == 7 and output.count("must rest, with") == 6
  expect from_ending(output).contains("The palace comes down on")
}

const readme: [u8] = embed "../README.md"

test "the example in README.md is what the game prints" {
  first_day = play(11, :loyal, "sse sse b").cut_text("\n======== Day 1").1?.cut_text("\n\n").0
    else panic("no first day")
  shown = "======== Day 1{first_day}".lines().map(line => "    {line}\n").join("")
  expect readme.contains(`    printf 'sse\nsse\nb\n' | tmp/main --seed 11 --role loyal | `)
  expect readme.contains("It prints this:\n\n{shown}\n")
}

test "mistakes and commands never cost a turn" {
  noise = concat(["south ssss help map log me ", [u8(255)]])
  var noisy = List<u8>()
  for reply in whole_game.words() { noisy += concat([noise, " {reply} "]) }
  expect from_ending(play(2, none, noisy)) == from_ending(play(2, none, whole_game))
}

const rules: [u8] = embed "rules.txt"

test "the log starts out empty, and ? gives the rules, the tempers and your side" {
  // The call question is asked three times, and these are what comes between.
  [_, log, help, _] = play(11, :loyal, "log ?").split_text(call_question).list() else {
    panic("the question wasn't asked again after each command")
  }

  expect log == "The log is empty.\n"
  expect help.strip_prefix(rules.utf8_lossy())?.lines() == [
    "",
    "The other flocks, who are a little wary of a newcomer like you:",
    "  Barnacle hates to change its vote.",
    "  Canada remembers who voted against it.",
    "  Greylag goes by the numbers.",
    "  Pinkfoot likes to follow your lead.",
    "  Snow wants to see everyone rest once.",
    "",
    "You are LOYAL. Find the stray, keep it resting, and reach Lake Halcyon.",
  ]
}

test "a vote for your own flock or for none gets advice, and the next one counts" {
  output = play(11, :loyal, "- - me - c")
  expect output.split_text(vote_question).list()[1..3] == [
    "You can't vote for your own flock.\n",
    "Name one of the other flocks. Its first letter will do.\n",
  ]

  expect output.contains("{vote_question}  You       -> Canada\n")
  expect output.contains("\nSnow must rest, with 4 of 6 votes.\n")
}

test "a question is shown before the game waits for its answer" {
  with_tool(() => {
    process = start_command("--seed 5")
    expect becomes_true(1s, () => process.stdout().ends_with(call_question))
    process.type_text("see\n")
    expect becomes_true(1s, () => process.stdout().ends_with(pull_question("see")))
    process.type_text("quit\n")
    expect process.wait_for_exit(1s) == 0
  })
}

// The seed that's shown at the end of a game that was given none.
fn fresh_seed() -> Int {
  labeled(run_command("").stdout, "To play this deal again: --seed")[0].to_int()
    else panic("the seed is a number")
}

// The lots alone tell two seeds apart, given a few draws.
fn first_calls(seed: Int) -> List<logbook.Pulls> {
  var game = Game.new(seed, none)
  List.filled_by(10, _ => game.call(sky.hover))
}

test "there are too many fresh games to search" {
  with_tool(() => {
    seeds = List.filled_by(40, _ => fresh_seed())
    expect seeds.all(seed => seed >= 1_000_000)

    opening = first_calls(seeds[0])
    for bit in 0..56 {
      // Each of these bits is left to chance, and each makes for another game.
      expect Set.of(seeds.map(seed => (seed >> bit) & 1)).size == 2
      expect first_calls(seeds[0] ^ (1 << bit)) != opening
    }
  })
}

test "a wrong option is refused" {
  with_tool(() => {
    expect run_command(each("--role swan", "--seed x", "extra")).exit_code == 2
  })
}
