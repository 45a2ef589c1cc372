// These tests run the real main on a simulated machine.
import server/scenarios { becomes_true, run_command, start_command }
import ./sky

fn with_tool(scene: fn()) { scenarios.run(main, autostart: false, scene) }

// Enter is a pull and never a vote, and "g" is a vote and never a pull. So these lines play a whole
// game, keeping your word and voting for Greylag, whether or not you're sent to rest.
fn whole_game() -> Text { "\n\ng\n".repeat(7) }

fn from_ending(output: Str) -> Str { output.cut_text("== The end ==").1 else panic("no ending") }

test "a game runs for seven days, and ends with a verdict" with scenarios {
  with_tool(() => {
    outcome = run_command("--seed 1 --role {each("loyal", "stray")}", input: whole_game())
    expect outcome.exit_code == 0 and outcome.stderr == ""
    expect outcome.stdout.count("======== Day ") == 7
      and outcome.stdout.count("must rest, with") == 6
    expect from_ending(outcome.stdout).contains("The palace comes down on")
  })
}

test "mistakes and commands never cost a turn" with scenarios {
  with_tool(() => {
    noise = concat(["south\nssss\nhelp\nmap\nlog\nme\n", [u8(255), u8('\n')]])
    var noisy = List<u8>()
    for line in whole_game().lines() { noisy += concat([noise, "{line}\n"]) }
    expect from_ending(run_command("--seed 2", input: noisy).stdout)
      == from_ending(run_command("--seed 2", input: whole_game()).stdout)
  })
}

test "your real pull is the one that's flown, and the ending shows it" with scenarios {
  with_tool(() => {
    output = run_command("--seed 3 --role stray", input: "EEE\nwww\nquit\n").stdout
    expect output.contains("Your lie  6 west")
    expect from_ending(output).contains("eee>WWW") and output.contains("strayed was you")
  })
}

test "the game ends politely when the input does" with scenarios {
  with_tool(() => {
    outcome = run_command("--seed 4", input: each("", "sse\n", "sse\nsse\n"))
    expect outcome.exit_code == 0 and outcome.stdout.contains("The flight is abandoned.")
  })
}

test "a question is shown before the game waits for its answer" with scenarios {
  with_tool(() => {
    process = start_command("--seed 5")
    expect becomes_true(1s, () => process.stdout().ends_with("What do you call? (Enter for sse)\n"))
    process.type_text("see\n")
    expect becomes_true(1s, () => process.stdout().ends_with("in secret? (Enter for see)\n"))
    process.type_text("quit\n")
    expect process.wait_for_exit(1s) == 0
  })
}

test "a wrong option is refused" with scenarios {
  with_tool(() => {
    expect run_command(each("--role swan", "--seed x", "extra")).exit_code == 2
  })
}

// The east and south in a cell of the ending's table, such as "sse", "sse>WWW" or "calm".
fn beats_in(cell: Str) -> (Int, Int) {
  real = (cell.cut('>').1 else cell).lower_ascii()
  if real is "(rests)" | "hover" | "calm" { return (0, 0) }
  (real.count("e") - real.count("w"), real.count("s") - real.count("n"))
}

fn in_words(east: Int, south: Int) -> Text { sky.Vector { east, south }.words() }

test "the pulls and winds in the ending add up to the drifts that were shown" with scenarios {
  with_tool(() => {
    role = each("loyal", "stray")
    output =
      run_command("--seed {each(0..10)} --role {role}", input: "see\nnw\ng\n" + whole_game()).stdout
    shown = output.lines().filter_map(line => line.strip_prefix("  Drifted")?.trim())
    revealed = from_ending(output).lines().filter(line => line.size > 2 and line[2].is_digit())
    expect shown.size == 7 and revealed.size == 7

    var all_east = 0, all_south = 0
    for at, row in revealed {
      beats = row.words().list()[1..8].map(cell => beats_in(cell))
      east = beats.sum(pair => pair.0)
      south = beats.sum(pair => pair.1)
      expect shown[at] == in_words(east, south)
      all_east += east
      all_south += south
    }

    expect output.contains(
      "The flight ends {in_words(all_east - 42, all_south - 66)} of Lake Halcyon"
    )
  })
}
