// The questions that the game asks, and ways to pick things out of what it prints.

// Each is a whole line of the screen.
pub const call_question = "> What do you call? (Enter for sse)\n"
pub const watch_question = "> Whose rope do you watch? (b, c, g, p or s)\n"
pub const vote_question = "> Who must rest tomorrow? (b, c, g, p or s)\n"

pub fn pull_question(call: Str) -> Text {
  "> What do you really pull, in secret? (Enter for {call})\n"
}

pub fn report_question(seen: Str) -> Text { "> What do you report? (Enter for {seen})\n" }

// All that was printed on each day. The last one runs on into the ending.
pub fn day_pages(output: Str) -> List<Str> { copy output.split_text("======== Day ").list()[1..] }

pub fn before_ending(output: Str) -> Str { output.cut_text("\n======== The end").0 }

pub fn from_ending(output: Str) -> Str {
  output.cut_text("== The end ==").1 else panic("no ending")
}

// The rest of each line that starts this way, ignoring any indent.
pub fn labeled(text: Str, label: Str) -> List<Str> {
  text.lines().filter_map(line => line.trim().strip_prefix(label)?.trim())
}

pub fn cells(row: Str) -> List<Text> { row.words().map(word => "{word}") }

// The east and south in a cell of the ending's table, such as "sse", "sse>WWW" or "calm".
pub fn beats_in(cell: Str) -> (Int, Int) {
  real = (cell.cut('>').1 else cell).lower_ascii()
  if real is "(rests)" | "hover" | "calm" { return (0, 0) }
  (real.count("e") - real.count("w"), real.count("s") - real.count("n"))
}
