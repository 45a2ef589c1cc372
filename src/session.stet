// Plays one game at the terminal, a whole line at a time. It has no way to reach a secret.
import io
import ./chart
import ./game { Game }
import ./logbook { Computer }
import ./narration
import ./replies { Mistake }
import ./review
import ./sky { Pull }
import ./view { View }
import ./voting

const rules: [u8] = embed "rules.txt"
const usual_call = Pull { east: 1, south: 2 }

// The player typed quit, or the input ended.
type Quit {}

// What you say that you'll pull today, and what you really do.
data Move { call: Pull, pull: Pull }

// Returns after the last day, or when the player quits.
pub fn play(edit game: Game) {
  view = game.view()
  Console.print("{help()}\n\n{chart.draw(view.log)}\n\n{narration.role(view)}")

  var input = io.stdin()
  play_days(edit game, edit input) catch Quit(_) {}
}

fn help() -> Text {
  tempers = logbook.computers.map(flock => "  {flock.title} {voting.bias_of(flock).description}.")
  "{rules.utf8_lossy()}\nThe other flocks, who are a little wary of a newcomer like you:\n{tempers.join("\n")}"
}

fn play_days(edit game: Game, edit input: io.Reader) {
  loop {
    fly(edit game, edit input)
    if game.view().log.reporter() is not none { hear_report(edit game, edit input) }
    if game.view().wanted is not none { Console.print(narration.doubt(game.view().log)) }
    if game.is_over() { return }
    hold_poll(edit game, edit input)
  }
}

fn fly(edit game: Game, edit input: io.Reader) {
  // The call and the pull that you settled on are the ones that are played.
  claim before Game.call(_, made) { last settle_move returned move and made == move.call }
  claim before Game.fly(_, _, made, _) { last settle_move returned move and made == move.pull }

  // If you're the lookout, you watch the flock that you just named.
  claim before replies.watch(reply) { was_just_typed(reply) }
  claim before Game.fly(_, _, _, watched) {
    (old game).view().log.next_lookout() != :you
      or (last replies.watch returned typed and watched == typed)
  }

  // However many calls you take back, just one draws on the game's lots.
  claim Game.call.calls.size <= 1

  // One day is flown, unless you quit, with the calls that you were shown.
  claim Game.fly.calls.size <= 1
  claim if succeeds { Game.fly called }
  claim before Game.fly(_, flown, _, _) {
    last narration.calls(_, shown) returned _ and flown == shown
  }

  claim before Game.fly(_, flown, _, _) { last Game.call returned made and flown == made }

  view = game.view()
  Console.print("\n{narration.morning(view.log)}")
  move = settle_move(game, edit input)
  calls = game.call(move.call)

  watched: Computer? = if view.log.next_lookout() == :you {
    ask(
      edit input,
      view,
      "Whose rope do you watch? (b, c, g, p or s)",
      reply => replies.watch(reply),
    )
  } else {
    none
  }

  game.fly(calls, move.pull, watched)
  Console.print(narration.evening(game.view()))
}

// Asks for your call, shows everybody's, and asks for your real pull. It only reads the game, so a
// call that you take back leaves no trace.
fn settle_move(game: Game, edit input: io.Reader) -> Move {
  // Unless you're resting, the move is the last call and the last pull that you typed.
  claim if succeeds and game.view().log.resting() != :you {
    last ask_call_or_report returned call
      and last ask_real_pull returned some(pull)
      and result == Move { call, pull }
  }

  // You're asked for another call exactly when you've taken one back, and Enter offers the new one.
  claim before ask_call_or_report {
    ask_call_or_report never called or last ask_real_pull returned none
  }

  claim before ask_real_pull(_, _, offered) {
    ask_call_or_report.calls.size == ask_real_pull.calls.size + 1
      and last ask_call_or_report returned typed
      and offered == typed
  }

  // Even for a call that you go on to take back, the calls that you're shown are the game's own.
  claim before narration.calls(_, shown) { last Game.preview_calls returned made and shown == made }
  claim before narration.forecast(_, shown) {
    last Game.preview_calls returned made and shown == made
  }

  view = game.view()
  is_resting = view.log.resting() == :you
  loop {
    call = if is_resting {
      sky.hover
    } else {
      ask_call_or_report(edit input, view, "What do you call?", usual_call)
    }

    calls = game.preview_calls(call)
    Console.print(narration.calls(view.log, calls))
    if view.log.days_left() == 1 { Console.print(narration.forecast(view.log, calls)) }

    if is_resting { return Move { call, pull: sky.hover } }
    if ask_real_pull(edit input, view, call) is some(pull) { return Move { call, pull } }
    Console.print("Taken back.")
  }
}

fn hear_report(edit game: Game, edit input: io.Reader) {
  // If you're the lookout, the pull that's reported is the one that you just typed.
  claim before Game.report(_, made) {
    (old game).view().your_last_sighting() is none
      or (last ask_call_or_report returned typed and made == typed)
  }

  view = game.view()
  var your_report: Pull? = none
  if view.your_last_sighting() is some(seen) {
    Console.print(narration.sighting(seen))
    your_report = ask_call_or_report(edit input, view, "What do you report?", seen.pull)
  }

  game.report(your_report)
  Console.print(narration.report(game.view().log))
}

fn hold_poll(edit game: Game, edit input: io.Reader) {
  // The vote that's cast is the one that you just typed, so a mistake is never taken for a vote.
  claim before replies.vote(reply) { was_just_typed(reply) }
  claim before Game.vote(_, cast) { last replies.vote returned typed and cast == typed }

  // There's one poll, and the ballots that are printed are its own.
  claim Game.vote.calls.size <= 1
  claim before narration.poll(_, shown) { last Game.vote returned cast and shown == cast }
  claim if succeeds {
    any narration.poll returned text { Console.print(text) called }
  }

  view = game.view()
  Console.print(narration.suspects(view))
  vote =
    ask(edit input, view, "Who must rest tomorrow? (b, c, g, p or s)", reply => replies.vote(reply))
  Console.print(narration.poll(view.log, game.vote(vote)))
}

spec fn was_just_typed(reply: Str) -> Bool {
  last io.Reader.read_line returned some(line) and reply == replies.tidy(line)
}

fn ask_call_or_report(edit input: io.Reader, view: View, question: Str, suggestion: Pull) -> Pull {
  // The answer is the one that you just typed, so a mistake is never taken for a pull.
  claim before replies.pull(reply, offered) { was_just_typed(reply) and offered == suggestion }
  claim if succeeds { last replies.pull returned typed and result == typed }

  ask(edit input, view, offering(question, suggestion), reply => replies.pull(reply, suggestion))
}

// Returns none if you take back your call instead.
fn ask_real_pull(edit input: io.Reader, view: View, call: Pull) -> Pull? {
  claim before replies.pull(reply, offered) { was_just_typed(reply) and offered == call }
  claim if succeeds and result is some(pull) { last replies.pull returned typed and pull == typed }
  claim if succeeds { (result is none) == was_just_typed("undo") }

  question = offering("What do you really pull, in secret?", call)
  ask_allowing_undo(edit input, view, question, reply => replies.pull(reply, call))
}

fn offering(question: Str, suggestion: Pull) -> Text {
  "{question} (Enter for {suggestion.letters()})"
}

// Asks a question at which nothing can be taken back. That includes the report: by then you've seen
// the pull that you watched, and a second watch would show you another.
fn ask<T: Plain>(
  edit input: io.Reader,
  view: View,
  question: Str,
  parse: fn(Str) -> T fails Mistake,
) -> T {
  loop {
    if ask_allowing_undo(edit input, view, question, parse) is some(answer) { return answer }
    Console.print("That can't be taken back.")
  }
}

// Asks until it gets an answer, or none for `undo`, and carries out any other commands meanwhile.
fn ask_allowing_undo<T: Plain>(
  edit input: io.Reader,
  view: View,
  question: Str,
  parse: fn(Str) -> T fails Mistake,
) -> T? {
  loop {
    Console.print("> {question}")
    reply = replies.tidy(input.read_line() else fail Quit {})
    match replies.command(reply) {
      some(:help) => Console.print("{help()}\n\n{narration.role(view)}")
      some(:map) => Console.print(chart.draw(view.log))
      some(:log) => Console.print(review.log(view))
      some(:undo) => return none
      some(:quit) => fail Quit {}
      none => {
        return parse(reply) catch mistake {
          Console.print(mistake.advice)
          continue
        }
      }
    }
  }
}
