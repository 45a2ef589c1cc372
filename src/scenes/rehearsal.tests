// Plays a generated game with no session, to write down what to type and what should be printed.
import server/scenarios
import ../chart
import ../fixtures { Turn }
import ../game { Game, Role }
import ../journey { Journey }
import ../main { play }
import ../narration
import ../replies { Mistake }
import ../review
import ../sky { Pull }
import ../view { View }
import ./screen {
  before_ending, call_question, pull_question, report_question, vote_question, watch_question,
}

with scenarios

// What to type, and all that should be printed in reply.
pub data Script { replies: Text = "", screen: Text = "" }

fn Script.show(edit self, text: Str) { @screen.add("{text}\n") }

// Looks at the map and the log, and makes a mistake, before it gives the real answer.
fn Script.answer(edit self, view: View, question: Str, mistake: Mistake, reply: Str) {
  @replies.add("map log oops {reply} ")
  for response in [chart.draw(view.log), review.log(view), "{mistake.advice}"] {
    @show("{question}{response}")
  }

  @screen.add(question)
}

fn Script.answer_pull(edit self, view: View, question: Str, pull: Pull) {
  if view.log.resting() != :you { @answer(view, question, :bad_pull, pull.letters()) }
}

// Plays these turns with no session. The script is written from views, calls and ballots alone.
pub fn rehearse(seed: Int, role: Role, turns: [Turn; 7]) -> (Script, Journey) {
  var game = Game.new(seed, role), script = Script {}
  script.show(narration.role(game.view()))
  for turn in turns {
    morning = game.view()
    script.show("\n{narration.morning(morning.log)}")
    script.answer_pull(morning, call_question, turn.call)
    calls = game.call(turn.call)
    script.show(narration.calls(morning.log, calls))
    if morning.log.days.size == 6 { script.show(narration.forecast(morning.log, calls)) }
    script.answer_pull(morning, pull_question(turn.call.letters()), turn.pull)
    if morning.log.resting() == :you and morning.log.days.size < 6 {
      script.answer(morning, watch_question, :no_such_flock, turn.watch.name)
    }

    game.fly(calls, turn.pull, turn.watch)

    script.show(narration.evening(game.view()))
    if game.view().your_last_sighting() is some(seen) {
      script.show(narration.sighting(seen))
      question = report_question(seen.pull.letters())
      script.answer(game.view(), question, :bad_pull, turn.report.letters())
    }

    if 1 <= morning.log.days.size <= 5 {
      game.report(turn.report)
      script.show(narration.report(game.view().log))
    }

    if role == :stray { script.show(narration.doubt(game.view().log)) }
    if game.is_over() { break }

    evening = game.view()
    script.show(narration.suspects(evening))
    script.answer(evening, vote_question, :no_such_flock, turn.vote.name)
    script.show(narration.poll(evening.log, game.vote(turn.vote)))
  }

  (script, game.end())
}

test "nothing is printed before the ending but what you could know" (
  seed: Int,
  role: Role,
  turns: [Turn; 7],
) {
  set_time_limit(120s)
  (script, _) = rehearse(seed, role, turns)

  // Up to your role, every game opens in the same way.
  opening = play(0, :loyal, "").cut_text("You are LOYAL").0
  output = play(seed, role, script.replies)
  expect before_ending(output) == opening + script.screen
}
