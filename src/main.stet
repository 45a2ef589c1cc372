import cli
import io
import ./game { Game, Role }
import ./journey { Journey }
import ./review
import ./session

// The Goose Who Strayed: find the flock that's steering the flying palace to the wrong lake.
data Options {
  role: Role?,  // play this side, rather than leave it to chance
  seed: Int?,   // deal the same game again
}

Options is cli.Cli { role as "--role" }

// A few days' calls and drifts are enough to recognize a seed, so there have to be too many to try.
const fresh_seeds = 1_000_000_000_000_000_000

// The secrets come out only after the session, and nothing else is printed but an error or --help.
claim before Game.end(_) { session.play returned _ }
claim before print_ending(_, _, _) { session.play returned _ }
claim before session.play(_) { Game.end never called }
claim before io.report(_, _) { session.play failed }
claim never uses Stdout except [session.play, print_ending, cli.read, cli.report]
claim never uses Log except [cli.report, io.report]

// Every move goes through the functions whose claims tie it to what you typed.
claim never uses Game.call except [session.fly]
claim never uses Game.fly except [session.fly]
claim never uses Game.report except [session.hear_report]
claim never uses Game.vote except [session.hold_poll]

fn main() -> u8 {
  options = cli.read<Options>("goose") catch e { return cli.report(e) }
  seed = options.seed else Random.below(fresh_seeds)
  var game = Game.new(seed, options.role)
  session.play(edit game) catch e { return io.report(2, "goose: {e}") }
  print_ending(game.end(), seed, options.role)
  0
}

// The seed gives away the deal, so it's a secret too.
fn print_ending(journey: Journey, seed: Int, role: Role?) {
  Console.print("\n{review.ending(journey)}")
  role_option = if role is some(chosen) { " --role {chosen.name}" } else { "" }
  Console.print("To play this deal again: --seed {seed}{role_option}")
}
