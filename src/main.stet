import cli
import io
import ./game { Game, Role }
import ./session

// The Goose Who Strayed: find the flock that's steering the flying palace to the wrong lake.
data Options {
  role: Role?,  // play this side, rather than leave it to chance
  seed: Int?,   // deal the same game again
}

Options is cli.Cli { role as "--role" }

// A fresh seed is kept short enough to type.
const fresh_seeds = 1_000_000

fn main() -> u8 {
  options = cli.read<Options>("goose") catch e { return cli.report(e) }
  seed = options.seed else Random.below(fresh_seeds)
  session.play(Game.new(seed, options.role)) catch e { return io.report(2, "goose: {e}") }

  // The seed gives away the deal, so it isn't shown until the end.
  role = if options.role is some(chosen) { " --role {chosen.name}" } else { "" }
  Console.print("To play this deal again: --seed {seed}{role}")
  0
}
