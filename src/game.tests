import ./evidence
import ./logbook { Logbook }
import ./suspicion

data Move { call: Pull, pull: Pull, vote: voting.Computer }

test "the rules hold through a whole game, whatever you do" (
  seed: Int,
  role: Role,
  moves: [Move; 7],
) {
  var game = Game.new(seed, role), east = 0, south = 0
  expect (game.journey.stray == :you) == (role == :stray)
  for at, move in moves {
    game.fly(game.call(move.call), move.pull)
    day = game.journey.log.days[at]
    secret = game.journey.secrets[at]
    for flock in Flock.all {
      if day.resting == flock { continue }
      pull = secret.pulls[Int(flock)]
      if flock == :you { expect pull == move.pull }
      if flock != :you and flock != game.journey.stray { expect pull == day.calls[Int(flock)] }
      east += pull.east
      south += pull.south
    }

    east += secret.wind.east
    south += secret.wind.south
    expect game.journey.log.position() == sky.Vector { east, south }
    expect not evidence.is_cleared(game.journey.log.days, game.journey.stray)
    expect game.journey.is_over() == (at == 6)
    if game.journey.is_over() { break }

    ballots = game.vote(move.vote)
    expect Flock.all.all(voter => ballots[Int(voter)] != voter)
    expect game.journey.log.resting() == logbook.elected(ballots)
  }
}

test "every flock and both lakes get dealt" {
  deals = List
    .filled_by(200, seed => Game.new(seed, none).journey)
    .map(dealt => (dealt.stray, dealt.wanted))
  expect Set.of(deals).size == 12
}

// Ways for you to play, for measuring the balance.
type Style = careless | shrewd | honest | brazen | sly

const usual = Pull { east: 1, south: 2 }

fn prime_suspect(log: Logbook) -> Flock {
  weights = suspicion.weigh(log.days)
  voting.computers.max_by(flock => weights[Int(flock)]) else panic("there are five")
}

fn is_won(seed: Int, style: Style) -> Bool {
  var game = Game.new(seed, if style is :careless | :shrewd { :loyal } else { :stray })
  var dice = random.new(seed)
  lie = if game.journey.wanted == :westmere {
    Pull { east: -3, south: 0 }
  } else {
    Pull { east: 0, south: -3 }
  }

  loop {
    calls = game.call(usual)
    pull = match style {
      :careless | :shrewd | :honest => usual
      :brazen => lie
      :sly => if game.journey.log.days_left() == 1 { lie } else { Pull { east: 0, south: 1 } }
    }

    game.fly(calls, pull)
    if game.journey.is_over() { return game.journey.has_won(:you) }
    _ = game.vote(
      if style == :careless {
        voting.computers[dice.below(5)]
      } else {
        prime_suspect(game.journey.log)
      }
    )
  }
}

fn wins(style: Style, games: Size) -> Int {
  List.filled_by(games, seed => is_won(seed, style)).count(won => won)
}
