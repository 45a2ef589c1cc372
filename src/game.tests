import ./fixtures { Turn, north, usual, west }
import ./logbook { Day }
import ./suspicion

test "the rules hold through a whole game, whatever you do" (
  seed: Int,
  role: Role,
  turns: [Turn; 7],
) {
  var game = Game.new(seed, role), east = 0, south = 0
  expect (game.journey.stray == :you) == (role == :stray)

  // The computer flocks that have seen another lie, or been framed by one.
  var witnesses = List<Flock>()
  for at, turn in turns {
    game.fly(game.call(turn.call), turn.pull, turn.watch)
    day = game.journey.log.days[at]
    secret = game.journey.secrets[at]
    for flock in Flock.all {
      if day.resting == flock { continue }
      pull = secret.pulls[Int(flock)]
      if flock == :you { expect pull == turn.pull }
      if flock != :you and flock != game.journey.stray { expect pull == day.calls[Int(flock)] }
      east += pull.east
      south += pull.south
    }

    expect (secret.watched is not none) == (1 <= at <= 5)
    if secret.watched is some(watched) {
      expect watched != day.resting and (day.resting != :you or watched == turn.watch)
    }

    east += secret.wind.east
    south += secret.wind.south
    expect game.journey.log.position() == sky.Vector { east, south }
    expect not evidence.is_cleared(game.journey.log.days, game.journey.stray)
    if role == :stray {
      expect not Flock.all.any(flock => game.view().is_cleared(flock))
    }

    expect game.journey.is_over() == (at == 6)
    if game.journey.is_over() { break }

    if secret.watched is some(watched) {
      game.report(turn.report)
      report = game.journey.log.days[at].report else panic("the lookout has reported")
      expect report.flock == watched
      if day.resting == :you {
        expect report.pull == turn.report
      } else if day.resting != game.journey.stray {
        expect report.pull == secret.pulls[Int(watched)]
      }

      real = secret.pulls[Int(watched)]
      if watched != :you and day.resting is some(resting) and resting != :you {
        if real != day.calls[Int(watched)] { witnesses.push(resting) }
        if real != report.pull { witnesses.push(watched) }
      }
    }

    ballots = game.vote(turn.vote)
    for voter in witnesses { expect ballots[Int(voter)] == game.journey.stray }
    expect Flock.all.all(voter => ballots[Int(voter)] != voter)
    expect game.journey.log.resting() == logbook.elected(ballots)
  }

  expect game.journey.log.days.count(day => day.report is not none) == 5
}

test "the first calls and wind are the same whoever the stray is" (seed: Int, call: Pull) {
  var first = Game.new(seed, :loyal), second = Game.new(seed, :stray)
  calls = first.call(call)
  expect second.call(call) == calls

  first.fly(calls, call)
  second.fly(calls, call)
  expect first.journey.secrets[0].wind == second.journey.secrets[0].wind
}

test "a preview shows the calls that are then made, whatever else was previewed" (
  seed: Int,
  role: Role,
  call: Pull,
  slip: Pull,
) {
  var game = Game.new(seed, role), untouched = Game.new(seed, role)
  _ = game.preview_calls(slip)
  shown = game.preview_calls(call)
  expect game.call(call) == shown and untouched.call(call) == shown
}

fn winds_of(seed: Int, role: Role, turns: [Turn; 7]) -> List<Wind> {
  var game = Game.new(seed, role)
  for turn in turns {
    game.fly(game.call(turn.call), turn.pull, turn.watch)
    if game.journey.log.reporter() is not none { game.report(turn.report) }
    if not game.is_over() { _ = game.vote(turn.vote) }
  }

  game.journey.secrets.map(secret => secret.wind)
}

test "every day's wind is the same whoever the stray is, and whatever you do" (
  seed: Int,
  turns: [Turn; 7],
  other_turns: [Turn; 7],
) {
  expect winds_of(seed, :loyal, turns) == winds_of(seed, :stray, other_turns)
}

// If one shared the dealer's stream, the first winds, calls or watches would hint at the deal.
test "no draw of the weather or the lots rules out a deal" {
  which = each(0..4)
  var seen = Set<(Flock, Lake, Int, Int)>()
  for seed in 0..2000 {
    game = Game.new(seed, none)
    var rng = copy [game.weather, game.lots, game.watch_lots, game.stray_lots][which]
    for at in 0..5 {
      seen.add((game.journey.stray, game.journey.wanted, at, rng.below(sky.gusts.size)))
    }
  }

  expect seen.size == 6 * 2 * 5 * 4
}

test "every flock and both lakes get dealt, equally often" {
  deals = List
    .filled_by(12_000, seed => Game.new(seed, none).journey)
    .map(dealt => (dealt.stray, dealt.wanted))
  expect Set.of(deals[..200]).size == 12
  for kind in Set.of(deals) { expect 900 <= deals.count(deal => deal == kind) <= 1100 }
}

test "each wind blows as often as the flocks expect it to" {
  winds = List.filled_by(8000, seed => {
    var game = Game.new(seed, :stray)
    game.fly(game.call(sky.hover), sky.hover)
    game.journey.secrets[0].wind.vector()
  })

  expect Set.of(winds).size == 9
  for kind in Set.of(winds) {
    share = F64(winds.count(wind => wind == kind)) / F64(winds.size)
    expect (share - kind.wind_chance()).abs() < 0.015
  }
}

// Ways for you to play, for measuring the balance.
table Style | role: Role {
  careless  | :loyal  // votes at random
  sharp     | :loyal  // watches and votes for the flock that best fits the gaps and reports
  honest    | :stray  // never lies
  brazen    | :stray  // lies outright every day
  cunning   | :stray  // plays as a computer stray does
}

fn prime_suspect(log: Logbook) -> Computer {
  weights = suspicion.weigh(log)
  logbook.computers.max_by(flock => weights[Int(flock)]) else panic("there are five")
}

// How often a practiced player expects each pull from a stray that made this call.
fn expectation(call: Pull, pull: Pull) -> F64 {
  if pull == call { return 0.6 }
  if pull == west or pull == north { return 0.15 }
  if pull.waste() > 0 { 0.01 } else { 0.0001 }
}

// How often it expects the day's report, if the suspect is the stray and made this pull.
fn credence(day: Day, suspect: Flock, pull: Pull) -> F64 {
  said = day.report else return 1.0
  is_true = said.pull == if said.flock == suspect { pull } else { day.calls[Int(said.flock)] }
  if day.resting == suspect {
    return if is_true { 0.6 } else { 0.1 }
  }

  if is_true { 1.0 } else { 0.0 }
}

// Unlike the flocks, this player knows that its own word was kept, and that its reports were true.
fn fit_for_you(log: Logbook, suspect: Flock) -> F64 {
  var fit = 1.0
  for day in log.days {
    rest = evidence.unexplained(day, suspect, suspect)
    call = day.calls[Int(suspect)]
    fit *= if day.resting == suspect {
      rest.wind_chance() * credence(day, suspect, call)
    } else {
      sky.all_pulls.sum(pull => {
        wind = rest.minus(pull.vector())
        expectation(call, pull) * wind.wind_chance() * credence(day, suspect, pull)
      })
    }
  }

  fit
}

// The flock that you watch, or vote for.
fn target(view: View, style: Style, edit dice: Rng) -> Computer {
  match style {
    :careless => logbook.computers[dice.below(logbook.computers.size)]
    :sharp =>
      logbook.computers.max_by(flock => fit_for_you(view.log, flock)) else panic("there are five")
    :honest | :brazen | :cunning => prime_suspect(view.log)
  }
}

fn played(seed: Int, style: Style) -> Journey {
  // The dice need a stream that the game doesn't use. `random.new(seed)` would be the dealer's.
  var game = Game.new(seed, style.role), dice = random.stream(seed, Stream.all.size)
  wanted = game.journey.wanted
  traitor = Stray { flock: :you, wanted, caution: least_caution }
  loop {
    calls = game.call(usual)
    pull = match style {
      :careless | :sharp | :honest => usual
      :brazen => if wanted == :westmere { west } else { north }
      :cunning => traitor.pull(game.journey.log, calls)
    }

    game.fly(calls, pull, target(game.view(), style, edit dice))
    if game.journey.is_over() { return game.journey }
    if game.journey.log.reporter() is not none {
      view = game.view()
      var your_report = view.your_last_sighting()?.pull
      if style == :cunning and view.your_last_sighting() is some(seen) {
        your_report = traitor.report(view.log, seen, dice.float())
      }

      game.report(your_report)
    }

    _ = game.vote(target(game.view(), style, edit dice))
  }
}

fn games(style: Style, count: Size) -> List<Journey> {
  List.filled_by(count, seed => played(seed, style))
}

fn wins(journeys: [Journey]) -> Int { journeys.count(journey => journey.has_won(:you)) }

// README.md's figures come from 20,000 games. These tests play 500, for which four points are
// about two standard errors.
fn wins_about(percent: Int, journeys: [Journey]) -> Bool {
  (100 * wins(journeys) - percent * journeys.size).abs() <= 4 * journeys.size
}

test "a loyal player can lose, and wins more often by reading the gaps" {
  set_time_limit(240s)
  careless = games(:careless, 500)
  sharp = games(:sharp, 500)
  expect wins_about(65, careless)
  expect wins_about(80, sharp)
  expect wins(sharp) - wins(careless) >= 50  // Care is worth ten points or more.

  // A vote that's really random names the stray one time in five, on every day.
  for at in 0..6 {
    hits = careless.count(journey => journey.log.polls[at][Int(Flock.you)] == journey.stray)
    expect 70 <= hits <= 130
  }
}

test "a player who strays has to lie, and does best to choose when" {
  set_time_limit(240s)
  expect wins(games(:honest, 200)) == 0
  expect wins_about(34, games(:brazen, 500))
  expect wins_about(70, games(:cunning, 500))
}
