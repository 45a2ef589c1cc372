import ./fixtures { usual, west }

test "a resting flock adds nothing to the total" {
  var pulls: Pulls = [usual; 6]
  pulls[Int(Flock.snow)] = west
  expect total(pulls, none) == Vector { east: 2, south: 10 }
  expect total(pulls, :snow) == Vector { east: 5, south: 10 }
}

test "the gap is the drift less the calls" {
  day = Day { resting: :you, calls: [usual; 6], drift: Vector { east: 2, south: 11 } }
  expect day.gap() == Vector { east: -3, south: 1 }
  expect Logbook { days: [day, day] }.position() == Vector { east: 4, south: 22 }
}

test "the most votes win, and a tie goes to the flock that was named first" {
  expect elected([:snow, :you, :you, :snow, :you, :canada]) == :you
  expect elected([:snow, :you, :you, :snow, :you, :snow]) == :snow
  expect elected([:greylag, :snow, :you, :snow, :you, :canada]) == :snow
}

expect Logbook {}.resting() is none
expect Logbook { polls: [[Flock.snow; 6], [Flock.canada; 6]] }.resting() == :canada
