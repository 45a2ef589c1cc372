import ./fixtures { fly_to_the_end, south, usual, west }
import ./sky { Vector, calm }

test "the palace moves by the real pulls and the wind" {
  var journey = Journey.new(:snow, :westmere)
  journey.fly([south; 6], usual, west, Wind { east: 1, south: -1 })
  expect journey.log.position() == Vector { east: -1, south: 13 }
}

test "a resting stray moves nothing" {
  var journey = Journey.new(:snow, :westmere)
  journey.fly([south; 6], south, south, calm)
  journey.record_poll([Flock.snow; 6])
  journey.fly([south; 6], south, west, calm, :canada)
  expect journey.log.days[1].resting == :snow
  expect journey.log.position() == Vector { east: 0, south: 33 }
}

test "a side wins only on its own lake" {
  homeward = fly_to_the_end(usual, :snow, :westmere)
  expect homeward.has_won(:you) and not homeward.has_won(:snow)

  astray = fly_to_the_end(south, :snow, :westmere)
  expect astray.has_won(:snow) and not astray.has_won(:you)

  nowhere = fly_to_the_end(south, :snow, :northwater)
  expect not nowhere.has_won(:snow) and not nowhere.has_won(:you)
}

test "you see the one pull that you watched, and none that another lookout did" {
  resting = each(Flock.you, Flock.greylag)
  watched = each(Flock.canada, Flock.snow)
  var journey = Journey.new(:snow, :westmere)
  journey.fly([south; 6], south, west, calm)
  journey.record_poll([resting; 6])
  journey.fly([south; 6], south, west, calm, watched)

  seen = Sighting { flock: watched, pull: if watched == :snow { west } else { south } }
  expect journey.view().your_sightings == [none, if resting == :you { seen } else { none }]
}

test "only you or the stray can make a false report" {
  resting = each(Flock.you, Flock.snow, Flock.greylag)
  var journey = Journey.new(:snow, :westmere)
  journey.fly([south; 6], south, south, calm)
  journey.record_poll([resting; 6])
  journey.fly([south; 6], south, south, calm, :canada)
  expect journey.log.reporter() == resting

  journey.record_report(west)
  pull = if resting == :greylag { south } else { west }
  expect journey.log.days[1].report == Sighting { flock: :canada, pull }
  expect journey.log.days[0].report is none and journey.log.reporter() is none
}

test "you know that a lookout is the stray if it misreports you, whatever you called" {
  (pulled, reported) = (each(south, west), each(south, west))
  var journey = Journey.new(:snow, :westmere)
  journey.fly([south; 6], south, south, calm)
  journey.record_poll([Flock.snow; 6])
  journey.fly([south; 6], pulled, south, calm, :you)
  journey.record_report(reported)
  expect journey.view().known_stray() == if reported == pulled { none } else { Flock.snow }
}
