import ./fixtures { day_with_gap, snow_calls_east, south, west }
import ./logbook { Day }
import ./sky { Lake, Pull }

// Canada rests.
fn view_of(your_pull: Pull, across: Int, down: Int) -> View {
  log = Logbook { days: [day_with_gap(:canada, across, down)] }
  View { log, your_pulls: [your_pull], your_sightings: [none], wanted: none }
}

test "after a lie, you're shown what each flock would have had to pull" {
  view = view_of(south, -3, -2)
  expect evening(view).lines() == [
    "  Called   3 east, 12 south",
    "  Drifted  10 south",
    "  Gap      3 west, 2 north",
    "That is more than wind. Somebody lied! What would each have had to pull?",
    "         You  Barnacle  Canada   Greylag  Pinkfoot  Snow",
    "  Needs  -    swww      cleared  swww     swww      nn",
    "  (Past three beats, the wind must have helped.)",
  ]

  expect suspects(view) == "Cleared: Canada.\nSuspects: Barnacle, Greylag, Pinkfoot, Snow."
}

test "your own lie isn't blamed on the stray" {
  view = view_of(west, -3, -2)
  expect evening(view).ends_with("Your lie  3 west, 3 north\nThe rest could be just the wind.")
  expect suspects(view).starts_with("Cleared: nobody.")
}

test "as the stray, you're shown how much each flock is doubted" {
  view = View { ..view_of(west, -3, -3), wanted: Lake.westmere }
  expect evening(view).contains("every neck turns") and doubt(view.log).contains("Doubt")
  expect role(view).contains("Westmere")
}

test "the morning gives the way home and the slack" {
  expect morning(Logbook {}).lines() == [
    "======== Day 1 of 7 ========",
    "Lake Halcyon is 42 east, 66 south, with at most 20 wingbeats to spare.",
    "All six flocks are on the ropes.",
  ]
}

// Tries each way to split the beats between east and south, with this much wind behind on each
// axis.
fn can_land_at_home(position: Vector, beats: Int, wind: Int) -> Bool {
  for across in 0..=beats {
    end = position.plus(Vector { east: across + wind, south: beats - across + wind })
    if sky.landing(end, Lake.westmere) == :halcyon { return true }
  }

  false
}

test "the morning's outlook is what a search for a way home finds" {
  days_left = each(1..7)
  beats = 15 * days_left  // Five flocks work on each day but the first.
  for to_east in -2..beats + 20 {
    for to_south in -2..beats + 20 {
      position = sky.home.minus(Vector { east: to_east, south: to_south })
      day = Day { resting: :canada, calls: [south; 6], drift: sky.still }
      log = Logbook {
        days: List.filled(6 - days_left, day) + [Day { ..day, drift: position }],
        polls: List.filled(7 - days_left, [Flock.canada; 6]),
      }

      outlook = morning(log).lines()[1]
      if can_land_at_home(position, beats, 0) {
        expect outlook.contains(", with at most ")
        expect outlook.ends_with("to spare.") and not outlook.contains("-")
      } else if can_land_at_home(position, beats, days_left) {
        expect outlook.ends_with("out of reach unless the wind helps.")
      } else {
        expect outlook.ends_with("and out of reach.")
      }
    }
  }
}

// The west and north in a line such as "A gap of 7 west or 8 north would miss it."
fn margin_in(line: Str) -> (Int, Int)? {
  figures = try line.strip_prefix("A gap of ")?.strip_suffix(" north would miss it.")
  (across, down) = figures.cut_text(" west or ")
  (try across.to_int(), try down?.to_int())
}

test "the palace misses Lake Halcyon exactly when the gap reaches the margin that's shown" {
  end = sky.home.plus(Vector { east: each(-13..=3), south: each(-13..=3) })
  called = snow_calls_east
  day = Day { resting: :canada, calls: called, drift: sky.still }
  log = Logbook {
    days: List.filled(5, day) + [Day { ..day, drift: end.minus(logbook.total(called, :canada)) }],
    polls: List.filled(6, [Flock.canada; 6]),
  }

  line = forecast(log, called).lines()[1]
  if sky.landing(end, Lake.westmere) != :halcyon {
    expect line == "That misses it."
    return
  }

  (to_west, to_north) = margin_in(line) else panic("no margin in: {line}")
  for across in -15..=15 {
    for down in -15..=15 {
      lake = sky.landing(end.minus(Vector { east: across, south: down }), Lake.westmere)
      expect (lake != :halcyon) == (across >= to_west or down >= to_north)
    }
  }
}

test "a poll shows every ballot, and explains a tie" {
  text = poll(view_of(south, 0, 0).log, [:canada, :snow, :snow, :canada, :you, :you])
  expect text.lines().size == 7
  expect text.lines()[..6].map(line => line.cut('"').0.trim_end()) == [
    "  You       -> Canada",
    "  Barnacle  -> Snow",
    "  Canada    -> Snow",
    "  Greylag   -> Canada",
    "  Pinkfoot  -> You",
    "  Snow      -> You",
  ]

  expect text.ends_with("Canada must rest, with 2 of 6 votes. A tie goes to the first one named.")
}

test "a report says who saw what, and whether that's what was called" {
  day = Day { resting: :snow, calls: [south; 6], drift: sky.still }
  expect testimony(day, Sighting { flock: :canada, pull: south })
    == "Snow says Canada pulled sss, as called."
  expect testimony(day, Sighting { flock: :you, pull: sky.hover })
    == "Snow says you pulled hover, not sss."
  expect testimony(Day { ..day, resting: :you }, Sighting { flock: :greylag, pull: west })
    == "You say Greylag pulled www, not sss."
}

test "you're told when the drifts have cleared you for everybody" {
  expect suspects(view_of(south, -6, 0))
    .ends_with("Suspects: Snow.\nThe drifts have cleared your flock for everybody.")
}

test "the Doubt row takes a report into account" {
  log = Logbook { days: [day_with_gap(:canada, 0, 0), day_with_gap(:canada, -1, -1)] }
  var accused = log
  accused.days[1].report = Sighting { flock: :greylag, pull: Pull { east: -1, south: 2 } }

  doubts = [log, accused].map(each_log => {
    doubt(each_log).lines()[1].words().list()[4].trim_suffix("%").to_int()
      else panic("a percentage")
  })

  expect doubts[0] < 20 and doubts[1] > 40
}
