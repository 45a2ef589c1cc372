// Distances in the sky: pulls, winds and lakes. One wingbeat moves the palace one league.

// West and north are negative.
pub data Vector { east: Int, south: Int }

pub const still = Vector { east: 0, south: 0 }

pub fn Vector.plus(self, other: Vector) -> Vector {
  Vector { east: @east + other.east, south: @south + other.south }
}

pub fn Vector.minus(self, other: Vector) -> Vector {
  Vector { east: @east - other.east, south: @south - other.south }
}

// The wingbeats that it takes to cover this distance.
pub fn Vector.beats(self) -> Int { @east.abs() + @south.abs() }

// Words such as "2 west, 1 south".
pub fn Vector.words(self) -> Text {
  var parts = List<Text>()
  if @east != 0 {
    parts.push("{@east.abs()} {if @east > 0 { "east" } else { "west" }}")
  }

  if @south != 0 {
    parts.push("{@south.abs()} {if @south > 0 { "south" } else { "north" }}")
  }

  if parts.is_empty() { "nothing" } else { parts.join(", ") }
}

// A short form, such as "9s 2w".
pub fn Vector.figures(self) -> Text {
  "{@south.abs()}{if @south < 0 { "n" } else { "s" }} {@east.abs()}{if @east < 0 { "w" } else { "e" }}"
}

// A letter for each wingbeat, as in "sse".
pub fn Vector.letters(self) -> Text {
  if self == still { return "hover" }
  down = if @south > 0 { "s" } else { "n" }
  across = if @east > 0 { "e" } else { "w" }
  down.repeat(@south.abs()) + across.repeat(@east.abs())
}

// The wingbeats that a flock has each day.
pub const max_beats = 3

pub type Beats = Int where -max_beats <= it <= max_beats
pub data Pull { east: Beats, south: Beats } where east.abs() + south.abs() <= max_beats

pub const hover = Pull { east: 0, south: 0 }
pub const all_pulls: List<Pull> = list_pulls()

fn list_pulls() -> List<Pull> {
  var pulls = List<Pull>()
  for south in -max_beats..=max_beats {
    spare = max_beats - south.abs()
    for east in -spare..=spare { pulls.push(Pull { east, south }) }
  }

  pulls
}

pub fn Pull.vector(self) -> Vector { Vector { east: @east, south: @south } }

// Home is to the south and east. This is how far a pull falls short of a full one toward it.
pub fn Pull.waste(self) -> Int { max_beats - @east - @south }

pub fn Pull.letters(self) -> Text { @vector().letters() }

// Reads the letters in any order. Opposite beats, as in "sn", are taken for a typing mistake.
pub fn parse_pull(word: Str) -> Pull? {
  if word == "hover" { return hover }
  if not (1 <= word.size <= max_beats) { return none }
  east = word.count("e") - word.count("w")
  south = word.count("s") - word.count("n")
  if east.abs() + south.abs() != word.size { return none }
  Pull { east, south }
}

pub type Gust = Int where -1 <= it <= 1
pub data Wind { east: Gust, south: Gust }

pub const calm = Wind { east: 0, south: 0 }
pub const tailwind = Wind { east: 1, south: 1 }

pub fn Wind.vector(self) -> Vector { Vector { east: @east, south: @south } }

// The wind draws one of these for each axis, so calm is twice as likely as either direction.
pub const gusts: [Gust; 4] = [-1, 0, 0, 1]

// The part of a distance that even the most helpful wind leaves for wings to cover.
pub fn Vector.beats_beyond_wind(self) -> Int { max(@east.abs() - 1, 0) + max(@south.abs() - 1, 0) }

// The chance that a day's wind is exactly this.
pub fn Vector.wind_chance(self) -> F64 {
  if @beats_beyond_wind() > 0 { return 0.0 }
  (if @east == 0 { 0.5 } else { 0.25 }) * (if @south == 0 { 0.5 } else { 0.25 })
}

// Where Lake Halcyon is, measured from the start.
pub const home = Vector { east: 42, south: 66 }

// The palace may fall this far short of home, on either axis, and still be nearest to it.
pub const leeway = 10

pub table Lake | title: Str     | west_of_home: Int | north_of_home: Int {
  halcyon      | "Lake Halcyon" | 0                 | 0
  westmere     | "Westmere"     | 2 * leeway        | 0
  northwater   | "Northwater"   | 0                 | 2 * leeway
}

pub type WrongLake = Lake where it != :halcyon

pub fn Lake.place(self) -> Vector {
  home.minus(Vector { east: @west_of_home, south: @north_of_home })
}

spec fn squared_distance(position: Vector, lake: Lake) -> Int {
  across = home.east - lake.west_of_home - position.east
  down = home.south - lake.north_of_home - position.south
  across * across + down * down
}

// The lake on which the palace comes down. Home wins a tie, and then the lake that the stray wants.
pub fn landing(position: Vector, wanted: WrongLake) -> Lake {
  claim every lake: Lake {
    squared_distance(position, result) <= squared_distance(position, lake)
  }

  short = home.minus(position)
  if short.east <= leeway and short.south <= leeway { return :halcyon }
  if short.east == short.south { return wanted }
  if short.east > short.south { :westmere } else { :northwater }
}

// The smallest gap in each direction that would bring the palace down on another lake.
pub data Margin { west: Int, north: Int }

// For a palace that's headed to this position. It's none if that already misses Lake Halcyon.
pub fn margin(position: Vector) -> Margin? {
  short = home.minus(position)
  if short.east > leeway or short.south > leeway { return none }
  Margin { west: leeway + 1 - short.east, north: leeway + 1 - short.south }
}

// There's a margin just when the palace is headed for Lake Halcyon, and then it misses exactly when
// the gap reaches that margin in either direction.
pub proof fn the_margin_is_exact(position: Vector, gap: Vector, wanted: WrongLake) {
  claim (margin(position) is not none) == (landing(position, wanted) == :halcyon)
  claim if margin(position) is some(least) {
    (landing(position.plus(gap), wanted) != :halcyon)
      == (-gap.east >= least.west or -gap.south >= least.north)
  }
}
