expect parse_pull("sse") == Pull { east: 1, south: 2 }
expect parse_pull("wnw") == Pull { east: -2, south: -1 }
expect parse_pull("hover") == hover
expect parse_pull(each("", "ssss", "sn", "new", "sx", "s s", "é")) is none

test "every pull is listed, and reads back from its letters" (pull: Pull) {
  expect all_pulls.count(listed => listed == pull) == 1
  expect parse_pull(pull.letters()) == pull
}

expect Vector { east: -2, south: 1 }.words() == "2 west, 1 south"
expect Vector { east: 0, south: -3 }.words() == "3 north"
expect still.words() == "nothing"

test "the chance of a wind is how often the gusts make it" {
  wind = Vector { east: each(-2..3), south: each(-2..3) }
  ways = gusts.count(gust => gust == wind.east) * gusts.count(gust => gust == wind.south)
  expect wind.wind_chance() == F64(ways) / 16.0
}

fn short_by(east: Int, south: Int) -> Vector { home.minus(Vector { east, south }) }

test "the palace lands on the nearest lake, and home wins a tie" {
  wanted: WrongLake = each(Lake.westmere, Lake.northwater)
  expect landing(short_by(-5, -5), wanted) == :halcyon
  expect landing(short_by(leeway, leeway), wanted) == :halcyon
  expect landing(short_by(leeway + 1, leeway), wanted) == :westmere
  expect landing(short_by(0, leeway + 1), wanted) == :northwater
  expect landing(short_by(leeway + 1, leeway + 1), wanted) == wanted
}
