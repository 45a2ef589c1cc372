// A map of the flight so far.
import ./logbook { Logbook }
import ./sky { Lake, Vector }

const leagues_per_row = 5

// A row begins at the edge of Lake Halcyon's dotted area, so that no row is partly inside it.
fn row_of(south: Int) -> Int {
  (south - (sky.home.south - sky.leeway)).floor_div(leagues_per_row)
}

// Text that's drawn rightward from a cell. A later mark covers an earlier one.
data Mark { row: Int, column: Int, text: Text }

fn mark_at(place: Vector, text: Text) -> Mark {
  Mark { row: row_of(place.south), column: place.east, text }
}

// These are only decoration, and lie clear of the usual track.
const landmarks: List<Mark> = [
  Mark { row: -11, column: 38, text: `/\      /\` },
  Mark { row: -10, column: 34, text: `/\ /  \ /\ /  \` },
  Mark { row: -9, column: 33, text: `/  /    \  /    \` },
  Mark { row: -6, column: 46, text: ".--." },
  Mark { row: -5, column: 43, text: ".-(    )." },
  Mark { row: -4, column: 42, text: "(____.____)" },
  Mark { row: -3, column: 2, text: "^ ^^" },
  Mark { row: -2, column: 0, text: "^^ ^ ^^" },
  Mark { row: -1, column: 1, text: "^ ^^^ ^ ^" },
]

fn scenery() -> List<Mark> {
  var marks = copy landmarks
  for row in 0..=row_of(sky.home.south) + 1 {
    marks.push(Mark { row, column: sky.home.east - sky.leeway, text: ".".repeat(3 * sky.leeway) })
  }

  for lake in Lake.all {
    water = mark_at(lake.place(), "~~~~~")
    marks.push(Mark { ..water, column: water.column - 2 })
    label_column = if lake == :westmere {
      water.column - 4 - lake.title.size
    } else {
      water.column + 3
    }

    marks.push(Mark { ..water, column: label_column, text: " {lake.title} " })
  }

  marks
}

fn track(log: Logbook) -> List<Mark> {
  var marks = List<Mark>(), position = sky.still
  for at, day in log.days {
    marks.push(mark_at(position, if at == 0 { "+" } else { "{at}" }))
    position = position.plus(day.drift)
  }

  marks + [mark_at(position, "@")]
}

pub fn draw(log: Logbook) -> Text {
  marks = scenery() + track(log)
  var top = marks[0].row, bottom = top, left = marks[0].column
  for mark in marks {
    top = min(top, mark.row)
    bottom = max(bottom, mark.row)
    left = min(left, mark.column)
  }

  var text = ""
  for row in top..=bottom {
    var cells = List<u8>()
    for mark in marks.filter(placed => placed.row == row) {
      start = mark.column - left
      cells.grow_to(start + mark.text.size, ' ')
      for at, byte in mark.text.bytes { cells[start + at] = byte }
    }

    text.add("  | {cells.utf8_lossy()}".trim_end() + "\n")
  }

  text + "  @ palace   + start   1, 2.. end of that day   ... nearest to Lake Halcyon"
}
