// The calls of the computer flocks. They don't depend on who the stray is, so they give nothing
// away.
import random { Rng }
import ./logbook { Flock, Logbook, Pulls }
import ./sky { Pull, Vector, Wind, max_beats }

pub fn to_home(log: Logbook) -> Vector { sky.home.minus(log.position()) }

fn beats_today(log: Logbook) -> Int { logbook.workers(log.resting()).size * max_beats }

// The wingbeats left in the flight, including today's.
fn beats_left(log: Logbook) -> Int {
  beats_today(log) + (log.days_left() - 1) * (logbook.flock_count - 1) * max_beats
}

// Whether the flocks could still land on Lake Halcyon, if every day brought this wind.
pub fn is_in_reach(log: Logbook, wind: Wind) -> Bool {
  require log.days_left() > 0

  way = to_home(log)
  east = way.east - sky.leeway - wind.east * log.days_left()
  south = way.south - sky.leeway - wind.south * log.days_left()
  max(east, 0) + max(south, 0) <= beats_left(log)
}

// While Lake Halcyon is in reach, the most wingbeats that can still be lost to lies and wind. The
// leeway on both axes is counted, so a smaller loss on just one of them can be too much.
pub fn slack(log: Logbook) -> Int {
  require log.days_left() > 0

  way = to_home(log)
  beats_left(log) + 2 * sky.leeway - way.east - way.south
}

// Returns everybody's calls for today. The computer flocks hear yours, and fill in around it so
// that the total heads for home. They split the work unevenly, by lot, as it's the differences
// between calls that give a flock an alibi. A resting flock's entry is `hover`.
pub fn fill_in(log: Logbook, your_call: Pull, edit rng: Rng) -> Pulls {
  require log.days_left() > 0

  var calls: Pulls = [sky.hover; logbook.flock_count]
  if log.resting() != :you { calls[Int(Flock.you)] = your_call }

  var callers = logbook.workers(log.resting()).filter(flock => flock != :you)
  rng.shuffle(edit callers)
  var east_left = east_beats(log, calls[Int(Flock.you)], callers.size * max_beats)
  for at, flock in callers {
    room_after = (callers.size - at - 1) * max_beats
    east = rng.between(max(east_left - room_after, 0), min(east_left, max_beats))
    calls[Int(flock)] = Pull { east, south: max_beats - east }
    east_left -= east
  }

  calls
}

// How many of the computer flocks' beats should go east today, or as near to that as they can get.
fn east_beats(log: Logbook, your_call: Pull, beats: Int) -> Int {
  way = to_home(log)
  lean_today = (way.east - way.south) * beats_today(log) / beats_left(log)
  ((lean_today - (your_call.east - your_call.south) + beats) / 2).clamp(0, beats)
}
