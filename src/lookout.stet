// How a computer lookout chooses whose rope to watch. It's given the logbook, and no secrets, so
// the stray picks just as a loyal flock would.
import random { Rng }
import ./evidence
import ./logbook { Flock, Logbook }
import ./suspicion

// Each suspect has one lot, and this many more are shared out by suspicion. A lookout that nearly
// always watched the prime suspect would leave a player who strays too little chance.
const lots_by_suspicion = 3.0

pub fn pick(log: Logbook, lookout: Flock, edit lots: Rng) -> Flock {
  claim result != lookout

  weights = suspicion.weigh(log)
  suspects = logbook.workers(lookout).filter(flock => not evidence.is_cleared(log.days, flock))
  whole = suspects.sum(flock => weights[Int(flock)])
  chances = suspects.map(flock => whole + lots_by_suspicion * weights[Int(flock)])

  // Only a cornered stray has nobody left to suspect.
  at = lots.weighted(chances) else return logbook.workers(lookout)[0]
  suspects[at]
}
