// How a computer lookout chooses whose rope to watch. It's given the logbook, and no secrets, so
// the stray picks just as a loyal flock would.
import random { Rng }
import ./logbook { Flock, Logbook }
import ./suspicion

// Each working flock's chance is in proportion to how much it's suspected.
pub fn pick(log: Logbook, lookout: Flock, edit lots: Rng) -> Flock {
  claim result != lookout

  weights = suspicion.weigh(log)
  workers = logbook.workers(lookout)

  // Only a cornered stray has nobody left to suspect.
  at = lots.weighted(workers.map(flock => weights[Int(flock)])) else return workers[0]
  workers[at]
}
