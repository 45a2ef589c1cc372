import ./logbook { Day }
import ./sky { Pull, Vector }

const south = Pull { east: 0, south: 3 }
const east = Pull { east: 3, south: 0 }

// Everybody calls south but Snow, who calls east.
fn day_with_gap(resting: Flock?, across: Int, down: Int) -> Day {
  calls = [south, south, south, south, south, east]
  gap = Vector { east: across, south: down }
  Day { resting, calls, drift: logbook.total(calls, resting).plus(gap) }
}

fn votes(log: Logbook, your_vote: Flock) -> List<Flock> {
  computers.map(voter => loyal_vote(log, voter, your_vote))
}

test "hard evidence outweighs your accusation and every bias" {
  log = Logbook { days: [day_with_gap(none, -6, 0)] }
  expect votes(log, :canada) == [Flock.snow, Flock.snow, Flock.snow, Flock.snow, Flock.you]
  expect reason(log, :greylag, :canada, :snow) == :only_suspect
  expect reason(log, :snow, :canada, :you) == :cornered
}

test "with no evidence, the flocks follow your lead" {
  log = Logbook { days: [day_with_gap(none, 0, 0)] }
  expect votes(log, :canada).count(vote => vote == :canada) == 4
  expect reason(log, :greylag, :canada, :canada) == :persuaded
}

test "where the evidence is thin, each flock shows its bias" {
  log = Logbook {
    days: [day_with_gap(none, 0, 0), day_with_gap(:greylag, -1, -1)],
    polls: [[:greylag, :pinkfoot, :greylag, :you, :greylag, :canada]],
  }

  expect votes(log, :barnacle)
    == [Flock.pinkfoot, Flock.snow, Flock.barnacle, Flock.barnacle, Flock.barnacle]
  expect reason(log, :barnacle, :barnacle, :pinkfoot) == :bias(:stubborn)
  expect reason(log, :canada, :barnacle, :snow) == :bias(:grudging)
  expect reason(log, :pinkfoot, :barnacle, :barnacle) == :bias(:trusting)
  expect reason(log, :snow, :barnacle, :barnacle) == :bias(:curious)
}

test "a flock names the day that points to its suspect" {
  quiet = Logbook { days: [day_with_gap(none, 0, 0), day_with_gap(:canada, 0, 0)] }
  expect reason(quiet, :greylag, :snow, :canada) == :quiet_rest(2)

  rough = Logbook { days: [day_with_gap(none, -2, 0), day_with_gap(:canada, -1, -1)] }
  expect reason(rough, :greylag, :canada, :snow) == :gap_fits(1)
}

test "wariness of you isn't passed off as evidence" {
  log = Logbook { days: [day_with_gap(none, 0, 0)] }
  expect reason(log, :canada, :canada, :you) == :newcomer
}
