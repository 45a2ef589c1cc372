import ./fixtures { day_with_gap, usual, west }
import ./logbook { Day, Sighting, computers }
import ./reasons { reason }

fn votes(log: Logbook, your_vote: Flock) -> List<Flock> {
  computers.map(voter => loyal_vote(log, voter, your_vote))
}

test "hard evidence outweighs your accusation and every bias" {
  log = Logbook { days: [day_with_gap(none, -6, 0)] }
  expect votes(log, :canada) == [Flock.snow, Flock.snow, Flock.snow, Flock.snow, Flock.you]
  expect reason(log, :greylag, :canada, :snow) == :only_suspect
  expect reason(log, :snow, :canada, :you) == :cornered
}

test "with no evidence, the flocks follow your lead" {
  log = Logbook { days: [day_with_gap(none, 0, 0)] }
  expect votes(log, :canada).count(vote => vote == :canada) == 4
  expect reason(log, :greylag, :canada, :canada) == :persuaded
}

test "where the evidence is thin, each flock shows its bias" {
  log = Logbook {
    days: [day_with_gap(none, 0, 0), day_with_gap(:greylag, -1, -1)],
    polls: [[:greylag, :pinkfoot, :greylag, :you, :greylag, :canada]],
  }

  expect votes(log, :barnacle)
    == [Flock.pinkfoot, Flock.snow, Flock.barnacle, Flock.barnacle, Flock.barnacle]
  expect reason(log, :barnacle, :barnacle, :pinkfoot) == :bias(:stubborn)
  expect reason(log, :canada, :barnacle, :snow) == :bias(:grudging)
  expect reason(log, :pinkfoot, :barnacle, :barnacle) == :bias(:trusting)
  expect reason(log, :snow, :barnacle, :barnacle) == :bias(:curious)
}

// After a calm first day, the lookout says that the accused pulled west, with this gap on each
// axis.
fn accusation(lookout: Flock, accused: Flock, gap: Int) -> Logbook {
  day = Day { ..day_with_gap(lookout, gap, gap), report: Sighting { flock: accused, pull: west } }
  Logbook { days: [day_with_gap(none, 0, 0), day], polls: [[lookout; 6]] }
}

test "a lookout and the flock that it accuses vote for each other, whatever follows" {
  var log = accusation(:snow, :canada, each(0, -3))
  your_vote = each(computers)
  for _ in 0..3 {
    expect loyal_vote(log, :snow, your_vote) == :canada
    expect loyal_vote(log, :canada, your_vote) == :snow
    expect reason(log, :snow, your_vote, :canada) == :saw_lie(2)
    expect reason(log, :canada, your_vote, :snow) == :framed(2)

    // Barnacle gives Canada a grudge, and then a quiet day points to it too.
    log.polls.push([:barnacle, :canada, :snow, :barnacle, :barnacle, :canada])
    log.days.push(day_with_gap(:barnacle, 0, 0))
  }
}

test "the other flocks believe a report if the drift bears it out, and say so" {
  believed = accusation(:snow, :canada, -3)
  expect loyal_vote(believed, :greylag, :barnacle) == :canada
  expect reason(believed, :greylag, :barnacle, :canada) == :accused(2)

  doubted = accusation(:snow, :canada, 0)
  expect loyal_vote(doubted, :greylag, :barnacle) == :snow
  expect reason(doubted, :greylag, :barnacle, :snow) == :doubtful_report(2)
}

test "catching you out counts heavily against you, even in a harmless lie" {
  is_your_report = each(true, false)
  day = Day {
    ..day_with_gap(if is_your_report { :you } else { :greylag }, 1, -1),
    report: Sighting { flock: if is_your_report { :greylag } else { :you }, pull: usual },
  }

  log = Logbook { days: [day_with_gap(none, 0, 0), day] }
  expect loyal_vote(log, :greylag, :canada) == :you
  expect reason(log, :greylag, :canada, :you)
    == if is_your_report { :framed(2) } else { :saw_lie(2) }
}

test "catching you out proves nothing, and gives way to better evidence" {
  var log = accusation(:greylag, :you, -3)
  expect loyal_vote(log, :greylag, :canada) == :you

  log.days.push(day_with_gap(:greylag, -6, 0))
  expect loyal_vote(log, :greylag, :canada) == :snow
}
