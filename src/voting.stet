// How a computer flock votes. It's given the logbook and your vote, and no secrets.
import ./evidence
import ./logbook { Computer, Flock, Logbook }
import ./quarrels { are_at_odds }
import ./suspicion { Weights }

// A bias makes a flock take some suspects more seriously than the evidence warrants.
pub table Bias | strength: F64 | description: Str {
  stubborn     | 2.5           | "hates to change its vote"
  grudging     | 4.0           | "remembers who voted against it"
  unbiased     | 1.0           | "goes by the numbers"
  trusting     | 3.0           | "likes to follow your lead"
  curious      | 3.0           | "wants to see everyone rest once"
}

pub fn bias_of(voter: Computer) -> Bias {
  match voter {
    :barnacle => :stubborn
    :canada => :grudging
    :greylag => :unbiased
    :pinkfoot => :trusting
    :snow => :curious
    :you => panic("you aren't a computer flock")
  }
}

pub fn is_biased_against(log: Logbook, voter: Computer, your_vote: Flock, suspect: Flock) -> Bool {
  match bias_of(voter) {
    :stubborn => log.polls.last() is some(poll) and poll[Int(voter)] == suspect
    :grudging => log.polls.last() is some(poll) and poll[Int(suspect)] == voter
    :unbiased => false
    :trusting => your_vote == suspect
    :curious => log.days.all(day => day.resting != suspect)
  }
}

// How much your accusation adds to a suspect's weight, if the flocks don't suspect you at all.
const sway = 1.5

// The computer flock that the voter is at odds with, if any. To a loyal voter, that can only be the
// stray.
fn opponent(log: Logbook, voter: Computer) -> Flock? {
  suspects(log, voter)
    .first_where(flock => flock != :you and quarrels.first_day(log, voter, flock) is not none)
}

// You may lie and still be loyal. But any lie counts this much against you, with the flock that
// caught it, on top of what everybody makes of the report.
const distrust_of_liar = 20.0

// The suspicion that all the flocks share, and what the voter knows of you at first hand.
pub fn weights_for(log: Logbook, voter: Computer) -> Weights {
  var weights = suspicion.weigh(log)
  if quarrels.first_day(log, voter, :you) is not none {
    weights[Int(Flock.you)] *= distrust_of_liar
  }

  weights
}

fn score(log: Logbook, weights: Weights, voter: Computer, your_vote: Flock, suspect: Flock) -> F64 {
  var points = weights[Int(suspect)]
  if is_biased_against(log, voter, your_vote, suspect) { points *= bias_of(voter).strength }
  if suspect == your_vote {
    points *= 1.0 + sway * (1.0 - suspicion.share(weights, :you))
  }

  points
}

// The flocks that the voter can still suspect.
pub fn suspects(log: Logbook, voter: Computer) -> List<Flock> {
  Flock.all.filter(flock => flock != voter and not evidence.is_cleared(log.days, flock))
}

// Breaks a tie in favor of the next flock around the table, so that no flock is always picked on.
fn seats_after(voter: Flock, suspect: Flock) -> Int {
  (Int(suspect) - Int(voter)).floor_mod(logbook.flock_count)
}

// The vote of a flock that knows itself to be loyal.
pub fn loyal_vote(log: Logbook, voter: Computer, your_vote: Flock) -> Flock {
  claim result != voter
  claim every other: Flock {
    if other != voter and not evidence.is_cleared(log.days, other) {
      not evidence.is_cleared(log.days, result)
    }
  }

  // If it has caught a computer flock out, its vote is for one that it has caught.
  claim every other: Computer {
    if other != voter
        and not evidence.is_cleared(log.days, other)
        and are_at_odds(log, voter, other) {
      result != :you and are_at_odds(log, voter, result)
    }
  }

  if opponent(log, voter) is some(flock) { return flock }

  weights = weights_for(log, voter)
  best = suspects(log, voter).max_by(suspect => {
    (score(log, weights, voter, your_vote, suspect), -seats_after(voter, suspect))
  })

  // Only a cornered stray, which votes this way to pass as loyal, runs out of suspects.
  best else :you
}
