// What's proved of every journey: who is cleared, and who knows the stray. None of this is run.
part of journey

// A day never rules out a suspect if there's any way for that suspect to have caused it.
pub proof fn possible_suspects_stay(day: Day, suspect: Flock, secret: Secret) {
  require explains(secret, day, suspect)

  claim not evidence.rules_out(day, suspect, none)
  claim not evidence.rules_out(day, suspect, secret.pulls[Int(Flock.you)])
}

// And it rules out all the others: a suspect that stays really could have caused the drift.
pub proof fn remaining_suspects_are_possible(day: Day, suspect: Flock, your_pull: Pull?) {
  require not evidence.rules_out(day, suspect, your_pull)

  claim any secret: Secret {
    explains(secret, day, suspect)
      and (your_pull is none or your_pull == secret.pulls[Int(Flock.you)])
  }

  spec guess = best_guess(day, suspect, your_pull)
  prove explains(guess, day, suspect) by { cases suspect }
  prove your_pull is none or your_pull == guess.pulls[Int(Flock.you)]
}

// You, the suspect and the wind each cover as much as they can of what the other calls leave.
spec fn best_guess(day: Day, suspect: Flock, your_pull: Pull?) -> Secret {
  var pulls = day.calls
  pulls[Int(suspect)] = sky.hover
  pulls[Int(Flock.you)] = sky.hover
  pulls[Int(Flock.you)] = your_pull else pull_toward(shortfall(day, pulls))
  if suspect != :you { pulls[Int(suspect)] = pull_toward(shortfall(day, pulls)) }
  (east, south) = shortfall(day, pulls)
  Secret { pulls, wind: Wind { east: east.clamp(-1, 1), south: south.clamp(-1, 1) } }
}

// It leaves the last beat east or west to the wind, so as to have more for south or north.
spec fn pull_toward(distance: (Int, Int)) -> Pull {
  east = (distance.0 - distance.0.sign()).clamp(-sky.max_beats, sky.max_beats)
  spare = sky.max_beats - east.abs()
  Pull { east, south: distance.1.clamp(-spare, spare) }
}

pub proof fn the_stray_is_never_cleared(journey: Journey) {
  claim not evidence.is_cleared(journey.log.days, journey.stray)
  claim not evidence.is_cleared_for_you(journey.log.days, journey.your_pulls(), journey.stray)
  claim not journey.view().is_cleared(journey.stray)

  prove every at, day in journey.log.days {
    not evidence.rules_out(day, journey.stray, none)
      and not evidence.rules_out(day, journey.stray, journey.secrets[at].pulls[Int(Flock.you)])
  } by {
    possible_suspects_stay(day, journey.stray, journey.secrets[at])
  }
}

// If you're loyal, you know the stray exactly when you've caught it out. It's never another flock.
pub proof fn what_you_know_is_true(journey: Journey) {
  claim if journey.view().known_stray() is some(known) { known == journey.stray }
  claim (journey.view().known_stray() is not none)
    == (journey.stray != :you and journey.has_caught(:you, journey.stray))
}

// Once the day's report is in, a loyal flock can tell from the logbook alone whether it has caught
// another computer flock out. Only the stray is ever caught.
pub proof fn the_log_shows_who_was_caught(journey: Journey) {
  require journey.log.reporter() is none

  claim every witness: Computer {
    every suspect: Computer {
      if witness != journey.stray {
        journey.has_caught(witness, suspect) == quarrels.are_at_odds(journey.log, witness, suspect)
          and (not journey.has_caught(witness, suspect) or suspect == journey.stray)
      }
    }
  }
}
