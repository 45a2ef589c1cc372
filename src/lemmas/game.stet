// Proofs that a game keeps its secrets. Each compares two games, which no claim on one call can do.
//
// Nothing calls these, and they're here only for `stet prove`. A `proof fn` can't edit a game, so
// the two that play a move are ordinary functions, which claim that they always return true.
part of game

// Two games look the same to you if they agree on the logbook, your own pulls, the pulls that you
// watched and your side. It makes no difference which computer flock strays, where to, how it
// pulled unwatched, what the wind was or what another lookout saw.
pub proof fn the_view_keeps_secrets(first: Game, second: Game) {
  require first.journey.log == second.journey.log
  require every at, secret in first.journey.secrets {
    secret.pulls[Int(Flock.you)] == second.journey.secrets[at].pulls[Int(Flock.you)]
  }

  require every at, secret in first.journey.secrets {
    first.journey.log.days[at].resting != :you
      or secret.sighting() == second.journey.secrets[at].sighting()
  }

  require (first.journey.stray == :you) == (second.journey.stray == :you)
  require first.journey.stray != :you or first.journey.wanted == second.journey.wanted

  claim first.view() == second.view()
}

// The calls follow from the logbook, your call and the lots, whatever the secrets are.
pub fn the_calls_keep_secrets(
  edit first: Game,
  edit second: Game,
  your_call: Pull,
) -> ProofOnly<Bool> {
  claim result

  spec are_alike = first.journey.log == second.journey.log and identical(first.lots, second.lots)
  first_calls = first.call(your_call)
  second_calls = second.call(your_call)
  proof_only(not are_alike or (first_calls == second_calls and identical(first.lots, second.lots)))
}

// No pull depends on who is watched, whether by you or by lot.
pub fn the_watch_is_secret(
  edit first: Game,
  edit second: Game,
  calls: Pulls,
  your_pull: Pull,
  watches: [Computer; 2],
) -> ProofOnly<Bool> {
  claim result

  spec are_alike = first.journey == second.journey and identical(first.caution, second.caution)
  first.fly(calls, your_pull, watches[0])
  second.fly(calls, your_pull, watches[1])
  proof_only(
    not are_alike or first.journey.secrets.last()?.pulls == second.journey.secrets.last()?.pulls
  )
}
