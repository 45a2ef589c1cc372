// A game: deals the secrets, and plays the computer flocks and the wind around your moves.
import random { Rng }
import ./course
import ./evidence
import ./journey { Journey }
import ./logbook { Ballots, Computer, Flock, Logbook, Pulls, Sighting }
import ./lookout
import ./sky { Lake, Pull, Wind, WrongLake }
import ./stray { Stray }
import ./view { View }
import ./voting

part lemmas/game

pub type Role = loyal | stray

// The journey is private, and only `end` gives it out. A game can't be copied, so nobody can end a
// copy to peek, and then play on.
//
// The weather, the lots for the calls and those for the watch have generators of their own, so that
// what you see of them doesn't depend on the secrets.
pub unique type Game {
  journey: Journey,
  caution: F64,
  weather: Rng,
  lots: Rng,
  watch_lots: Rng,
  stray_lots: Rng,
}
  // There's one deal from start to finish.
  claim every method {
    @journey.stray == old @journey.stray and @journey.wanted == old @journey.wanted
  }

// Each of these draws from a different one of the seed's generators. A new one goes at the end, so
// that a seed keeps its deal and its winds.
type Stream = deal | weather | lots | watch_lots | stray_lots

fn generator(seed: Int, stream: Stream) -> Rng { random.stream(seed, Int(stream)) }

// Each game's stray has a temper from this range, so that you can't count on one style of lying.
const least_caution = 12.0
const most_caution = 24.0

// With no role given, you're as likely to be the stray as any other flock.
pub fn Game.new(seed: Int, role: Role?) -> Game {
  var dealer = generator(seed, :deal)
  is_you = dealer.below(logbook.flock_count) == 0
  computer = logbook.computers[dealer.below(logbook.computers.size)]
  wanted: WrongLake = if dealer.chance(0.5) { Lake.westmere } else { Lake.northwater }
  are_you_stray = if role is some(chosen) { chosen == :stray } else { is_you }
  Game {
    journey: Journey.new(if are_you_stray { :you } else { computer }, wanted),
    caution: least_caution + dealer.float() * (most_caution - least_caution),
    weather: generator(seed, :weather),
    lots: generator(seed, :lots),
    watch_lots: generator(seed, :watch_lots),
    stray_lots: generator(seed, :stray_lots),
  }
}

pub fn Game.view(self) -> View {
  claim result == @journey.view()

  @journey.view()
}

pub fn Game.is_over(self) -> Bool { @journey.is_over() }

// Gives up the game, whether or not it's over, in return for its secrets.
pub fn Game.end(take self) -> Journey {
  claim result == old @journey

  @journey
}

fn Game.computer_stray(self) -> Stray? {
  if @journey.stray == :you { return none }
  Stray { flock: @journey.stray, wanted: @journey.wanted, caution: @caution }
}

// The calls that would follow yours. It draws from a copy of the lots, and so leaves no trace.
pub fn Game.preview_calls(self, your_call: Pull) -> Pulls {
  var lots = copy @lots
  course.fill_in(@journey.log, your_call, edit lots)
}

// You call first, and this returns everybody's calls.
pub fn Game.call(edit self, your_call: Pull) -> Pulls {
  claim result == (old self).preview_calls(your_call)
  claim @journey == old @journey and identical(@weather, old @weather)

  course.fill_in(@journey.log, your_call, edit @lots)
}

// `your_watch` is the flock that you watch, if you're the lookout.
pub fn Game.fly(edit self, calls: Pulls, your_pull: Pull, your_watch: Computer? = none) {
  // It adds one day, with these calls, your pull and your watch, and changes no earlier one.
  claim @journey.log.days.last() is some(day)
    and day.calls == calls
    and day.report is none
    and @journey.log.days == old @journey.log.days + [day]
  claim @journey.secrets.last() is some(secret)
    and secret.pulls[Int(Flock.you)] == your_pull
    and (old @journey.log.next_lookout() != :you or secret.watched == your_watch)
    and @journey.secrets == old @journey.secrets + [secret]
  claim @journey.log.polls == old @journey.log.polls

  // The secrets can't get into tomorrow's calls by way of the lots.
  claim identical(@lots, old @lots)

  stray_pull = @computer_stray()?.pull(@journey.log, calls)
  watched: Flock? = match @journey.log.next_lookout() {
    none => none
    some(:you) => your_watch
    some(flock) => lookout.pick(@journey.log, flock, edit @watch_lots)
  }

  wind = Wind { east: draw_gust(edit @weather), south: draw_gust(edit @weather) }

  // allow(slow-guard): Finding who rests takes one count of six ballots, once a day.
  @journey.fly(calls, your_pull, stray_pull, wind, watched)
}

fn draw_gust(edit weather: Rng) -> sky.Gust { sky.gusts[weather.below(sky.gusts.size)] }

// The lookout reports. `your_report` is the pull that you say you saw, if that's you.
pub fn Game.report(edit self, your_report: Pull?) {
  claim @journey.log.days.last()?.report is some(report)
    and (old @journey.log.reporter() != :you or report.pull == your_report)

  // A report changes no drift, and clears nobody, for you or for the others.
  claim journey.adds_just_a_report(old @journey.log, @journey.log)
  claim @journey.secrets == old @journey.secrets
  claim every flock: Flock {
    @view().is_cleared(flock) == (old self).view().is_cleared(flock)
      and evidence.is_cleared(@journey.log.days, flock)
        == evidence.is_cleared(old @journey.log.days, flock)
  }

  // Nor does it change a later call, watch or wind by way of the lots.
  claim identical(@lots, old @lots) and identical(@weather, old @weather)
  claim identical(@watch_lots, old @watch_lots)

  // A computer lookout goes by the logbook, the one pull that it saw and a lot. It never hears of
  // another pull, or of the wind.
  claim old @journey.log.reporter() == :you or any lot: F64 {
    @journey.log.days.last()?.report?.pull
      == computer_report(old @journey.log, @journey.last_sighting(), @computer_stray(), lot)
  }

  // The drift never gives a frame away, even to a player who knows that their own word was kept.
  claim if @journey.computer_frame() is some(frame) {
    @journey.log.days.last() is some(day) and journey.adds_up(frame, day)
  }

  // Only one computer flock can break its word. So once the stray has framed one, or been seen to
  // lie by one, its story is that this flock is the stray, and it frames no other.
  claim if @journey.computer_frame() is some(frame) and frame.flock != :you {
    every other: Computer {
      other == frame.flock
        or other == @journey.stray
        or not @journey.has_caught(other, @journey.stray)
    }
  }

  claimed = if @journey.log.reporter() == :you {
    your_report else panic("it's your turn to report")
  } else {
    computer_report(@journey.log, @journey.last_sighting(), @computer_stray(), @stray_lots.float())
  }

  @journey.record_report(claimed)

  // The stray goes by the logbook, which shows just who has caught it out.
  proof journey.the_log_shows_who_was_caught(@journey)
}

// Only the stray gets to choose its report. `Journey.record_report` would discard a loyal flock's
// lie anyway, but the stray mustn't be shown what another lookout saw.
fn computer_report(log: Logbook, seen: Sighting, traitor: Stray?, lot: F64) -> Pull {
  if traitor is some(liar) and log.reporter() == liar.flock {
    liar.report(log, seen, lot)
  } else {
    seen.pull
  }
}

// You vote first, and the others follow.
pub fn Game.vote(edit self, your_vote: Computer) -> Ballots {
  require @journey.log.reporter() is none
  claim @journey.log.polls == old @journey.log.polls + [result]
  claim result[Int(Flock.you)] == your_vote

  // A vote changes no day or report, and nothing that's still to be drawn.
  claim @journey.log.days == old @journey.log.days and @journey.secrets == old @journey.secrets
  claim identical(@lots, old @lots) and identical(@weather, old @weather)

  // Whatever the secrets are, a loyal flock's ballot follows from the logbook and your vote.
  claim every voter: Computer {
    voter == @journey.stray
      or result[Int(voter)] == voting.loyal_vote(old @journey.log, voter, your_vote)
  }

  // Nobody votes for their own flock.
  claim every voter: Flock { result[Int(voter)] != voter }

  // A loyal flock never accuses one that's cleared, and nor does the stray, while it has another to
  // suspect.
  claim every voter: Computer {
    if evidence.is_cleared(@journey.log.days, result[Int(voter)]) {
      voter == @journey.stray and every other: Flock {
        other == voter or evidence.is_cleared(@journey.log.days, other)
      }
    }
  }

  // A loyal flock that has caught a computer flock out votes for it, whoever you accuse.
  claim every voter: Computer {
    every suspect: Computer {
      if voter != @journey.stray and (old @journey).has_caught(voter, suspect) {
        result[Int(voter)] == suspect
      }
    }
  }

  // A loyal flock always has somebody left to suspect, and the logbook shows whom it has caught.
  proof journey.the_stray_is_never_cleared(@journey)
  proof journey.the_log_shows_who_was_caught(@journey)

  var ballots: Ballots = [your_vote; logbook.flock_count]
  for voter in logbook.computers {
    ballots[Int(voter)] = voting.loyal_vote(@journey.log, voter, your_vote)
  }

  if @computer_stray() is some(traitor) {
    ballots[Int(traitor.flock)] = traitor.vote(@journey.log, ballots)
  }

  @journey.record_poll(ballots)
  ballots
}
