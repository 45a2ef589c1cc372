// How each computer flock puts its reason for a vote.
import ./logbook { Flock }
import ./reasons { Reason }

pub table remark(voter: Flock, reason: Reason) -> Text {
  _         | :cornered             => "Honk! I... it was the wind, I tell you!"
  _         | :bias(:stubborn)      => "I said so yesterday, and I say so again."
  _         | :bias(:grudging)      => "Vote against me, would you?"
  _         | :bias(:trusting)      => "If you say so, that's good enough for me."
  _         | :bias(:curious)       => "I wonder how we'd fly without that flock."

  :barnacle | :only_suspect         => "Nobody else is left. That settles it."
  :barnacle | :saw_lie(day)         => "I watched that rope on day {day}. Crooked!"
  :barnacle | :framed(day)          => "Day {day}'s report was slander, and I'm too old for it."
  :barnacle | :accused(day)         => "The lookout spoke on day {day}, and I heed a lookout."
  :barnacle | :doubtful_report(day) => "Day {day}'s report was a tall tale."
  :barnacle | :persuaded            => "Hmph. Have it your way, this once."
  :barnacle | :quiet_rest(day)      => "No trouble on day {day}, and who was off the rope?"
  :barnacle | :called_astray(day)   => "In my day, nobody made a call like day {day}'s."
  :barnacle | :gap_fits(day)        => "Day {day}. I know a crooked pull when I feel one."
  :barnacle | :newcomer             => "We never had this fuss before you came."
  :barnacle | _                     => "I feel it in my old bones."

  :canada   | :only_suspect         => "Got you. There's nowhere left to hide."
  :canada   | :saw_lie(day)         => "I saw day {day}'s pull with my own two eyes."
  :canada   | :framed(day)          => "Lie about me on day {day}, would you?"
  :canada   | :accused(day)         => "Caught in the act on day {day}, I hear."
  :canada   | :doubtful_report(day) => "I don't buy day {day}'s report."
  :canada   | :persuaded            => "Fine by me. I never liked them."
  :canada   | :quiet_rest(day)      => "Funny how peaceful day {day} was."
  :canada   | :called_astray(day)   => "You call day {day} pulling your weight?"
  :canada   | :gap_fits(day)        => "Don't think I've forgotten day {day}."
  :canada   | :newcomer             => "Who invited you, anyway?"
  :canada   | _                     => "I don't like the set of that beak."

  :pinkfoot | :only_suspect         => "Oh dear. It can't be anybody else, can it?"
  :pinkfoot | :saw_lie(day)         => "I wish I hadn't seen what I saw on day {day}."
  :pinkfoot | :framed(day)          => "But day {day}'s report about me just isn't true!"
  :pinkfoot | :accused(day)         => "Well, the lookout did say so, on day {day}."
  :pinkfoot | :doubtful_report(day) => "I do wonder about day {day}'s report."
  :pinkfoot | :persuaded            => "Oh, I was just going to say that!"
  :pinkfoot | :quiet_rest(day)      => "Sorry, but day {day} did go so nicely."
  :pinkfoot | :called_astray(day)   => "That was an odd thing to call on day {day}."
  :pinkfoot | :gap_fits(day)        => "I hate to say it, but day {day} looks bad."
  :pinkfoot | :newcomer             => "No offense, but we've only just met."
  :pinkfoot | _                     => "Must I choose? Oh, well."

  :snow     | :only_suspect         => "And then there was one."
  :snow     | :saw_lie(day)         => "Shall I say again what I saw on day {day}?"
  :snow     | :framed(day)          => "Why make that up about me on day {day}?"
  :snow     | :accused(day)         => "What was it that the lookout saw on day {day}?"
  :snow     | :doubtful_report(day) => "What if day {day}'s lookout made it all up?"
  :snow     | :persuaded            => "Interesting. Let's try your idea."
  :snow     | :quiet_rest(day)      => "Day {day} was calm. Shall we see if it repeats?"
  :snow     | :called_astray(day)   => "Where was day {day}'s call meant to take us?"
  :snow     | :gap_fits(day)        => "Who else could have made day {day}'s gap?"
  :snow     | :newcomer             => "Where did you say you were from?"
  :snow     | _                     => "Let's find out."

  // Greylag speaks plainly.
  _         | :only_suspect         => "The drifts leave nobody else."
  _         | :saw_lie(day)         => "I saw that flock break its word on day {day}."
  _         | :framed(day)          => "Day {day}'s report about me was wrong."
  _         | :accused(day)         => "Day {day}'s report counts against that flock."
  _         | :doubtful_report(day) => "Day {day}'s report may be a cover story."
  _         | :persuaded            => "It's close, so I'll take your word."
  _         | :quiet_rest(day)      => "Day {day} went smoothly without that flock."
  _         | :called_astray(day)   => "Day {day}'s call was no way to get home."
  _         | :gap_fits(day)        => "Day {day}'s gap fits that call too well."
  _         | :newcomer             => "I have the least data on you."
  _         | _                     => "Too little to go on, but somebody must rest."
}

test "no two flocks put the evidence the same way, and each names the day" {
  reason: Reason = each(
    :quiet_rest(3),
    :called_astray(3),
    :gap_fits(3),
    :saw_lie(3),
    :framed(3),
    :accused(3),
    :doubtful_report(3),
  )
  remarks = logbook.computers.map(voter => remark(voter, reason))
  expect Set.of(remarks).size == 5 and remarks.all(words => words.contains("3"))
}
