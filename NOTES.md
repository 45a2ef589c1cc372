# Notes

## Open questions
- **May a loyal player lie?** SPEC.md lets you choose your real pull in private, and doesn't say that
  only the stray may. So you may, whichever side you're on. Loyal computer flocks always keep their
  word, and they allow for your not keeping yours before they clear anybody. So when you're the
  stray, nobody is ever cleared: your lie could explain any gap. If only the stray could lie, a gap
  would clear flocks for everybody alike, and the balance would have to be measured again.
- **May the player be the stray?** SPEC.md doesn't say. You're as likely to be as any other flock.
- **Should "wingbeats to spare" be the best case?** It adds up the leeway on both axes, so it falls
  by one for each beat that's lost. But a lie on the last day can put all of its loss on one axis,
  and then losing 5 beats can lose a game that had 6 to spare. The help warns of that. The
  alternative is to show a figure for each axis.
- **Does the game have to hold out against a program that times it?** A day takes about a millisecond
  longer when a computer stray is working than when it rests. No person could notice, but a script
  can. The alternative is to pad each day to a fixed time.

## Rules that must always hold
1. The palace moves by exactly the sum of the working flocks' pulls and the wind. A resting flock
   moves nothing.
2. Loyal flocks vote only on what they could know. They never peek at a secret.
3. A suspect is cleared exactly when the recorded drifts rule it out, and then it stays on my
   cleared list. The real stray is never cleared, even if I lie.
4. The flock that rests is one that got the most votes.
5. Nothing gives a secret away before the ending, and the ending shows every pull as it was made.
6. A typing mistake never costs me a turn.
7. The call, pull and vote that I type are the ones that are played, and the ballots on the screen are
   the ballots that were cast.

## Other rules
- The first day has no resting flock, and the last has no vote. A flock may rest many days running.
- A resting flock neither calls nor pulls, but it votes. Nobody may vote for their own flock.
- You vote first, in the open. A tie goes to the flock that was named first.
- A tie for the nearest lake goes to Lake Halcyon, and otherwise to the lake that the stray wants.
- If the palace lands on the lake that neither side wanted, everybody loses.
- Each morning says whether Lake Halcyon can be reached by wing, only with the wind's help, or not at
  all. A flight that's lost is still flown to the end.
- On each axis, the wind is calm half the time, and one beat either way a quarter of the time each.
- If you're loyal, the cleared list uses your own real pulls, so it can be ahead of the other
  flocks'. If you're the stray, it's theirs, and you're also shown how much each flock is doubted.
- The flocks start out half again as suspicious of you as of one another, whichever side you're on.
- A flock's remark on its vote is true to the log, even the stray's. It calls a day quiet only if the
  wind could have made that day's gap.
- A computer stray calls as a loyal flock would. It votes as one would too, unless another vote would
  save it from resting. How boldly it lies varies from game to game.
- Enter takes the suggested pull, but a vote has to be typed. Capitals don't matter.
- Quitting, or the end of input, reveals the pulls so far and the stray, and exits with 0.
- The seed is shown only at the end, since it gives the deal away. A fresh one has up to 18 digits,
  so that it can't be found by trying them all.
