# Notes

## Rules that must always hold
1. The palace moves by exactly the sum of the working flocks' pulls and the wind. A resting flock
   moves nothing.
2. Loyal flocks vote only on what they could know. They never peek at a secret, such as whether
   another flock's report was really true.
3. A suspect is cleared exactly when the recorded drifts rule it out, and then it stays on my
   cleared list. The real stray is never cleared, even if I lie. No report changes a recorded drift
   or clears a flock, and nor does what I saw.
4. The flock that rests is one that got the most votes.
5. Nothing gives a secret away before the ending, and the ending shows every pull as it was made.
   Until then, nothing marks a false report.
6. Neither a typing mistake nor `undo` ever costs me a turn. `undo` never reaches into an earlier
   day, and what it takes back leaves no trace: the same seed and the same final answers give the
   same flight, log and ending.
7. The call, pull, watch, report and vote that I type, and don't take back, are the ones that are
   played, and the ballots on the screen are the ballots that were cast.
8. Days 2 to 6 have one report each, from the resting flock, and days 1 and 7 have none. A report
   names the working flock that was really watched, and a loyal computer flock's is always true. A
   lookout learns only that one pull, and nobody else knows who is watched until every pull is made.
9. A loyal computer flock that has seen another computer flock break its word, or been falsely
   reported by one, votes for that flock at every poll from then on.
10. A computer stray frames only a flock that kept its word and isn't cleared, and only in a way
    that fits the drift and its story. Where no frame would, it reports the truth.
    - The reported pull, the other working flocks' calls (mine too) and a possible wind add up to
      that day's drift.
    - It's at odds with a computer flock that it has framed, or that has reported it breaking its
      word. If it's at odds with one, it can frame only that flock or me. If it's at odds with two
      or more, it can frame only me.
11. When I'm shown a margin, the palace misses Lake Halcyon exactly when the gap reaches it in
    either direction.
12. No computer flock votes for a flock that's cleared for everybody while it has another to
    suspect. That goes for the stray too, even to save itself.

## Other rules

### The flight
- The first day has no resting flock. A flock may rest many days running. It neither calls nor pulls
  while it rests, but it votes.
- On each axis, the wind is calm half the time, and one beat either way a quarter of the time each.
- Loyal computer flocks allow for your breaking your word before they clear anybody, so when you're
  the stray, nobody is cleared.
- A tie for the nearest lake goes to Lake Halcyon, and otherwise to the lake that the stray wants.
  If the palace lands on the lake that neither side wanted, everybody loses.

### The computer flocks
- The flocks start out half again as suspicious of you as of one another, whichever side you're on.
- A flock that catches you out, in a pull or a report, counts it heavily against you, but not as
  proof.
- A computer lookout picks whom to watch by lot, favoring those it suspects, and passing over any
  that the drifts clear.
- A flock's remark on its vote is true to the log, even the stray's. It may cite a report, which
  needn't have been true.
- A computer stray calls and watches as a loyal flock would. It votes as one would too, unless a
  vote for another suspect would save it from resting. How boldly it lies varies from game to game,
  and it frames most often when it has little to lose. It votes and talks as if its own reports were
  true. It denies a true one about itself, unless that lookout is cleared for everybody.

### What you're shown
- Each morning says whether Lake Halcyon can be reached by wing, only with the wind's help, or not
  at all. A flight that's lost is still flown to the end. "With at most 13 wingbeats to spare" is
  the best case: it adds up the leeway on both axes.
- If you rest on days 2 to 6, the morning adds that you "can only watch". On day 7 it doesn't.
- Under day 7's calls, on either side, the margin is the smallest gap west, and the smallest north,
  that would land the palace on another lake. If the calls alone would, it says "That misses it."
- If you're loyal, the cleared list uses your own real pulls, so it can be ahead of the other
  flocks'. Each Suspects line is followed by who the stray is, if you know, and then by whether the
  drifts clear you for everybody.
- If you're the stray, the cleared list is the other flocks', and you're also shown how much each
  flock is doubted. That comes after the day's report, and takes it into account.
- `log` shows each report, and beside your own, what you saw if that differs. The ending shows each
  report, and marks a false one with the real pull.
- The seed is shown only at the end, since it gives the deal away. A fresh one has up to 18 digits,
  so that it can't be found by trying them all.
- Quitting, or the end of input, reveals the pulls so far and the stray, and exits with 0. If you
  quit at the report question, that day's pulls are revealed, and it has no report.
