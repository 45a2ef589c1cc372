# Notes

## Open questions
- May the stray frame a flock again after a second computer flock has reported it? It "may frame the
  same flock again", but after such a report must "never frame a different computer flock". Rule 13
  takes the second as the stronger, so a stray that's at odds with two computer flocks can frame
  only you.

## Rules that must always hold
1. The palace moves by exactly the sum of the working flocks' pulls and the wind. A resting flock
   moves nothing.
2. Loyal flocks vote only on what they could know. They never peek at a secret, such as whether
   another flock's report was really true.
3. A suspect is cleared exactly when the recorded drifts rule it out, and then it stays on my
   cleared list. The real stray is never cleared, even if I lie. No report changes a recorded drift
   or clears a flock, and nor does what I saw.
4. The flock that rests is one that got the most votes.
5. Nothing gives a secret away before the ending, and the ending shows every pull as it was made.
   Until then, nothing marks a false report.
6. A typing mistake never costs me a turn.
7. The call, pull, watch, report and vote that I type, and don't take back, are the ones that are
   played, and the ballots on the screen are the ballots that were cast.
8. A loyal computer flock's report is always true, and a lookout learns only the one pull that it
   watched. Nobody else knows who is watched until every pull is made.
9. Days 2 to 6 have one report each, from the resting flock, and it names the working flock that was
   really watched. Days 1 and 7 have none.
10. A loyal computer flock that has seen another computer flock break its word, or been falsely
    reported by one, votes for that flock at every poll from then on.
11. An answer that was taken back leaves no trace. The same seed and the same final answers give the
    same flight, log and ending.
12. `undo` never costs me a turn, and never reaches into an earlier day.
13. No frame contradicts the stray's earlier story. Once it has framed a computer flock, or a
    computer lookout has reported it breaking its word, it never frames a different computer flock,
    and reports the truth instead. It may frame the same flock again, or me.
14. Every frame fits that day's drift: the reported pull, the other working flocks' calls (mine too)
    and a possible wind add up to it. If no false pull fits, the stray reports the truth.
15. When I'm shown a margin, the palace misses Lake Halcyon exactly when the gap reaches it in
    either direction.
16. No computer flock votes for a flock that's cleared for everybody while it has another to
    suspect. That goes for the stray too, even to save itself.

## Other rules
- You may lie on either side, in a pull or a report. Loyal computer flocks keep their word, and
  allow for your not keeping yours before they clear anybody. So when you're the stray, nobody is
  cleared.
- "With at most 13 wingbeats to spare" is the best case: it adds up the leeway on both axes.
- Under day 7's calls, on either side, the margin is the smallest gap west, and the smallest north,
  that would land the palace on another lake. If the calls alone would, it says "That misses it."
- Days needn't be padded to a fixed time, though a program that times them can tell when the stray
  rests.
- The first day has no resting flock, and the last has no vote. A flock may rest many days running.
- If you rest on days 2 to 6, the morning adds that you "can only watch". On day 7 it doesn't.
- A resting flock neither calls nor pulls, but it votes. Nobody may vote for their own flock.
- A computer lookout picks whom to watch by lot, favoring those it suspects, and passing over any
  that the drifts clear. The stray picks the same way. It sometimes frames the flock that it
  watched, above all when it has little to lose.
- A flock that catches you out, in a pull or a report, counts it heavily against you, but not as
  proof. The others weigh a report, together with the drift, as testimony that may be false.
- If you're loyal, each Suspects line is followed by who the stray is, once you've seen it break its
  word or it has falsely reported you, and then by whether the drifts clear you for everybody.
- `log` shows each report, and beside your own, what you saw if that differs. The ending shows each
  report, and marks a false one with the real pull.
- You vote first, in the open. A tie goes to the flock that was named first.
- A tie for the nearest lake goes to Lake Halcyon, and otherwise to the lake that the stray wants.
- If the palace lands on the lake that neither side wanted, everybody loses.
- Each morning says whether Lake Halcyon can be reached by wing, only with the wind's help, or not
  at all. A flight that's lost is still flown to the end.
- On each axis, the wind is calm half the time, and one beat either way a quarter of the time each.
- If you're loyal, the cleared list uses your own real pulls, so it can be ahead of the other
  flocks'. If you're the stray, it's theirs, and you're also shown how much each flock is doubted.
  That comes after the day's report, and takes it into account.
- The flocks start out half again as suspicious of you as of one another, whichever side you're on.
- A flock's remark on its vote is true to the log, even the stray's. It calls a day quiet only if
  the wind could have made that day's gap. It may cite a report, which needn't have been true.
- The stray frames only a flock that kept its word and isn't cleared. It then votes and talks as if
  its report were true, and denies a true one about itself. It needn't deny a report from a lookout
  that's cleared for everybody.
- A computer stray calls as a loyal flock would. It votes as one would too, unless a vote for
  another suspect would save it from resting. How boldly it lies varies from game to game.
- Enter takes the suggested pull, but a vote or a watch has to be typed. Capitals don't matter.
- At the pull question, `undo` prints "Taken back." and asks for your call again, without the
  morning's lines. At any other, it prints "That can't be taken back." and repeats the question. It
  has to be typed in full, and it passes over commands and refused lines.
- A watch can't be taken back, since a second one would show you a second pull. It needs no
  confirming.
- Quitting, or the end of input, reveals the pulls so far and the stray, and exits with 0. If you
  quit at the report question, that day's pulls are revealed, and it has no report.
- The seed is shown only at the end, since it gives the deal away. A fresh one has up to 18 digits,
  so that it can't be found by trying them all.
