# The Goose Who Strayed

A hidden traitor game for the terminal. Six flocks tow a flying palace south to Lake Halcyon, and
one of them secretly wants it on another lake. You lead one flock, and the computer plays the rest.

    stet build
    tmp/main                          # you're the stray in one game of six
    tmp/main --role stray             # or choose your side: loyal or stray
    tmp/main --seed 11 --role loyal   # a seed deals the same game again

## How to play
On each of seven days, you **call** a pull of up to three wingbeats, such as `sse` for two south and
one east, or `hover`. You hear the other calls, and then **pull** in secret. Everybody sees the
drift, which is the real pulls plus a wind of at most one beat on each axis, and **votes** on who
rests tomorrow. In the end the palace lands on the nearest lake, and every pull is revealed. You can
type `help`, `map`, `log` or `quit` at any question.

A call is an alibi. In the last game above, press Enter twice, and the drift is 5 west and 2 north
of what was called. Canada called `sss`, and has too few beats to have made that gap:

             You  Barnacle  Canada   Greylag  Pinkfoot  Snow
      Needs  -    wwww      cleared  wwww     wwww      nnww

The others lean toward whoever you accuse, so your reading of the gaps matters. If you're the stray,
lie when somebody else's call fits the gap, and fly true while they rest.

## What's proved
- Each day the palace moves by exactly the sum of the working flocks' real pulls and the wind, and
  a day's record never changes afterward. Loyal computer flocks pull just as they called.
- A loyal computer flock's vote is worked out from the public log and your open vote, and nothing
  else. It's never for itself, nor for a flock that the log clears while it has another suspect.
- A day never clears a suspect who could have caused its drift. So the real stray is never cleared,
  for you or for the others, even if you lie.
- No flock got more votes than the one that rests.
- The lake that's chosen for a landing is the nearest one.

## What's only tested
- That a suspect *is* cleared whenever the drifts rule it out, against a search of every pull.
- All that's typed and printed: a mistake costs no turn, your log hides the stray's pulls, and the
  ending's pulls and winds add up to the drifts that you were shown.
- The calls, the weighing of suspects, the stray's lies, tie-breaks and who wins.
- The balance, with scripted players who always call `sse`. A loyal player wins about 45% by voting
  at random and 76% by reading the gaps. A stray wins about 41% by lying every day and 72% by
  choosing when. That's over seeds 0 to 19,999. The tests hold the first 500 to within four points.

## The code
src/logbook.stet is what everybody knows, and src/journey.stet adds the secrets. evidence, suspicion
and voting reason from the logbook alone, and stray is the traitor. game puts them together, and
session talks to the player.
