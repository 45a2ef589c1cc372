# The Goose Who Strayed

A hidden traitor game for the terminal. Six flocks tow a flying palace south to Lake Halcyon, and
one of them secretly wants it on another lake. You lead one flock, and the computer plays the rest.

    stet build
    tmp/main                          # you're the stray in one game of six
    tmp/main --role stray             # or choose your side: loyal or stray
    tmp/main --seed 11 --role loyal   # a seed deals the same game again

## How to play
On each of seven days, you **call** a pull of up to three wingbeats, such as `sse` for two south and
one east, or `hover`. You hear the other calls, and then **pull** in secret. Everybody sees the
drift, which is the real pulls plus a wind of at most one beat on each axis, and **votes** on who
rests tomorrow. In the end the palace lands on the nearest lake, and every pull is revealed. You can
type `help`, `map`, `log`, `undo` or `quit` at any question.

When you're asked for your real pull, `undo` takes back that day's call, as often as you like, and
the game goes on as if your new call had been your first. A pull, watch, report or vote can't be
taken back, since you've already been shown what came of it.

A call is an alibi. In the last game above, press Enter twice, and the drift is 5 west and 2 north
of what was called. Canada called `sss`, and has too few beats to have made that gap:

             You  Barnacle  Canada   Greylag  Pinkfoot  Snow
      Needs  -    wwww      cleared  wwww     wwww      nnww

The others lean toward whoever you accuse, so your reading of the gaps matters. If you're the stray,
lie when somebody else's call fits the gap, and fly true while they rest.

Each morning gives the most wingbeats that you could spare. On day 7 you're shown the real margin,
as in "A gap of 7 west or 8 north would miss it."

### The lookout
On days 2 to 6, the resting flock is the lookout. After the calls, it secretly **watches** one
working flock, and sees its real pull. After the drift, it **reports** to everybody:

    Lookout: Snow says Canada pulled sss, as called.
    Lookout: You say Greylag pulled nnn, not eee.

The flock that's named is always the one that was watched, and a loyal computer flock reports what
it saw. But the stray may frame a flock, and you may report any pull, on either side. Only the
ending marks a false report, and only the drifts clear a flock.

A loyal flock that sees another computer flock lie, or is framed by one, knows the stray and votes
for it from then on. If you're loyal and that happens to you, you're told. A flock that catches you
in a lie holds it against you, and the rest weigh each report against the drift.

## What's proved
These rules are proved of the game's state. That the screen shows it rightly is only tested, except
for the ballots. A *lot* is a random draw that comes from the seed.

- **The flight.** Each day the palace moves by exactly the sum of the working flocks' real pulls and
  the wind, and no later day or vote changes that record. Loyal computer flocks pull just as they
  called. The stray and its lake never change.
- **Secrets.** The code that talks to you can't read the secrets, and the code that plays the other
  flocks can't print. The ending and the seed are printed only once you've stopped playing. Until
  then, your view of the flight holds only the public log, your side, your pulls and the pulls that
  you watched. No pull depends on who is watched that day. The calls depend only on the log, your
  call and lots of their own. It's only tested that the lots and the wind give no hint of the
  secrets. The stray's pulls, reports and votes can still betray it, and so can the time that a day
  takes, to a program that measures it.
- **Clearing.** A flock is on your cleared list exactly when there's been a day whose drift it
  couldn't have caused. So it stays there, and the real stray is never cleared, for you or for the
  others, even if you lie.
- **Reports.** Days 2 to 6 each have one report before the vote, about the working flock that was
  really watched, and days 1 and 7 have none. A loyal computer flock's is true. The stray's is
  worked out from the log, the one pull that it saw, its own secrets and a lot. Drawing that lot is
  only tested. No report changes a drift or your cleared list.
- **Frames.** When a computer stray makes a false report, that pull, the other working flocks' calls
  and a possible wind add up to the drift. Once it has framed a computer flock, or been seen by one
  to break its word, it never frames a different computer flock. That it still frames where it may
  is only tested.
- **Knowing the stray.** If you're loyal, you know the stray exactly when you've seen it break its
  word or it has falsely reported you, and the flock that you know is always the real stray. A loyal
  computer flock that has caught a computer stray in either way votes for it from then on.
- **Your moves.** The pull, watch, report and vote that are played come from the lines that you
  typed for them, and never from a line that was refused. A vote or a watch goes to the flock whose
  name you began. The game is handed the last call that you typed, but that it's entered unchanged
  among the day's calls is only tested. So is reading a pull's letters, Enter, capitals and spaces.
- **Undo.** You're asked for a second call only if you typed `undo` at the pull question. Nothing in
  the game changes until you've pulled, so a call that you took back leaves no trace. The day is
  flown once, with the calls that followed your last one. That `undo` always works at the pull
  question, and is refused at the others, is only tested.
- **Votes.** A loyal computer flock's vote is worked out from the public log and your open vote, and
  nothing else, so never from whether another's report was true. It's never for a flock that the log
  clears, and nor is a computer stray's, unless the log clears all five others. Nobody votes for
  their own flock. No flock got more votes than the one that rests, and a tie goes to the one that
  was named first.
- **The ballots that you're shown.** The table that's printed after a vote has a row for each flock,
  with the ballot that it cast. Lining up the table, and the sentence under it, are only tested.
- **The reasons.** The log bears out the reason that's chosen for a flock's vote: a quiet rest was a
  day when the suspect rested and the wind could have made the gap, and a gap or an accusation
  that's cited was there. That it's the best reason is only tested.
- **The landing.** The lake that's chosen for a position is the nearest one. Ties and who wins are
  only tested.
- **The margin.** A position has a margin just when it would land the palace on Lake Halcyon, and
  then a gap misses the lake exactly when it reaches that margin, west or north. That day 7 shows
  the margin for where the calls would end is only tested.

The proofs don't say that the program never panics. That days and polls take turns, and that indexes
and sums are in range, is checked at run time wherever the compiler hasn't proved it.

## What's only tested
- The screen, over whole generated games. Nothing is printed before the ending but what you could
  know. Your side, the calls, drifts, sightings, reports, cleared flocks, ballots and log are the
  real ones, and so are the ending's pulls, winds, false reports and outcome. A mistake or a command
  costs no turn. Cut out each `undo` and the call that it took back, and the screen is that of the
  same game without them.
- The morning's word on whether Lake Halcyon is still in reach, against a search for a way there.
- The calls, whom a computer lookout watches, the weighing of suspects and reports, and when the
  stray chooses to lie or to frame, and with which pull.
- The odds of each deal and each wind, and that there are too many fresh seeds to try them all.
- The balance, with scripted players who always call `sse`. A loyal player wins about 65% by
  watching and voting at random, and 80% by reading the gaps and reports. A stray wins about 34% by
  lying every day, and 70% by choosing when to lie and to frame. That's over seeds 0 to 19,999. The
  tests hold the first 500 to within four points.

## The code
src/logbook.stet is what everybody knows, and src/journey.stet adds the secrets. evidence,
suspicion, lookout and voting reason from the logbook alone, and stray is the traitor. game puts
them together and keeps the journey private, session talks to the player, and main prints the
ending.
