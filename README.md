# The Goose Who Strayed

This is a hidden traitor game for the terminal. Six flocks of geese tow a flying palace south to
Lake Halcyon, but one of them, the stray, secretly wants it on another lake. You lead one flock, and
the computer plays the other five. If you're loyal, you win by getting the palace to Lake Halcyon.
If you're the stray, you win by bringing it down on your own lake.

## Building and starting it
The game is written in Stet. Build it in this folder, and then run it:

    stet build
    tmp/main

You're the stray in one game of six. To choose your side, add `--role loyal` or `--role stray`. To
deal the same game again, add `--seed` and the number that's printed at its end.

## How to play
The flight takes seven days, and each day goes like this:

1. You **call** a pull of up to three wingbeats, such as `sse` for two south and one east, or
   `hover` for none. Then you hear the other flocks' calls.
2. You **pull** in secret, and you needn't pull what you called.
3. Everybody sees the **drift**, which is the sum of the real pulls and a wind of at most one beat
   on each axis. The **gap** is how far that is from what was called.
4. Everybody **votes** on which flock must rest tomorrow, where it can do no harm. You vote first,
   in the open, by typing the start of a flock's name. The last day has no vote.

The palace then lands on the nearest lake, and every pull is revealed. Each morning gives the most
wingbeats that you could spare on the way. On day 7 you're shown the real margin, as in "A gap of 7
west or 8 north would miss it."

### An example
This command plays the first day of a game. It types three lines: `sse` for the call, `sse` for the
pull, and `b` to vote for Barnacle. The `sed` leaves out the rules and the map that come before
that day, and all that comes after it.

    printf 'sse\nsse\nb\n' | tmp/main --seed 11 --role loyal | sed -n '/Day 1 of/,/must rest, with/p'

It prints this:

    ======== Day 1 of 7 ========
    Lake Halcyon is 42 east, 66 south, with at most 20 wingbeats to spare.
    All six flocks are on the ropes.
    > What do you call? (Enter for sse)
             You  Barnacle  Canada  Greylag  Pinkfoot  Snow
      Calls  sse  sse       sss     sse      sse       eee
    > What do you really pull, in secret? (Enter for sse)
      Called   7 east, 11 south
      Drifted  2 east, 9 south
      Gap      5 west, 2 north
    That is more than wind. Somebody lied! What would each have had to pull?
             You  Barnacle  Canada   Greylag  Pinkfoot  Snow
      Needs  -    wwww      cleared  wwww     wwww      nnww
      (Past three beats, the wind must have helped.)
    Cleared: Canada.
    Suspects: Barnacle, Greylag, Pinkfoot, Snow.
    > Who must rest tomorrow? (b, c, g, p or s)
      You       -> Barnacle
      Barnacle  -> Snow      "Day 1. I know a crooked pull when I feel one."
      Canada    -> Snow      "Don't think I've forgotten day 1."
      Greylag   -> Snow      "Day 1's gap fits that call too well."
      Pinkfoot  -> Barnacle  "If you say so, that's good enough for me."
      Snow      -> Barnacle  "I wonder how we'd fly without that flock."
    Barnacle must rest, with 3 of 6 votes. A tie goes to the first one named.

A call is an alibi. Canada called `sss`, and has too few beats to have made a gap of 5 west and 2
north, so it's cleared. The others lean toward whoever you accuse, so your reading of the gaps
matters. If you're the stray, lie when somebody else's call fits the gap, and fly true while they
rest.

### The lookout
On days 2 to 6, the resting flock is the lookout. After the calls, it secretly **watches** one
working flock, and sees its real pull. After the drift, it **reports** that pull to everybody.

The flock that's named is always the one that was watched, and a loyal computer flock reports what
it saw. But the stray may frame a flock, and you may report any pull, on either side. Only the
ending marks a false report, and only the drifts clear a flock.

A loyal flock that sees another computer flock lie, or is framed by one, knows the stray and votes
for it from then on. If you're loyal and that happens to you, you're told. A flock that catches you
in a lie holds it against you, and the rest weigh each report against the drift.

### Typing
Enter takes the suggested pull, but a vote or a watch has to be typed. Capitals don't matter. You
can type `help`, `map`, `log`, `undo` or `quit` at any question.

When you're asked for your real pull, `undo` takes back that day's call, even if you've typed a
command or a mistake since. The game says "Taken back." and asks just for your call again, and then
goes on as if the new one had been your first. You can do that as often as you like, but you have to
type the word in full.

At any other question, the game says "That can't be taken back." and asks again. A pull, watch,
report or vote is final, since you've already been shown what came of it.

## What's proved
`stet prove` shows that these rules hold in every game. They're about the game's state, and not the
screen, unless they say so. A *lot* is a random draw that comes from the seed.

### The flight
- Each day the palace moves by exactly the sum of the working flocks' real pulls and the wind, and
  no later day or vote changes that record.
- Loyal computer flocks pull just as they called.
- The stray and its lake never change.
- The lake that's chosen for a position is the nearest one.
- A position has a margin just when it would land the palace on Lake Halcyon. A gap then misses the
  lake exactly when it reaches that margin, west or north.

### Secrets
- The code that talks to you can't read the secrets, and the code that plays the other flocks can't
  print.
- The ending and the seed are printed only once you've stopped playing. Until then, your view of the
  flight holds only the public log, your side, your pulls and the pulls that you watched.
- No pull depends on who is watched that day.
- The calls depend only on the log, your call and lots of their own.

### Clearing a flock, and knowing the stray
- Another flock is on your cleared list exactly when there's been a day whose drift it couldn't have
  caused, so it stays there.
- The real stray is never cleared, for you or for the others, even if you lie.
- If you're loyal, you know the stray exactly when you've seen it break its word or it has falsely
  reported you. The flock that you know is always the real stray.
- A loyal computer flock that has caught a computer stray in either way votes for it from then on.

### Reports and frames
- Days 2 to 6 each have one report before the vote, about the working flock that was really watched.
  Days 1 and 7 have none.
- A loyal computer flock's report is true. A computer stray's is worked out from the log, the one
  pull that it saw, its own secrets and a lot.
- No report changes a drift or clears a flock.
- When a computer stray makes a false report, that pull, the other working flocks' calls and a
  possible wind add up to the drift.
- Once it has framed a computer flock, or been seen by one to break its word, it never frames a
  different computer flock.

### Your moves
- The pull, watch, report and vote that are played come from the lines that you typed for them, and
  never from a line that was refused. The game is handed the last call that you typed.
- A vote or a watch goes to the flock whose name you began.
- You're asked for a second call only if you typed `undo` at the pull question.
- Nothing in the game changes until you've pulled, so a call that you took back leaves no trace. The
  day is flown once, with the calls that followed your last one.

### Votes
- A loyal computer flock's vote is worked out from the public log and your open vote, and nothing
  else, so never from whether another flock's report was true.
- That vote is never for a flock that the log clears. Nor is a computer stray's, unless the log
  clears all five others.
- Nobody votes for their own flock.
- No flock got more votes than the one that rests, and a tie goes to the one that was named first.
- The table that's printed after a vote has a row for each flock, with the ballot that it cast.
- The log bears out the reason that's chosen for a flock's vote. A quiet rest was a day when the
  suspect rested and the wind could have made the gap, and a gap or an accusation that's cited was
  there.

## What the proofs don't promise
They don't say that the program never panics. That days and polls take turns, and that indexes and
sums are in range, is checked at run time wherever the compiler hasn't proved it.

Nor do they say that the stray can't be found out. Its pulls, reports and votes can still betray it,
and so can the time that a day takes, to a program that measures it.

## What's only tested
`stet test --scripts` checks these on examples and on generated games.

### The screen
- Nothing is printed before the ending but what you could know.
- Your side, the calls, drifts, sightings, reports, cleared flocks and log on the screen are the
  real ones, and so are the ending's pulls, winds, false reports and outcome.
- The table of ballots is lined up, and the sentence under it is right.
- The morning's word on whether Lake Halcyon is still in reach agrees with a search for a way there.
- Day 7 shows the margin for the place where the calls would end.

### Your typing
- A pull's letters, Enter, capitals and spaces are read rightly, and your call is entered unchanged
  among the day's calls.
- A mistake or a command costs no turn.
- `undo` always works at the pull question, and is refused at the others. If you cut out each `undo`
  and the call that it took back, the screen is that of the same game without them.

### The computer flocks
- They make sensible calls, weigh suspects and reports rightly, and choose whom to watch by lot.
- The reason that a flock gives for its vote is the best one that it has.
- The stray chooses when to lie or to frame, and with which pull, and it still frames where it may.

### Chance and the outcome
- Each deal and each wind comes up as often as it should, and there are too many fresh seeds to try
  them all.
- The lots and the wind give no hint of the secrets, and nor does drawing the lot for the stray's
  report.
- A tie for the nearest lake is settled rightly, and the right side wins.

### The balance
These figures are for scripted players who always call `sse`, over seeds 0 to 19,999. The tests hold
the first 500 seeds to within four points of them.

| Your side | How you play | You win about |
|-|-|-|
| Loyal | You watch and vote at random. | 65% |
| Loyal | You read the gaps and reports. | 80% |
| Stray | You lie every day. | 34% |
| Stray | You choose when to lie and to frame. | 70% |

## The code
The modules are in src/, and NOTES.md has the rules that they must keep.

| Module | What it does |
|-|-|
| sky | It defines pulls, winds and lakes. |
| logbook | It defines the flocks, and holds all that everybody knows. |
| view | It adds what only you know. |
| journey | It holds the whole truth, which is the logbook and the secrets. |
| evidence, suspicion, quarrels | They work out from the logbook who is cleared, who is doubted and who is at odds. |
| course, lookout, voting, reasons | They choose a computer flock's call, watch, vote and reason, with no secrets. |
| stray | It plays the computer's traitor. |
| game | It puts those together, and keeps the journey private. |
| session, replies | They ask you the questions and read your answers. |
| narration, voices, chart, review | They write each day's words, the flocks' remarks, the map, the log and the ending. |
| main | It reads the options, runs the session and prints the ending. |

The help is in src/rules.txt. Claims stand at the top of the functions that they're about, and
src/lemmas/ has the longer proofs about a game and a journey.

A module's tests are beside it, and src/fixtures.tests has the pulls and days that they share. The
tests in src/main.tests and src/scenes/ play games through the real main, and test/run.sh plays them
through the built program.
