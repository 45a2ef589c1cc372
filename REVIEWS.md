# Reviews

## 2027-01-06, at e7aa6f2

### What was tried
- 20,000 whole games through the built program, on both sides, with honest, random and all-one-way
  calls, pulls and reports. A separate model checked the drifts, cleared lists (by search), reports,
  ballots, ties, landings and endings, and that no flight that was called out of reach got home.
- 5,000 of those games again, with undos, commands and refused lines mixed in. Their drifts,
  reports, ballots and endings were the same. The ticket's cases 1 and 3 to 7 were run by hand.
- Bytes that aren't UTF-8, NUL, CR LF, no last newline, a closed input, a folder as input, the game
  piped into itself, the least and greatest seeds, and wrong options.

One bug was found, and none in `undo`. The balance figures weren't measured again.

### Bug: the stray frames a flock with a pull that can't fit the drift
NOTES.md says that the stray frames "with a pull that fits the drift".

    printf '\n\ng\n\n\nb\n' | tmp/main --seed 1127 --role loyal

On day 2 every call is a full pull toward home, and the game prints:

      Gap      1 east, 1 south
    That could be just the wind.
    Lookout: Greylag says you pulled nnn, not sse.

The right answer is "Greylag says you pulled sse, as called", since no false pull fits that drift.
`nnn` would have left the palace 5 north of the calls, and no wind and no other flock's lie could
have made that up. So the report gives the stray away, and all four loyal computer flocks vote for
Greylag, though you vote for Barnacle.

It happens to computer flocks too. With `--seed 3663 --role loyal`, type `eee`, Enter, `p`, `eee`
and Enter. The gap is 1 east, and "Pinkfoot says Canada pulled nnn, not eee."

Of 11,504 frames in those games, 121 were impossible like these. Another 1,593, on days when you
kept your word, fitted only if you had lied as well, so you can tell that they're false. With
`--seed 411 --role loyal`, type Enter, Enter, `g`, Enter and Enter. The gap is 1 south, and "Greylag
says Barnacle pulled ss, not sss", which needs a wind of 2 south.

### For the owner to decide
- **A slip in a watch can't be taken back,** though the ticket asks for `undo` at any question but
  the vote. With `--seed 1 --role loyal`, type `sse`, `sse`, `c`, `g` and `undo`, and you get "That
  can't be taken back." It's NOTES.md's open question: a second watch would show a second pull.
- **A day's running time shows whether the stray is resting,** as README.md and NOTES.md admit,
  though rule 5 says that nothing gives a secret away. Over days 2 to 6 of 400 games, nine days in
  ten took 0.06 to 0.22 ms when it rested, and 0.5 to 2.4 ms when it worked. A person can't notice
  that, but a program that plays the game can name the stray by it.

## 2027-01-06, second review, at f99dbfb

### What was tried
This looks at what the review above didn't. All of it went through the built program.
- 20,000 games on both sides, against a separate model of the mornings' figures, the Needs rows, the
  last day's calls and forecast, the palace's place on the last map, and the remarks that cite a
  gap, a rest or an earlier vote. Each Doubt row added up to 100%, give or take rounding.
- 10,000 honest loyal games, comparing the stray's reports with its votes and its earlier reports,
  and checking whom the lookouts watched. In 12,000 more, it never missed its best last pull.
- `log` and then `quit` at every question of 150 games. On a terminal, Ctrl-D, Ctrl-C and an arrow.
- The balance. Voting at random won 66% of 10,000 games, and lying every day won 34% of 2,000, as
  README.md says. Straying openly, hovering or telling small lies won under 1%. The careful players'
  81% and 71% weren't measured.

Two bugs were found, both in how a computer stray keeps its cover. The bug above is still open.

### Bug: the stray frames a flock, and then votes and talks as if it hadn't
NOTES.md says that after a frame, the stray "votes and talks as if its report were true".

    printf '\n\np\n\n\nb\n\n\ns\n' | tmp/main --seed 975 --role loyal

The game prints these reports on days 2 and 3, and then this ballot on day 3:

    Lookout: Pinkfoot says Canada pulled see, not eee.
    Lookout: Pinkfoot says Greylag pulled se, not see.
      Pinkfoot  -> Canada    "I wish I hadn't seen what I saw on day 2."

The right answer is a report and a vote that agree, such as "Greylag pulled see, as called" and that
vote for Canada. If day 3's report were true, Greylag would be the stray and Canada innocent. The
vote doesn't save Pinkfoot, which rests anyway. And since only one computer flock can break its
word, the two reports prove that Pinkfoot is the stray, though the drifts have cleared nobody.

One frame is enough, if the stray has already called a lookout a liar:

    printf '\n\nc\n\n\ng\n\n\ns\n' | tmp/main --seed 18 --role loyal

On day 3, "Pinkfoot says Snow pulled ss, not sss." Pinkfoot then votes for Canada, with "But day 2's
report about me just isn't true!"

In the 10,000 honest games, the stray framed a computer flock 10,296 times. After 2,222 of those, it
voted that day for a different flock, and not to save itself. In 1,688 games, or one in six, it
framed two or more different computer flocks.

### Bug: the stray says "It's close" of a flock that the log clears
NOTES.md says that "a flock's remark on its vote is true to the log, even the stray's".

    printf '\n\np\n' | tmp/main --seed 12344 --role loyal

Day 1's gap is 1 east, 6 north, and the game prints:

    Cleared: Canada, Pinkfoot.
      Greylag   -> Pinkfoot  "It's close, so I'll take your word."

The right answer is a remark that doesn't call it close. Pinkfoot called `eee`, and couldn't have
made that gap even if you had lied too, so it's cleared for everybody. This is rare: it takes a vote
for a cleared flock, as in the first point below.

### For the owner to decide
- **The stray may vote for a flock that's cleared for everybody,** as in that game. NOTES.md lets it
  change its vote to save itself, but no loyal flock ever votes so, and it gives the stray away. It
  happened in 46 of the 20,000 games. In 33 of those, the drifts came to leave no other suspect.
- **The stray doesn't deny a true report from a cleared lookout,** though NOTES.md says that it
  "denies a true one about itself". With `--seed 913 --role loyal`, type Enter, Enter, `b`, Enter,
  Enter and `p`. Barnacle reports Pinkfoot's `www`, and Pinkfoot only says "I hate to say it, but
  day 1 looks bad." Nobody would believe a denial there, so the note may be what needs changing.
- **"Wingbeats to spare" can mislead,** as NOTES.md and the help admit. With `--seed 772 --role
  loyal`, call and pull `sss` and vote `b` every day. Day 7 opens with "13 wingbeats to spare", and
  a gap of 7 west loses the game.
- **"You rest today, and can only watch" is printed on day 7 too,** when there's no lookout, and you
  aren't asked whom to watch.
