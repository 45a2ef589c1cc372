# Reviews

## 2027-01-06, at e7aa6f2

### What was tried
- 20,000 whole games through the built program, on both sides, with honest, random and all-one-way
  calls, pulls and reports. A separate model checked the drifts, cleared lists (by search), reports,
  ballots, ties, landings and endings, and that no flight that was called out of reach got home.
- 5,000 of those games again, with undos, commands and refused lines mixed in. Their drifts,
  reports, ballots and endings were the same. The ticket's cases 1 and 3 to 7 were run by hand.
- Bytes that aren't UTF-8, NUL, CR LF, no last newline, a closed input, a folder as input, the game
  piped into itself, the least and greatest seeds, and wrong options.

One bug was found, and none in `undo`. The balance figures weren't measured again.

### Bug: the stray frames a flock with a pull that can't fit the drift
NOTES.md says that the stray frames "with a pull that fits the drift".

    printf '\n\ng\n\n\nb\n' | tmp/main --seed 1127 --role loyal

On day 2 every call is a full pull toward home, and the game prints:

      Gap      1 east, 1 south
    That could be just the wind.
    Lookout: Greylag says you pulled nnn, not sse.

The right answer is "Greylag says you pulled sse, as called", since no false pull fits that drift.
`nnn` would have left the palace 5 north of the calls, and no wind and no other flock's lie could
have made that up. So the report gives the stray away, and all four loyal computer flocks vote for
Greylag, though you vote for Barnacle.

It happens to computer flocks too. With `--seed 3663 --role loyal`, type `eee`, Enter, `p`, `eee`
and Enter. The gap is 1 east, and "Pinkfoot says Canada pulled nnn, not eee."

Of 11,504 frames in those games, 121 were impossible like these. Another 1,593, on days when you
kept your word, fitted only if you had lied as well, so you can tell that they're false. With
`--seed 411 --role loyal`, type Enter, Enter, `g`, Enter and Enter. The gap is 1 south, and "Greylag
says Barnacle pulled ss, not sss", which needs a wind of 2 south.

### For the owner to decide
- **A slip in a watch can't be taken back,** though the ticket asks for `undo` at any question but
  the vote. With `--seed 1 --role loyal`, type `sse`, `sse`, `c`, `g` and `undo`, and you get "That
  can't be taken back." It's NOTES.md's open question: a second watch would show a second pull.
- **A day's running time shows whether the stray is resting,** as README.md and NOTES.md admit,
  though rule 5 says that nothing gives a secret away. Over days 2 to 6 of 400 games, nine days in
  ten took 0.06 to 0.22 ms when it rested, and 0.5 to 2.4 ms when it worked. A person can't notice
  that, but a program that plays the game can name the stray by it.
