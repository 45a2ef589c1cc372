# Notes

## Open questions
- **May a loyal player lie?** SPEC.md lets you choose your real pull in private, and doesn't say that
  only the stray may. So you may, whichever side you're on. Loyal computer flocks always keep their
  word, and they allow for your not keeping yours before they clear anybody.
- **May the player be the stray?** SPEC.md doesn't say. You're as likely to be as any other flock.

## Rules that must always hold
1. The palace moves by exactly the sum of the working flocks' pulls and the wind. A resting flock
   moves nothing.
2. Loyal flocks vote only on what they could know. They never peek at a secret.
3. A suspect is cleared only when the recorded drifts rule it out. The real stray is never cleared,
   even if I lie.
4. The flock that rests is one that got the most votes.
5. Nothing gives a secret away before the ending, and the ending shows every pull as it was made.
6. A typing mistake never costs me a turn.
