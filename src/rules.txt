THE GOOSE WHO STRAYED

Six flocks tow a palace south to Lake Halcyon, but one of them secretly longs
for Westmere or Northwater. After seven days, it lands on the nearest lake.

Each day:
  CALL   a pull of up to three wingbeats: sse is two south and one east. The
         others fill in around you. Any three of s and e are a full day's work.
  PULL   in secret. Only the stray and you can break your word.
  SEE    the drift: the sum of the real pulls, plus a wind of at most one beat
         on each axis. A bigger gap between calls and drift means a lie.
  VOTE   for a flock to rest tomorrow, where it can do no harm. You go first.

On days 2 to 6, the resting flock is the lookout. After the calls, it secretly
picks one working flock and sees its real pull. Before the vote, it reports
that pull to everybody. A loyal flock's report is true, but the stray may frame
the flock that it watched, and you may report any pull. A flock that catches
you in a lie will hold it against you.

Each beat that a lie costs is one less to spare, but ending more than 10 short
of Lake Halcyon on either axis misses it, however many were spare.

A flock is cleared when no pull of its own could have made a gap, and never by
a report or by what you saw. The others allow for your lying too, so they may
suspect a flock that you've cleared, and if you're the stray, they can't clear
anybody. Beware: a clever stray flies true while an innocent flock rests, and
saves its worst for the last day, when there's no lookout.

At any question, you can type help, map, log, undo or quit. Until you've pulled,
undo takes back today's call. A pull, watch, report or vote can't be taken back.
