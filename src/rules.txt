THE GOOSE WHO STRAYED

Six flocks tow a palace south to Lake Halcyon. One secretly longs for Westmere or Northwater.
After seven days, the palace comes down on whichever lake is nearest.

Each day:
  1. CALL a pull of up to three wingbeats: sse is two south and one east. Any three beats of
     south and east are a full day's work. The others fill in around you to hold the course.
  2. PULL in secret. Only the stray and you can pull other than as called.
  3. WATCH the drift: the sum of the real pulls, plus a wind of at most one beat each way.
     If the gap between calls and drift is more than that, somebody lied.
  4. VOTE for a flock to rest tomorrow. A resting flock can do no harm. You speak first.

Every beat that's lost uses up one of the beats to spare. A flock is cleared when no pull of its
own could have made a gap. But beware: a clever stray flies true while an innocent flock rests.

At any question, you can type help, map, log or quit.
