import ./fixtures { usual }

expect tidy("  SSE\t") == "sse"
expect command(each("help", "?")) == :help
expect command("undo") == :undo
expect command(each("", "sse", "snow", "u", "und")) is none

expect pull("", usual) == usual
expect pull("ww", usual) == Pull { east: -2, south: 0 }
expect pull(each("south", "ssss", "no"), usual) fails :bad_pull

test "a flock's name or its first letter is a vote for it" (flock: Computer) {
  expect vote(flock.name) == flock and vote(flock.name[..1]) == flock
}

expect vote(each("", "sse", "snowy", "x")) fails :no_such_flock
expect vote("me") fails :own_flock

expect watch(each("g", "grey", "greylag")) == :greylag
expect watch(each("", "sse", "x")) fails :no_such_flock
expect watch(each("me", "you")) fails :own_rope
