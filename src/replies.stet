// Reads what the player types.
import ./logbook { Computer }
import ./sky { Pull }

// These can be typed at every question.
pub type Command = help | map | log | undo | quit

// What's wrong with a reply. The question is then asked again.
pub table Mistake | advice: Str {
  bad_pull        | "A pull is one to three of n, s, e and w, none opposed, as in sse. Or hover."
  no_such_flock   | "Name one of the other flocks. Its first letter will do."
  own_flock       | "You can't vote for your own flock."
  own_rope        | "You're off the rope today. Name one of the other flocks."
}

pub fn tidy(line: [u8]) -> Text { line.utf8_lossy().trim().lower_ascii() }

pub fn command(reply: Str) -> Command? {
  if reply == "?" { :help } else { Command.from_name(reply) }
}

// An empty reply takes the suggestion.
pub fn pull(reply: Str, suggestion: Pull) -> Pull {
  if reply.is_empty() { return suggestion }
  sky.parse_pull(reply) else fail Mistake.bad_pull
}

pub fn vote(reply: Str) -> Computer {
  // A reply is a vote for a flock exactly when it's the start of that flock's name.
  claim every flock: Computer {
    (succeeds and result == flock) == (not reply.is_empty() and flock.name.starts_with(reply))
  }

  if reply is "me" | "you" { fail Mistake.own_flock }
  if reply.is_empty() { fail Mistake.no_such_flock }
  logbook.computers.first_where(flock => flock.name.starts_with(reply))
    else fail Mistake.no_such_flock
}

// A flock is named just as it is for a vote.
pub fn watch(reply: Str) -> Computer {
  claim every flock: Computer {
    (succeeds and result == flock) == (not reply.is_empty() and flock.name.starts_with(reply))
  }

  vote(reply) catch :own_flock { fail Mistake.own_rope }
}
