// What the engineer may say about one log, besides the format of its dates.

import zone { Zone }
import ./patterns { Expression }

pub data Settings {
  date_in: Expression? = none,  // finds the date, if it doesn't start the line
  zone: Zone? = none,           // where its dates are local times, unless they have offsets
  rules: List<Rule> = [],
  machine: Text? = none,    // logs that have the same one share a clock
  wander: Duration = 0s,    // how much its clock's error may change
  ahead: Duration? = none,  // how far its clock is said to be ahead of the first log's
}

// Says that a line which matches has sent or received a message, whose identifier is the group.
pub data Rule { role: Role, kind: Text, expression: Expression }

pub type Role = sent | received
