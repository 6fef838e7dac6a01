// Pairs each line that received a message with the line that sent it.

import ./merge { Message, Place }
import ./settings { Role }
import ./sources { Source }

pub data Matches {
  messages: List<Message> = [],
  unsent_count: Size = 0,     // receipts that no log has a send for
  ambiguous_count: Size = 0,  // receipts that were left out, as several logs have a send for them
}

// Two logs sent the same identifier, so the receipt could be of either's message.
pub data Ambiguous { first: Place, second: Place, received: Place }

// A request and its reply often share an identifier, so the kind is part of a message's name.
data Name { kind: Text, id: List<u8> }

// A log's later sends of a name are retries. They're no evidence, since a receipt may be of the
// first.
data Senders { first: Place, rival: Place? = none }

fn for_each_mention<E>(sources: [Source], role: Role, visit: fn(Name, Place) fails E) {
  for log, source in sources {
    for rule in source.settings.rules {
      if rule.role != role { continue }
      for capture in rule.expression.captures(source.lines) {
        id = source.lines[capture.line][capture.start..capture.end]
        visit(Name { kind: rule.kind, id }, Place { log, line: capture.line })
      }
    }
  }
}

fn find_senders(sources: [Source]) -> Map<Name, Senders> {
  var senders = Map<Name, Senders>()
  for_each_mention(sources, :sent, (name, place) => {
    edit known = senders.get_or_insert(name, Senders { first: place })
    if place.log != known.first.log {
      known.rival = known.rival else place
    } else if place.line < known.first.line {
      known.first = place
    }
  })

  senders
}

pub fn match_all(sources: [Source], skips_ambiguous: Bool) -> Matches {
  senders = find_senders(sources)
  var matches = Matches {}
  for_each_mention(sources, :received, (name, received) => {
    match senders.get(name) {
      none => matches.unsent_count += 1
      some(Senders { first, rival: some(second) }) => {
        if not skips_ambiguous { fail Ambiguous { first, second, received } }
        matches.ambiguous_count += 1
      }

      // A line that matches both ways says nothing about order.
      some(Senders { first, .. }) => if first != received {
        matches.messages.push(Message { sent: first, received })
      }
    }
  })

  matches
}
