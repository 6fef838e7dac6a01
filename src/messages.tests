import ./formats { DateFormat }
import ./logs { Rule }
import ./patterns { Expression }

// In these logs, >x sends the request x and <x receives it. For a reply, they're ]x and [x.
fn source(text: Str) -> Source {
  Source {
    name: "log",
    lines: text.split(',').map(line => copy line.bytes),
    format: DateFormat.parse("%s"),
    rules: [
      Rule { role: :sent, kind: "request", expression: Expression.parse(">(.)") },
      Rule { role: :sent, kind: "request", expression: Expression.parse("!(.)") },
      Rule { role: :received, kind: "request", expression: Expression.parse("<(.)") },
      Rule { role: :sent, kind: "reply", expression: Expression.parse("](.)") },
      Rule { role: :received, kind: "reply", expression: Expression.parse(`\[(.)`) },
    ],
  }
}

fn matches_in(texts: Str, skips_ambiguous: Bool = false) -> Matches {
  var sources = List<Source>()
  for text in texts.split('|') { sources.push(source(text)) }
  match_all(sources, skips_ambiguous)
}

// Writes each message as LOG.LINE>LOG.LINE.
fn paired(texts: Str) -> Text {
  matches_in(texts).messages
    .map(it => "{it.sent.log}.{it.sent.line}>{it.received.log}.{it.received.line}")
    .join(" ")
}

test "a request and its reply may share an identifier" {
  expect paired(">x,[x|<x,]x") == "1.1>0.1 0.0>1.0"
}

test "a message may reach several logs, and a line may have several messages" {
  expect paired(">x >y|<y <x|<x") == "0.0>1.0 0.0>1.0 0.0>2.0"
}

test "a receipt follows the first of a log's sends, whichever pattern finds it" {
  expect paired("!x,>x,>x|<x,<x") == "0.0>1.0 0.0>1.1"
}

test "a log may send to itself, but a line isn't before itself" {
  expect paired("<x,>x,>y <y") == "0.1>0.0"
}

test "a receipt with no send is counted" {
  expect matches_in(">x|<y,[x") == Matches { unsent_count: 2 }
}

test "an identifier that two logs sent isn't guessed at" {
  expect matches_in(">x|>x|<x") fails Ambiguous {
    first: Place { log: 0, line: 0 },
    second: Place { log: 1, line: 0 },
    received: Place { log: 2, line: 0 },
  }

  expect matches_in(">x|>x|<x", skips_ambiguous: true) == Matches { ambiguous_count: 1 }
  expect matches_in(">x|>x") == Matches {}
}
