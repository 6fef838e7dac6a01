import ./formats { DateFormat }
import ./patterns { Expression }
import ./settings { Rule, Settings }

// In these logs, >x sends the request x and <x receives it. For a reply, they're ]x and [x.
fn source(text: Str) -> Source {
  rules: List<Rule> = [
    Rule { role: :sent, kind: "request", expression: Expression.parse(">(.)") },
    Rule { role: :sent, kind: "request", expression: Expression.parse("!(.)") },
    Rule { role: :received, kind: "request", expression: Expression.parse("<(.)") },
    Rule { role: :sent, kind: "reply", expression: Expression.parse("](.)") },
    Rule { role: :received, kind: "reply", expression: Expression.parse(`\[(.)`) },
  ]
  Source {
    name: "log",
    lines: text.split(',').map(line => copy line.bytes),
    format: DateFormat.parse("%s"),
    settings: Settings { rules },
  }
}

fn matches_in(texts: Str, skips_ambiguous: Bool = false) -> Matches {
  var sources = List<Source>()
  for text in texts.split('|') { sources.push(source(text)) }
  match_all(sources, skips_ambiguous)
}

// Writes each message as LOG.LINE>LOG.LINE.
fn paired(texts: Str) -> Text {
  matches_in(texts).messages
    .map(it => "{it.sent.log}.{it.sent.line}>{it.received.log}.{it.received.line}")
    .join(" ")
}

test "a request and its reply may share an identifier" {
  expect paired(">x,[x|<x,]x") == "1.1>0.1 0.0>1.0"
}

test "a message may reach several logs, and a line may have several messages" {
  expect paired(">x >y|<y <x|<x") == "0.0>1.0 0.0>1.0 0.0>2.0"
}

test "a receipt follows the first of a log's sends, whichever pattern finds it" {
  expect paired("!x,>x,>x|<x,<x") == "0.0>1.0 0.0>1.1"
}

test "a log may send to itself, but a line isn't before itself" {
  expect paired("<x,>x,>y <y") == "0.1>0.0"
}

test "a receipt with no send is counted" {
  expect matches_in(">x|<y,[x") == Matches { unsent_count: 2 }
}

test "an identifier that two logs sent isn't guessed at" {
  expect matches_in(">x|>x|<x") fails Ambiguous {
    first: Place { log: 0, line: 0 },
    second: Place { log: 1, line: 0 },
    received: Place { log: 2, line: 0 },
  }

  expect matches_in(">x|>x|<x", skips_ambiguous: true) == Matches { ambiguous_count: 1 }
  expect matches_in(">x|>x") == Matches {}
}

test "the first two logs to send an identifier are the ones that are shown" {
  expect matches_in(">x|>x,>x|>x|<x") fails Ambiguous { second: Place { log: 1, line: 0 }, .. }
}

// One of the marks that `source` has rules for, with an identifier, on one of a few lines.
data Mention { log: Few, line: Few, mark: Mark, is_x: Bool }

type Few = Int where 0 <= it < 3

table Mark    | sign: Str | is_send: Bool | is_reply: Bool {
  request     | ">"       | true          | false
  retry       | "!"       | true          | false
  got_request | "<"       | false         | false
  reply       | "]"       | true          | true
  got_reply   | "["       | false         | true
}

fn Mention.place(self) -> Place { Place { log: @log, line: @line } }

fn logs_of(mentions: [Mention]) -> Text {
  List
    .filled_by(
      3,
      log => List
        .filled_by(3, line => {
          mentions
            .filter(it => it.log == log and it.line == line)
            .map(it => "{it.mark.sign}{if it.is_x { "x" } else { "X" }}")
            .join(" ")
        })
        .join(","),
    )
    .join("|")
}

fn in_order(messages: [Message]) -> List<Message> {
  messages.sorted_by(it => (it.received.log, it.received.line, it.sent.log, it.sent.line))
}

test "each receipt is matched as a search of all the sends would match it" (
  mentions: List<Mention>,
) {
  var model = Matches {}
  for receipt in mentions.filter(it => not it.mark.is_send) {
    sends = mentions.filter(it => {
      it.mark.is_send and it.mark.is_reply == receipt.mark.is_reply and it.is_x == receipt.is_x
    })

    first = sends.min_by(it => it.line) else {
      model.unsent_count += 1
      continue
    }

    if sends.any(it => it.log != first.log) {
      model.ambiguous_count += 1
    } else if first.place() != receipt.place() {
      model.messages.push(Message { sent: first.place(), received: receipt.place() })
    }
  }

  found = matches_in(logs_of(mentions), skips_ambiguous: true)
  expect Matches { ..found, messages: in_order(found.messages) }
    == Matches { ..model, messages: in_order(model.messages) }
  if model.ambiguous_count > 0 {
    expect matches_in(logs_of(mentions)) fails Ambiguous { .. }
  } else {
    expect matches_in(logs_of(mentions)) == found
  }
}
