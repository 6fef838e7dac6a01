import ./events { at }
import ./merge { Events, Message, Place }

// Each log has a clock of its own, which doesn't wander.
fn steady(count: Size, max_skew: Micros? = none) -> Tolerances {
  machines: List<Size> = List.filled_by(count, log => log)
  Tolerances { machines, wanders: List.filled(count, Micros(0)), max_skew }
}

pub fn compared(events: Events, max_skew: Micros? = none) -> Clocks {
  Clocks.compare(Graph.of(events), steady(events.size, max_skew))
}

test "a request and its reply bound a clock from both sides" {
  clocks = compared([[at(100), at(110, [(1, 1)])], [at(153, [(0, 0)]), at(157)]])
  expect clocks.bounds.least_lead(1, 0) == 47 and clocks.bounds.most_lead(1, 0) == 53
}

test "the quickest message in each direction counts" {
  clocks = compared([
    [at(100), at(110, [(1, 0)]), at(200), at(210, [(1, 1)])],
    [at(151, [(0, 0)]), at(259, [(0, 2)])],
  ])
  expect clocks.bounds.least_lead(1, 0) == 49 and clocks.bounds.most_lead(1, 0) == 51
}

test "a message one way bounds a clock from one side, and no other clock" {
  late = compared([[at(100)], [at(130, [(0, 0)])], [at(0)]])
  expect late.bounds.least_lead(1, 0) is none and late.bounds.most_lead(2, 0) is none
}

test "clocks are compared through a third, even by unrelated messages" {
  clocks = compared([[at(100)], [at(0), at(110, [(0, 0)])], [at(7, [(1, 0)])]])
  expect clocks.bounds.most_lead(2, 0) == 17
}

test "a chain of messages isn't loosened by a vague stamp in its middle" {
  vague = merge.Event { earliest: 0, latest: 1000, sends: [Place { log: 0, line: 0 }] }
  expect compared([[at(100)], [vague], [at(105, [(1, 0)])]]).bounds.most_lead(2, 0) == 5
}

test "a clash shows a chain of messages that passes along a third log" {
  events: Events = [
    [at(100), at(110, [(2, 1)])],
    [merge.Event { ..at(0, [(0, 0)]), latest: 1000 }, merge.Event { ..at(0), latest: 1000 }],
    [at(0, [(1, 1)]), at(11)],
  ]
  _ = compared(events) catch Clash(clash) {
    expect clash.comparisons.map(step => step.messages.map(it => (it.sent.log, it.sent.line)))
      == [[(2, 1)], [(0, 0), (1, 1)]]
    return
  }

  panic("there was no clash")
}

test "of a line's messages, a clash shows the one that it rests on" {
  sends: List<Place> = [Place { log: 0, line: 0 }, Place { log: 0, line: 1 }]
  events: Events = [[at(10), at(100)], [merge.Event { ..at(50), sends }]]
  _ = compared(events, max_skew: 1) catch Clash(clash) {
    expect clash.comparisons.flat_map(step => step.messages).map(it => it.sent) == [sends[1]]
    return
  }

  panic("there was no clash")
}

test "--max-skew bounds what the messages don't" {
  clocks = compared([[at(100)], [at(70, [(0, 0)])]], max_skew: 50)
  expect clocks.bounds.least_lead(1, 0) == -50 and clocks.bounds.most_lead(1, 0) == -30
}

test "a reply that's back before the work is done is a clash" {
  request = Message { sent: Place { log: 0, line: 0 }, received: Place { log: 1, line: 0 } }
  reply = Message { sent: Place { log: 1, line: 1 }, received: Place { log: 0, line: 1 } }
  _ = compared([[at(100), at(110, [(1, 1)])], [at(0, [(0, 0)]), at(11)]]) catch Clash(clash) {
    expect clash.comparisons == [
      Comparison { from: 1, to: 0, most: 99, messages: [reply] },
      Comparison { from: 0, to: 1, most: -100, messages: [request] },
    ]
    return
  }

  panic("there was no clash")
}
