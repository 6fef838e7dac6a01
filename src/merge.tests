import ./events { at }

fn by_stamps(logs: Events) -> List<Place> {
  interleave(logs, logs.map(log => log.map(event => event.earliest else panic("it has a stamp"))))
}

// Writes an order as the letters of its logs.
fn letters(order: [Place]) -> Text { order.map(place => "{Char(u8(97 + place.log))}").join("") }

test "lines are merged by their corrected times" {
  logs: Events = [[at(1), at(4)], [at(12), at(13)]]
  expect letters(by_stamps(logs)) == "aabb"
  expect letters(interleave(logs, [[1, 4], [2, 3]])) == "abba"
}

test "a tie goes to the log that's being read, and then to the first" {
  expect letters(by_stamps([[at(1), at(3)], [at(1), at(2), at(3)]])) == "abbba"
}

test "a line that's stamped too early keeps its place in its log" {
  expect by_stamps([[at(9), at(1)]]).map(place => place.line) == [0, 1]
}

test "a receipt waits for its send" {
  logs: Events = [[at(1, [(1, 0)])], [at(5), at(5), at(6)]]
  expect letters(by_stamps(logs)) == "bbab"
}

test "two logs that wait for each other are a deadlock" {
  logs: Events = [[at(0), at(1, [(1, 1)]), at(2)], [at(1, [(0, 2)]), at(2)]]
  expect by_stamps(logs) fails Deadlock { taken: [1, 0] }
}

test "a deadlock's circle leaves out the logs that only wait for it" {
  logs: Events = [[at(0, [(1, 1)])], [at(0, [(2, 0)]), at(0)], [at(0, [(1, 1)])]]
  expect by_stamps(logs) fails Deadlock { taken: [0, 0, 0] }
  expect (Deadlock { taken: [0, 0, 0] }).circle(logs) == [
    Message { sent: Place { log: 1, line: 1 }, received: Place { log: 2, line: 0 } },
    Message { sent: Place { log: 2, line: 0 }, received: Place { log: 1, line: 0 } },
  ]
}

test "there may be nothing to merge" {
  expect by_stamps([]).is_empty() and by_stamps([[], []]).is_empty()
}
