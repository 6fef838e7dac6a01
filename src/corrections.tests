import ./clocks { compared }
import ./events { at }
import ./merge { Events }

// The corrections of steady clocks that have no --ahead.
fn chosen(events: Events) -> List<Micros> {
  settle(compared(events), List<Micros?>.filled(events.size, none))
}

test "a request and its reply give a clock the middle of its bounds" {
  expect chosen([[at(100), at(110, [(1, 1)])], [at(153, [(0, 0)]), at(157)]]) == [0, 50]
}

test "a clock is only corrected as far as a message one way demands" {
  expect chosen([[at(100)], [at(130, [(0, 0)])], [at(0)]]) == [0, 0, 0]
  expect chosen([[at(100)], [at(70, [(0, 0)])]]) == [0, -30]
  expect chosen([[at(70, [(1, 0)])], [at(100)]]) == [0, 30]
}

test "a clock is left alone if 0 is one of its bounds" {
  expect chosen([[at(100), at(110, [(1, 0)])], [at(each(100, 110), [(0, 0)])]]) == [0, 0]
}

test "messages that go round three clocks bound each on both sides" {
  events: Events = [[at(100), at(130, [(2, 0)])], [at(160, [(0, 0)])], [at(220, [(1, 0)])]]
  expect chosen(events) == [0, 45, 97]
}

test "a message one way limits a round trip's correction, and doesn't shift its middle" {
  (received, correction) = each((150, 55), (130, 70))
  events: Events = [[at(100), at(190, [(2, 0)])], [at(received, [(2, 0)])], [at(200, [(0, 0)])]]
  expect chosen(events) == [0, 0, correction]
}
