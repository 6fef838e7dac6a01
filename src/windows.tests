fn stamps_at(times: [Int]) -> List<Stamp> { times.map(time => Stamp { time, resolution: 10 }) }

fn windows(times: [Int], wander: Int) -> Text {
  events_of(stamps_at(times), wander).map(event => "{event.earliest}..{event.latest}").join(" ")
}

test "a window is as wide as the stamp's resolution and the clock's wander" {
  expect windows([0, 0, 50], 0) == "0..9 0..9 50..59"
  expect windows([0, 0, 50], 5) == "0..14 0..14 50..64"
}

test "a step back is measured from the highest stamp" {
  expect largest_step_back(stamps_at([0, 50, 40, 30, 60, 50])) == 20
  expect largest_step_back(stamps_at([0, 0, 50])) == 0
  expect windows([0, 50, 30, 60], 20) == "0..29 50..59 50..59 60..89"
}

test "a stamp that's only vaguer than the one above isn't a step back" {
  expect largest_step_back([Stamp { time: 5, resolution: 1 }, Stamp { time: 0, resolution: 10 }])
    == 0
}

test "with its own step back for wander, a log never contradicts itself" (times: List<i16>) {
  stamps = stamps_at(times.map(time => Int(time)))
  expect events_of(stamps, largest_step_back(stamps)).all(event => event.earliest <= event.latest)
}
