fn stamps_at(times: [Int]) -> List<Stamp?> {
  times.map(time => some(Stamp { time, resolution: 10 }))
}

fn window(event: Event) -> Text {
  "{event.earliest.map(it => "{it}") else ""}..{event.latest.map(it => "{it}") else ""}"
}

fn windows(times: [Int], wander: Int) -> Text {
  events_of(stamps_at(times), wander).map(window).join(" ")
}

test "a window is as wide as the stamp's resolution and the clock's wander" {
  expect windows([0, 0, 50], 0) == "0..9 0..9 50..59"
  expect windows([0, 0, 50], 5) == "0..14 0..14 50..64"
}

test "a line with no stamp is between its neighbors, and is no step back" {
  stamps: List<Stamp?> = [none] + stamps_at([20]) + [none] + stamps_at([50]) + [none]
  expect events_of(stamps, 5).map(window).join(" ") == "..34 20..34 20..64 50..64 50.."
  expect largest_step_back(stamps) == 0
  expect largest_step_back(stamps.reversed()) == 30
}

test "a step back is measured from the highest stamp" {
  expect largest_step_back(stamps_at([0, 50, 40, 30, 60, 50])) == 20
  expect largest_step_back(stamps_at([0, 0, 50])) == 0
  expect windows([0, 50, 30, 60], 20) == "0..29 50..59 50..59 60..89"
}

test "a stamp that's only vaguer than the one above isn't a step back" {
  expect largest_step_back([Stamp { time: 5, resolution: 1 }, Stamp { time: 0, resolution: 10 }])
    == 0
}

test "with its own step back for wander, a log never contradicts itself" (times: List<i16>) {
  stamps = stamps_at(times.map(time => Int(time)))
  expect events_of(stamps, largest_step_back(stamps)).all(event => {
    event.earliest is some(start) and event.latest is some(end) and start <= end
  })
}

test "a stamp that goes back is steadied to the latest one above it" {
  expect steadied(stamps_at([0, 50, 40, 30]) + [none] + stamps_at([60, 50]))
    == stamps_at([0, 50, 50, 50]) + [none] + stamps_at([60, 60])
}

// So the corrections of steady clocks are always within the bounds that allow for wander.
test "steadied stamps don't go back, and allow no time that the real ones rule out" (
  drawn: List<(u8, Bool)>,
) {
  stamps = drawn.map(((time, is_coarse)) => {
    resolution = if is_coarse { 10 } else { 1 }
    some(Stamp { time: Int(time) / resolution * resolution, resolution })
  })

  expect largest_step_back(steadied(stamps)) == 0
  real = events_of(stamps, largest_step_back(stamps))
  for line, steady in events_of(steadied(stamps), 0) {
    expect steady.earliest == real[line].earliest
    expect steady.latest is some(end) and real[line].latest is some(limit) and end <= limit
  }
}
