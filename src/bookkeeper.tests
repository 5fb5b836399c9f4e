import ./samples { site }

// Returns what's logged for steps an hour apart, each with whether the engine ran and the level.
fn logged(steps: [(Bool, Level?)]) -> List<Text> {
  var bookkeeper = Bookkeeper(Books(Moment.epoch())), lines = List<Text>()
  for hour, (is_running, level) in steps {
    now = 1h * hour
    lines.append(bookkeeper.step(is_running, level, now, Moment.epoch() + now, site().fuel))
  }

  lines
}

test "a run is reconciled when it ends, or once the gauge can be read again" {
  late: Level? = if each(true, false) { 93.8 } else { none }
  expect logged([(false, 100), (true, 97), (true, late), (false, late), (false, 93.8)]) == [
    "fuel: since 1970-01-01T00:00:00Z the engine ran 2.00 h, which should burn 6.0 L; used 6.2 L"
      + ", unexplained 0.0 L, added 0.0 L; the tank has 93.8 L",
  ]
}

test "a day without a run is reconciled too, with its losses and deliveries" {
  var steps: List<(Bool, Level?)> = [(false, 100), (false, 80)]
  steps.grow_to(25, (false, 280))
  expect logged(steps) == [
    "FUEL LOSS: 20.0 L more than the engine can explain; the tank has 80.0 L",
    "fuel: 200.0 L delivered; the tank has 280.0 L",
    "fuel: since 1970-01-01T00:00:00Z the engine ran 0.00 h, which should burn 0.0 L; used 20.0 L"
      + ", unexplained 20.0 L, added 200.0 L; the tank has 280.0 L",
  ]
}
