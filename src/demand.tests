import ./samples { site }

test "the grid is trusted again only after five good minutes" {
  supply = site().supply
  var grid = Grid {}
  grid.observe(230, 0s, supply)
  expect grid.is_steady(0s, supply)

  bad_readings: [Volts?] = [0, 179, 261, none]
  grid.observe(bad_readings[each(0..4)], 10s, supply)
  expect not grid.is_steady(10s, supply)

  grid.observe(each(180, 260), 309s, supply)
  expect not grid.is_steady(309s, supply) and grid.is_steady(310s, supply)
}

test "brief returns don't add up" {
  supply = site().supply
  var grid = Grid {}
  for minute in 0..60 {
    grid.observe(if minute % 4 == 0 { 0 } else { 230 }, 1m * minute, supply)
    expect not grid.is_steady(1m * minute, supply)
  }
}

// Returns whether the generator is needed after each reading of an outage, taken an hour apart.
fn needs(percents: [Percent?]) -> List<Bool> {
  var demand = Demand {}, answers = List<Bool>()
  for hour, percent in percents {
    demand.update(false, percent, 1h * hour, site())
    answers.push(demand.needs_generator(Tank.resume(false, 500, 0s)))
  }

  answers
}

test "the generator charges the battery from the start level to the stop level" {
  expect needs([41, 40, 89, 90, 41]) == [false, true, true, false, false]
}

test "a battery that can't be read is charged" {
  expect needs([80, none, 85, 90]) == [false, true, true, false]
}

test "a battery that never fills is charged for eight hours, or for as long as it's low" {
  expect needs([40, 70, 70, 70, 70, 70, 70, 70, 70]).find(false) == 8
  expect not needs([40, 40, 40, 40, 40, 40, 40, 40, 40, 40]).has(false)
}
