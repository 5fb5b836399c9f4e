const on_grid = Switches { grid: :closed, generator: :open }
const on_generator = Switches { grid: :open, generator: :closed }
const both_open = Switches { grid: :open, generator: :open }

test "each source is connected six seconds after the other's switch has opened" {
  (before, wanted) = each((on_grid, Source.generator), (on_generator, Source.grid))
  var transfer = Transfer.resume(before)
  for second in 0..10 {
    transfer.step(wanted, if second < 4 { before } else { both_open }, 1s * second)
    expect transfer.connected is none
  }

  transfer.step(wanted, both_open, 10s)
  expect transfer.connected == wanted
}

test "a grid switch that's welded shut or unreadable keeps the generator off" {
  grid: Position? = if each(true, false) { :closed } else { none }
  var transfer = Transfer.resume(on_grid)
  for second in 0..100 {
    transfer.step(:generator, Switches { grid, generator: :open }, 1s * second)
    expect transfer.connected is none
  }
}

test "a grid switch that dropped out with the grid still has to be released and settle" {
  var transfer = Transfer.resume(on_grid)
  for second in 0..60 { transfer.step(:grid, both_open, 1s * second) }
  for second in 60..=67 {
    expect transfer.connected != :generator
    transfer.step(:generator, both_open, 1s * second)
  }

  expect transfer.connected == :generator
}

test "the generator is dropped as soon as the grid switch stops reporting open" {
  var transfer = Transfer.resume(on_generator)
  transfer.step(:generator, on_generator, 0s)
  expect transfer.connected == :generator
  transfer.step(:generator, Switches { generator: :closed }, 1s)
  expect transfer.connected is none
}

test "the grid stays connected when the generator's contact can't be read" {
  seen = Switches { grid: :closed }
  var transfer = Transfer.resume(seen)
  transfer.step(:grid, seen, 0s)
  expect transfer.connected == :grid
}

test "two closed switches are both opened" {
  seen = Switches { grid: :closed, generator: :closed }
  var transfer = Transfer.resume(seen)
  transfer.step(each(Source.all), seen, 0s)
  expect transfer.connected is none
}
