import ./samples { site }

const noon = Moment.from_seconds(1_800_000_000)

// A tank whose level is read once a minute.
type Tank {
  books: Books = Books(noon),
  level: Litres = 500,
  today: Moment = noon,
  findings: List<Finding> = [],
  fuel: Fuel = site().fuel,
}

fn Tank.new() -> Tank {
  var tank = Tank {}
  tank.pass(1, 0)
  tank
}

fn Tank.pass(edit self, minutes: Int, change_each_minute: Litres, is_running: Bool = false) {
  for _ in 0..minutes {
    @today += 1m
    @level += change_each_minute
    if is_running { @books.add_run_time(1m) }
    @findings.append(@books.observe(@level, @today, @fuel))
  }
}

test "a run's fuel is set against its hours" {
  var tank = Tank()
  tank.pass(240, -0.05, is_running: true)
  account = tank.books.close_account(tank.today)
  expect account == Account { since: noon, run_time: 4h, used: 12 } and tank.findings.is_empty()
  expect expected_burn(account.run_time, tank.fuel) == 12
  expect tank.books.account == Account { since: tank.today } and tank.books.total_run_time == 4h
}

test "a can that's drawn off is flagged once" {
  var tank = Tank()
  tank.pass(1, -20)
  tank.pass(60, 0)
  expect tank.findings == [:loss(20)] and tank.books.total_lost == 20
}

test "a slow siphon is flagged, however many accounts it's spread over" {
  var tank = Tank()
  for _ in 0..6 {
    tank.pass(100, -0.01)
    _ = tank.books.close_account(tank.today)
  }

  expect tank.findings == [:loss(5.01)]
}

test "a theft during a run is flagged, even after days of burning less than expected" {
  var tank = Tank()
  tank.pass(3000, -0.03, is_running: true)
  tank.pass(1, -10, is_running: true)
  expect tank.findings == [:loss(9.943)]
}

test "a delivery is one finding, and a theft straight after it is another" {
  var tank = Tank()
  tank.pass(51, 4)
  tank.pass(1, -30)
  tank.pass(10, 0)
  expect tank.findings == [:loss(30), :refill(204)]
  expect tank.books.account == Account { since: noon, used: 30, added: 204, lost: 30 }
}

type Wobble = Litres where -5 <= it <= 5
type HonestBurn = Litres where 0 <= it <= 3.45  // up to 15% over three litres an hour
type Hour = idle | run(HonestBurn) | delivery

// The tolerance is from top to bottom, so a gauge that errs either way needs twice its error.
test "an honest engine is never blamed, however the gauge wobbles" (hours: List<(Hour, Wobble)>) {
  is_either_way = each(true, false)
  fuel = Fuel { ..site().fuel, gauge_tolerance_litres: if is_either_way { 10 } else { 5 } }
  var books = Books(noon), level: Litres = 10_000, today = noon
  for (hour, wobble) in hours {
    today += 1h
    match hour {
      :idle => {}
      :run(burned) => {
        books.add_run_time(1h)
        level -= burned
      }
      :delivery => level += 100
    }

    _ = books.observe(
      level + if is_either_way { wobble } else { max(wobble, -wobble) },
      today,
      fuel,
    )
    expect books.total_lost == 0
  }

  if not hours.any(((hour, _)) => hour is :delivery) { expect books.account.added == 0 }
}

test "a gauge that swings four litres either way needs a tolerance of eight" {
  var tank = Tank { level: 400 }
  tolerances: [Level] = [8, 7.999, 5]
  tolerance = tolerances[each(0..3)]
  tank.fuel.gauge_tolerance_litres = tolerance
  changes: [Litres] = [0, 4, -8, 8, -8]
  for change in changes { tank.pass(1, change) }
  expect tank.findings == if tolerance == 8 { [] } else { [Finding.loss(8), :loss(8)] }
}

test "the books read back as they were saved" (books: Books) {
  expect json.decode_saved<Books>(json.encode(books)) == books
}

test "a burn at the very limit isn't flagged for the sake of a fraction of a second" {
  var books = Books(noon)
  _ = books.observe(500, noon, site().fuel)
  books.add_run_time(2.5s)  // which allows 2.4 mL
  expect books.observe(494.998, noon, site().fuel).is_empty()
  expect books.observe(494.997, noon, site().fuel) == [:loss(5.001)]
}
