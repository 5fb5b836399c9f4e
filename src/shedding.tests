import ./samples { site }

const outage = Outlook {
  has_grid: false,
  has_generator: false,
  battery: 80,
  fuel: 500,
  time_to_delivery: 100h,
}

fn counts(outlooks: [Outlook]) -> List<Int> {
  var shedding = Shedding(), shed = List<Int>()
  for outlook in outlooks {
    shedding.update(outlook, site())
    shed.push(shedding.count())
  }

  shed
}

fn by_fuel(levels: [Level?]) -> List<Int> { counts(levels.map(fuel => Outlook { ..outage, fuel })) }

fn by_battery(percents: [Percent?]) -> List<Int> {
  counts(percents.map(battery => Outlook { ..outage, battery }))
}

// Over 100 hours the tower may burn 115 L, or 103.5 L without its lights, and 10 L is the reserve.
test "minor equipment goes in order as the fuel falls short, and the rest stays on" {
  expect by_fuel([125, 124.9, 113.5, 113.4, 30, 0]) == [0, 1, 1, 2, 2, 2]
}

test "equipment comes back in reverse, once there's fuel to spare" {
  expect by_fuel([113, 118.4, 118.5, 129.9, 130]) == [2, 2, 1, 1, 0]
}

test "a gauge that can't be read is taken to be short of fuel" {
  expect by_fuel([none, 500]) == [2, 0]
}

test "a failing battery sheds everything else before the link" {
  expect by_battery([26, 25, 11, 10, 30, none, 41]) == [0, 3, 3, 4, 4, 4, 0]
}

test "the generator brings back all but what the fuel can't carry, and the grid brings back all" {
  flat = Outlook { ..outage, battery: 5, fuel: 50 }
  expect counts([flat, Outlook { ..flat, has_generator: true }, Outlook { ..flat, has_grid: true }])
    == [4, 2, 0]
}

test "a delivery may be due, overdue, unannounced or very far off" {
  today = Moment.from_seconds(1_800_000_000)
  expect time_to_delivery(today + 5h, today, site()) == 5h
  expect time_to_delivery(today - each(0s, 5h), today, site()) == 72h
  expect time_to_delivery(none, today, site()) == 72h
  expect not fuel_lasts(1_000_000, 24h * 365 * 8000, 0, site())
}

test "a restart changes nothing about what's shed next" (before: List<Outlook>, next: Outlook) {
  var shedding = Shedding()
  for outlook in before { shedding.update(outlook, site()) }
  var resumed = Shedding.resume(shedding.count(), site())
  was_for_battery = shedding.for_battery > 0
  shedding.update(next, site())
  resumed.update(next, site())

  // Minor equipment that went for the battery may now also wait for fuel to spare.
  expect resumed.count() == shedding.count()
    or (was_for_battery and shedding.count() < resumed.count() <= 2)
}
