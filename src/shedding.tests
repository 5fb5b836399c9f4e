import ./samples { Levels, site, staggered }

const outage = Outlook {
  has_grid: false,
  has_generator: false,
  battery: 80,
  fuel: 500,
  time_to_delivery: 100h,
}

fn counts(outlooks: [Outlook], config: Config = site()) -> List<Int> {
  var shedding = Shedding(), shed = List<Int>()
  for outlook in outlooks {
    shedding.update(outlook, config)
    shed.push(shedding.count())
  }

  shed
}

fn by_fuel(levels: [Level?]) -> List<Int> { counts(levels.map(fuel => Outlook { ..outage, fuel })) }

fn by_battery(percents: [Percent?], levels: Levels = [none; 4]) -> List<Int> {
  counts(percents.map(battery => Outlook { ..outage, battery }), site(levels))
}

// Over 100 hours the tower may burn 115 L, or 103.5 L without its lights, and 10 L is the reserve.
test "minor equipment goes in order as the fuel falls short, and the rest stays on" {
  expect by_fuel([125, 124.9, 113.5, 113.4, 30, 0]) == [0, 1, 1, 2, 2, 2]
}

test "equipment comes back in reverse, once there's fuel to spare" {
  expect by_fuel([113, 118.4, 118.5, 129.9, 130]) == [2, 2, 1, 1, 0]
}

test "a gauge that can't be read is taken to be short of fuel" {
  expect by_fuel([none, 500]) == [2, 0]
}

test "a failing battery sheds everything else before the link" {
  expect by_battery([26, 25, 11, 10, 30, none, 41]) == [0, 3, 3, 4, 4, 4, 0]
}

test "each item goes at its own level, and waits for a battery above the start level" {
  expect by_battery([39, 38, 34, 33, 26, 25, 11, 10], staggered) == [0, 1, 1, 2, 2, 3, 3, 4]
  expect by_battery([38, 39, 40, none, 33, 40, 41], staggered) == [1, 1, 1, 1, 2, 2, 0]
  expect by_battery([40, 39, 25, 16, 15, 11, 10], [39, 39, 15, 10]) == [0, 2, 2, 2, 3, 3, 4]
}

test "an item whose level is above an earlier one's takes those before it along" {
  expect by_battery([34, 33, 26, 25], [none, 33, none, none]) == [0, 2, 2, 3]
  expect by_battery([26, 25], [15, none, none, none]) == [0, 3]
  expect by_battery([38, 31, 30], [38, none, none, 30]) == [1, 1, 4]
}

test "the generator brings back all but what the fuel can't carry, and the grid brings back all" {
  flat = Outlook { ..outage, battery: 5, fuel: 50 }
  expect counts([flat, Outlook { ..flat, has_generator: true }, Outlook { ..flat, has_grid: true }])
    == [4, 2, 0]
}

test "a delivery may be due, overdue, unannounced or very far off" {
  today = Moment.from_seconds(1_800_000_000)
  expect time_to_delivery(today + 5h, today, site()) == 5h
  expect time_to_delivery(today - each(0s, 5h), today, site()) == 72h
  expect time_to_delivery(none, today, site()) == 72h
  expect not fuel_lasts(1_000_000, 24h * 365 * 8000, 0, site())
}

test "a restart changes nothing about what's shed next" (before: List<Outlook>, next: Outlook) {
  var shedding = Shedding()
  for outlook in before { shedding.update(outlook, site()) }
  var resumed = Shedding.resume(shedding.count(), site())
  was_for_battery = shedding.for_battery > 0
  shedding.update(next, site())
  resumed.update(next, site())

  // Minor equipment that went for the battery may now also wait for fuel to spare.
  expect resumed.count() == shedding.count()
    or (was_for_battery and shedding.count() < resumed.count() <= 2)
}

test "a restart doesn't hold for the battery what only the fuel can have shed" {
  config = site([38, none, none, none])
  var resumed = Shedding.resume(2, config)
  resumed.update(Outlook { ..outage, battery: 39 }, config)
  expect resumed.count() == 1
}

type OffPercent = Int where 10 <= it <= 39
type Flat = Int where 5 <= it <= 40

// The model goes by the lowest reading so far, and knows nothing of restarts.
test "with any levels and restarts, a battery that isn't recharged keeps off what it has shed" (
  given: [OffPercent?; 4],
  steps: List<(Flat?, Bool)>,
) {
  config = site([given[0], given[1], given[2], given[3]])
  levels = [given[0] else 25, given[1] else 25, given[2] else 25, given[3] else 10]
  var shedding = Shedding(), lowest = 100
  for (battery, restarts) in steps {
    if restarts { shedding = Shedding.resume(shedding.count(), config) }
    shedding.update(Outlook { ..outage, battery }, config)
    lowest = min(lowest, battery else lowest)
    for place in 0..4 {
      expect (place < shedding.count()) == levels[place..].any(level => lowest <= level)
    }
  }
}
