import ./checkpoint { Checkpoint }
import ./controller { Controller, Handover }
import ./hold_watch
import ./samples { site }
import ./units { Litres, Percent }

// Says whether the page warns that this much won't last until a delivery that's `time` away.
fn warns(level: Level, time: Duration, readings: Readings, config: Config) -> Bool {
  today = Moment.epoch()
  state = Controller.resume(Checkpoint { attempts: 0 }, Handover {}, readings, :free, 0s, config)
  snapshot = Snapshot {
    today,
    situation: Situation.of(
      state,
      readings,
      hold_watch.Known { jobs: Set(), is_readable: true },
      [],
      0s,
      config,
    ),
    readings,
    fuel: level,
    delivery: today + time,
    books: Books(today),
  }

  snapshot.page(config).contains("NOT ENOUGH")
}

type Hours = Int where 1 <= it <= 10_000

// The engine burns 3 L an hour, and the equipment that's never shed needs it a sixth of the time.
test "the page warns of any tank that holds less than the engine may burn, and of no other" (
  hours: Hours,
  tolerance: Percent,
  readings: Readings,
) {
  var config = site()
  config.fuel.burn_tolerance_percent = tolerance
  millilitres_an_hour = if readings.battery is none { 3000 } else { 500 }
  needed = Litres.units(10_000 + hours * millilitres_an_hour * (100 + tolerance) / 100)
  expect not warns(needed, 1h * hours, readings, config)
  expect warns(needed - 0.001, 1h * hours, readings, config)
}
