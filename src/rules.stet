// The rules that each step of the controller is proved to keep. They compare the controller before
// and after the step, and use none of the code that decides.
part of controller

spec fn is_in_range(volts: Volts?, config: Config) -> Bool {
  volts is some(seen) and config.supply.min_volts <= seen <= config.supply.max_volts
}

// Only an engine that's turning can give this much, whether or not it's fit to use.
spec fn is_generating(seen: Readings, config: Config) -> Bool {
  seen.generator_volts is some(volts) and volts >= config.supply.min_volts
}

spec fn reads_running(seen: Readings, config: Config) -> Bool {
  seen.engine_running == true or is_generating(seen, config)
}

spec fn reads_stopped(seen: Readings, config: Config) -> Bool {
  seen.engine_running == false and not is_generating(seen, config)
}

spec fn after_reading<T: Ordered + Plain>(before: Gauge<T>, reading: T?, now: Uptime) -> Gauge<T> {
  var after = before
  after.observe(reading, now)
  after
}

spec fn Controller.has_spent(self, phase: Phase, time: Duration, now: Uptime) -> Bool {
  @engine.phase == phase and now - @engine.since >= time
}

// A switch closes only once the other has been released, and has read open at every step for six
// seconds. The generator stays connected only while the grid switch reads open.
spec fn breaks_before_making(before: Controller, after: Controller, inputs: Inputs) -> Bool {
  (was, seen, now) = (before.outputs().connected, inputs.readings.switches, inputs.now)
  (grid_open, generator_open) =
    (after.transfer.grid_open_since, after.transfer.generator_open_since)
  is_grid_timed = grid_open
    == if seen.grid == :open and was != :grid {
      before.transfer.grid_open_since else now
    } else {
      none
    }

  is_generator_timed = generator_open
    == if seen.generator == :open and was != :generator {
      before.transfer.generator_open_since else now
    } else {
      none
    }

  is_grid_timed and is_generator_timed and match after.outputs().connected {
    some(:generator) => grid_open is some(since) and (was == :generator or now - since >= 6s)
    some(:grid) if was == :grid => seen.generator != :closed
    some(:grid) => generator_open is some(since) and now - since >= 6s
    none => true
  }
}

spec fn reads_joined(seen: Readings) -> Bool {
  seen.switches.generator == :closed and seen.switches.grid != :open
}

// Someone may be working on the grid's line, so neither a step nor a restart turns the fuel on
// while the generator may be joined to it.
spec fn never_fuels_the_line(had_fuel: Bool, after: Controller, seen: Readings) -> Bool {
  had_fuel or not after.outputs().fuel or not reads_joined(seen)
}

// Switches can stick, whatever their relays say. While they may be joining the generator to the
// grid, no run begins, and one that's under way only goes forward through its phases to its end.
spec fn spares_the_line(before: Controller, after: Controller, inputs: Inputs) -> Bool {
  if not reads_joined(inputs.readings) { return true }
  was = before.engine.phase
  match after.engine.phase {
    :cranking => was is :cranking
    :warming => was is :cranking | :warming
    :loading => was is :warming | :loading | :supplying
    :supplying => false
    :cooling => before.outputs().fuel
    :stopped | :preparing | :resting => not after.outputs().fuel
  }
}

spec fn reads_both_closed(seen: Readings) -> Bool {
  seen.switches == Switches { grid: :closed, generator: :closed }
}

spec fn Controller.has_long_overlap(self, now: Uptime) -> Bool {
  @overlap.since is some(since) and now - since >= 5s
}

// While both switches read closed, the fuel is never turned on. Once they have at every step for
// five seconds, the fuel and the starter are off.
spec fn stops_feeding_the_line(before: Controller, after: Controller, inputs: Inputs) -> Bool {
  if not reads_both_closed(inputs.readings) { return after.overlap.since is none }
  is_off = not after.outputs().fuel and not after.outputs().starter
  after.overlap.since == (before.overlap.since else inputs.now)
    and (is_off or (before.outputs().fuel and not after.has_long_overlap(inputs.now)))
}

// The starter turns only while the engine reads stopped, and only a good start lowers the count.
// A run from before a restart has to carry the load to be one.
spec fn cranks_with_care(
  before: Controller,
  after: Controller,
  inputs: Inputs,
  config: Config,
) -> Bool {
  is_wanted =
    (after.demand.needs_generator(after.tank) or after.is_testing()) and inputs.hold != :held
  is_good_start = is_in_range(inputs.readings.generator_volts, config)
    and (before.has_spent(:supplying, config.engine.prove_seconds, inputs.now)
      or (before.outputs().fuel and not is_wanted and not before.engine.is_run_inherited))
  is_new_run = after.outputs().fuel and not before.outputs().fuel
  (not after.outputs().starter or reads_stopped(inputs.readings, config))
    and (after.engine.attempts >= before.engine.attempts or is_good_start)
    and after.engine.is_run_inherited == (before.engine.is_run_inherited and not is_new_run)
}

// A failure is remembered for as long as the engine keeps its fuel.
spec fn stops_after_failing(before: Controller, after: Controller) -> Bool {
  not (before.engine.has_run_failed and before.outputs().fuel and after.outputs().fuel)
    or after.engine.has_run_failed
}

// No phase outlasts its timeout, and nothing but a new phase restarts the timer.
spec fn keeps_timeouts(before: Controller, after: Controller, now: Uptime, config: Config) -> Bool {
  limits = config.engine
  is_same_phase = after.engine.phase == before.engine.phase
  after.engine.since == (if is_same_phase { before.engine.since } else { now })
    and not (after.outputs().starter and now - after.engine.since >= limits.crank_timeout_seconds)
    and not after.has_spent(:warming, limits.warm_timeout_seconds, now)
    and not after.has_spent(:loading, limits.load_timeout_seconds, now)
    and not after.has_spent(:cooling, limits.cool_seconds, now)
}

// The generator is connected only while it's loading or supplying, and those follow nothing but
// each other or a full warming.
spec fn warms_before_loading(
  before: Controller,
  after: Controller,
  now: Uptime,
  config: Config,
) -> Bool {
  if after.engine.phase is :loading | :supplying {
    before.engine.phase is :loading | :supplying
      or before.has_spent(:warming, config.engine.warm_seconds, now)
  } else {
    after.outputs().connected != :generator
  }
}

// The fuel is cut only after a full cooling, throughout which the generator is released by the rule
// above. The exceptions are an engine that reads stopped, because it stalled or didn't fire, and
// five seconds with both switches closed.
spec fn cools_before_stopping(
  before: Controller,
  after: Controller,
  inputs: Inputs,
  config: Config,
) -> Bool {
  if not before.outputs().fuel or after.outputs().fuel { return true }
  before.has_spent(:cooling, config.engine.cool_seconds, inputs.now)
    or reads_stopped(inputs.readings, config)
    or after.has_long_overlap(inputs.now)
}

// A controller that did nothing would keep those rules, so this one says that a start goes ahead.
// While the generator is needed or tested, the holds allow it and the readings are good, each phase
// leads to the next.
spec fn makes_progress(
  before: Controller,
  after: Controller,
  inputs: Inputs,
  config: Config,
) -> Bool {
  is_needed = after.demand.charging_since is not none and not after.tank.is_out_of_fuel()
  if not is_needed and not after.is_testing() { return true }
  if inputs.hold == :held or (inputs.hold == :unknown and not before.outputs().fuel) { return true }
  if reads_joined(inputs.readings) { return true }
  (seen, now, next) = (inputs.readings, inputs.now, after.engine.phase)
  may_crank = reads_stopped(seen, config) and before.engine.attempts < config.engine.attempt_limit
  has_voltage = is_in_range(seen.generator_volts, config)
  match before.engine.phase {
    :resting if now - before.engine.since >= config.engine.rest_seconds => next is :stopped
    :stopped if may_crank => next is :preparing
    :preparing if may_crank and inputs.saved_attempts == before.engine.attempts + 1 =>
      after.outputs().starter and after.outputs().fuel
    :cranking if reads_running(seen, config) => next is :warming and after.outputs().fuel
    :warming if has_voltage and now - before.engine.since >= config.engine.warm_seconds =>
      next is :loading
    :loading | :supplying if has_voltage and seen.switches.generator == :closed =>
      next is :supplying
    else => true
  }
}

// Once the grid switch has settled open, a generator that's ready is connected.
spec fn connects_when_ready(after: Controller, inputs: Inputs, config: Config) -> Bool {
  is_ready = after.engine.phase is :loading | :supplying
    and is_in_range(inputs.readings.generator_volts, config)
  is_settled = after.transfer.grid_open_since is some(since) and inputs.now - since >= 6s
  not (is_ready and is_settled) or after.outputs().connected == :generator
}

// There's no way back to the grid unless the generator's switch reads open. So the grid is let go
// only if that does and the generator is wanted, or if it reads closed. The grid is taken back as
// soon as that switch has settled open, unless the generator is still wanted.
spec fn keeps_the_grid(before: Controller, after: Controller, inputs: Inputs) -> Bool {
  if after.outputs().connected == :grid { return true }
  is_wanted = after.engine.phase is :loading | :supplying
  if before.outputs().connected == :grid {
    position = inputs.readings.switches.generator
    position == :closed or (position == :open and is_wanted)
  } else {
    is_wanted
      or not (after.transfer.generator_open_since is some(since) and inputs.now - since >= 6s)
  }
}

spec fn Controller.trusts_grid(self, now: Uptime, config: Config) -> Bool {
  last_bad = @grid.last_bad else return true
  now - last_bad >= config.supply.grid_return_seconds
}

spec fn Controller.has_grid(self, now: Uptime, config: Config) -> Bool {
  @trusts_grid(now, config) and not (@grid_awaited_since is some(since) and now - since >= 30s)
}

// Every bad reading of the grid is remembered. Its switch is timed only while it doesn't read
// closed.
spec fn watches_grid(
  before: Controller,
  after: Controller,
  inputs: Inputs,
  config: Config,
) -> Bool {
  (seen, now) = (inputs.readings, inputs.now)
  last_bad: Uptime? = if is_in_range(seen.grid_volts, config) { before.grid.last_bad } else { now }
  if after.grid.last_bad != last_bad { return false }
  since = after.grid_awaited_since else return true
  seen.switches.grid != :closed and since == (before.grid_awaited_since else now)
}

// A sound generator keeps the load until the grid has been good for the whole return time, unless
// the battery is full, the charge has timed out or the fuel is at its reserve. A hold stops it too,
// as does the end of a test that was its only reason to run.
spec fn ignores_brief_returns(
  before: Controller,
  after: Controller,
  inputs: Inputs,
  fuel: Level?,
  config: Config,
) -> Bool {
  (seen, now) = (inputs.readings, inputs.now)
  is_carrying = before.engine.phase is :supplying
    and before.outputs().connected == :generator
    and seen.switches == Switches { grid: :open, generator: :closed }
    and is_in_range(seen.generator_volts, config)
  may_stop = after.trusts_grid(now, config)
    or (after.battery.live_level() is some(percent) and percent >= config.battery.stop_percent)
    or (before.demand.charging_since is some(since)
      and now - since >= config.engine.run_timeout_seconds)
    or (fuel is some(litres) and litres <= config.fuel.reserve_litres)
    or inputs.hold == :held
    or (before.is_testing()
      and not after.is_testing()
      and not before.demand.needs_generator(before.tank))
  not is_carrying or may_stop or (after.outputs().fuel and after.outputs().connected == :generator)
}

// A stop for fuel begins at the reserve, and ends above the reserve plus the gauge's tolerance. One
// from an earlier run lasts until the gauge has mostly read that. Meanwhile no fuel is turned on.
spec fn keeps_the_reserve(
  before: Controller,
  after: Controller,
  fuel: Level?,
  config: Config,
) -> Bool {
  reserve = config.fuel.reserve_litres
  refilled = reserve + config.fuel.gauge_tolerance_litres
  is_inherited = before.tank.stop == :inherited
    and not after.tank.gauge.has_mostly_read(level => level > refilled)
  is_stopped = match fuel {
    some(litres) if litres <= reserve => true
    some(litres) if litres > refilled => is_inherited
    else => before.tank.is_out_of_fuel()
  }

  (after.tank.stop == :inherited) == is_inherited
    and after.tank.is_out_of_fuel() == is_stopped
    and not (is_stopped and after.outputs().fuel and not before.outputs().fuel)
}

// The generator is needed when there's no grid, the battery is at its start level or can't be read,
// and there's fuel. It isn't while there's a grid, or once the fuel is at its reserve.
spec fn knows_need(after: Controller, inputs: Inputs, fuel: Level?, config: Config) -> Bool {
  is_needed = after.demand.charging_since is not none and not after.tank.is_out_of_fuel()
  is_charged = inputs.readings.battery is not none
    and after.battery.live_level() is some(percent)
    and percent > config.battery.start_percent
  reserve = config.fuel.reserve_litres
  if after.has_grid(inputs.now, config) { return not is_needed }
  litres = fuel else return is_needed or is_charged or after.tank.is_out_of_fuel()
  if litres <= reserve { return not is_needed }
  is_needed
    or is_charged
    or litres <= reserve + config.fuel.gauge_tolerance_litres
    or after.tank.stop == :inherited
}

// The rules of shedding hold of the tower's own readings, and decide what's switched off.
spec fn sheds_by_the_rules(
  before: Controller,
  after: Controller,
  inputs: Inputs,
  fuel: Level?,
  config: Config,
) -> Bool {
  outlook = Outlook {
    has_grid: after.has_grid(inputs.now, config),
    has_generator: after.engine.phase is :supplying,
    battery: after.battery.confirmed_level(),
    fuel,
    time_to_delivery: inputs.time_to_delivery,
  }

  shedding.sheds_for_fuel(before.shedding, after.shedding, outlook, config)
    and shedding.sheds_for_battery(before.shedding, after.shedding, outlook, config)
    and after.outputs().shed == max(after.shedding.for_fuel, after.shedding.for_battery)
}

// Other towers lose their link only when this one has no supply and its battery is at the link's
// level. They get it back as soon as it has the grid, the generator or a recharged battery.
spec fn protects_link(
  before: Controller,
  after: Controller,
  inputs: Inputs,
  config: Config,
) -> Bool {
  before_link = config.equipment.minor.size + config.equipment.major.size
  if after.outputs().shed <= before_link { return true }
  if after.has_grid(inputs.now, config) or after.engine.phase is :supplying { return false }
  was_off = before.outputs().shed > before_link
  percent = after.battery.confirmed_level() else return was_off
  level = config.equipment.link.off_percent else config.battery.cutoff_percent
  percent <= if was_off { config.battery.start_percent } else { level }
}

spec fn Controller.is_in_run(self) -> Bool {
  @engine.phase is :cranking | :warming | :loading | :supplying
}

// Unless it's known that no job holds, nothing is turned on and no run begins. A held engine has no
// starter and no load, and has fuel only to cool. A crank that it ends stays counted.
spec fn obeys_holds(before: Controller, after: Controller, hold: Hold) -> Bool {
  (was, now) = (before.outputs(), after.outputs())
  begins_nothing = (was.fuel or not now.fuel)
    and (was.starter or not now.starter)
    and (before.is_in_run() or not after.is_in_run())
  match hold {
    :free => true
    :unknown => begins_nothing
    :held => begins_nothing
      and not now.starter
      and now.connected != :generator
      and (not now.fuel or after.engine.phase is :cooling)
      and (not was.starter or after.engine.attempts == before.engine.attempts)
  }
}

spec fn Controller.is_testing(self) -> Bool { @tester.latest?.state == :running }

spec fn Controller.test_verdict(self) -> load_test.Verdict? {
  if @tester.latest?.state is some(:ended(verdict, _)) { verdict } else { none }
}

// Only a charge or a test begins a run. No step begins a test, and none outlives its run, a fault,
// a dropped load, a hold, the reserve or its keeper.
spec fn ends_tests(before: Controller, after: Controller, inputs: Inputs) -> Bool {
  if after.tester.latest?.request != before.tester.latest?.request { return false }
  if not before.is_testing() and after.tester.latest?.state != before.tester.latest?.state {
    return false
  }

  if not after.is_testing() {
    return before.is_in_run() or not after.is_in_run() or after.demand.needs_generator(after.tank)
  }

  before.tester.waiting_since is not none
    and inputs.hold != :held
    and not after.tank.is_out_of_fuel()
    and (after.engine.failure is none or after.engine.failure == before.engine.failure)
    and (after.is_in_run() or not before.is_in_run())
    and (after.engine.phase is :supplying or before.engine.phase is not :supplying)
}

// A test waits under ten seconds for its run. Only a cooling or a rest renews that time, and only
// while nothing else is in the way.
spec fn never_tests_late(
  before: Controller,
  after: Controller,
  inputs: Inputs,
  config: Config,
) -> Bool {
  if not after.is_testing() or before.is_in_run() { return true }
  since = before.tester.waiting_since else return false
  is_only_pausing = before.engine.phase is :cooling | :resting
    and before.engine.attempts < config.engine.attempt_limit
    and inputs.saved_attempts is not none
    and inputs.hold == :free
    and not reads_joined(inputs.readings)
    and (reads_running(inputs.readings, config) or reads_stopped(inputs.readings, config))
  inputs.now - since < 10s
    and after.tester.waiting_since == if is_only_pausing { inputs.now } else { since }
}

// A test passes just when the generator has carried the tower at every step for the time asked.
spec fn passes_fairly(
  before: Controller,
  after: Controller,
  inputs: Inputs,
  config: Config,
) -> Bool {
  if not before.is_testing() { return true }
  request = before.tester.latest?.request else return false
  is_carrying = before.engine.phase is :supplying
    and inputs.readings.switches == Switches { grid: :open, generator: :closed }
    and is_in_range(inputs.readings.generator_volts, config)
  since = before.tester.carrying_since else inputs.now
  is_done = is_carrying and inputs.now - since >= 1s * request.seconds
  match after.test_verdict() {
    none => not is_done and after.tester.carrying_since == if is_carrying { since } else { none }
    some(:passed) => is_done
    some(:failed(:restart)) => before.tester.waiting_since is none
    some(:failed(:held)) => inputs.hold == :held
    some(:failed(:reserve)) => after.tank.is_out_of_fuel()
    else => not is_carrying
  }
}

// Leaving the grid for a test isn't taken for a switch that won't close.
spec fn leaves_grid_for_tests(before: Controller, after: Controller, now: Uptime) -> Bool {
  is_off_grid = before.is_testing() and before.engine.phase is :loading | :supplying
  was_lost = before.grid_awaited_since is some(since) and now - since >= 30s
  not is_off_grid or was_lost or after.grid_awaited_since is none
}

spec fn Controller.is_run_for_test(self) -> Bool { @tester.latest?.owns_run == true }

// A run that only a test needs is marked as such until the engine has stopped, and no charge is.
spec fn marks_test_runs(
  before: Controller,
  after: Controller,
  inputs: Inputs,
  config: Config,
) -> Bool {
  if after.demand.charging_since is not none { return not after.is_run_for_test() }
  may_be_running = after.outputs().fuel or not reads_stopped(inputs.readings, config)
  after.is_run_for_test() == (after.is_testing() or (before.is_run_for_test() and may_be_running))
}
