// Puts the decisions together: readings go in, and the state of every relay comes out. It uses no
// ports, so the tests can run it through days of outages in a moment.
part rules

import ./checkpoint { Checkpoint }
import ./config { Config }
import ./demand { Demand, Grid }
import ./engine { Engine, Phase }
import ./gauge { Gauge }
import ./holds { Hold }
import ./load_test { Tester }
import ./shedding { Outlook, Shedding }
import ./tank { Tank }
import ./transfer { Overlap, Source, Switches, Transfer }
import ./units { Level, Percent, Uptime, Volts }

// A reading is none if its sensor has given nothing usable lately.
pub data Readings {
  grid_volts: Volts? = none,
  generator_volts: Volts? = none,
  battery: Percent? = none,
  fuel: Level? = none,
  engine_running: Bool? = none,
  switches: Switches = Switches {},
}

// A generator that gives its voltage or more is running, whatever the engine's own sensor says.
pub fn Readings.is_running(self, config: Config) -> Bool? {
  if @generator_volts is some(volts) and volts >= config.supply.min_volts { return true }
  @engine_running
}

pub data Inputs {
  readings: Readings,
  hold: Hold,
  now: Uptime,
  today: Moment,
  time_to_delivery: Duration,
  saved_attempts: Size?,
}

fn Inputs.for_engine(self, config: Config) -> engine.Inputs {
  engine.Inputs {
    hold: @hold,
    is_running: @readings.is_running(config),
    has_voltage: config.supply.is_good(@readings.generator_volts),
    is_voltage_high: @readings.generator_volts is some(volts) and volts > config.supply.max_volts,
    is_connected: @readings.switches.generator == :closed,
    may_backfeed: @readings.switches.may_backfeed(),
    saved_attempts: @saved_attempts,
  }
}

pub data Outputs { fuel: Bool, starter: Bool, connected: Source?, shed: Size }

// How an earlier run left the relays.
pub data Handover {
  fuel: Bool = false,
  grid_switch: Bool = false,
  generator_switch: Bool = false,
  shed: Size = 0,
}

// If the engine can't be read, its fuel relay decides.
fn Handover.had_running_engine(self, seen: Readings, config: Config) -> Bool {
  seen.is_running(config) else @fuel
}

// A switch that reads closed may be stuck, so it shows that the engine has warmed only if an
// earlier run closed it.
fn Handover.had_loaded_generator(self, seen: Readings, config: Config) -> Bool {
  @generator_switch and seen.switches.generator == :closed and seen.is_running(config) == true
}

// How long the grid may be there without its switch closing, before the keeper does without it.
const grid_switch_timeout = 30s

pub type Controller {
  pub readonly engine: Engine,
  pub readonly transfer: Transfer,
  pub readonly grid: Grid,
  pub readonly demand: Demand,
  pub readonly shedding: Shedding,
  pub readonly tank: Tank,
  pub readonly last_reset: Moment?,
  pub readonly tester: Tester,
  battery: Gauge<Percent>,
  grid_awaited_since: Uptime? = none,
  overlap: Overlap,
}
  // The generator has the load only while it's needed, or is being tested.
  claim if @engine.wants_load() { @demand.needs_generator(@tank) or @tester.is_under_way() }
  claim if @tester.is_under_way() and @tester.carrying_since is not none {
    @engine.phase is :supplying
  }

  // A run begins with no failure, so one that ends it is always new.
  claim if @engine.phase is :cranking | :warming | :loading | :supplying { @engine.failure is none }

  // An engine that has failed can only cool and stop.
  claim if @engine.phase is :cooling and @engine.failure is not none { @engine.has_run_failed }
  claim if @engine.has_run_failed { @engine.phase is :cooling or not @engine.phase.has_fuel }

pub fn Controller.resume(
  saved: Checkpoint,
  left: Handover,
  seen: Readings,
  hold: Hold,
  now: Uptime,
  config: Config,
  overlap: Overlap = Overlap {},
) -> Controller {
  claim result.engine.attempts == saved.attempts and not result.outputs().starter
  claim result.checkpoint() == saved
  claim result.engine.is_run_inherited == result.outputs().fuel
  claim result.outputs().shed == left.shed
  claim result.shedding == Shedding.resume(left.shed, config)
  claim result.overlap == overlap
  claim result.tester.waiting_since is none
  claim if result.is_run_for_test() { result.demand.charging_since is none }
  claim (result.tank.stop == :inherited) == saved.is_out_of_fuel
  claim never_fuels_the_line(left.fuel, result, seen)

  // Its timers start afresh, and only a generator that an earlier run loaded skips its warming.
  claim result.engine.since == now
  claim result.transfer.grid_open_since is none and result.transfer.generator_open_since is none
  claim if result.outputs().connected == :generator {
    seen.switches == Switches { grid: :open, generator: :closed }
  }

  claim if result.engine.phase is :loading | :supplying {
    reads_running(seen, config) and seen.switches.generator == :closed and left.generator_switch
  }

  // It holds on to the grid, unless the generator's switch reads closed, but never connects it
  // anew.
  claim (result.outputs().connected == :grid)
    == (seen.switches.generator != :closed and (left.grid_switch or seen.switches.grid == :closed))

  // It cuts the fuel only of an engine that's known to have stopped, and turns it on only for one
  // that's known to be running, and never at the reserve, after a failure, while it may feed the
  // line or while a job may hold.
  claim if left.fuel and not result.outputs().fuel { reads_stopped(seen, config) }
  claim if not left.fuel {
    result.outputs().fuel
      == (reads_running(seen, config)
        and not saved.is_out_of_fuel
        and not saved.has_run_failed
        and not reads_joined(seen)
        and hold == :free)
  }

  claim if reads_stopped(seen, config) { not result.outputs().fuel }

  // If the engine may be running or anything is shed, the grid may have come back only a moment
  // ago.
  claim if result.outputs().fuel or left.shed > 0 { result.grid.last_bad == now }

  // An engine that was running only for a test shows no need of a charge.
  was_running = left.had_running_engine(seen, config)
  is_charging = was_running and saved.last_test?.owns_run != true
  tester = Tester.resume(saved.last_test)
  is_wanted = (is_charging or tester.is_under_way()) and not saved.is_out_of_fuel

  has_fuel = was_running and (left.fuel or may_restore_fuel(saved, seen, hold))
  takeover: engine.Takeover = if not has_fuel {
    :without_fuel
  } else if is_wanted and left.had_loaded_generator(seen, config) {
    :loaded
  } else {
    :unloaded
  }

  Controller {
    engine: Engine.resume(saved.attempts, takeover, now, saved.has_run_failed),
    transfer: Transfer.resume(seen.switches, left.grid_switch),
    grid: Grid { last_bad: if was_running or left.shed > 0 { now } else { none } },
    demand: Demand { charging_since: if is_charging { now } else { none } },
    shedding: Shedding.resume(left.shed, config),
    tank: Tank.resume(saved.is_out_of_fuel, seen.fuel, now),
    last_reset: saved.last_reset,
    tester,
    battery: gauge.for_battery(now),
    overlap,
  }
}

// An engine whose fuel was cut still reads running as it runs down, so any reason to have cut it
// keeps it off.
fn may_restore_fuel(saved: Checkpoint, seen: Readings, hold: Hold) -> Bool {
  is_barred = saved.is_out_of_fuel or saved.has_run_failed or seen.switches.may_backfeed()
  hold is :free and not is_barred
}

pub fn Controller.outputs(self) -> Outputs {
  Outputs {
    fuel: @engine.phase.has_fuel,
    starter: @engine.phase is :cranking,
    connected: @transfer.connected,
    shed: @shedding.count(),
  }
}

// Returns what has to be on the disk.
pub fn Controller.checkpoint(self) -> Checkpoint {
  Checkpoint {
    attempts: @engine.attempts_to_save(),
    last_reset: @last_reset,
    is_out_of_fuel: @tank.is_out_of_fuel(),
    last_test: @tester.latest,
    has_run_failed: @engine.has_run_failed,
  }
}

// Grants the engineer's latest reset, unless it has been granted already. Returns true if it does.
pub fn Controller.take_reset(edit self, asked: Moment?) -> Bool {
  claim result == (asked is not none and asked != old @last_reset)
  claim if result {
    @engine.attempts == 0 and @last_reset == asked
  } else {
    identical(self, old self)
  }

  // It ends a stop at the reserve if the level is unknown, and only then.
  claim if result {
    @tank.is_out_of_fuel() == (old @tank.is_out_of_fuel() and (old @tank.gauge).level() is not none)
  }

  claim @outputs() == old @outputs()

  if asked is none or asked == @last_reset { return false }
  @engine.reset()
  @last_reset = asked
  @tank.reset()
  true
}

// Begins the engineer's latest test, unless it has been begun already. `asked_after` is when the
// request was last seen not to be there, if this keeper ever saw that.
pub fn Controller.take_test(edit self, request: load_test.Request, asked_after: Uptime?) {
  claim identical(self, Controller { ..old self, tester: @tester })
  claim if old @tester.latest?.request == request {
    @tester == old @tester
  } else {
    @tester.latest?.request == request
      and @is_testing()
      and @tester.waiting_since == asked_after
      and @tester.carrying_since is none
  }

  if @tester.latest?.request == request { return }
  @tester = Tester.begin(request, asked_after, @demand.is_charging())
}

pub fn Controller.step(edit self, inputs: Inputs, config: Config) {
  claim if @outputs().connected == :generator {
    inputs.readings.switches.grid == :open and old @outputs().connected != :grid
  }

  // The tower is never left on a generator whose voltage is out of range, or can't be read.
  claim if @outputs().connected == :generator {
    inputs.readings.generator_volts is some(volts)
      and config.supply.min_volts <= volts <= config.supply.max_volts
  }

  claim if @outputs().starter and not old @outputs().starter {
    @engine.attempts == old @engine.attempts + 1
      and @engine.attempts <= config.engine.attempt_limit
      and inputs.saved_attempts == @engine.attempts
  }

  claim @last_reset == old @last_reset
  claim cranks_with_care(old self, self, inputs, config)
  claim stops_after_failing(old self, self)
  claim breaks_before_making(old self, self, inputs)
  claim never_fuels_the_line(old @outputs().fuel, self, inputs.readings)
  claim spares_the_line(old self, self, inputs)
  claim stops_feeding_the_line(old self, self, inputs)
  claim obeys_holds(old self, self, inputs.hold)
  claim ends_tests(old self, self, inputs)
  claim never_tests_late(old self, self, inputs, config)
  claim passes_fairly(old self, self, inputs, config)
  claim leaves_grid_for_tests(old self, self, inputs.now)
  claim marks_test_runs(old self, self, inputs, config)
  claim keeps_timeouts(old self, self, inputs.now, config)
  claim warms_before_loading(old self, self, inputs.now, config)
  claim cools_before_stopping(old self, self, inputs, config)
  claim makes_progress(old self, self, inputs, config)
  claim connects_when_ready(self, inputs, config)
  claim keeps_the_grid(old self, self, inputs)
  claim watches_grid(old self, self, inputs, config)

  // These take the levels from the two gauges, which are shown each reading.
  claim @tank.gauge == after_reading(old @tank.gauge, inputs.readings.fuel, inputs.now)
  claim @battery == after_reading(old @battery, inputs.readings.battery, inputs.now)
  claim protects_link(old self, self, inputs, config)
  claim keeps_the_reserve(old self, self, @tank.gauge.level(), config)
  claim knows_need(self, inputs, @tank.gauge.level(), config)
  claim ignores_brief_returns(old self, self, inputs, @tank.gauge.level(), config)
  claim sheds_by_the_rules(old self, self, inputs, @tank.gauge.level(), config)
  claim if (old @shedding).is_recognizable(config) { @shedding.is_recognizable(config) }

  @observe(inputs.readings, inputs.now, config)
  has_grid = @grid.is_steady(inputs.now, config.supply) and not @is_grid_out_of_reach(inputs.now)
  @run_generator(inputs, has_grid, config)
  @choose_source(inputs.readings, inputs.now, config)
  @shed(has_grid, inputs.time_to_delivery, config)
}

fn Controller.observe(edit self, readings: Readings, now: Uptime, config: Config) {
  @grid.observe(readings.grid_volts, now, config.supply)
  @battery.observe(readings.battery, now)
  @overlap.observe(readings.switches, now)
  @watch_grid_switch(readings.switches, now, config)
}

// The tank, the charge and the test are updated along with the engine, so that it never keeps a
// load that nothing wants.
fn Controller.run_generator(edit self, inputs: Inputs, has_grid: Bool, config: Config) {
  (now, seen) = (inputs.now, inputs.for_engine(config))
  @tank.observe(inputs.readings.fuel, now, config.fuel)
  @demand.update(has_grid, @battery.live_level(), now, config)
  var verdict = @tester.judge(@engine, seen, @tank.is_out_of_fuel(), now, config.engine)

  // A charge calls back an engine that's cooling, but a test waits for it.
  is_tested = @tester.is_under_way() and verdict is none and @engine.phase is not :cooling
  is_needed = (@demand.needs_generator(@tank) or is_tested) and inputs.hold is not :held
  old_failure = @engine.failure
  if @overlap.is_too_long(now) { @engine.cut_off(now) }
  @engine.step(is_needed, seen, now, config.engine)

  if @engine.failure is some(failure) and old_failure != failure { verdict = :fault(failure) }
  if verdict is some(given) { @tester.end(given, inputs.today) }
  has_stopped = not @engine.phase.has_fuel and seen.is_running == false
  @tester.follow_run(@demand.is_charging(), has_stopped)
}

// Without the generator, the tower stays on the grid even while that's down, so that each brief
// return charges the battery a little.
fn Controller.choose_source(edit self, readings: Readings, now: Uptime, config: Config) {
  is_generator_ready = @engine.wants_load() and config.supply.is_good(readings.generator_volts)
  @transfer.step(if is_generator_ready { :generator } else { :grid }, readings.switches, now)
}

fn Controller.shed(edit self, has_grid: Bool, time_to_delivery: Duration, config: Config) {
  // A keeper's first readings are enough to start a charge, but not to switch off the link.
  battery = @battery.confirmed_level()
  fuel = @tank.gauge.level()
  has_generator = @engine.phase is :supplying
  @shedding.update(Outlook { has_grid, has_generator, battery, fuel, time_to_delivery }, config)
}

// A grid that's steady is still no use if a stuck switch keeps it from the tower.
pub fn Controller.is_grid_out_of_reach(self, now: Uptime) -> Bool {
  @grid_awaited_since is some(since) and now - since >= grid_switch_timeout
}

fn Controller.watch_grid_switch(edit self, seen: Switches, now: Uptime, config: Config) {
  is_left_for_test = @tester.is_under_way() and @engine.wants_load()
  if seen.grid == :closed {
    @grid_awaited_since = none
  } else if @grid.is_steady(now, config.supply) and not is_left_for_test {
    @grid_awaited_since = @grid_awaited_since else now
  } else if not @is_grid_out_of_reach(now) {
    @grid_awaited_since = none
  }
}
