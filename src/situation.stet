// What the engineer is told about the tower. The log has a line for each change in it.
import ./checkpoint { Checkpoint }
import ./config { Config, Name }
import ./controller { Controller, Readings }
import ./engine { Failure, Phase }
import ./hold_watch
import ./load_test { LoadTest }
import ./relays { Relay }
import ./sensors { Sensor }
import ./shedding { Shedding }
import ./transfer { Source }
import ./units { Percent, Uptime }

pub type Alarm =
  | locked_out
  | count_unsaved
  | running_unbidden
  | out_of_fuel
  | grid_out_of_reach
  | may_backfeed
  | needed_but_held
  | holds_unreadable
  | sensor(Sensor)
  | relay(Relay)

pub fn Alarm.describe(self) -> Text {
  match self {
    :locked_out => "the attempt limit is reached, and nothing cranks until a reset"
    :count_unsaved => "the attempt count can't be saved, so the engine can't be cranked"
    :running_unbidden => "the engine is running with its fuel relay off"
    :out_of_fuel => "the fuel is down to the reserve"
    :grid_out_of_reach => "the grid came back, but the switches didn't connect it"
    :may_backfeed => "the generator's switch is closed, and the grid switch doesn't read open"
    :needed_but_held => "the engine is needed, but is held"
    :holds_unreadable => "the holds are unreadable or damaged, so no run begins"
    :sensor(sensor) => "sensor {sensor.name} can't be read"
    :relay(relay) => "relay {relay.file_name()} can't be written"
  }
}

const slow_save = 10s

pub data Situation {
  control: Control?,  // none while the keeper waits for the driver
  attempts: Size,
  shed: Size,
  jobs: Set<Name>,  // those that hold the engine off
  last_test: LoadTest?,
  alarms: List<Alarm>,
}

// What's known only once the keeper has taken over the tower.
pub data Control {
  is_grid_steady: Bool,
  phase: Phase,
  failure: Failure?,
  connected: Source?,
  shed_for_battery: Size,  // how many of the shed items are put down to the battery
}

// With no driver, all that's known of the tower is what an earlier keeper saved and shed.
pub fn Situation.without_driver(
  saved: Checkpoint,
  shed: Size,
  held: hold_watch.Known,
  config: Config,
) -> Situation {
  var alarms = List<Alarm>()
  if saved.attempts >= config.engine.attempt_limit { alarms.push(:locked_out) }
  if saved.is_out_of_fuel { alarms.push(:out_of_fuel) }
  if not held.is_readable { alarms.push(:holds_unreadable) }
  Situation {
    control: none,
    attempts: saved.attempts,
    shed,
    jobs: held.jobs,
    last_test: saved.last_test,
    alarms: alarms + Sensor.all.map(sensor => Alarm.sensor(sensor)),
  }
}

// `faults` are the alarms about sensors and relays, which the controller doesn't know by name.
pub fn Situation.of(
  state: Controller,
  readings: Readings,
  held: hold_watch.Known,
  faults: [Alarm],
  now: Uptime,
  config: Config,
) -> Situation {
  phase = state.engine.phase
  var alarms = List<Alarm>()
  if state.engine.is_locked_out(config.engine) { alarms.push(:locked_out) }
  if phase is :preparing and now - state.engine.since >= slow_save { alarms.push(:count_unsaved) }
  if phase is :stopped and readings.is_running(config) == true { alarms.push(:running_unbidden) }
  if state.tank.is_out_of_fuel() { alarms.push(:out_of_fuel) }
  if state.is_grid_out_of_reach(now) { alarms.push(:grid_out_of_reach) }
  if readings.switches.may_backfeed() { alarms.push(:may_backfeed) }
  if held.hold() is :held and state.demand.needs_generator(state.tank) {
    alarms.push(:needed_but_held)
  }

  if not held.is_readable { alarms.push(:holds_unreadable) }
  Situation {
    control: Control {
      is_grid_steady: state.grid.is_steady(now, config.supply),
      phase,
      failure: state.engine.failure,
      connected: state.transfer.connected,
      shed_for_battery: blamed_on_battery(state.shedding, readings.battery, config),
    },
    attempts: state.engine.attempts,
    shed: state.shedding.count(),
    jobs: held.jobs,
    last_test: state.tester.latest,
    alarms: alarms + faults,
  }
}

// A restart assumes that minor items with levels of their own are off for the battery too. The log
// doesn't say so of a battery that reads charged, if the fuel explains them.
fn blamed_on_battery(shed: Shedding, battery: Percent?, config: Config) -> Size {
  before_link = config.equipment.minor.size + config.equipment.major.size
  is_charged = battery is some(percent) and percent > config.battery.start_percent
  is_explained = shed.for_battery <= shed.for_fuel and shed.for_battery < before_link
  if is_charged and is_explained { 0 } else { shed.for_battery }
}

pub fn Situation.describe_grid(self) -> Str {
  control = @control else return "waiting for the driver"
  if control.is_grid_steady { "steady" } else { "down or unsteady" }
}

pub fn Situation.describe_engine(self, config: Config) -> Text {
  phase = @control?.phase else return "unknown"
  if phase is not :cranking { return phase.description }
  "cranking, attempt {@attempts} of {config.engine.attempt_limit}"
}

fn Control.describe_switches(self) -> Str {
  match @connected {
    some(:grid) => "set to the grid"
    some(:generator) => "set to the generator"
    none => "both set open"
  }
}

// Returns the log's lines for what has changed. With no `before`, that's everything but a test
// that an earlier keeper has logged.
pub fn Situation.changes(
  self,
  before: Situation?,
  earlier_test: LoadTest?,
  config: Config,
) -> List<Text> {
  var lines = List<Text>()
  if @control is some(control) and before?.control?.is_grid_steady != control.is_grid_steady {
    lines.push("grid: {@describe_grid()}")
  }

  old_jobs = before?.jobs else Set()
  for job in @jobs.difference(old_jobs) { lines.push("held: {job}") }
  for job in old_jobs.difference(@jobs) { lines.push("released: {job}") }

  if @control?.failure is some(failure) and before?.control?.failure != failure {
    lines.push("FAULT: {failure.description}")
  }

  if @last_test is some(latest) { lines.append(test_changes(latest, earlier_test)) }
  lines.append(@relay_changes(before, config))

  old_alarms = before?.alarms else []
  for alarm in old_alarms {
    if not @alarms.has(alarm) { lines.push("cleared: {alarm.describe()}") }
  }

  for alarm in @alarms {
    if not old_alarms.has(alarm) { lines.push("ALARM: {alarm.describe()}") }
  }

  lines
}

// Returns the lines for the engine, the switches and the equipment. The log has none of these until
// the keeper takes over, and then has them all.
fn Situation.relay_changes(self, before: Situation?, config: Config) -> List<Text> {
  control = @control else return []
  earlier = before?.control
  var lines = List<Text>()
  if earlier?.phase != control.phase and control.phase is not :preparing {
    lines.push("engine: {@describe_engine(config)}")
  }

  if earlier is none or earlier?.connected != control.connected {
    lines.push("switches: {control.describe_switches()}")
  }

  names = config.equipment.in_order().map(load => load.name)
  was_shed = if before is some(logged) and logged.control is not none { logged.shed } else { 0 }
  for index in was_shed..@shed {
    is_for_battery = index < control.shed_for_battery
    reason = if is_for_battery { "the battery is low" } else { "the fuel may not last" }
    lines.push("shed: {names[index]}, because {reason}")
  }

  for index in reverse @shed..was_shed { lines.push("restored: {names[index]}") }
  lines
}

fn test_changes(latest: LoadTest, earlier: LoadTest?) -> List<Text> {
  var lines = List<Text>()
  is_new = earlier?.request != latest.request
  if is_new {
    lines.push("test: requested, for {latest.request.seconds} s")
  }

  if latest.state is :ended(verdict, _) and (is_new or earlier?.state == :running) {
    lines.push(if verdict.reason() is some(why) { "test: failed: {why}" } else { "test: passed" })
  }

  lines
}
