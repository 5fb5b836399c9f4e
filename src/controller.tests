import ./samples { site, staggered }
import ./sensors { Sensor }
import ./tower { Relays, Switch, Tower, in_outage }

// The controller wired to a model tower, with a disk that saves at once.
type Rig {
  tower: Tower,
  controller: Controller,
  now: Uptime = 0s,
  delivery: Uptime = 72h,
  hold: Hold = :free,
  config: Config = site(),
  silent: List<Sensor> = [],
  battery_reading: Percent? = none,  // given in place of the true one
}

fn Rig.new(take tower: Tower) -> Rig {
  Rig {
    controller: Controller.resume(
      Checkpoint { attempts: 0 },
      Handover {},
      tower.readings(),
      :free,
      0s,
      site(),
    ),
    tower,
  }
}

fn Rig.readings(self) -> Readings {
  var seen = @tower.readings()
  seen.battery = @battery_reading else seen.battery
  for sensor in @silent {
    match sensor {
      :grid_volts => seen.grid_volts = none
      :generator_volts => seen.generator_volts = none
      :battery_percent => seen.battery = none
      :fuel_litres => seen.fuel = none
      :engine_running => seen.engine_running = none
      :grid_switch_closed => seen.switches.grid = none
      :generator_switch_closed => seen.switches.generator = none
    }
  }

  seen
}

fn Rig.restart(edit self) { @restart_from(@controller.checkpoint()) }

fn Rig.restart_from(edit self, saved: Checkpoint) {
  relays = @tower.relays
  left = Handover {
    fuel: relays.fuel,
    grid_switch: relays.grid,
    generator_switch: relays.generator,
    shed: relays.equipment.count(is_on => not is_on),
  }

  @controller = Controller.resume(saved, left, @readings(), @hold, @now, @config)
}

fn Rig.run(edit self, time: Duration) {
  for _ in 0..time.seconds() {
    @now += 1s
    inputs = Inputs {
      readings: @readings(),
      hold: @hold,
      now: @now,
      today: Moment.epoch() + @now,
      time_to_delivery: @delivery - @now,
      saved_attempts: @controller.engine.attempts_to_save(),
    }

    @controller.step(inputs, @config)
    outputs = @controller.outputs()
    if @hold is not :free { expect @tower.relays.fuel or not outputs.fuel }
    if @hold is :held {
      expect not outputs.starter and outputs.connected != :generator
    }

    @tower.set_relays(Relays {
      fuel: outputs.fuel,
      starter: outputs.starter,
      grid: outputs.connected == :grid,
      generator: outputs.connected == :generator,
      equipment: [outputs.shed < 1, outputs.shed < 2, outputs.shed < 3, outputs.shed < 4],
    })

    @tower.pass_second()
  }
}

fn Rig.is_on_generator(self) -> Bool { @tower.is_running and @tower.generator_switch.is_closed }

test "the battery alone carries a short outage" {
  var rig = Rig(Tower { has_grid: false })
  rig.run(90m)
  rig.tower.has_grid = true
  rig.run(10m)
  expect rig.tower.cranks == 0 and rig.tower.relays == Relays {}
}

test "the generator stays on through brief returns, and stops once the grid is steady" {
  var rig = Rig(in_outage)
  rig.run(2m)
  for _ in 0..5 {
    rig.tower.has_grid = true
    rig.run(299s)
    expect rig.is_on_generator()
    rig.tower.has_grid = false
    rig.run(1s)
  }

  rig.tower.has_grid = true
  rig.run(315s)
  expect rig.tower.grid_switch.is_closed and rig.tower.is_running
  rig.run(3m)
  expect rig.tower.relays == Relays {} and rig.tower.cranks == 1
}

test "a day without the grid takes about eight engine hours, and sheds nothing" {
  var rig = Rig(in_outage)
  rig.run(24h)
  expect 8 * 3600 <= rig.tower.seconds_run <= 9 * 3600 + 1800
  expect rig.tower.seconds_dark == 0 and rig.tower.relays.equipment == [true; 4]
}

test "shedding stretches 18 usable litres over a day that would take 24" {
  var rig = Rig(Tower { ..in_outage, microlitres: 28_000_000 })
  rig.delivery = 24h
  for _ in 0..24 {
    rig.run(1h)
    expect rig.tower.relays.equipment[2]
  }

  expect rig.tower.seconds_dark == 0 and rig.tower.microlitres > 9_900_000
}

test "with a dead engine, the link outlasts everything else and returns with the grid" {
  var rig = Rig(Tower { ..in_outage, will_start: false })
  rig.run(4h)
  expect rig.tower.cranks == 3 and rig.tower.relays.equipment == [false, false, false, true]
  rig.run(2h)
  expect rig.tower.relays.equipment == [false; 4] and rig.tower.battery_joules > 0
  rig.tower.has_grid = true
  rig.run(5m)
  expect rig.tower.relays == Relays {}
}

test "items that went at their own levels come back with the generator or the grid" {
  var rig = Rig(Tower { ..in_outage, battery_joules: 30 * tower.joules_per_percent })
  rig.config = site(staggered)
  rig.tower.will_start = each(true, false)
  rig.run(30s)
  expect rig.tower.relays.equipment == [false, false, true, true]
  rig.tower.has_grid = not rig.tower.will_start
  rig.run(5m)
  expect rig.tower.relays.equipment == [true; 4]
}

test "a welded grid switch keeps the generator off the tower, and it isn't run forever" {
  var rig = Rig(in_outage)
  rig.tower.grid_switch.is_stuck = true
  rig.run(1h)
  expect rig.tower.cranks == 3 and not rig.tower.is_running
}

test "with both switches stuck closed, the engine isn't started, or kept running" {
  grid: transfer.Position? = if each(true, false) { :closed } else { none }
  var seen = Readings { ..in_outage.readings(), switches: Switches { grid, generator: :closed } }
  was_running = each(false, true)
  seen.engine_running = was_running
  left = Handover { fuel: was_running, generator_switch: was_running }
  var state = Controller.resume(Checkpoint { attempts: 0 }, left, seen, :free, 0s, site())
  for second in 1..600 {
    seen.engine_running = state.outputs().fuel
    seen.generator_volts = if state.outputs().fuel { 230 } else { 0 }
    inputs = Inputs {
      readings: seen,
      hold: :free,
      now: 1s * second,
      today: Moment.epoch(),
      time_to_delivery: 72h,
      saved_attempts: state.checkpoint().attempts,
    }

    // If the grid's contact can't be read, one that's running gets the load timeout and then cools.
    state.step(inputs, site())
    last_second = if grid is none { 30 + 180 } else { 5 }
    expect state.outputs().fuel == (was_running and second <= last_second)
  }
}

test "if a stuck switch keeps the grid out, the generator carries the tower" {
  var rig = Rig(in_outage)
  rig.run(2m)
  if each(true, false) {
    rig.tower.grid_switch.is_stuck = true
  } else {
    rig.tower.generator_switch.is_stuck = true
  }

  rig.tower.has_grid = true
  rig.run(6h)
  expect rig.controller.is_grid_out_of_reach(rig.now) and rig.tower.seconds_dark == 0
  expect rig.tower.relays.equipment[2]
}

test "a restart doesn't interrupt the generator, even during a brief return" {
  var rig = Rig(in_outage)
  rig.run(10m)
  rig.tower.has_grid = true
  rig.restart()
  for _ in 0..299 {
    rig.run(1s)
    expect rig.tower.relays.generator
  }
}

test "a restart doesn't take a generator switch that's stuck closed for an engine that has warmed" {
  var rig = Rig(Tower {
    ..in_outage,
    relays: Relays { grid: false },
    grid_switch: Switch { is_closed: false },
    generator_switch: Switch { is_closed: true, is_stuck: true },
  })

  rig.run(10s)
  rig.restart()

  // The cold engine sags, and the switch comes free as it's released.
  rig.tower.generator_switch.is_stuck = false
  rig.tower.loaded_volts = 120
  for _ in 0..50 {
    rig.run(1s)
    expect rig.tower.is_running and not rig.tower.relays.generator
  }
}

fn Rig.set_volts(edit self, volts: Int) {
  (@tower.unloaded_volts, @tower.loaded_volts) = (volts, volts)
}

test "a generator that surges under load is released at once, and not tried again until it's rested" {
  var rig = Rig(in_outage)
  rig.run(10m)
  rig.tower.loaded_volts = each(261, 400)
  for _ in 0..200 {
    rig.run(1s)
    expect not rig.tower.relays.generator and rig.controller.engine.failure == :high_voltage
  }

  rig.run(1h)
  expect rig.tower.cranks == 4 and not rig.tower.is_running
}

test "a generator that sags once is released, and takes the load again without a fault" {
  var rig = Rig(in_outage)
  rig.run(10m)
  rig.set_volts(each(0, 120, 179))
  for _ in 0..each(1, 5, 15) {
    rig.run(1s)
    expect not rig.tower.relays.generator
  }

  rig.set_volts(230)
  rig.run(15s)
  expect rig.is_on_generator() and rig.controller.engine.failure is none
}

test "a generator that keeps sagging is given up on, however briefly it recovers" {
  var rig = Rig(in_outage)
  rig.config.engine.load_timeout_seconds = 12s
  rig.run(10m)
  (bad, good) = each((9s, 1s), (3s, 7s), (1s, 9s))
  for _ in 0..12s / bad + 1 {
    rig.set_volts(120)
    rig.run(bad)
    rig.set_volts(230)
    rig.run(good)
  }

  expect rig.controller.engine.failure == :no_load and not rig.tower.relays.generator
}

test "sags that are far apart don't add up" {
  var rig = Rig(in_outage)
  rig.run(10m)
  for _ in 0..60 {
    rig.set_volts(120)
    rig.run(5s)
    rig.set_volts(230)
    rig.run(40s)
    expect rig.is_on_generator() and rig.controller.engine.failure is none
  }
}

type Mishap =
  | grid_flips
  | engine_flips
  | stall
  | volts(Output, loaded: Output)
  | grid_switch_flips
  | generator_switch_flips
  | silence(Sensors)
  | restart
  | hold(Hold)
  | test_is_asked(Seconds)

type Sensors = List<Sensor> where it.size <= 7

table Output | volts: Int {
  low        | 120
  usable     | 230
  high       | 400
}

type Seconds = Int where 1 <= it <= 200

fn suffer(mishaps: [(Mishap, Seconds)]) {
  var rig = Rig(in_outage)
  for (mishap, seconds) in mishaps {
    edit tower = rig.tower
    match mishap {
      :grid_flips => tower.has_grid = not tower.has_grid
      :engine_flips => tower.will_start = not tower.will_start
      :stall => tower.is_running = false
      :volts(unloaded, loaded) =>
        (tower.unloaded_volts, tower.loaded_volts) = (unloaded.volts, loaded.volts)
      :grid_switch_flips => tower.grid_switch.is_stuck = not tower.grid_switch.is_stuck
      :generator_switch_flips =>
        tower.generator_switch.is_stuck = not tower.generator_switch.is_stuck
      :silence(silent) => rig.silent = silent
      :restart => rig.restart()
      :hold(hold) => rig.hold = hold
      :test_is_asked(length) => rig.ask_for_test(length)
    }

    rig.run(1s * seconds)
  }

  expect rig.tower.seconds_cranked <= 10
}

test "no run of mishaps breaks the tower's rules" (mishaps: List<(Mishap, Seconds)>) {
  suffer(mishaps)
}

test "stuck switches, stalls and a restart don't put the load on a cold engine" {
  suffer([
    (:generator_switch_flips, 1),
    (:generator_switch_flips, 73),
    (:generator_switch_flips, 1),
    (:engine_flips, 1),
    (:engine_flips, 1),
    (:stall, 1),
    (:grid_switch_flips, 9),
    (:stall, 25),
    (:restart, 1),
    (:volts(:usable, :low), 1),
    (:generator_switch_flips, 2),
    (:grid_switch_flips, 3),
  ])
}

test "an engine whose sensors go silent as it fires isn't cut off" {
  suffer([(:generator_switch_flips, 4), (:silence([:generator_volts, :engine_running]), 1)])
}

fn Rig.read_battery(edit self, reading: Percent?, time: Duration) {
  @battery_reading = reading
  @silent = if reading is none { [:battery_percent] } else { [] }
  @run(time)
}

type Spell = Int where 1 <= it <= 40                 // seconds
type Glitch = List<Percent> where 1 <= it.size <= 4  // a reading for each second

// An outage, and whatever the battery has read in it so far.
data History { has_fuel: Bool, readings: List<(Percent?, Spell)> }

fn History.play(self) -> Rig {
  var rig = Rig(Tower { ..in_outage, microlitres: if @has_fuel { 500_000_000 } else { 9_000_000 } })
  for (reading, seconds) in @readings { rig.read_battery(reading, 1s * seconds) }
  rig
}

test "after 15 steady seconds, the relays do the same with any glitch of the battery as without" (
  history: History,
  steady: Percent,
  glitch: Glitch,
) {
  var rig = history.play()
  rig.read_battery(steady, 15s)
  var undisturbed = copy rig
  for second in 0..30 {
    rig.read_battery(glitch.get(second) else steady, 1s)
    undisturbed.run(1s)
    expect rig.tower.relays == undisturbed.tower.relays
  }
}

// That leaves three of the 15 seconds for the driver and the polling.
test "any lasting reading of the battery is acted on in 12 seconds" (
  history: History,
  percent: Percent,
) {
  var rig = history.play()
  rig.read_battery(percent, 12s)
  is_needed = rig.controller.demand.needs_generator(rig.controller.tank)
  if percent <= 40 { expect is_needed == history.has_fuel }
  if percent >= 90 { expect not is_needed }

  [_, _, has_radios, has_link] = rig.tower.relays.equipment
  if percent > 40 or rig.controller.engine.phase is :supplying {
    expect has_radios and has_link
  } else {
    if percent <= 25 { expect not has_radios }
    if percent <= 10 { expect not has_link }
  }
}

fn Rig.keep_link(edit self, reading: Percent?, seconds: Int) {
  for _ in 0..seconds {
    @read_battery(reading, 1s)
    expect @tower.relays.equipment[3]
  }
}

type AboveCutoff = Int where 11 <= it <= 100

test "no glitch of the battery switches off the link, even beside silences or a restart" (
  steady: AboveCutoff,
  before: List<(Bool, Spell)>,
  restarts: Bool,
  glitch: Glitch,
  after: List<(Bool, Spell)>,
) {
  var rig = History { has_fuel: false, readings: [(steady, 15)] }.play()
  for (is_read, seconds) in before {
    rig.keep_link(if is_read { steady } else { none }, seconds)
  }

  if restarts { rig.restart() }
  for reading in glitch { rig.keep_link(reading, 1) }
  for (is_read, seconds) in after {
    rig.keep_link(if is_read { steady } else { none }, seconds)
  }
}

type NearReserve = Int where 5 <= it <= 20  // litres

test "no restart ends a stop at the reserve sooner, whatever the gauge reads" (
  spells: List<(Bool, NearReserve?, Spell)>,
) {
  var rig = Rig(Tower { ..in_outage, microlitres: 9_000_000 })
  rig.run(30s)
  var undisturbed = copy rig
  for (restarts, litres, seconds) in spells {
    rig.set_gauge(litres)
    undisturbed.set_gauge(litres)
    if restarts { rig.restart() }
    for _ in 0..seconds {
      rig.run(1s)
      undisturbed.run(1s)
      if undisturbed.controller.demand.needs_generator(undisturbed.controller.tank) { return }
      expect not rig.controller.demand.needs_generator(rig.controller.tank)
        and not rig.tower.relays.fuel
    }
  }
}

fn Rig.set_gauge(edit self, litres: NearReserve?) {
  @silent = if litres is none { [:fuel_litres] } else { [] }
  if litres is some(level) { @tower.microlitres = level * 1_000_000 }
}

// The model tower burns its fuel by the second, and knows nothing of the forecast.
test "the forecast for a day is 15% over what the equipment uses, to a tenth of a litre" {
  var rig = Rig(in_outage)
  (delivery, shed) = each((72h, 0), (9000h, 2))
  rig.delivery = delivery
  rig.run(24h)
  expect rig.controller.outputs().shed == shed

  // The forecast leaves out warming and cooling, and the charge that's left in the battery.
  unloaded = rig.tower.seconds_run_unloaded * 833
  stored = (rig.tower.battery_joules - in_outage.battery_joules) * 833 / 9000
  used =
    units.Litres.units((in_outage.microlitres - rig.tower.microlitres - unloaded - stored) / 1000)
  level = rig.config.fuel.reserve_litres + units.Litres.units(used.units * 115 / 100)
  expect shedding.fuel_lasts(level + 0.1, 24h, shed, rig.config)
  expect not shedding.fuel_lasts(level - 0.1, 24h, shed, rig.config)
}

test "the least fuel that's called enough keeps the link for 72 hours" {
  var level: Level = 10
  while not shedding.fuel_lasts(level, 72h, 2, site()) { level += 0.1 }
  var rig = Rig(Tower { ..in_outage, microlitres: level.units * 1000 })
  rig.run(72h)
  expect rig.tower.seconds_dark == 0
}

fn Rig.ask_for_test(edit self, seconds: load_test.Seconds) {
  @controller.take_test(load_test.Request { asked: Moment.epoch() + @now, seconds }, @now)
}

fn Rig.verdict(self) -> load_test.Verdict? {
  if @controller.tester.latest?.state is some(:ended(verdict, _)) { verdict } else { none }
}

fn Rig.run_until(edit self, phase: Phase) {
  for _ in 0..3600 {
    if @controller.engine.phase == phase { return }
    @run(1s)
  }

  expect @controller.engine.phase == phase
}

// With this little fuel, anything that was taken for an outage would shed.
test "a test passes once the generator has carried the tower for that long, and sheds nothing" {
  seconds = each(1, 600, 3600)
  var rig = Rig(Tower { microlitres: 30_000_000 }), carried = 0
  rig.ask_for_test(seconds)
  for _ in 0..seconds + 90 {
    rig.run(1s)
    if rig.is_on_generator() and rig.verdict() is none { carried += 1 }
    expect rig.tower.relays.equipment == [true; 4]
    expect not rig.controller.is_grid_out_of_reach(rig.now)
  }

  expect rig.verdict() == :passed and seconds <= carried <= seconds + 2
  rig.run(3m)
  expect rig.tower.relays == Relays {} and rig.tower.cranks == 1
  expect rig.controller.engine.attempts == 0
}

test "after a test the engine runs only for a charge, even if a restart ended it" {
  (percent, is_needed) = each((60, false), (35, true))
  var rig = Rig(Tower { has_grid: false, battery_joules: percent * tower.joules_per_percent })
  rig.ask_for_test(900)
  rig.run(15m)
  restarts = each(false, true)
  if restarts { rig.restart() }
  rig.run(5m)
  expect rig.verdict() == if restarts { :failed(:restart) } else { :passed }
  expect rig.tower.is_running == is_needed and rig.is_on_generator() == is_needed
}

test "a test of a generator that has the load counts from the latest request" {
  var rig = Rig(in_outage)
  rig.run(10m)
  for _ in 0..2 {
    rig.ask_for_test(100)
    rig.run(100s)
    expect rig.verdict() is none
  }

  rig.run(1s)
  expect rig.verdict() == :passed and rig.tower.cranks == 1
}

test "a test keeps the load when the charge that it joined ends" {
  var rig = Rig(in_outage)
  rig.run(2m)
  rig.tower.has_grid = true
  rig.ask_for_test(600)
  rig.run(601s)
  expect rig.verdict() == :passed and not rig.controller.is_grid_out_of_reach(rig.now)
}

test "a fault ends a test after one crank, and the same fault ends the next" {
  (broken, failure) = each(
    (Tower { will_start: false }, engine.Failure.no_start),
    (Tower { unloaded_volts: 120 }, engine.Failure.no_voltage),
    (Tower { loaded_volts: 400 }, engine.Failure.high_voltage),
    (Tower { grid_switch: Switch { is_closed: true, is_stuck: true } }, engine.Failure.no_load),
  )
  var rig = Rig(broken)
  for count in 1..=2 {
    rig.ask_for_test(60)
    rig.run(10m)
    expect rig.verdict() == :fault(failure)
    expect rig.tower.cranks == count and rig.controller.engine.attempts == count
  }
}

test "a stall, a sag, a hold or the reserve ends a test for good" {
  var rig = Rig(Tower {})
  rig.ask_for_test(600)
  rig.run(2m)
  verdicts: [load_test.Verdict] = [
    :fault(:stalled),
    :failed(:dropped_load),
    :failed(:held),
    :failed(:reserve),
  ]
  verdict = verdicts[each(0..4)]
  match verdict {
    :fault(_) => rig.tower.is_running = false
    :failed(:dropped_load) => rig.set_volts(120)
    :failed(:held) => rig.hold = :held
    else => rig.tower.microlitres = 9_000_000
  }

  rig.run(if verdict is :failed(:reserve) { 20s } else { 1s })
  rig.set_volts(230)
  (rig.hold, rig.tower.microlitres) = (:free, 500_000_000)
  rig.run(5m)
  expect rig.verdict() == verdict and rig.tower.relays == Relays {} and rig.tower.cranks == 1
}

test "a test waits out a cooling or a rest" {
  var rig = Rig(Tower {})
  rig.ask_for_test(10)
  rig.run_until(each(:cooling, :resting))
  rig.ask_for_test(10)
  rig.run(10m)
  expect rig.verdict() == :passed and rig.tower.cranks == 2
}

test "a test that can't start fails in ten seconds, even in a rest, and never cranks later" {
  var rig = Rig(Tower { will_start: false })
  rig.ask_for_test(10)
  rig.run_until(:resting)
  rig.run(each(0s, 1m))
  reason: load_test.Reason =
    each(:attempt_limit, :holds_unreadable, :engine_unreadable, :may_backfeed)
  sound = rig.tower
  match reason {
    :attempt_limit => rig.config.engine.attempt_limit = 1
    :holds_unreadable => rig.hold = :unknown
    :engine_unreadable => rig.silent = [:engine_running]
    else => rig.tower.weld_switches()
  }

  rig.ask_for_test(10)
  rig.run(10s)
  expect rig.verdict() == :failed(reason) and rig.tower.cranks == 1
  (rig.tower, rig.config, rig.hold, rig.silent) = (sound, site(), :free, [])
  rig.run(5m)
  expect rig.tower.cranks == 1
}

test "a keeper that was held up doesn't crank for a test when it wakes" {
  var rig = Rig(Tower {})
  rig.ask_for_test(10)
  rig.run(each(0s, 1s))
  rig.now += 1m
  rig.run(1m)
  expect rig.verdict() == :failed(:late) and rig.tower.cranks == 0
}

test "a restart as the engine cools after a test doesn't lead to another crank" {
  var rig = Rig(Tower {
    has_grid: false,
    battery_joules: 60 * tower.joules_per_percent,
    loaded_volts: each(400, 230),
  })

  rig.ask_for_test(10)
  for _ in 0..2 {
    rig.run_until(:cooling)
    rig.run(10s)
    rig.restart()
  }

  rig.run(15m)
  expect rig.tower.cranks == 1 and not rig.tower.is_running
}

type Defect = no_voltage | surges | stuck_switch
type Sequel = restart | grid_flips | hold(Hold) | engine_unreadable(Bool)

test "whatever follows a failed start, it stays counted, and isn't loaded if that was saved" (
  defect: Defect,
  is_test: Bool,
  is_saved: Bool,
  sequels: List<(Sequel, Seconds)>,
) {
  var rig = Rig(if is_test { Tower {} } else { in_outage })
  rig.config.engine.attempt_limit = 1
  match defect {
    :no_voltage => rig.set_volts(120)
    :surges => rig.tower.loaded_volts = 400
    :stuck_switch => rig.tower.generator_switch.is_stuck = true
  }

  if is_test { rig.ask_for_test(10) }
  rig.run_until(:warming)
  before_failure = rig.controller.checkpoint()
  rig.run_until(:cooling)
  rig.tower.unloaded_volts = 230
  if not is_saved { rig.restart_from(before_failure) }
  for (sequel, seconds) in sequels {
    match sequel {
      :restart => rig.restart()
      :grid_flips => rig.tower.has_grid = not rig.tower.has_grid
      :hold(hold) => rig.hold = hold
      :engine_unreadable(is_so) => rig.silent = if is_so {
        [:engine_running, :generator_volts]
      } else {
        []
      }
    }

    for _ in 0..seconds {
      rig.run(1s)
      expect rig.controller.checkpoint().attempts == 1
        and not (is_saved and rig.tower.relays.generator)
    }
  }

  rig.run(10m)
  expect rig.controller.engine.is_locked_out(rig.config.engine) and not rig.tower.is_running
}

test "a start that a restart finds under way is good only once it has carried the load" {
  var rig = Rig(in_outage)
  rig.run_until(each(:warming, :supplying))
  rig.restart()
  rig.run_until(:supplying)
  (time, attempts) = each((299s, 1), (300s, 0))
  rig.run(time)
  rig.hold = :held
  rig.run(5m)
  expect rig.controller.engine.attempts == attempts

  // The next start is this keeper's own, so it's good as soon as it isn't needed.
  rig.hold = :free
  rig.run_until(:supplying)
  rig.hold = :held
  rig.run(1s)
  expect rig.controller.engine.attempts == 0
}

test "a restart doesn't give the fuel back to a failed engine that's running down" {
  var rig = Rig(in_outage)
  rig.run(each(0s, 10m))  // Its start may have been good.
  rig.tower.loaded_volts = 400
  rig.run_until(:resting)
  rig.tower.is_running = true
  rig.restart()
  expect rig.controller.engine.phase == :resting
}
