// A model of the sample site's hardware, which fails the test if it's ever treated in a way that
// the spec forbids. It shares none of the keeper's logic.
import ./controller { Readings }
import ./transfer { Switches }
import ./units

// The equipment is in the configured order.
pub data Relays {
  fuel: Bool = false,
  starter: Bool = false,
  grid: Bool = true,
  generator: Bool = false,
  equipment: [Bool; 4] = [true; 4],
}

// A switch follows its relay two seconds late, unless it's stuck.
pub data Switch { is_closed: Bool, is_stuck: Bool = false, travel: Int = 0 }

fn Switch.pass_second(edit self, relay: Bool) {
  @travel = if relay == @is_closed or @is_stuck { 0 } else { @travel + 1 }
  if @travel >= 2 { @is_closed = relay }
}

const equipment_watts = [300, 1200, 1200, 300]
pub const joules_per_percent = 360_000  // The battery holds 10 kWh.

pub data Tower {
  has_grid: Bool = true,
  will_start: Bool = true,
  unloaded_volts: Int = 230,
  loaded_volts: Int = 230,
  battery_joules: Int = 100 * joules_per_percent,
  microlitres: Int = 500_000_000,
  grid_switch: Switch = Switch { is_closed: true },
  generator_switch: Switch = Switch { is_closed: false },
  relays: Relays = Relays {},
  is_running: Bool = false,
  seconds_cranked: Int = 0,
  cranks: Int = 0,
  cranks_since_firing: Int = 0,
  seconds_run: Int = 0,
  seconds_run_unloaded: Int = 0,
  seconds_since_firing: Int = 0,
  seconds_since_release: Int = 0,
  seconds_joined: Int = 0,        // how long both switches have been closed
  seconds_on_bad_volts: Int = 0,  // how long the generator has been held on while out of range
  seconds_dark: Int = 0,          // how long the link has been without power
}

pub fn Tower.set_relays(edit self, relays: Relays) {
  if relays.generator and not @relays.generator { expect not @grid_switch.is_closed }
  expect not (relays.generator and relays.grid)

  // The engine warms for a minute and cools for three, give or take the second that a relay takes.
  if relays.generator and not @generator_switch.is_closed { expect @seconds_since_firing >= 59 }
  if @is_running and not relays.fuel and @seconds_joined < 5 {
    expect @seconds_since_release >= 179
  }

  expect relays.equipment.is_sorted()
  if relays.starter and not @relays.starter {
    @cranks += 1
    @cranks_since_firing += 1
    expect not @is_running and @cranks_since_firing <= 3
  }

  @relays = relays
}

fn Tower.is_joined(self) -> Bool { @grid_switch.is_closed and @generator_switch.is_closed }

// Nothing else may bring both switches to be closed at once.
pub fn Tower.weld_switches(edit self) {
  @grid_switch = Switch { is_closed: true, is_stuck: true }
  @generator_switch = @grid_switch
}

pub fn Tower.pass_second(edit self) {
  was_joined = @is_joined()
  @grid_switch.pass_second(@relays.grid)
  @generator_switch.pass_second(@relays.generator)
  expect was_joined or not @is_joined()
  @seconds_joined = if @is_joined() { @seconds_joined + 1 } else { 0 }

  @seconds_cranked = if @relays.starter { @seconds_cranked + 1 } else { 0 }
  has_fired = @will_start and @seconds_cranked >= 3
  @is_running = (@is_running or has_fired) and @relays.fuel and @microlitres > 0
  @seconds_since_firing = if @is_running { @seconds_since_firing + 1 } else { 0 }
  @seconds_since_release = if @relays.generator { 0 } else { @seconds_since_release + 1 }
  if @is_running {
    @cranks_since_firing = 0
    @seconds_run += 1
    if not @generator_switch.is_closed { @seconds_run_unloaded += 1 }
    @microlitres = max(@microlitres - 833, 0)
  }

  // The keeper has two seconds to see a bad voltage and release the switch.
  is_usable = 180 <= @generator_volts() <= 260
  is_held_on = @relays.generator and @generator_switch.is_closed
  @seconds_on_bad_volts = if is_held_on and not is_usable { @seconds_on_bad_volts + 1 } else { 0 }
  expect @seconds_on_bad_volts <= 2

  is_fed = (@has_grid and @grid_switch.is_closed) or (is_usable and @generator_switch.is_closed)
  var watts = if is_fed { 9000 } else { 0 }
  for index, is_on in @relays.equipment {
    if is_on { watts -= equipment_watts[index] }
  }

  @battery_joules = (@battery_joules + watts).clamp(0, 100 * joules_per_percent)
  if @battery_joules == 0 or not @relays.equipment[3] { @seconds_dark += 1 }
}

pub fn Tower.generator_volts(self) -> Int {
  if not @is_running { return 0 }
  if @generator_switch.is_closed { @loaded_volts } else { @unloaded_volts }
}

pub fn Tower.percent(self) -> Int { @battery_joules / joules_per_percent }

pub fn Tower.readings(self) -> Readings {
  Readings {
    grid_volts: if @has_grid { 230 } else { 0 },
    generator_volts: @generator_volts(),
    battery: @percent(),
    fuel: units.Litres.units(@microlitres / 1000),
    engine_running: @is_running,
    switches: Switches {
      grid: if @grid_switch.is_closed { :closed } else { :open },
      generator: if @generator_switch.is_closed { :closed } else { :open },
    },
  }
}

// An outage has just brought the battery down to the level at which the generator starts.
pub const in_outage = Tower { has_grid: false, battery_joules: 40 * joules_per_percent }

pub const wont_start = Tower { ..in_outage, will_start: false }
