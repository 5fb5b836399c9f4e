// What the engineer sets for one site, in config.json.
import json { Json }
import time
import ./units { BurnRate, Level, Percent, Volts, Watts }

pub type Period = time.Seconds where it >= 1s, "must be at least 1 second"

pub data Config is Json {
  supply: Supply = Supply {},
  battery: Battery = Battery {},
  engine: Engine = Engine {},
  fuel: Fuel,
  equipment: Equipment,
}
  where equipment.in_order().sum(load => load.watts) <= fuel.generator_watts,
    "the equipment draws more than generator_watts",
    equipment.in_order().all(load => battery.allows(load.off_percent)),
    "off_percent must be at least cutoff_percent and below start_percent"

// The voltage range applies to both the grid and the generator.
pub data Supply { min_volts: Volts = 180, max_volts: Volts = 260, grid_return_seconds: Period = 5m }
  where 0 < min_volts < max_volts, "min_volts must be above 0 and below max_volts"

pub fn Supply.is_good(self, volts: Volts?) -> Bool {
  volts is some(seen) and @min_volts <= seen <= @max_volts
}

pub data Battery {
  cutoff_percent: Percent = 10,
  low_percent: Percent = 25,
  start_percent: Percent = 40,
  stop_percent: Percent = 90,
}
  where cutoff_percent < low_percent < start_percent < stop_percent,
    "the levels must rise from cutoff_percent through low_percent and start_percent to stop_percent"

fn Battery.allows(self, off_percent: Percent?) -> Bool {
  level = off_percent else return true
  @cutoff_percent <= level < @start_percent
}

pub type AttemptLimit = Size where it >= 1

// With less, the switches could never settle, and every start would fail.
pub type LoadTimeout = time.Seconds where it >= 10s, "must be at least 10 seconds"

pub data Engine {
  attempt_limit: AttemptLimit = 3,
  crank_timeout_seconds: Period = 10s,
  rest_seconds: Period = 30s,
  warm_seconds: Period = 1m,
  warm_timeout_seconds: Period = 3m,
  load_timeout_seconds: LoadTimeout = 30s,
  prove_seconds: Period = 5m,
  run_timeout_seconds: Period = 8h,
  cool_seconds: Period = 3m,
} where warm_seconds < warm_timeout_seconds, "warm_seconds must be below warm_timeout_seconds"

// The generator burns `litres_per_hour` while it delivers `generator_watts` to the equipment and
// the battery together.
pub data Fuel {
  litres_per_hour: BurnRate,
  generator_watts: Watts,
  reserve_litres: Level = 10,
  gauge_tolerance_litres: Level = 5,  // from the top of its wobble to the bottom
  burn_tolerance_percent: Percent = 15,
  delivery_interval_seconds: Period = 72h,
}

const name_characters = ascii_set("abcdefghijklmnopqrstuvwxyz0123456789_-")

// It has to fit in the name of the relay's file.
pub type Name = Text
  where 1 <= it.size <= 200 and it.bytes.all(byte => name_characters.has(byte)),
    "must be 1 to 200 lower-case letters, digits, dashes or underscores"

pub data Load { name: Name, watts: Watts, off_percent: Percent? = none }

Load is Json { null_is_none = false }

// The link has a field of its own, so that no config can put anything after it.
pub data Equipment { minor: List<Load> = [], major: List<Load> = [], link: Load }
  where are_names_distinct(minor + major + [link]), "two pieces of equipment have the same name"

fn are_names_distinct(loads: [Load]) -> Bool {
  Set.of(loads.map(load => load.name)).size == loads.size
}

// Lists all the equipment, in the order that it's shed.
pub fn Equipment.in_order(self) -> List<Load> { @minor + @major + [@link] }

// Lists each item's battery level, in the same order.
pub fn Config.off_percents(self) -> List<Percent> {
  @equipment.minor.map(load => load.off_percent else @battery.low_percent)
    + @equipment.major.map(load => load.off_percent else @battery.low_percent)
    + [@equipment.link.off_percent else @battery.cutoff_percent]
}
