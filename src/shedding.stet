// Decides how much equipment to switch off. The answer is only ever a count of items from the front
// of the configured order, so nothing can be shed out of turn.
import ./config { Config }
import ./units { Level, Percent }

// A delivery that's overdue, or that nobody has announced, is taken to be a whole interval away.
pub fn time_to_delivery(delivery: Moment?, today: Moment, config: Config) -> Duration {
  if delivery is some(due) and due > today { return due - today }
  config.fuel.delivery_interval_seconds
}

// Says whether this much fuel would carry the tower for that long, with `shed` minor items
// switched off and no help from the grid. The battery stores what the equipment doesn't draw, so
// the engine runs for the share of the time that the equipment is of its output.
pub fn fuel_lasts(level: Level, time: Duration, shed: Size, config: Config) -> Bool {
  watts = config.equipment.minor[shed..].sum(load => load.watts)
    + config.equipment.major.sum(load => load.watts)
    + config.equipment.link.watts
  burned = i128(config.fuel.litres_per_hour.units) * time.seconds() * watts
  usable = i128(level.units - config.fuel.reserve_litres.units)
  burned <= usable * 3600 * config.fuel.generator_watts
}

pub data Outlook {
  has_grid: Bool,
  has_generator: Bool,
  battery: Percent?,
  fuel: Level?,
  time_to_delivery: Duration,
}

pub type Shedding { pub readonly for_fuel: Size = 0, pub readonly for_battery: Size = 0 }

pub fn Shedding.new() -> Shedding { Shedding {} }

// Takes over the first `shed` items, which an earlier run left off. Each comes back only when it
// would have without the restart. If they may have been shed for either reason, both are assumed.
pub fn Shedding.resume(shed: Size, config: Config) -> Shedding {
  claim result.count() == shed
  claim if shed > config.equipment.minor.size { result.for_battery == shed }

  minor = config.equipment.minor.size
  is_for_battery = shed > minor or shed == minor + config.equipment.major.size
  Shedding { for_fuel: min(shed, minor), for_battery: if is_for_battery { shed } else { 0 } }
}

pub fn Shedding.count(self) -> Size { max(@for_fuel, @for_battery) }

pub fn Shedding.update(edit self, outlook: Outlook, config: Config) {
  spec minor = config.equipment.minor.size
  spec before_link = minor + config.equipment.major.size

  // Nothing is off while the grid is there, and only minor equipment is ever off to save fuel.
  claim if outlook.has_grid { @count() == 0 }
  claim @for_fuel <= minor
  claim if outlook.has_generator { @count() <= minor }

  // Either the fuel lasts or all the minor equipment is off, and an item is switched off only if
  // the fuel wouldn't last with it on.
  claim if not outlook.has_grid and outlook.fuel is some(level) {
    (@for_fuel == minor or fuel_lasts(level, outlook.time_to_delivery, @for_fuel, config))
      and (@for_fuel <= old @for_fuel
        or not fuel_lasts(level, outlook.time_to_delivery, @for_fuel - 1, config))
  }

  // The link is switched off only when the battery is all that's left, and is at its cutoff.
  claim if @count() > before_link and old @count() <= before_link {
    not outlook.has_grid
      and not outlook.has_generator
      and outlook.battery is some(percent)
      and percent <= config.battery.cutoff_percent
  }

  @for_fuel = shed_for_fuel(@for_fuel, outlook, config)
  @for_battery = shed_for_battery(@for_battery, outlook, config)
}

fn shed_for_fuel(already_shed: Size, outlook: Outlook, config: Config) -> Size {
  if outlook.has_grid { return 0 }
  minor = config.equipment.minor.size
  level = outlook.fuel else return minor
  time = outlook.time_to_delivery

  // An item comes back only once there's fuel to spare, so a wobbling gauge doesn't cycle it.
  cautious_level = max(level - config.fuel.gauge_tolerance_litres, 0)
  var shed = min(already_shed, minor)
  while shed > 0 and fuel_lasts(cautious_level, time, shed - 1, config) { shed -= 1 }
  while shed < minor and not fuel_lasts(level, time, shed, config) { shed += 1 }
  shed
}

// A battery's reading recovers when its load is removed, so what has been shed stays off until
// there's power again, or something else has recharged it.
fn shed_for_battery(shed: Size, outlook: Outlook, config: Config) -> Size {
  if outlook.has_grid or outlook.has_generator { return 0 }
  percent = outlook.battery else return shed
  before_link = config.equipment.minor.size + config.equipment.major.size
  if percent <= config.battery.cutoff_percent { return before_link + 1 }
  if percent <= config.battery.low_percent { return max(shed, before_link) }
  if percent > config.battery.start_percent { 0 } else { shed }
}
