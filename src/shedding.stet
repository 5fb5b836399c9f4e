// Decides how much equipment to switch off. The answer is only ever a count of items from the front
// of the configured order, so nothing can be shed out of turn.
import ./config { Config, Equipment, Fuel }
import ./units { Level, Percent }

// A delivery that's overdue, or that nobody has announced, is taken to be a whole interval away.
pub fn time_to_delivery(delivery: Moment?, today: Moment, config: Config) -> Duration {
  claim result > 0s
  claim if delivery is some(due) and due > today {
    today + result == due
  } else {
    result == config.fuel.delivery_interval_seconds
  }

  if delivery is some(due) and due > today { return due - today }
  config.fuel.delivery_interval_seconds
}

spec fn watts_left_on(equipment: Equipment, shed: Int) -> Int {
  in_order = equipment.minor + equipment.major + [equipment.link]
  in_order[shed.clamp(0, in_order.size)..].sum(load => load.watts)
}

// Says whether the fuel above the reserve holds the energy that the equipment will draw, apart from
// the first `shed` items. A litre gives generator_watts for 1 / litres_per_hour of an hour, but
// the burn may run over by its tolerance.
pub spec fn is_enough(millilitres: Int, time: Duration, shed: Int, config: Config) -> Bool {
  joules_needed = watts_left_on(config.equipment, shed) * time.seconds()
  joules_in_an_hour = config.fuel.generator_watts * 3600
  joules_needed * config.fuel.litres_per_hour.units * (100 + config.fuel.burn_tolerance_percent)
    <= (millilitres - config.fuel.reserve_litres.units) * joules_in_an_hour * 100
}

// Says whether this much fuel would carry the tower for that long, with `shed` minor items
// switched off and no help from the grid. The battery stores what the equipment doesn't draw, so
// the engine runs for the share of the time that the equipment is of its output.
pub fn fuel_lasts(level: Level, time: Duration, shed: Size, config: Config) -> Bool {
  claim result == is_enough(level.units, time, shed, config)

  watts = config.equipment.minor[shed..].sum(load => load.watts)
    + config.equipment.major.sum(load => load.watts)
    + config.equipment.link.watts
  prove watts == watts_left_on(config.equipment, shed)
  can_supply(level, time, watts, config.fuel)
}

// Says whether this much fuel would last an engine that never stops.
pub fn fuel_lasts_nonstop(level: Level, time: Duration, config: Config) -> Bool {
  can_supply(level, time, config.fuel.generator_watts, config.fuel)
}

fn can_supply(level: Level, time: Duration, watts: Int, fuel: Fuel) -> Bool {
  rate = fuel.litres_per_hour.units * (100 + fuel.burn_tolerance_percent)
  usable = i128(level.units - fuel.reserve_litres.units)
  i128(rate) * time.seconds() * watts <= usable * 100 * 3600 * fuel.generator_watts
}

pub data Outlook {
  has_grid: Bool,
  has_generator: Bool,
  battery: Percent?,
  fuel: Level?,
  time_to_delivery: Duration,
}

pub type Shedding { pub readonly for_fuel: Size = 0, pub readonly for_battery: Size = 0 }

pub fn Shedding.new() -> Shedding { Shedding {} }

// Takes over the first `shed` items, which an earlier run left off. Each comes back only when it
// would have without the restart. If they may have been shed for either reason, both are assumed.
pub fn Shedding.resume(shed: Size, config: Config) -> Shedding {
  claim result.count() == shed
  claim if shed > config.equipment.minor.size { result.for_battery == shed }
  claim result.for_fuel == min(shed, config.equipment.minor.size)
  claim result.is_recognizable(config)

  // If no item has a level of its own, the battery sheds nothing less than all before the link.
  claim if has_default_levels(config) {
    Equipment { minor: minors, major: majors, .. } = config.equipment
    is_for_battery = shed > minors.size or shed == minors.size + majors.size
    result.for_battery == if is_for_battery { shed } else { 0 }
  }

  minor = config.equipment.minor.size
  low = config.battery.low_percent

  // The battery takes the items at `low_percent` together, so if only minor ones among them are
  // off, those went for fuel.
  is_partly_fuel = shed <= minor and shed < count_due(low, config)
  Shedding {
    for_fuel: min(shed, minor),
    for_battery: if is_partly_fuel { min(shed, count_due(low + 1, config)) } else { shed },
  }
}

pub fn Shedding.count(self) -> Size { max(@for_fuel, @for_battery) }

// Says that what's off for the battery can't be mistaken for shedding for fuel alone. That's so
// after every restart, and every update keeps it so.
pub spec fn Shedding.is_recognizable(self, config: Config) -> Bool {
  low = config.battery.low_percent
  @for_battery > config.equipment.minor.size
    or @for_battery <= count_due(low + 1, config)
    or @for_battery >= count_due(low, config)
}

// Whatever was off for the battery is still held for it after a restart, whatever was off for fuel.
pub proof fn restart_keeps_off(before: Shedding, config: Config) {
  require before.is_recognizable(config)
  claim Shedding.resume(before.count(), config).for_battery >= before.for_battery
}

// Only minor equipment is ever off to save fuel, and none while the grid is there.
pub spec fn sheds_for_fuel(
  before: Shedding,
  after: Shedding,
  outlook: Outlook,
  config: Config,
) -> Bool {
  minor = config.equipment.minor.size
  (shed, time) = (after.for_fuel, outlook.time_to_delivery)
  if outlook.has_grid { return shed == 0 }
  level = outlook.fuel else return shed == minor
  cautious = max(level.units - config.fuel.gauge_tolerance_litres.units, 0)

  // The fuel lasts, or all the minor equipment is off.
  is_shed_enough = shed == minor or (shed < minor and is_enough(level.units, time, shed, config))

  // An item goes off only if the fuel wouldn't last with it on.
  goes_off_rightly = shed <= before.for_fuel or not is_enough(level.units, time, shed - 1, config)

  // It comes back when the fuel would last with a gauge's tolerance to spare, and no sooner.
  comes_back = shed == 0 or not is_enough(cautious, time, shed - 1, config)
  waits = shed >= min(before.for_fuel, minor) or is_enough(cautious, time, shed, config)
  is_shed_enough and goes_off_rightly and comes_back and waits
}

// The battery level of the item at this place in the order.
pub spec fn level_of(place: Int, config: Config) -> Int {
  Equipment { minor, major, link } = config.equipment
  if 0 <= place < minor.size {
    minor[place].off_percent else config.battery.low_percent
  } else if minor.size <= place < minor.size + major.size {
    major[place - minor.size].off_percent else config.battery.low_percent
  } else {
    link.off_percent else config.battery.cutoff_percent
  }
}

// With no supply, each item is off at its level or below. It goes sooner only to keep the order. It
// comes back with a supply or a battery above its start level, and no sooner.
pub spec fn sheds_for_battery(
  before: Shedding,
  after: Shedding,
  outlook: Outlook,
  config: Config,
) -> Bool {
  items = config.equipment.minor.size + config.equipment.major.size + 1
  (was, shed) = (before.for_battery, after.for_battery)
  if outlook.has_grid or outlook.has_generator { return shed == 0 }
  percent = outlook.battery else return shed == was
  if percent > config.battery.start_percent { return shed == 0 }
  is_shed_enough = every place in shed..items { percent > level_of(place, config) }
  goes_off_rightly = was < shed <= items and percent <= level_of(shed - 1, config)
  is_shed_enough and (shed == was or goes_off_rightly)
}

spec fn has_default_levels(config: Config) -> Bool {
  Equipment { minor, major, link } = config.equipment
  link.off_percent is none
    and every load in minor { load.off_percent is none }
    and every load in major { load.off_percent is none }
}

// With no `off_percent`, everything but the link goes at the low level, and the link at the cutoff.
spec fn sheds_by_default(
  before: Shedding,
  after: Shedding,
  outlook: Outlook,
  config: Config,
) -> Bool {
  before_link = config.equipment.minor.size + config.equipment.major.size
  levels = config.battery
  after.for_battery == match outlook.battery {
    _ if outlook.has_grid or outlook.has_generator => 0
    some(percent) if percent > levels.start_percent => 0
    some(percent) if percent <= levels.cutoff_percent => before_link + 1
    some(percent) if percent <= levels.low_percent => max(before.for_battery, before_link)
    else => before.for_battery
  }
}

pub fn Shedding.update(edit self, outlook: Outlook, config: Config) {
  spec minor = config.equipment.minor.size
  spec before_link = minor + config.equipment.major.size

  claim sheds_for_fuel(old self, self, outlook, config)
  claim sheds_for_battery(old self, self, outlook, config)
  claim if has_default_levels(config) and old @for_battery <= before_link + 1 {
    sheds_by_default(old self, self, outlook, config)
  }

  claim if (old self).is_recognizable(config) { @is_recognizable(config) }

  // Nothing is off while the grid is there, and only minor equipment while the generator is.
  claim if outlook.has_grid { @count() == 0 }
  claim @for_fuel <= minor
  claim if outlook.has_generator { @count() <= minor }

  // The link is switched off only when the battery is all that's left, and is at the link's level.
  claim if @count() > before_link and old @count() <= before_link {
    not outlook.has_grid
      and not outlook.has_generator
      and outlook.battery is some(percent)
      and percent <= (config.equipment.link.off_percent else config.battery.cutoff_percent)
  }

  @for_fuel = shed_for_fuel(@for_fuel, outlook, config)
  @for_battery = shed_for_battery(@for_battery, outlook, config)
}

fn shed_for_fuel(already_shed: Size, outlook: Outlook, config: Config) -> Size {
  if outlook.has_grid { return 0 }
  minor = config.equipment.minor.size
  level = outlook.fuel else return minor
  time = outlook.time_to_delivery

  // An item comes back only once there's fuel to spare, so a wobbling gauge doesn't cycle it.
  cautious_level = max(level - config.fuel.gauge_tolerance_litres, 0)
  var shed = min(already_shed, minor)
  spec start = shed
  while shed > 0 and fuel_lasts(cautious_level, time, shed - 1, config) {
    invariant shed == start or is_enough(cautious_level.units, time, shed, config)

    shed -= 1
  }

  spec restored = shed
  while shed < minor and not fuel_lasts(level, time, shed, config) {
    invariant shed == restored
      or (restored == start and not is_enough(level.units, time, shed - 1, config))

    shed += 1
  }

  shed
}

// A battery's reading recovers when its load is removed, so what has been shed stays off until
// there's power again, or something else has recharged it.
fn shed_for_battery(shed: Size, outlook: Outlook, config: Config) -> Size {
  if outlook.has_grid or outlook.has_generator { return 0 }
  percent = outlook.battery else return shed
  if percent > config.battery.start_percent { 0 } else { max(shed, count_due(percent, config)) }
}

// Returns how many items have to be off with the battery at this level. The order outranks the
// levels, so an item that's due takes those before it along.
fn count_due(percent: Int, config: Config) -> Size {
  spec items = config.equipment.minor.size + config.equipment.major.size + 1

  claim result == 0 or (result <= items and percent <= level_of(result - 1, config))
  claim every place in result..items { percent > level_of(place, config) }

  last = config.off_percents().find_last_where(level => percent <= level) else return 0
  last + 1
}
