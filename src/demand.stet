// Decides whether the tower needs the generator. The battery carries the tower through an outage,
// and the generator runs only to recharge it, which takes far less fuel than running all the time.
import ./config { Config, Supply }
import ./units { Level, Percent, Uptime, Volts }

// Remembers when the grid was last seen out of its range, or couldn't be read.
pub data Grid { last_bad: Uptime? = none }

pub fn Grid.observe(edit self, volts: Volts?, now: Uptime, supply: Supply) {
  // A bad reading counts at once, and the grid isn't trusted again until a full return time has
  // passed without another.
  claim every later: Uptime {
    if later >= now {
      @is_steady(later, supply)
        == if volts is some(seen) and supply.min_volts <= seen <= supply.max_volts {
          (old self).is_steady(later, supply)
        } else {
          later - now >= supply.grid_return_seconds
        }
    }
  }

  if not supply.is_good(volts) { @last_bad = now }
}

pub fn Grid.is_steady(self, now: Uptime, supply: Supply) -> Bool {
  last_bad = @last_bad else return true
  now - last_bad >= supply.grid_return_seconds
}

pub data Demand { charging_since: Uptime? = none, is_out_of_fuel: Bool = false }

pub fn Demand.is_charging(self) -> Bool { @charging_since is not none }
pub fn Demand.needs_generator(self) -> Bool { @is_charging() and not @is_out_of_fuel }

pub fn Demand.update(edit self, has_grid: Bool, battery: Percent?, now: Uptime, config: Config) {
  claim if has_grid { not @needs_generator() }

  // The battery is never left to run down while there's fuel, even if its sensor has failed.
  claim if not has_grid and not @is_out_of_fuel {
    if not (battery is some(percent) and percent > config.battery.start_percent) {
      @needs_generator()
    }
  }

  // Without a steady grid, only a full battery or the run's timeout ends a charge.
  claim if not has_grid and old @charging_since is some(since) and @charging_since is none {
    (battery is some(percent) and percent >= config.battery.stop_percent)
      or now - since >= config.engine.run_timeout_seconds
  }

  if has_grid {
    @charging_since = none
  } else if battery is some(percent) and percent > config.battery.start_percent {
    since = @charging_since else return
    is_full = percent >= config.battery.stop_percent
    if is_full or now - since >= config.engine.run_timeout_seconds { @charging_since = none }
  } else {
    @charging_since = @charging_since else now
  }
}

// A diesel that runs dry has to be bled by hand, so it is stopped at the reserve. The level has to
// rise by more than the gauge can wobble before the engine may run again.
pub fn Demand.observe_fuel(edit self, level: Level?, config: Config) {
  claim if level is some(litres) and litres <= config.fuel.reserve_litres { not @needs_generator() }

  // Nothing but a level at the reserve stops the engine for lack of fuel.
  claim if old @needs_generator() and not @needs_generator() {
    level is some(litres) and litres <= config.fuel.reserve_litres
  }

  litres = level else return
  margin = if @is_out_of_fuel { config.fuel.gauge_tolerance_litres } else { 0 }
  @is_out_of_fuel = litres <= config.fuel.reserve_litres + margin
}
