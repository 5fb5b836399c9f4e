// Decides whether the tower needs the generator. The battery carries the tower through an outage,
// and the generator runs only to recharge it, which takes far less fuel than running all the time.
import ./config { Config, Supply }
import ./tank { Tank }
import ./units { Percent, Uptime, Volts }

// Remembers when the grid was last seen out of its range, or couldn't be read.
pub data Grid { last_bad: Uptime? = none }

pub fn Grid.observe(edit self, volts: Volts?, now: Uptime, supply: Supply) {
  // A bad reading counts at once, and the grid isn't trusted again until a full return time has
  // passed without another.
  claim every later: Uptime {
    if later >= now {
      @is_steady(later, supply)
        == if volts is some(seen) and supply.min_volts <= seen <= supply.max_volts {
          (old self).is_steady(later, supply)
        } else {
          later - now >= supply.grid_return_seconds
        }
    }
  }

  if not supply.is_good(volts) { @last_bad = now }
}

pub fn Grid.is_steady(self, now: Uptime, supply: Supply) -> Bool {
  last_bad = @last_bad else return true
  now - last_bad >= supply.grid_return_seconds
}

pub data Demand { charging_since: Uptime? = none }

pub fn Demand.is_charging(self) -> Bool { @charging_since is not none }

pub fn Demand.needs_generator(self, tank: Tank) -> Bool {
  claim result == (@charging_since is not none and tank.stop is none)

  @is_charging() and not tank.is_out_of_fuel()
}

pub fn Demand.update(edit self, has_grid: Bool, battery: Percent?, now: Uptime, config: Config) {
  claim if has_grid { not @is_charging() }

  // The battery is never left to run down, even if its sensor has failed.
  claim if not has_grid
      and not (battery is some(percent) and percent > config.battery.start_percent) {
    @is_charging()
  }

  // Without a steady grid, only a full battery or the run's timeout ends a charge.
  claim if not has_grid and old @charging_since is some(since) and @charging_since is none {
    (battery is some(percent) and percent >= config.battery.stop_percent)
      or now - since >= config.engine.run_timeout_seconds
  }

  if has_grid {
    @charging_since = none
  } else if battery is some(percent) and percent > config.battery.start_percent {
    since = @charging_since else return
    is_full = percent >= config.battery.stop_percent
    if is_full or now - since >= config.engine.run_timeout_seconds { @charging_since = none }
  } else {
    @charging_since = @charging_since else now
  }
}
