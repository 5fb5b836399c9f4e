// The fuel's level, and the stop at the reserve. A diesel that runs dry has to be bled by hand, so
// it's stopped before that, and doesn't run again until the tank has been refilled.
import ./config { Fuel }
import ./gauge { Gauge }
import ./units { Level, Uptime }

// Says whether this keeper began the stop, or an earlier one did.
pub type Stop = own | inherited

pub type Tank { pub readonly gauge: Gauge<Level>, pub readonly stop: Stop? }

// It needs a first reading, since a reset that's waiting is taken before the first step.
pub fn Tank.resume(was_out_of_fuel: Bool, reading: Level?, now: Uptime) -> Tank {
  var tank = Tank {
    gauge: gauge.for_fuel(now),
    stop: if was_out_of_fuel { :inherited } else { none },
  }

  tank.gauge.observe(reading, now)
  tank
}

pub fn Tank.is_out_of_fuel(self) -> Bool {
  // The controller's rules are stated in terms of this.
  claim result == (@stop == :own or @stop == :inherited)

  @stop is not none
}

pub fn Tank.observe(edit self, reading: Level?, now: Uptime, fuel: Fuel) {
  claim if @gauge.level() is some(litres) and litres <= fuel.reserve_litres { @is_out_of_fuel() }

  // Nothing but a level at the reserve stops the engine for lack of fuel.
  claim if @is_out_of_fuel() and not old @is_out_of_fuel() {
    @gauge.level() is some(litres) and litres <= fuel.reserve_litres
  }

  @gauge.observe(reading, now)

  // The level has to rise by more than the gauge can wobble. Just after a restart even a splash can
  // move it, so an earlier keeper's stop first waits for enough readings.
  refilled = fuel.reserve_litres + fuel.gauge_tolerance_litres
  if @stop == :inherited and @gauge.has_mostly_read(level => level > refilled) { @stop = :own }

  litres = @gauge.level() else return
  if @stop == :own and litres > refilled { @stop = none }
  if @stop is none and litres <= fuel.reserve_litres { @stop = :own }
}

// While the level is unknown, the engineer's reset stands for a refill.
pub fn Tank.reset(edit self) {
  if @is_out_of_fuel() and @gauge.level() is none {
    @stop = none
    @gauge.forget()  // Its old readings mustn't count if it comes back.
  }
}
