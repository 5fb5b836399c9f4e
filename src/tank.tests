import ./demand { Demand }
import ./samples { site }

// The readings are a minute apart, so each one is the level.
test "the engine stops at the reserve, and a wobbling gauge doesn't start it again" {
  demand = Demand { charging_since: 0s }
  var tank = Tank.resume(false, none, 0s)
  steps: [(Level?, Bool)] = [
    (none, true),
    (10.1, true),
    (10, false),
    (15, false),
    (none, false),
    (15.1, true),
  ]
  for minute, (level, is_needed) in steps {
    tank.observe(level, 1m * minute, site().fuel)
    expect demand.needs_generator(tank) == is_needed
  }
}
