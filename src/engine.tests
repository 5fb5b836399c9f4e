import ./samples { site }

const dead = Inputs {
  hold: :free,
  is_running: false,
  has_voltage: false,
  is_voltage_high: false,
  is_connected: false,
  may_backfeed: false,
  saved_attempts: none,
}

const turning = Inputs { ..dead, is_running: true }
const ready = Inputs { ..turning, has_voltage: true }
const carrying = Inputs { ..ready, is_connected: true }

// An engine that's stepped each second, with a disk that saves at once.
type Bench { engine: Engine, now: Uptime = 0s, limits: config.Engine = site().engine }

fn Bench.new(attempts: Size = 0) -> Bench {
  Bench { engine: Engine.resume(attempts, :without_fuel, 0s) }
}

fn Bench.step(edit self, seen: Inputs, is_needed: Bool = true) {
  @now += 1s
  @engine.step(
    is_needed,
    Inputs { ..seen, saved_attempts: @engine.attempts_to_save() },
    @now,
    @limits,
  )
}

// Returns how long it takes to reach this phase, or none if it takes over an hour.
fn Bench.until(edit self, phase: Phase, seen: Inputs, is_needed: Bool = true) -> Duration? {
  began = @now
  while @engine.phase != phase {
    if @now - began > 1h { return none }
    @step(seen, is_needed)
  }

  @now - began
}

fn Bench.supplying() -> Bench {
  var bench = Bench()
  expect bench.until(:cranking, dead) == 2s
  expect bench.until(:warming, ready) == 1s
  expect bench.until(:loading, ready) == 1m
  expect bench.until(:supplying, carrying) == 1s
  bench
}

test "a run goes through cranking, warming, loading and cooling" {
  var bench = Bench.supplying()
  expect bench.until(:cooling, ready, is_needed: false) == 1s
  expect bench.until(:resting, ready, is_needed: false) == 3m
  expect bench.until(:stopped, dead, is_needed: false) == 30s
  expect bench.engine.attempts == 0 and bench.engine.failure is none
}

test "a dead engine is cranked three times, with a rest after each" {
  var bench = Bench()
  for attempt in 1..=3 {
    expect bench.until(:cranking, dead) == if attempt == 1 { 2s } else { 32s }
    expect not bench.engine.is_locked_out(bench.limits)
    expect bench.until(:resting, dead) == 10s
  }

  expect bench.until(:cranking, dead) is none
  expect bench.engine.is_locked_out(bench.limits) and bench.engine.failure == :no_start
}

test "an engine that fires and dies uses up its attempts too" {
  var bench = Bench()
  for _ in 0..3 {
    expect bench.until(:cranking, dead) is not none
    expect bench.until(:supplying, carrying) is not none
    expect bench.until(:resting, dead) == 1s and bench.engine.failure == :stalled
  }

  expect bench.until(:cranking, dead) is none
}

test "five minutes under load clear the count" {
  var bench = Bench.supplying()
  for _ in 0..299 { bench.step(carrying) }
  expect bench.engine.attempts == 1
  bench.step(carrying)
  expect bench.engine.attempts == 0
}

test "a start that turns out not to be needed costs no attempt" {
  var bench = Bench()
  expect bench.until(:cranking, dead) is not none
  bench.step(dead, is_needed: false)
  expect bench.until(:cooling, ready, is_needed: false) == 61s
  expect bench.engine.attempts == 0
}

test "warming and loading time out, and the engine then cools and stops" {
  var bench = Bench()
  expect bench.until(:cranking, dead) is not none
  (seen, phase, timeout, failure) = each(
    (turning, Phase.warming, 3m, Failure.no_voltage),
    (ready, Phase.loading, 30s, Failure.no_load),
  )
  expect bench.until(phase, seen) is not none
  expect bench.until(:cooling, seen) == timeout and bench.engine.failure == failure
  expect bench.until(:resting, seen) == 3m and bench.engine.attempts == 1
}

test "an engine that's needed again as it cools isn't stopped and cranked" {
  var bench = Bench.supplying()
  bench.step(ready, is_needed: false)
  expect bench.until(:loading, ready) == 61s and bench.engine.attempts == 0
}

test "nothing is cranked until the count is saved, and waiting for that costs no attempt" {
  var engine = Engine.resume(0, :without_fuel, 0s)
  for second in 0..100 {
    engine.step(true, Inputs { ..dead, saved_attempts: 0 }, 1s * second, site().engine)
  }

  expect engine.phase == :preparing and engine.attempts_to_save() == 1
  engine.step(false, dead, 100s, site().engine)
  expect engine.attempts_to_save() == 0
}

test "an engine whose sensors can't be read isn't cranked" {
  var bench = Bench()
  expect bench.until(:cranking, Inputs { ..dead, is_running: none }) is none
}

test "a restart keeps the count and the rest, and leaves a running engine running" {
  var bench = Bench(2)
  expect bench.until(:cranking, dead) == 32s and bench.engine.attempts == 3
  bench = Bench(each(3, 4))
  expect bench.until(:cranking, dead) is none
  expect Engine.resume(3, :loaded, 0s).phase == :supplying
  expect Engine.resume(3, :unloaded, 0s).phase == :warming
}

test "an engine that's started by hand is warmed and loaded without a crank, even at the limit" {
  var bench = Bench(3)
  expect bench.until(:stopped, dead) == 30s
  expect bench.until(:warming, ready) == 1s and bench.until(:loading, ready) == 1m
  expect bench.engine.attempts == 3
}
