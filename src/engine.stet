// Takes the engine through a run, and counts the attempts to start it.
import ./config
import ./holds { Hold }
import ./units { Uptime }

pub table Phase | has_fuel: Bool | description: Str {
  stopped       | false          | "stopped"
  preparing     | false          | "saving the attempt count before it cranks"
  cranking      | true           | "cranking"
  warming       | true           | "warming"
  loading       | true           | "taking the load"
  supplying     | true           | "supplying the tower"
  cooling       | true           | "cooling"
  resting       | false          | "resting"
}

pub table Failure | description: Str {
  no_start        | "the engine didn't fire"
  stalled         | "the engine stalled"
  no_voltage      | "the generator gave no usable voltage"
  high_voltage    | "the generator's voltage went too high under load"
  no_load         | "the generator didn't take the load"
  both_closed     | "both switches are closed, so the engine was stopped without cooling"
}

pub data Inputs {
  hold: Hold,
  is_running: Bool?,  // none if the sensors can't tell
  has_voltage: Bool,
  is_voltage_high: Bool,
  is_connected: Bool,
  may_backfeed: Bool,
  saved_attempts: Size?,  // the count on the disk, or none while that isn't certain
}

fn Inputs.allows_new_run(self) -> Bool { @hold is :free and not @may_backfeed }
fn Inputs.is_sound(self) -> Bool { @is_running == true and @has_voltage }
pub fn Inputs.is_carrying(self) -> Bool { @is_sound() and @is_connected and not @may_backfeed }

type Span = Duration where it >= 0s

// `attempts` counts the cranks since the last good start. Firing isn't enough to make a start
// good, or an engine that fires and dies would be cranked forever.
pub type Engine {
  pub readonly phase: Phase,
  pub readonly since: Uptime,
  pub readonly attempts: Size,
  pub readonly failure: Failure? = none,  // why the latest start or run went wrong
  // from a failure until the engine has stopped, across restarts
  pub readonly has_run_failed: Bool,
  pub readonly is_run_inherited: Bool,  // the latest run began under an earlier keeper
  earlier_loading: Span = 0s,  // the part of the load timeout that was used before this phase
}

// How a restart takes the engine over.
pub type Takeover = without_fuel | unloaded | loaded

// An engine that has fuel is left running, if only to cool. One that may have just been cranked, or
// has just failed, gets its rest.
pub fn Engine.resume(
  attempts: Size,
  takeover: Takeover,
  now: Uptime,
  has_run_failed: Bool = false,
) -> Engine {
  claim result.attempts == attempts and result.phase is not :cranking

  phase: Phase = match takeover {
    :without_fuel => if attempts > 0 or has_run_failed { :resting } else { :stopped }
    _ if has_run_failed => :cooling
    :unloaded => :warming
    :loaded => :supplying
  }

  Engine { phase, since: now, attempts, has_run_failed, is_run_inherited: phase.has_fuel }
}

// The count that has to be on the disk. A crank is counted there before it begins.
pub fn Engine.attempts_to_save(self) -> Size {
  claim result >= @attempts

  if @phase is :preparing { @attempts + 1 } else { @attempts }
}

pub fn Engine.wants_load(self) -> Bool { @phase is :loading | :supplying }

pub fn Engine.is_locked_out(self, limits: config.Engine) -> Bool {
  @phase is :stopped | :resting and @attempts >= limits.attempt_limit
}

// Returns how much of the load timeout is used up. A generator that keeps dropping the load doesn't
// get a new timeout each time, but only once it has held the load for a whole one.
pub fn Engine.time_loading(self, now: Uptime, limits: config.Engine) -> Span {
  elapsed = max(now - @since, 0s)
  match @phase {
    :loading => @earlier_loading + elapsed
    :supplying if elapsed < limits.load_timeout_seconds => @earlier_loading
    else => 0s
  }
}

// The engineer has seen to the engine, and allows it a new set of attempts.
pub fn Engine.reset(edit self) { (@attempts, @failure, @has_run_failed) = (0, none, false) }

// The generator is feeding the line, which someone may be mending, so there's no time to cool.
pub fn Engine.cut_off(edit self, now: Uptime) {
  if @phase.has_fuel { @give_up(:both_closed, :resting, now) }
}

pub fn Engine.step(edit self, is_needed: Bool, seen: Inputs, now: Uptime, limits: config.Engine) {
  // Every crank is counted, is within the limit, and is on the disk before it begins.
  claim if @phase is :cranking and old @phase is not :cranking {
    @attempts == old @attempts + 1
      and @attempts <= limits.attempt_limit
      and seen.saved_attempts == @attempts
  }

  // Only a start that turned out well takes the count down.
  claim if @attempts < old @attempts {
    seen.is_running == true
      and seen.has_voltage
      and (not is_needed or (old @phase is :supplying and now - old @since >= limits.prove_seconds))
  }

  // The starter never grinds against an engine that's turning, or that might be.
  claim if @phase is :cranking { seen.is_running == false }

  // No phase outlasts its timeout, and nothing but a new phase restarts the timer.
  claim @since == if @phase == old @phase { old @since } else { now }
  claim if @phase is :cranking { now - @since < limits.crank_timeout_seconds }
  claim if @phase is :warming { now - @since < limits.warm_timeout_seconds }
  claim if @phase is :loading { now - @since < limits.load_timeout_seconds }
  claim if @phase is :cooling { now - @since < limits.cool_seconds }

  // Spells of loading share one timeout, however often the generator drops the load in between.
  claim if @phase is :loading { @time_loading(now, limits) < limits.load_timeout_seconds }
  claim if @wants_load() {
    @time_loading(now, limits) == (old self).time_loading(now, limits)
  }

  // Holding the load for less than a whole timeout earns none of it back.
  claim if @phase is :supplying and now - @since < limits.load_timeout_seconds {
    @time_loading(now, limits) == @time_loading(@since, limits)
  }

  @advance(is_needed, seen, now, limits)
  if seen.is_running == false { @has_run_failed = false }
}

fn Engine.advance(edit self, is_needed: Bool, seen: Inputs, now: Uptime, limits: config.Engine) {
  elapsed = now - @since
  if @phase is :warming | :loading | :supplying | :cooling and seen.is_running == false {
    return @give_up(:stalled, :resting, now)
  }

  // A sag is worth another try, but each surge can burn the equipment.
  if @wants_load() and seen.is_connected and seen.is_voltage_high {
    return @give_up(:high_voltage, :cooling, now)
  }

  match @phase {
    :stopped | :preparing => @wait_for_need(is_needed, seen, now, limits)
    :cranking => @crank(seen, now, limits)
    :warming | :loading | :supplying => @run(is_needed, seen, now, limits)
    :cooling => if is_needed
        and seen.has_voltage
        and seen.allows_new_run()
        and not @has_run_failed {
      @enter(:warming, now)
    } else if elapsed >= limits.cool_seconds {
      @enter(:resting, now)
    }
    :resting => if elapsed >= limits.rest_seconds { @enter(:stopped, now) }
  }
}

fn Engine.wait_for_need(
  edit self,
  is_needed: Bool,
  seen: Inputs,
  now: Uptime,
  limits: config.Engine,
) {
  if not seen.allows_new_run() {
    @enter(:stopped, now)
  } else if is_needed and seen.is_running == true {
    // Someone has started it by hand, or it never stopped.
    @begin_run(:warming, now)
  } else if not is_needed or seen.is_running is none or @attempts >= limits.attempt_limit {
    @enter(:stopped, now)
  } else if @phase is :preparing and seen.saved_attempts == @attempts + 1 {
    @attempts += 1
    @begin_run(:cranking, now)
  } else {
    @enter(:preparing, now)
  }
}

fn Engine.begin_run(edit self, phase: Phase, now: Uptime) {
  (@failure, @has_run_failed, @is_run_inherited) = (none, false, false)
  @enter(phase, now)
}

// A crank goes on even if the need has passed, so that a sound engine isn't left an attempt short.
// Only a hold ends it.
fn Engine.crank(edit self, seen: Inputs, now: Uptime, limits: config.Engine) {
  if seen.hold is :held {
    @enter(if seen.is_running == false { :resting } else { :cooling }, now)
  } else if seen.is_running != false {
    // One that can't be read may have fired, so it loses the starter but keeps its fuel.
    @enter(:warming, now)
  } else if now - @since >= limits.crank_timeout_seconds {
    @give_up(:no_start, :resting, now)
  }
}

fn Engine.run(edit self, is_needed: Bool, seen: Inputs, now: Uptime, limits: config.Engine) {
  elapsed = now - @since
  is_sound = seen.is_sound()
  if @phase is :warming
      and seen.hold is not :held
      and (elapsed < limits.warm_seconds or not is_sound) {
    if elapsed >= limits.warm_timeout_seconds { @give_up(:no_voltage, :cooling, now) }
  } else if not is_needed {
    // An earlier keeper may have seen this start fail, and died before it could save that.
    if is_sound and not @is_run_inherited { @attempts = 0 }
    @enter(:cooling, now)
  } else if @phase is not :warming and seen.is_carrying() {
    if @phase is :supplying and elapsed >= limits.prove_seconds { @attempts = 0 }
    @enter_load_phase(:supplying, now, limits)
  } else if @time_loading(now, limits) >= limits.load_timeout_seconds {
    @give_up(:no_load, :cooling, now)
  } else {
    @enter_load_phase(:loading, now, limits)
  }
}

fn Engine.enter_load_phase(edit self, phase: Phase, now: Uptime, limits: config.Engine) {
  if phase != @phase { @earlier_loading = @time_loading(now, limits) }
  @enter(phase, now)
}

fn Engine.enter(edit self, phase: Phase, now: Uptime) {
  if phase != @phase { (@phase, @since) = (phase, now) }
}

fn Engine.give_up(edit self, failure: Failure, next: Phase, now: Uptime) {
  (@failure, @has_run_failed) = (failure, true)
  @enter(next, now)
}
