// Judges the engineer's test of the engine under load.
import json { Json }
import ./config
import ./engine { Engine, Failure }
import ./units { Uptime }

pub type Seconds = Int where 1 <= it <= 3600

// The time tells one request from the next.
pub data Request is Json { asked: Moment, seconds: Seconds }

pub table Reason    | description: Str {
  held              | "the engine is held"
  reserve           | "the fuel is down to the reserve"
  restart           | "the keeper was restarted"
  dropped_load      | "the generator dropped the load"
  holds_unreadable  | "the holds are unreadable or damaged"
  may_backfeed      | "the generator's switch is closed, and the grid switch doesn't read open"
  engine_unreadable | "the engine can't be read"
  attempt_limit     | "the attempt limit is reached"
  count_unsaved     | "the attempt count can't be saved"
  late              | "the start was held up for too long"
}

pub type Verdict = passed | failed(Reason) | fault(Failure)

// Returns none if it passed.
pub fn Verdict.reason(self) -> Text? {
  match self {
    :passed => none
    :failed(reason) => reason.description
    :fault(failure) => failure.description
  }
}

pub type State = running | ended(Verdict, at: Moment)

// `owns_run` tells a later keeper that an engine that it finds running isn't charging. It outlasts
// the test, until the engine has stopped.
pub data LoadTest { request: Request, state: State, owns_run: Bool }

// The rest of the 15 seconds is for the log and the status page.
const start_timeout = 10s

pub type Tester {
  pub readonly latest: LoadTest?,
  pub readonly waiting_since: Uptime? = none,  // none if the request is older than this keeper
  pub readonly carrying_since: Uptime? = none,
}

pub fn Tester.resume(saved: LoadTest?) -> Tester { Tester { latest: saved } }

pub fn Tester.begin(request: Request, asked_after: Uptime?, is_charging: Bool) -> Tester {
  Tester {
    latest: LoadTest { request, state: :running, owns_run: not is_charging },
    waiting_since: asked_after,
  }
}

pub fn Tester.is_under_way(self) -> Bool { @latest?.state == :running }

// Returns a verdict if the test has to end before the engine's next step.
pub fn Tester.judge(
  edit self,
  state: Engine,
  seen: engine.Inputs,
  is_out_of_fuel: Bool,
  now: Uptime,
  limits: config.Engine,
) -> Verdict? {
  LoadTest { request, state: :running, .. } = (try @latest) else return none
  waiting_since = @waiting_since else return :failed(:restart)
  if seen.hold is :held { return :failed(:held) }
  if is_out_of_fuel { return :failed(:reserve) }

  match state.phase {
    :stopped | :preparing | :cooling | :resting => {
      obstacle = obstacle_to_start(state, seen, limits)
      if now - waiting_since >= start_timeout { return :failed(obstacle else :late) }
      if obstacle is none and state.phase is :cooling | :resting { @waiting_since = now }
    }
    :cranking | :warming | :loading => {}
    :supplying => {
      if not seen.is_carrying() { return :failed(:dropped_load) }
      since = @carrying_since else now
      @carrying_since = since
      if now - since >= 1s * request.seconds { return :passed }
    }
  }

  none
}

fn obstacle_to_start(state: Engine, seen: engine.Inputs, limits: config.Engine) -> Reason? {
  if seen.hold is :unknown { return :holds_unreadable }
  if seen.may_backfeed { return :may_backfeed }
  if seen.is_running is none { return :engine_unreadable }
  if state.attempts >= limits.attempt_limit { return :attempt_limit }
  if seen.saved_attempts is none { :count_unsaved } else { none }
}

// Records a step's verdict, unless the test has one already.
pub fn Tester.end(edit self, verdict: Verdict, today: Moment) {
  if @is_under_way() and edit @latest is some(latest) { latest.state = :ended(verdict, today) }
}

pub fn Tester.follow_run(edit self, is_charging: Bool, has_stopped: Bool) {
  if edit @latest is some(latest) {
    latest.owns_run =
      not is_charging and (latest.state is :running or (latest.owns_run and not has_stopped))
  }
}
