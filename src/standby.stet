// What a keeper does before it takes over the tower. It has no controller yet, and sets no relay.
import tasks
import ./checkpoint { Checkpoint, Checkpoints }
import ./config { Config }
import ./controller { Readings }
import ./hold_watch { Holds }
import ./load_test
import ./relays
import ./reporter { Reporter }
import ./sensors { Sensors }
import ./situation { Situation }
import ./test_requests { TestRequests }
import ./transfer { Overlap }

const poll_interval = 500ms

pub data Standby {
  started: MonotonicTime,
  shed: Size,         // what an earlier keeper left off
  saved: Checkpoint,  // what the controller will start from
  reporter: Reporter,
}

// Returns when the driver was last seen to be absent, or none if the task is canceled.
pub fn Standby.wait_for_driver(edit self, site: Path, config: Config) -> MonotonicTime? {
  var last_absent = @started
  while not has_driver_appeared(site) {
    last_absent = Clock.monotonic()
    if last_absent - @started >= sensors.max_age { @answer_engineer(config) }
    if tasks.sleep(poll_interval) is not :woke { return none }
  }

  last_absent
}

// A run that an earlier keeper left shows that the driver came and then went silent. That engine
// can't be left unwatched.
fn has_driver_appeared(site: Path) -> Bool {
  Sensors.readings(Clock.monotonic()) != Readings {}
    or relays.was_left_on(site, :fuel) == true
    or relays.was_left_on(site, :generator_switch) == true
}

// A test is refused. A reset is left waiting, since what it does depends on the fuel level.
fn Standby.answer_engineer(edit self, config: Config) {
  claim never uses files
  claim before Checkpoints.want(wanted) {
    wanted == Checkpoint { ..old @saved, last_test: wanted.last_test }
  }

  if TestRequests.latest() is some(seen) {
    reason: load_test.Reason = if seen.asked_after is none { :restart } else { :engine_unreadable }
    @saved.refuse_test(seen.request, reason, Clock.now())
    Checkpoints.want(@saved)
  }

  @reporter.take_delivery()
  now = Clock.monotonic()
  current = Situation.without_driver(@saved, @shed, Holds.known(now), config)
  @reporter.report_wait(current, now - @started, config)
}

// Gives each sensor and the holds time to answer once, and times any overlap of the switches
// meanwhile. Returns none if the task is canceled.
pub fn wait_for_sensors(started: MonotonicTime, last_absent: MonotonicTime) -> Overlap? {
  var overlap = Overlap {}
  loop {
    now = Clock.monotonic()
    overlap.observe(Sensors.readings(now).switches, now - started)
    have_answered = Sensors.unreadable(now).is_empty() and Holds.last_read() is not none
    if have_answered or now - last_absent >= sensors.max_age { return overlap }
    if tasks.sleep(poll_interval) is not :woke { return none }
  }
}
