// Runs the keeper's tasks. The control loop owns the controller and the relays. Whatever can be
// slow has a task of its own, and a thread too if it writes to the disk, so the loop never waits.
import cores
import tasks
import ./checkpoint { Checkpoint, Checkpoints, Saver }
import ./config { Config, Name }
import ./controller { Controller, Handover, Inputs, Readings }
import ./hold_watch { Holds }
import ./journal { Backlog, Journal, note }
import ./notices { Inbox, Notices }
import ./relays { Relay }
import ./reporter { Reporter }
import ./sensors { Latest, Sensors }
import ./shedding
import ./situation { Alarm, Situation }
import ./standby { Standby }
import ./status { Board, Status }
import ./test_requests { Lookout, TestRequests }

const step_interval = 500ms

// Runs until it's canceled.
pub fn run(site: Path, config: Config) {
  // The checkpoint is read once, and is where the controller starts from. Only a test can be
  // settled before the driver appears.
  claim before Controller.resume(saved, _, _, _, _, _) {
    last load_checkpoint returned loaded
      and saved == Checkpoint { ..loaded, last_test: saved.last_test }
  }

  with Checkpoints = Saver(), Journal = Backlog(), Holds = hold_watch.Watch(), Status = Board() {
    note("keeper: started")
    saved = load_checkpoint(site, config)
    cores.each(5, thread => match thread {
      0 => keep_tower(site, config, saved)
      1 => hold_watch.poll(site)
      2 => checkpoint.keep_saved(site)
      3 => journal.keep_written(site)
      else => status.keep_saved(site, config)
    })

    note("keeper: stopped")
    as_cleanup(() => journal.flush(site))
  }
}

// Runs the control loop, and every task that shares its thread.
fn keep_tower(site: Path, config: Config, saved: Checkpoint) {
  // A change to a file can block its whole thread, even in `without_blocking`, as a rename does.
  claim never uses files except [files.read, relays.set]

  with Sensors = Latest(), Notices = Inbox(), TestRequests = Lookout() {
    notices.refresh(site)
    _ = tasks.all(
      () => control(site, config, saved),
      () => sensors.poll(site),
      () => notices.poll(site),
      () => test_requests.poll(site),
    )
  }
}

fn load_checkpoint(site: Path, config: Config) -> Checkpoint {
  claim if succeeds {
    last checkpoint.load returned loaded
      and result == (loaded
        else Checkpoint { attempts: config.engine.attempt_limit, last_reset: result.last_reset })
  }

  // A made-up checkpoint uses up the reset on the disk, as the model in restarts.stet assumes.
  claim if succeeds {
    checkpoint.load returned some(_)
      or (last notices.load(_, notice) returned asked
        and notice == :reset
        and result.last_reset == asked)
  }

  if checkpoint.load(site) is some(saved) { return saved }
  note("FAULT: the attempt count is damaged, and is taken to be at the limit")
  Checkpoint { attempts: config.engine.attempt_limit, last_reset: notices.load(site, :reset) }
}

type Keeper {
  site: Path,
  config: Config,
  equipment: List<Name>,
  started: MonotonicTime,
  controller: Controller,
  reporter: Reporter,
  faulty_relays: List<Relay> = [],
}
  // The relays are written in the configured order: minor, major, and the link last.
  claim @equipment
    == (@config.equipment.minor + @config.equipment.major + [@config.equipment.link]).map(
      load => load.name
    )

fn control(site: Path, config: Config, saved: Checkpoint) {
  claim before Controller.resume(_, _, _, hold, _, _) {
    last Holds.known returned known and hold == known.hold()
  }

  var keeper = take_over(site, config, saved) else return
  loop {
    keeper.step()
    if tasks.sleep(step_interval) is not :woke { break }
  }

  keeper.reporter.post_books()

  // The rest of the relays stay as they are, so that a restart doesn't interrupt the supply.
  if keeper.controller.outputs().starter {
    as_cleanup(() => {
      for relay in [Relay.starter, :fuel] {
        if not relays.turn_off(site, relay) { note("ALARM: {Alarm.relay(relay).describe()}") }
      }
    })
  }
}

// Waits for the driver, and takes the tower as it then stands. Returns none if the task is
// canceled.
fn take_over(site: Path, config: Config, saved: Checkpoint) -> Keeper? {
  reporter = Reporter(journal.load_books(site), saved.last_test)
  started = Clock.monotonic()
  equipment = config.equipment.in_order().map(load => load.name)

  var waiting = Standby { started, shed: relays.left_shed(site, equipment), saved, reporter }
  last_absent = try waiting.wait_for_driver(site, config)
  _ = relays.turn_off(site, :starter)  // `run` may have tried before there was a relay to write.
  overlap = try standby.wait_for_sensors(started, last_absent)
  left = Handover {
    fuel: relays.was_left_on(site, :fuel) == true,
    grid_switch: relays.was_left_on(site, :grid_switch) == true,
    generator_switch: relays.was_left_on(site, :generator_switch) == true,
    shed: relays.left_shed(site, equipment),
  }

  now = Clock.monotonic()
  (seen, hold) = (Sensors.readings(now), Holds.known(now).hold())
  controller = Controller.resume(waiting.saved, left, seen, hold, now - started, config, overlap)
  Keeper { site, config, equipment, started, controller, reporter: waiting.reporter }
}

fn Keeper.step(edit self) {
  // The controller takes one step, and the relays are then set as it chose, in the configured
  // order.
  claim Controller.step.calls.size == 1 and relays.apply.calls.size == 1
  claim before Controller.step(_, _, config) { config == old @config }
  claim before relays.apply(_, outputs, names) {
    names == old @equipment
      and any Controller.step(stepped, _, _) returned _ { outputs == stepped.outputs() }
  }

  // It sees the sensors' own readings, but no switch as open whose relay couldn't be written.
  claim before Controller.step(_, inputs, _) {
    seen = inputs.readings.switches
    faulty = old @faulty_relays
    last Sensors.readings returned sensed
      and inputs.readings == Readings { ..sensed, switches: seen }
      and (seen.grid == sensed.switches.grid or seen.grid is none)
      and (seen.generator == sensed.switches.generator or seen.generator is none)
      and not (seen.grid == :open and faulty.has(:grid_switch))
      and not (seen.generator == :open and faulty.has(:generator_switch))
  }

  claim before Controller.step(_, inputs, _) {
    last Holds.known returned known and inputs.hold == known.hold()
  }

  claim last relays.apply returned faulty and @faulty_relays == faulty

  // Its time is the monotonic clock's, and a reset comes only from the engineer's request.
  claim before Controller.step(_, inputs, _) {
    any Clock.monotonic() returned now { inputs.now == now - old @started }
  }

  claim before Controller.take_reset(_, asked) {
    any Notices.get(notice) returned moment { notice == :reset and asked == moment }
  }

  // It's told only what the saver says is saved, and the saver is told of each new checkpoint.
  claim before Controller.step(_, inputs, _) {
    last Checkpoints.saved_attempts returned saved and inputs.saved_attempts == saved
  }

  claim before Checkpoints.saved_attempts() {
    after Controller.take_reset(_, _) returned true { Checkpoints.want called }
  }

  claim before Checkpoints.want(wanted) {
    last Controller.checkpoint returned checkpoint and wanted == checkpoint
  }

  claim last Checkpoints.want(wanted) returned _ and wanted == @controller.checkpoint()

  @take_reset()
  @reporter.take_delivery()
  @take_test()
  (now, today) = (Clock.monotonic(), Clock.now())
  var readings = Sensors.readings(now)
  readings.switches = relays.trusted_positions(readings.switches, @faulty_relays)
  held = Holds.known(now)
  inputs = Inputs {
    readings,
    hold: held.hold(),
    now: now - @started,
    today,
    time_to_delivery: shedding.time_to_delivery(@reporter.delivery, today, @config),
    saved_attempts: Checkpoints.saved_attempts(),
  }

  @controller.step(inputs, @config)
  @faulty_relays = relays.apply(@site, @controller.outputs(), @equipment)
  Checkpoints.want(@controller.checkpoint())

  faults = Sensors.unreadable(now).map(sensor => Alarm.sensor(sensor))
    + @faulty_relays.map(relay => Alarm.relay(relay))
  current = Situation.of(@controller, readings, held, faults, inputs.now, @config)
  @reporter.report_step(current, @controller, readings, inputs.now, @config)
}

fn Keeper.take_reset(edit self) {
  if @controller.take_reset(Notices.get(:reset)) {
    // What was saved before the reset mustn't allow a crank after it.
    Checkpoints.want(@controller.checkpoint())
    note("engine: the attempt count was reset by request")
  }
}

fn Keeper.take_test(edit self) {
  claim before Controller.take_test(_, request, asked_after) {
    last TestRequests.latest returned some(seen)
      and request == seen.request
      and asked_after == seen.asked_after.map(time => time - old @started)
  }

  sighting = TestRequests.latest() else return

  // A test that comes straight after a release mustn't be failed for that hold.
  is_behind = Holds.last_read() is some(began) and began <= sighting.seen_at
  if is_behind and Holds.known(Clock.monotonic()).is_readable { return }

  @controller.take_test(sighting.request, sighting.asked_after.map(time => time - @started))
}
