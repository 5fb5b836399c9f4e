// Proves that cranking stops at the attempt limit, and that a stop at the reserve holds, however
// often the keeper dies and whatever its saves do. It joins the real controller and saver as
// keeper.stet and `checkpoint.keep_saved` do, and has to be kept in step with them and their
// claims. The program doesn't run it.
//
// The disk is a model: a save that succeeds lasts, and any other leaves the old file or the new.
import ./checkpoint { Checkpoint, Saver }
import ./config { Config }
import ./controller { Controller, Handover, Inputs, Readings }
import ./holds { Hold }
import ./load_test { Reason, Request }
import ./units { Uptime }

// A keeper has only its checkpoint until the driver appears, as in standby.stet.
pub type Stage = waiting(Checkpoint) | in_control(Controller)

pub fn Stage.controller(self) -> edit Controller? {
  if edit self is :in_control(controller) { controller } else { none }
}

pub fn Stage.checkpoint(self) -> Checkpoint {
  match self {
    :waiting(saved) => saved
    :in_control(controller) => controller.checkpoint()
  }
}

fn Stage.gives_fuel(self) -> Bool {
  self is :in_control(controller) and controller.outputs().fuel
}

spec fn Stage.is_out_of_fuel(self) -> Bool {
  match self {
    :waiting(saved) => saved.is_out_of_fuel
    :in_control(controller) => controller.tank.is_out_of_fuel()
  }
}

// It spells out `checkpoint`, which the prover can't assume to return.
spec fn Stage.wants(self, wanted: Checkpoint) -> Bool {
  match self {
    :waiting(saved) => wanted == saved
    :in_control(controller) => {
      next_crank = if controller.engine.phase is :preparing { 1 } else { 0 }
      wanted.attempts == controller.engine.attempts + next_crank
        and wanted.last_reset == controller.last_reset
        and wanted.is_out_of_fuel == controller.tank.is_out_of_fuel()
        and wanted.last_test == controller.tester.latest
        and wanted.has_run_failed == controller.engine.has_run_failed
    }
  }
}

pub data AskedTest { request: Request, asked_after: Uptime? }

pub type Event =
  | step(Readings, Hold, AskedTest?, now: Uptime, today: Moment, time_to_delivery: Duration)
  | save_begins
  | save_reaches_disk
  | save_succeeds
  | save_fails
  | file_is_damaged
  | restart
  | test_is_refused(Request, Reason, today: Moment)
  | driver_appears(Readings, Hold, Handover)
  | reset_is_asked(Moment)

pub type Site {
  config: Config,
  keeper: Stage,
  saver: Saver = Saver(),
  saving: Checkpoint? = none,
  disk: Checkpoint? = Checkpoint { attempts: 0 },  // none if it's damaged
  reset: Moment? = none,                           // the engineer's latest request
  is_reset_owed: Bool = false,
  is_run_inherited: Bool = false,  // from a restart that finds a run, until the next run
  is_tank_low: Bool = false,  // from when a stop at the reserve is saved, until it may end
  pub readonly cranks: Size = 0,  // since the last good start, or the first grant of the last reset
}
  claim @cranks <= @config.engine.attempt_limit

  // That holds because every checkpoint that a later run could start from covers those cranks.
  claim match @keeper {
    :waiting(saved) => covers(saved, @cranks, @reset, @is_reset_owed)
    :in_control(controller) => @cranks <= controller.engine.attempts
      and (@cranks == 0 or @reset is none or @is_reset_owed or controller.last_reset == @reset)
  }

  claim every saved in [@saving, @disk] { covers(saved, @cranks, @reset, @is_reset_owed) }

  claim @is_run_inherited
    == (@keeper is :in_control(controller) and controller.engine.is_run_inherited)

  // The saver knows what the keeper wants, and isn't wrong about the disk.
  claim if @saver.wanted is some(wanted) { @keeper.wants(wanted) }
  claim @saver.on_disk is none or (@saving is none and (@disk is none or @disk == @saver.on_disk))

  // No restart forgets a stop at the reserve.
  claim if @is_tank_low { @keeper.is_out_of_fuel() }
  claim if @is_tank_low {
    @disk?.is_out_of_fuel == true and @saving?.is_out_of_fuel != false
  }

// A checkpoint has to count the cranks, and to record the reset that they've used, if any.
spec fn covers(checkpoint: Checkpoint?, cranks: Int, reset: Moment?, is_reset_owed: Bool) -> Bool {
  saved = checkpoint else return true
  cranks == 0
    or (cranks <= saved.attempts and (reset is none or is_reset_owed or saved.last_reset == reset))
}

pub fn Site.new(take config: Config, seen: Readings) -> Site {
  controller = Controller.resume(Checkpoint { attempts: 0 }, Handover {}, seen, :free, 0s, config)
  Site { is_run_inherited: controller.outputs().fuel, keeper: :in_control(controller), config }
}

pub fn Site.happen(edit self, event: Event) {
  // Nothing turns the fuel on while the tank is low. A restart goes by how it finds that relay.
  claim if @is_tank_low and @keeper.gives_fuel() {
    if event is :driver_appears(_, _, left) { left.fuel } else { old @keeper.gives_fuel() }
  }

  match event {
    :step(readings, hold, asked_test, now, today, time_to_delivery) => {
      edit controller = @keeper.controller() else return
      is_level_known = controller.tank.gauge.level() is not none
      if controller.take_reset(@reset) {
        @saver.want(controller.checkpoint())
        if @is_reset_owed { (@cranks, @is_reset_owed) = (0, false) }
        if not is_level_known { @is_tank_low = false }
      }

      if asked_test is some(asked) { controller.take_test(asked.request, asked.asked_after) }
      before = controller.engine
      controller.step(
        Inputs {
          readings,
          hold,
          now,
          today,
          time_to_delivery,
          saved_attempts: @saver.saved_attempts(),
        },
        @config,
      )
      @saver.want(controller.checkpoint())

      // The controller's own claims say that only a good start lowers its count. An earlier
      // keeper's start may have failed, so that's good only once it has carried the load.
      has_carried =
        before.phase is :supplying and now - before.since >= @config.engine.prove_seconds
      if controller.engine.attempts < before.attempts and (has_carried or not @is_run_inherited) {
        @cranks = 0
      }

      if controller.outputs().starter and before.phase is not :cranking { @cranks += 1 }
      if controller.outputs().fuel and not before.phase.has_fuel { @is_run_inherited = false }

      refilled = @config.fuel.reserve_litres + @config.fuel.gauge_tolerance_litres
      if controller.tank.gauge.level() is some(level) and level > refilled { @is_tank_low = false }
      is_saved = @saver.saved_attempts() is not none and @disk is not none
      if controller.tank.is_out_of_fuel() and is_saved { @is_tank_low = true }
    }
    :save_begins => if @saving is none { @saving = @saver.begin_save() }
    :save_reaches_disk => if @saving is not none { @disk = @saving }
    :save_succeeds => if @saving.take() is some(checkpoint) {
      @disk = checkpoint
      @saver.end_save(checkpoint)
    }
    :save_fails => @saving = none
    :file_is_damaged => (@disk, @is_tank_low) = (none, false)
    :restart => {
      saved = @disk else Checkpoint { attempts: @config.engine.attempt_limit, last_reset: @reset }
      (@keeper, @saver, @saving) = (:waiting(saved), Saver(), none)
      @is_run_inherited = false
    }
    :test_is_refused(request, reason, today) => if edit @keeper is :waiting(saved) {
      saved.refuse_test(request, reason, today)
      @saver.want(saved)
    }
    :driver_appears(seen, hold, left) => {
      @keeper = :in_control(Controller.resume(@keeper.checkpoint(), left, seen, hold, 0s, @config))
      @is_run_inherited = @keeper.gives_fuel()
    }
    :reset_is_asked(moment) => (@reset, @is_reset_owed) = (moment, true)
  }
}
