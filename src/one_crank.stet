// Proves that one `test` causes one crank at most, however often the keeper dies and whatever it
// then finds saved. It joins the real controller and lookout as keeper.stet does, and has to be
// kept in step with that. The program doesn't run it.
import ./checkpoint { Checkpoint }
import ./config { Config }
import ./controller { Controller, Handover, Inputs, Readings }
import ./holds { Hold }
import ./load_test { Reason, Request }
import ./restarts { Stage }
import ./test_requests { Lookout }

pub type Event =
  | test_is_asked(Request)
  | request_is_lost
  | look(began: MonotonicTime, ended: MonotonicTime)
  | take_test(started: MonotonicTime)
  | take_reset(Moment)
  | step(Inputs)
  | restart(Checkpoint)
  | refuse_test(Reason, today: Moment)
  | driver_appears(Handover, Readings, Hold)

// It follows one request, which may be any, among all the others.
pub type Site {
  followed: Request,
  keeper: Stage,
  lookout: Lookout = Lookout(),
  file: Request? = none,
  was_asked: Bool = false,
  pub readonly cranks: Size = 0,  // those that began while that test was running
}
  claim @cranks <= 1

  // That holds because the test ends with the run that it began,
  claim if @cranks == 1 and is_live(@keeper, @followed) {
    @keeper is :in_control(controller)
      and controller.engine.phase is :cranking | :warming | :loading | :supplying
  }

  // and can never look new again.
  claim if @cranks == 1 or is_live(@keeper, @followed) {
    @was_asked
      and if @lookout.sighting is some(seen) and seen.request == @followed {
        seen.asked_after is none or last_request(@keeper) == @followed
      } else {
        @file != @followed or @lookout.looked_at is none
      }
  }

  claim if @file == @followed or @lookout.sighting?.request == @followed { @was_asked }

spec fn is_live(keeper: Stage, request: Request) -> Bool {
  :in_control(controller) = keeper else return false
  tester = controller.tester
  tester.is_under_way() and tester.latest?.request == request and tester.waiting_since is not none
}

spec fn last_request(keeper: Stage) -> Request? {
  match keeper {
    :waiting(saved) => saved.last_test?.request
    :in_control(controller) => controller.tester.latest?.request
  }
}

pub fn Site.new(followed: Request, seen: Readings, config: Config) -> Site {
  controller = Controller.resume(Checkpoint { attempts: 0 }, Handover {}, seen, :free, 0s, config)
  Site { followed, keeper: :in_control(controller) }
}

pub fn Site.happen(edit self, event: Event, config: Config) {
  match event {
    // No two requests are made at the same time.
    :test_is_asked(request) => if request != @followed or not @was_asked {
      (@file, @was_asked) = (request, @was_asked or request == @followed)
    }
    :request_is_lost => @file = none
    :look(began, ended) => @lookout.post(@file, began, ended)
    :take_test(started) => if @lookout.latest() is some(seen) {
      edit controller = @keeper.controller() else return
      controller.take_test(seen.request, seen.asked_after.map(time => time - started))
    }
    :take_reset(asked) => {
      edit controller = @keeper.controller() else return
      _ = controller.take_reset(asked)
    }
    :step(inputs) => {
      edit controller = @keeper.controller() else return
      was_cranking = controller.outputs().starter
      controller.step(inputs, config)
      tester = controller.tester
      is_followed = tester.is_under_way() and tester.latest?.request == @followed
      if is_followed and controller.outputs().starter and not was_cranking { @cranks += 1 }
    }
    :refuse_test(reason, today) => if @lookout.latest() is some(seen) {
      if edit @keeper is :waiting(saved) { saved.refuse_test(seen.request, reason, today) }
    }
    :driver_appears(left, seen, hold) =>
      @keeper = :in_control(Controller.resume(@keeper.checkpoint(), left, seen, hold, 0s, config))
    :restart(saved) => (@keeper, @lookout) = (:waiting(saved), Lookout())
  }
}
