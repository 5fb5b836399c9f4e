import ./samples { site }
import ./tower { Tower }

// The proof would say little if the model never cranked.
test "the model cranks a dead engine once for a test, even if a restart forgets everything" {
  (readings, today, started) = (Tower {}.readings(), Clock.now(), Clock.monotonic())
  request = Request { asked: today, seconds: 600 }
  var model = Site(request, readings, site())
  for event in [Event.look(started, started), :test_is_asked(request)] {
    model.happen(event, site())
  }

  for _ in 0..2 {
    for second in 0..60 {
      inputs = Inputs {
        readings,
        hold: :free,
        now: 1s * second,
        today,
        time_to_delivery: 72h,
        saved_attempts: model.keeper.checkpoint().attempts,
      }

      for event in [Event.look(started, started), :take_test(started), :step(inputs)] {
        model.happen(event, site())
      }
    }

    expect model.cranks == 1
    model.happen(:restart(Checkpoint { attempts: 0 }), site())
    model.happen(:driver_appears(Handover {}, readings, :free), site())
  }
}
