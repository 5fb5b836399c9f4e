import ./samples { site }
import ./tower { in_outage }

// The proof would say little if the model never cranked.
test "the model cranks up to the limit across restarts, and again after a reset" {
  seen = in_outage.readings()
  var model = Site(site(), seen), counts = List<Int>()
  for run in 0..9 {
    if run == 4 { model.happen(:reset_is_asked(Moment.epoch())) }
    for second in 0..40 {
      for event in [
        Event.step(seen, :free, none, 1s * second, Moment.epoch(), 72h),
        :save_begins,
        :save_succeeds,
      ] {
        model.happen(event)
      }
    }

    counts.push(model.cranks)
    model.happen(:restart)
    model.happen(:driver_appears(seen, :free, Handover {}))
  }

  expect counts == [1, 2, 3, 3, 1, 2, 3, 3, 3]
}
