// Proves what the books flag over any series of readings, in terms of the gauge and the engine's
// hours alone. The program doesn't run this.
part of books

// What the gauge read, and how long the engine had run in all by then.
pub data Visit { level: Level, run_time: RunTime, today: Moment }

// How much further the gauge fell than the engine's hours in between can explain.
spec fn unexplained(earlier: Visit, later: Visit, fuel: Fuel) -> Int {
  scaled(earlier.level)
    - scaled(later.level)
    - (may_burn(later.run_time, fuel) - may_burn(earlier.run_time, fuel))
}

// Nobody is blamed unless the gauge has fallen from some earlier reading by more than the engine's
// hours and the gauge's tolerance explain together.
spec fn is_fair(totals: [Litres], visits: [Visit], fuel: Fuel) -> Bool {
  every later in 1..min(totals.size, visits.size) {
    if totals[later] != totals[later - 1] {
      any earlier in 0..later {
        unexplained(visits[earlier], visits[later], fuel) > scaled(fuel.gauge_tolerance_litres)
      }
    }
  }
}

// Between any two readings, all that's unexplained is flagged, but for one tolerance. So it's no
// use to a thief to take a little at a time, or to wait until the engine runs.
spec fn misses_nothing(totals: [Litres], visits: [Visit], fuel: Fuel) -> Bool {
  every later in 0..min(totals.size, visits.size) {
    every earlier in 0..later {
      scaled(totals[later]) - scaled(totals[earlier])
        >= unexplained(visits[earlier], visits[later], fuel) - scaled(fuel.gauge_tolerance_litres)
    }
  }
}

// Shows each visit to a new set of books, and returns the total that they've flagged after each.
pub fn flagged_totals(visits: [Visit], opened: Moment, fuel: Fuel) -> List<Litres> {
  proved require every at in 1..visits.size { visits[at - 1].run_time <= visits[at].run_time }

  claim result.size == visits.size and (result.is_empty() or result[0] == 0)
  claim is_fair(result, visits, fuel)
  claim misses_nothing(result, visits, fuel)

  var books = Books(opened), totals = List<Litres>(), total: Litres = 0, run_time: RunTime = 0s
  spec var base = 0  // the visit that the baseline was taken from
  for at, visit in visits {
    invariant if at == 0 {
      books.baseline is none and total == 0 and run_time == 0s and base == 0
    }

    invariant if at > 0 {
      0 <= base < at
        and totals[0] == 0
        and total == totals[at - 1]
        and run_time == visits[at - 1].run_time
        and books.baseline is some(baseline)
        and baseline.level == visits[base].level
        and baseline.run_time.micros() == run_time.micros() - visits[base].run_time.micros()
    }

    // Up to the baseline's visit, everything that's unexplained has been flagged.
    invariant every earlier in 0..at {
      scaled(total) - scaled(totals[earlier]) >= unexplained(visits[earlier], visits[base], fuel)
    }

    books.add_run_time(visit.run_time - run_time)
    run_time = visit.run_time

    // What's unexplained since that visit is the very shortfall that the books judge by.
    spec gap = unexplained(visits[base], visit, fuel)
    prove if books.baseline is some(baseline) {
      may_burn(baseline.run_time, fuel)
        == may_burn(run_time, fuel) - may_burn(visits[base].run_time, fuel)
    }

    spec before = total
    findings = books.observe(visit.level, visit.today, fuel)
    if findings.last() is some(:loss(lost)) { total += lost }
    spec is_kept = total == before and gap > 0

    spec base = if is_kept { base } else { at }
    totals.push(total)
  }

  totals
}
