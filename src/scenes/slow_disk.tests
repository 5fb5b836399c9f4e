// A disk or a sensor that stalls mustn't hold up the relays.
import server/scenarios { set_disk_fault }
import ../field { drive }
import ../tower { in_outage, wont_start }
import ./helpers { ask, at_site, start_keeper }

fn slow_the_disk() { set_disk_fault(each(:slow(30s), :stalled("site/state"))) }

test "a slow disk doesn't keep the starter on past its timeout" with scenarios {
  at_site(() => {
    var tower = wont_start
    _ = start_keeper()
    drive(edit tower, 3s)
    ask("delivery 2027-03-02T12:00:00Z")  // This gives it a line to log.
    slow_the_disk()
    expect tower.relays.starter
    drive(edit tower, 10s)
    expect not tower.relays.starter
    set_disk_fault(:ok)
  })
}

test "a slow disk doesn't keep the fuel on with both switches closed" with scenarios {
  at_site(() => {
    var tower = in_outage
    _ = start_keeper()
    drive(edit tower, 20s)
    slow_the_disk()
    tower.weld_switches()
    drive(edit tower, 7s)
    expect not tower.relays.fuel
    set_disk_fault(:ok)
  })
}

test "a keeper that starts on a slow disk takes over at once" with scenarios {
  at_site(() => {
    var tower = in_outage
    first = start_keeper()
    drive(edit tower, 20s)
    first.signal(:kill)
    set_disk_fault(:slow(30s))
    tower.weld_switches()
    _ = start_keeper()
    drive(edit tower, 7s)
    expect not tower.relays.fuel
    set_disk_fault(:ok)
  })
}

test "a sensor that hangs doesn't keep the starter on" with scenarios {
  at_site(() => {
    var tower = wont_start
    _ = start_keeper()
    drive(edit tower, 4s)
    expect tower.relays.starter
    set_disk_fault(:stalled("site/sensors/fuel_litres"))
    drive(edit tower, 10s, silent: ["fuel_litres"])
    expect not tower.relays.starter
    set_disk_fault(:ok)
  })
}
