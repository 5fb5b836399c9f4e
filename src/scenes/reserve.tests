// The stop at the fuel's reserve, and what ends it.
import server/scenarios { HostProcess, power_loss, write_file }
import ../field { drive }
import ../tower { Tower, in_outage }
import ./helpers { alarms, at_site, keeper, start_keeper }

test "at the reserve the engine cools and stops, and the engineer is told" with scenarios {
  at_site(() => {
    var tower = Tower { ..in_outage, microlitres: 11_100_000 }
    expect keeper("delivery 2027-03-01T09:01:00Z").exit_code == 0
    _ = start_keeper()
    drive(edit tower, 100s)
    expect tower.relays.generator and alarms().is_empty()
    drive(edit tower, 240s)
    expect not tower.is_running and tower.cranks == 1
    expect alarms() == ["ALARM: the fuel is down to the reserve"]

    page = keeper("status").stdout
    expect page.contains("10.0 L, NOT ENOUGH to reach the delivery")
    expect page.contains("was due at 2027-03-01T09:01:00Z, so the next is taken to be 72.00 h away")
  })
}

const dead_gauge: [Str] = ["fuel_litres"]

// Runs the engine until it has stopped with 9 L in the tank, and returns the keeper.
fn run_to_reserve(edit tower: Tower) -> HostProcess {
  running = start_keeper()
  drive(edit tower, 90s)
  tower.microlitres = 9_900_000
  drive(edit tower, 4m)
  expect not tower.is_running and tower.cranks == 1
  running
}

test "a stop at the reserve outlasts a restart or a power cut, until the tank is refilled"
    with scenarios {
  at_site(() => {
    var tower = in_outage
    first = run_to_reserve(edit tower)
    if each(true, false) { power_loss() } else { first.signal(each(:term, :kill)) }
    drive(edit tower, 5s, dead_gauge)
    _ = start_keeper()
    drive(edit tower, 20s, dead_gauge)
    expect tower.cranks == 1
    expect keeper("status").stdout.contains("ALARM     the fuel is down to the reserve")

    tower.microlitres = 15_000_000
    drive(edit tower, 40s)
    expect tower.cranks == 1
    tower.microlitres = 16_900_000
    drive(edit tower, 20s)
    expect tower.cranks == 2
  })
}

test "a reset ends a stop at the reserve if the level is unknown, and a restart doesn't undo that"
    with scenarios {
  at_site(() => {
    var tower = in_outage
    first = run_to_reserve(edit tower)
    tower.microlitres = 200_000_000
    drive(edit tower, 40s, dead_gauge)
    is_keeper_down = each(true, false)
    if is_keeper_down { first.signal(:kill) }
    expect keeper("reset").exit_code == 0
    latest = if is_keeper_down { start_keeper() } else { first }
    drive(edit tower, 90s, dead_gauge)
    expect tower.relays.generator

    // The gauge's readings from before the reset mustn't stop the engine when it comes back.
    drive(edit tower, 5s)
    expect tower.relays.generator

    drive(edit tower, 5s, dead_gauge)
    latest.signal(:kill)
    _ = start_keeper()
    drive(edit tower, 10s, dead_gauge)
    expect tower.relays.generator
  })
}

test "a reset that's taken while the level is known never ends a stop at the reserve"
    with scenarios {
  at_site(() => {
    var tower = in_outage
    first = run_to_reserve(edit tower)
    tower.microlitres = 14_000_000
    drive(edit tower, 30s)
    is_keeper_down = each(true, false)
    if is_keeper_down { first.signal(:kill) }
    expect keeper("reset").exit_code == 0
    latest = if is_keeper_down { start_keeper() } else { first }
    drive(edit tower, 10s)
    drive(edit tower, 1m, dead_gauge)
    latest.signal(:kill)
    _ = start_keeper()
    drive(edit tower, 20s, dead_gauge)
    expect tower.cranks == 1
  })
}

test "a count that an older keeper saved holds no stop at the reserve" with scenarios {
  at_site(() => {
    write_file("site/state/attempts.json", `{"attempts":0}`)
    var tower = Tower { ..in_outage, microlitres: 14_000_000 }
    _ = start_keeper()
    drive(edit tower, 5s)
    expect tower.cranks == 1
  })
}
