// Which equipment is shed, for the battery or for fuel, and when it comes back.
import server/scenarios { CommandResult }
import ../field { drive, misread }
import ../samples { json_with_levels, staggered }
import ../tower { Tower, joules_per_percent, wont_start }
import ./helpers { at_site, keeper, log, start_keeper, status_of, write_config }

test "a link that was shed for the battery stays off through a restart" with scenarios {
  at_site(() => {
    var tower = Tower { ..wont_start, battery_joules: 10 * joules_per_percent }
    first = start_keeper()
    drive(edit tower, 12s)
    expect tower.relays.equipment == [false; 4]

    // The battery recovers without its load, and the grid may be back for a moment.
    tower.battery_joules = 12 * joules_per_percent
    tower.has_grid = each(false, true)
    first.signal(each(:term, :kill))
    drive(edit tower, 2s)
    _ = start_keeper()
    for _ in 0..20 {
      drive(edit tower, 1s)
      expect tower.relays.equipment == [false; 4]
    }

    tower.battery_joules = 42 * joules_per_percent
    drive(edit tower, 12s)
    expect tower.relays.equipment == [true; 4]
  })
}

fn shed_lines() -> List<Text> { log().filter(line => line.cut(':').0 is "shed" | "restored") }

test "with a dead engine each item goes at its level, and the log and status say so"
    with scenarios {
  stages: [(Int, Size, Str)] = [
    (39, 0, "nothing"),
    (38, 1, "lights"),
    (34, 1, "lights"),
    (33, 2, "lights, aircon"),
    (26, 2, "lights, aircon"),
    (25, 3, "lights, aircon, radios"),
    (11, 3, "lights, aircon, radios"),
    (10, 4, "lights, aircon, radios, backhaul"),
  ]
  at_site(() => {
    write_config(json_with_levels(staggered))
    var tower = wont_start
    _ = start_keeper()
    for (percent, count, names) in stages {
      misread(edit tower, 20s, "battery_percent", "{percent}")
      expect tower.relays.equipment.count(is_on => not is_on) == count
      expect status_of("Shed") == names
    }

    expect shed_lines() == [
      "shed: lights, because the battery is low",
      "shed: aircon, because the battery is low",
      "shed: radios, because the battery is low",
      "shed: backhaul, because the battery is low",
    ]
  })
}

test "the log gives each item its own reason, before and after a restart" with scenarios {
  at_site(() => {
    write_config(json_with_levels([38, none, none, none]))
    var tower = Tower { ..wont_start, battery_joules: 37 * joules_per_percent }
    first = start_keeper()
    drive(edit tower, 15s)
    tower.microlitres = 60_000_000
    drive(edit tower, 20s)
    first.signal(:kill)
    _ = start_keeper()
    drive(edit tower, 5s)
    lines: List<Text> = [
      "shed: lights, because the battery is low",
      "shed: aircon, because the fuel may not last",
    ]
    expect shed_lines() == lines + lines
  })
}

test "a restart doesn't blame a charged battery for what the fuel keeps off" with scenarios {
  at_site(() => {
    write_config(json_with_levels(staggered))
    var tower = Tower { has_grid: false, microlitres: 92_000_000 }
    first = start_keeper()
    drive(edit tower, 5s)
    first.signal(:kill)
    _ = start_keeper()
    drive(edit tower, 15s)
    tower.microlitres = 98_000_000
    drive(edit tower, 20s)
    for_fuel = "shed: lights, because the fuel may not last"
    expect shed_lines() == [for_fuel, for_fuel, "restored: lights"]
  })
}

test "an item that went at its own level stays off through a recovery and a restart"
    with scenarios {
  (percent, equipment) = each((38, [false, true, true, true]), (33, [false, false, true, true]))
  at_site(() => {
    write_config(json_with_levels(staggered))
    var tower = Tower { ..wont_start, battery_joules: percent * joules_per_percent + 100_000 }
    first = start_keeper()
    drive(edit tower, 12s)
    expect tower.relays.equipment == equipment

    tower.battery_joules = 41 * joules_per_percent - 1
    drive(edit tower, 15s)
    tower.has_grid = each(false, true)
    first.signal(each(:term, :kill))
    drive(edit tower, 2s)
    _ = start_keeper()
    for _ in 0..20 {
      misread(edit tower, 1s, "battery_percent", "40")
      expect tower.relays.equipment == equipment
    }

    tower.battery_joules = 42 * joules_per_percent
    drive(edit tower, 12s)
    expect tower.relays.equipment == [true; 4]
  })
}

test "a link that's on stays on through a restart, with the battery near its cutoff"
    with scenarios {
  at_site(() => {
    var tower = Tower { ..wont_start, battery_joules: 12 * joules_per_percent }
    first = start_keeper()
    drive(edit tower, 12s)
    first.signal(:kill)
    _ = start_keeper()
    drive(edit tower, 20s)
    expect tower.relays.equipment == [false, false, false, true] and tower.seconds_dark == 0
    expect log().has("shed: radios, because the battery is low")
  })
}

// For 72 hours the tower needs 92.8 L with its lights, and they come back at 97.8 L.
test "equipment that was shed for fuel still needs its margin after a restart" with scenarios {
  at_site(() => {
    var tower = Tower { has_grid: false, microlitres: 92_000_000 }
    first = start_keeper()
    drive(edit tower, 5s)
    first.signal(:kill)
    tower.microlitres = 97_000_000
    drive(edit tower, 2s)
    _ = start_keeper()
    drive(edit tower, 10s)
    expect tower.relays.equipment == [false, true, true, true]
    tower.microlitres = 98_000_000
    drive(edit tower, 20s)
    expect tower.relays.equipment == [true; 4]
  })
}

// The scene begins on 1 March at 09:00 UTC, and the tank has fuel for 43 hours, or 48 with no
// lights.
test "the delivery date decides what's shed" with scenarios {
  at_site(() => {
    var tower = Tower { has_grid: false, microlitres: 60_000_000 }
    _ = start_keeper()
    drive(edit tower, 5s)
    expect tower.relays.equipment == [false, false, true, true]

    expect keeper("delivery 2027-03-02T12:00:00+01:00")
      == CommandResult { stdout: "The next delivery is due at 2027-03-02T11:00:00Z.\n" }
    drive(edit tower, 5s)
    expect tower.relays.equipment == [true; 4]

    expect keeper("delivery 2027-03-03T07:00:00Z").exit_code == 0
    drive(edit tower, 5s)
    expect tower.relays.equipment == [false, true, true, true]
  })
}

// Over 72 hours the tower burns 72 L, 64.8 L without its lights, 36 L without its aircon too, and
// 216 L if the engine never stops. Each needs 15% more, and the reserve of 10 L.
test "shedding and status allow for the burn's tolerance, and status for a dead battery sensor"
    with scenarios {
  (litres, is_battery_read, shed, outlook) = each(
    ("92.8", true, "nothing", "enough"),
    ("92.7", true, "lights", "with shedding, enough"),
    ("84.6", true, "lights", "with shedding, enough"),
    ("84.5", true, "lights, aircon", "with shedding, enough"),
    ("51.4", true, "lights, aircon", "with shedding, enough"),
    ("51.3", true, "lights, aircon", "NOT ENOUGH"),
    ("258.4", false, "nothing", "enough"),
    ("258.3", false, "nothing", "NOT ENOUGH"),
    ("92.7", false, "lights", "NOT ENOUGH"),
  )
  at_site(() => {
    var tower = Tower { has_grid: false }
    silent: List<Str> = if is_battery_read { [] } else { ["battery_percent"] }
    _ = start_keeper()
    misread(edit tower, 7s, "fuel_litres", litres, silent)
    expect keeper("status").stdout.contains("Shed      {shed}\nFuel      {litres} L, {outlook} to")
  })
}
