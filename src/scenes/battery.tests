// False and lasting readings of the battery.
import server/scenarios
import ../field { drive, misread }
import ../tower { Tower, joules_per_percent }
import ./helpers { at_site, log, start_keeper }

// The log has a line for every relay that moves.
test "a brief false reading of the battery moves no relay" with scenarios {
  (percent, litres, false_reading) = each((80, 500, "0"), (38, 10, "0"), (38, 500, "100"))
  time = each(1s, 4s)
  at_site(() => {
    var tower = Tower {
      has_grid: false,
      battery_joules: percent * joules_per_percent,
      microlitres: litres * 1_000_000,
    }

    _ = start_keeper()
    drive(edit tower, 80s)
    if tower.is_running { tower.battery_joules = 45 * joules_per_percent }
    drive(edit tower, 15s)
    (relays, lines) = (tower.relays, log())
    misread(edit tower, time, "battery_percent", false_reading)
    drive(edit tower, 20s)
    expect tower.relays == relays and log() == lines
  })
}

test "a battery that reads 0 for a keeper's first four seconds sheds nothing" with scenarios {
  at_site(() => {
    var tower = Tower { has_grid: false }
    _ = start_keeper()
    misread(edit tower, 4s, "battery_percent", "0")
    drive(edit tower, 20s)
    expect not log().any(line => line.starts_with("shed"))
  })
}

test "a battery that stays flat is acted on within 15 seconds" with scenarios {
  at_site(() => {
    var tower = Tower { has_grid: false }
    _ = start_keeper()
    drive(edit tower, 1m)
    tower.battery_joules = 5 * joules_per_percent
    drive(edit tower, 15s)
    expect tower.cranks == 1 and tower.relays.equipment == [false; 4]
  })
}

test "a battery sensor that reads 0 as it dies starts a charge, and sheds nothing" with scenarios {
  at_site(() => {
    var tower = Tower { has_grid: false }
    _ = start_keeper()
    drive(edit tower, each(15s, 1m))
    misread(edit tower, 4s, "battery_percent", "0")
    drive(edit tower, 7s, silent: ["battery_percent"])
    expect tower.cranks == 1 and tower.seconds_dark == 0
  })
}
