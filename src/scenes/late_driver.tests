// A keeper that starts before its driver.
import io
import server/scenarios { HostProcess, main_host, wait, write_file }
import ../field { drive, make_relays }
import ../sensors
import ../tower { Relays, Tower, in_outage, joules_per_percent }
import ../units
import ./helpers { ask, at_boot, at_site, log, remove_files, start_keeper, status_of, verdicts }

test "a keeper that starts before the driver leaves the tower on a good grid" with scenarios {
  silent: List<Str> = if each(true, false) { [] } else { ["generator_switch_closed"] }
  at_boot(() => {
    var tower = Tower { battery_joules: 80 * joules_per_percent }
    _ = start_keeper()
    wait(each(6s, 10m))
    make_relays()
    for _ in 0..30 {
      drive(edit tower, 1s, silent)
      expect tower.relays == Relays {}
    }
  })
}

type Leftovers = nothing | empty_folders | stale_files
type Delay = Int where 0 <= it <= 200  // tenths of a second
type Tank = Int where 0 <= it <= 120   // litres

data Boot {
  leftovers: Leftovers,
  has_grid: Bool,
  percent: units.Percent,
  litres: Tank,
  dead_sensor: sensors.Sensor?,
  was_at_reserve: Bool,
  is_reset: Bool,
}

// Starts the keeper this long before the driver, or else just after it. Returns the states that
// each relay goes through.
fn Boot.play(self, lead: Duration?) -> List<List<Bool>> {
  var tower = Tower {
    has_grid: @has_grid,
    battery_joules: @percent * joules_per_percent + 200_000,
    microlitres: @litres * 1_000_000 + 500_000,
  }

  folders: [Str] = ["state", "sensors", "relays"]
  main_host().run_function(
    () => for name in folders {
      io.remove_tree("site/{name}") catch e { panic("{e}") }
      if @leftovers is :empty_folders {
        io.make_folders("site/{name}") catch e { panic("{e}") }
      }
    }
  )

  if @leftovers is :stale_files {
    make_relays()
    drive(edit tower, 1s)
    wait(1m)
  }

  write_file("site/state/attempts.json", "\{\"attempts\":0,\"is_out_of_fuel\":{@was_at_reserve}}")
  if @is_reset { ask("reset") }
  var early: HostProcess? = none
  if lead is some(time) {
    early = start_keeper()
    wait(time)
  }

  silent: List<Str> = if @dead_sensor is some(sensor) { [sensor.name] } else { [] }
  make_relays()
  drive(edit tower, 1s, silent)
  running = early else start_keeper()
  var moves = List.filled(8, List<Bool>())
  for _ in 0..25 {
    Relays { fuel, starter, grid, generator, equipment: [lights, aircon, radios, link] } =
      tower.relays
    for index, is_on in [fuel, starter, grid, generator, lights, aircon, radios, link] {
      if moves[index].last() != is_on { moves[index].push(is_on) }
    }

    drive(edit tower, 1s, silent)
  }

  running.signal(:kill)
  moves
}

test "however late the driver appears, the relays move as if the keeper had started after it" (
  boot: Boot,
  delay: Delay,
) with scenarios {
  at_boot(() => { expect boot.play(100ms * delay) == boot.play(none) })
}

test "until the driver appears, the engineer is told what can't be read, and is answered"
    with scenarios {
  at_boot(() => {
    _ = start_keeper()
    wait(6s)
    unreadable = sensors.Sensor.all.map(sensor => "sensor {sensor.name} can't be read")
    expect log() == ["keeper: started"] + unreadable.map(alarm => "ALARM: {alarm}")
    expect status_of("ALARM") == unreadable[0] and status_of("Engine") == "unknown"

    ask("test 600")
    ask("delivery 2027-03-02T12:00:00Z")
    ask("hold belt")
    wait(8s)
    expect status_of("Hold") == "belt: WAIT" and status_of("Delivery") == "2027-03-02T12:00:00Z"
    expect verdicts() == ["test: failed: the engine can't be read"]
    ask("release belt")
    wait(2s)

    logged = log().size
    var tower = Tower {}
    make_relays()
    drive(edit tower, 10s)
    expect log()[logged..]
      == ["grid: steady", "engine: stopped", "switches: set to the grid"]
        + unreadable.map(alarm => "cleared: {alarm}")
  })
}

test "a keeper that waits shows what the last one left, and logs the shedding once it takes over"
    with scenarios {
  at_site(() => {
    write_file("site/state/attempts.json", `{"attempts":3,"is_out_of_fuel":true}`)
    write_file("site/state/holds.json", "")
    write_file("site/relays/equipment_lights", "0\n")
    _ = start_keeper()
    wait(6s)
    expect status_of("Grid") == "unknown, waiting for the driver" and status_of("Fuel") == "unknown"
    expect status_of("Attempts") == "3 of 3 used" and status_of("Shed") == "lights"
    expect log().filter(line => not line.contains("sensor")) == [
      "keeper: started",
      "ALARM: the attempt limit is reached, and nothing cranks until a reset",
      "ALARM: the fuel is down to the reserve",
      "ALARM: the holds are unreadable or damaged, so no run begins",
    ]

    logged = log().size
    var tower = Tower { microlitres: 9_000_000 }
    drive(edit tower, 5s)
    expect log()[logged..].filter(line => not line.contains("sensor")) == [
      "grid: down or unsteady",
      "engine: resting",
      "switches: set to the grid",
      "shed: lights, because the fuel may not last",
      "shed: aircon, because the fuel may not last",
    ]
  })
}

test "a keeper that waits fails the last one's test, and no later keeper repeats that"
    with scenarios {
  at_site(() => {
    write_file("site/state/attempts.json", `{"attempts":3}`)
    var tower = Tower {}, running = start_keeper()
    drive(edit tower, 2s)
    ask("test 600")
    drive(edit tower, 2s)
    for _ in 0..2 {
      running.signal(:kill)
      wait(5s)
      running = start_keeper()
      wait(8s)
      expect verdicts() == ["test: failed: the keeper was restarted"]
    }

    drive(edit tower, 15s)
    expect verdicts() == ["test: failed: the keeper was restarted"]
  })
}

test "a late driver's running generator is taken over, and the wait isn't booked as its hours"
    with scenarios {
  at_site(() => {
    var tower = in_outage
    first = start_keeper()
    drive(edit tower, 90s)
    first.signal(:kill)
    remove_files("site/relays/")
    remove_files("site/sensors/")
    _ = start_keeper()
    wait(10m)
    make_relays()
    write_file("site/relays/grid_switch", "0\n")
    write_file("site/relays/generator_switch", "1\n")
    write_file("site/relays/fuel", "1\n")
    wait(each(0s, 2s))  // Its sensors may come a little later.
    for _ in 0..10 {
      drive(edit tower, 1s)
      expect tower.relays == Relays { fuel: true, grid: false, generator: true }
    }

    expect status_of("In all") == "0.02 h run, 0.0 L unexplained"
  })
}

test "a keeper that finds a run under way doesn't wait for a driver that has gone silent"
    with scenarios {
  at_site(() => {
    var tower = in_outage
    first = start_keeper()
    drive(edit tower, 90s)
    first.signal(:kill)
    silent: List<Str> = sensors.Sensor.all.map(sensor => sensor.name)
    drive(edit tower, 5s, silent)
    _ = start_keeper()
    drive(edit tower, 6s, silent)
    expect tower.relays.fuel and not tower.relays.generator
    drive(edit tower, 6m, silent)
    expect not tower.relays.fuel
  })
}
