// The fuel books, and the losses that they flag.
import server/scenarios { main_host, power_loss, write_file }
import ../field { drive }
import ../tower { Tower, in_outage }
import ./helpers { at_site, log, start_keeper }

fn losses() -> List<Text> { log().filter(line => line.starts_with("FUEL LOSS")) }

const forty_litres_lost = "FUEL LOSS: 40.0 L more than the engine can explain; the tank has 460.0 L"

test "fuel that's taken while the keeper's power is cut is flagged, and only once" with scenarios {
  at_site(() => {
    var tower = Tower {}
    _ = start_keeper()
    drive(edit tower, 70s)
    for _ in 0..2 {
      power_loss()
      tower.microlitres = 460_000_000
      _ = start_keeper()
      drive(edit tower, 20s)
      expect losses() == [forty_litres_lost]
    }
  })
}

test "no failure of the keeper or its disk hides a loss" with scenarios {
  at_site(() => {
    var tower = Tower {}
    main_host().start_service("--site site run")
    drive(edit tower, 20s)
    main_host().send_sigterm()
    tower.microlitres = 460_000_000
    drive(edit tower, 1s)
    main_host().start()
    drive(edit tower, 14s)
    simulate(() => drive(edit tower, 4s))
    drive(edit tower, 25s)
    expect losses().has(forty_litres_lost)
  })
}

test "a gauge that reads empty for a moment as it fails neither stops the engine nor flags a loss"
    with scenarios {
  at_site(() => {
    var tower = in_outage
    _ = start_keeper()
    drive(edit tower, 90s)
    write_file("site/sensors/fuel_litres", "0\n")
    drive(edit tower, each(28s, 1m), silent: ["fuel_litres"])
    drive(edit tower, 5s)
    expect losses() == []
    expect tower.relays.generator
  })
}

test "damaged books don't stop the keeper" with scenarios {
  at_site(() => {
    write_file("site/state/books.json", "scrambled")
    var tower = in_outage
    _ = start_keeper()
    drive(edit tower, 10s)
    expect tower.is_running and log()[1].starts_with("FAULT: the fuel books can't be read")
  })
}
