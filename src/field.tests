// Plays the I/O driver in a scene, between the keeper's files and the model tower.
import server/scenarios { read_file, wait, write_file }
import ./tower { Relays, Tower }

fn is_on(relay: Str) -> Bool { read_file("site/relays/{relay}") == "1\n" }

fn bit(is_set: Bool) -> Int {
  if is_set { 1 } else { 0 }
}

// Returns the files of a site whose driver has just started.
pub fn relay_files() -> List<(Str, [u8])> {
  [
    ("site/relays/grid_switch", "1\n"),
    ("site/relays/equipment_lights", "1\n"),
    ("site/relays/equipment_aircon", "1\n"),
    ("site/relays/equipment_radios", "1\n"),
    ("site/relays/equipment_backhaul", "1\n"),
  ]
}

// The driver makes the relays' files afresh.
pub fn make_relays() {
  for (name, contents) in relay_files() { write_file(name, contents) }
}

// Lets time pass. The sensors that are `silent` aren't written.
pub fn drive(edit tower: Tower, time: Duration, silent: [Str] = []) {
  for _ in 0..time.seconds() {
    tower.set_relays(Relays {
      fuel: is_on("fuel"),
      starter: is_on("starter"),
      grid: is_on("grid_switch"),
      generator: is_on("generator_switch"),
      equipment: [
        is_on("equipment_lights"),
        is_on("equipment_aircon"),
        is_on("equipment_radios"),
        is_on("equipment_backhaul"),
      ],
    })

    tower.pass_second()

    values: [(Str, Int)] = [
      ("grid_volts", 230 * bit(tower.has_grid)),
      ("generator_volts", tower.generator_volts()),
      ("battery_percent", tower.percent()),
      ("fuel_litres", tower.microlitres / 1_000_000),
      ("engine_running", bit(tower.is_running)),
      ("grid_switch_closed", bit(tower.grid_switch.is_closed)),
      ("generator_switch_closed", bit(tower.generator_switch.is_closed)),
    ]

    for (name, value) in values {
      if not silent.has(name) { write_file("site/sensors/{name}", "{value}\n") }
    }

    wait(1s)
  }
}

// Lets time pass while one sensor gives a false value.
pub fn misread(edit tower: Tower, time: Duration, sensor: Str, value: Str, silent: [Str] = []) {
  misread_several(edit tower, time, [(sensor, value)], silent)
}

pub fn misread_several(
  edit tower: Tower,
  time: Duration,
  values: [(Str, Str)],
  silent: [Str] = [],
) {
  for _ in 0..time.seconds() {
    for (sensor, value) in values { write_file("site/sensors/{sensor}", "{value}\n") }
    drive(edit tower, 1s, values.map(((sensor, _)) => sensor) + silent)
  }
}
