// Writes the files in SITE/relays, which the site's I/O driver applies to the hardware. 1 runs the
// fuel or the starter, closes a switch, or powers a piece of equipment.
import io
import ./config { Name }
import ./controller { Outputs }
import ./transfer { Switches }

pub type Relay = fuel | starter | grid_switch | generator_switch | equipment(Name)

pub fn Relay.file_name(self) -> Text {
  match self {
    :fuel => "fuel"
    :starter => "starter"
    :grid_switch => "grid_switch"
    :generator_switch => "generator_switch"
    :equipment(name) => "equipment_{name}"
  }
}

fn Relay.path(self, site: Path) -> Path { "{site}/relays/{@file_name()}" }

// Returns false if it couldn't be written. It writes in place, which works even on a full disk.
pub fn set(site: Path, relay: Relay, is_on: Bool) -> Bool {
  file = io.open_to_write(relay.path(site), durable: false) catch _ { return false }
  file.write_at(0, if is_on { "1\n" } else { "0\n" }) catch _ { return false }
  true
}

// Says whether an earlier run left this relay on. Returns none if that isn't known.
pub fn was_left_on(site: Path, relay: Relay) -> Bool? {
  text = io.read(relay.path(site), max_bytes: 4096) catch _ { return none }
  if text.starts_with("1") { true } else if text.starts_with("0") { false } else { none }
}

// Returns how far through the equipment an earlier run had got in shedding it.
pub fn left_shed(site: Path, equipment: [Name]) -> Size {
  for index, name in reverse equipment {
    if was_left_on(site, :equipment(name)) == false { return index + 1 }
  }

  0
}

// Writes every relay, and returns those that couldn't be written. It's called at every step, so a
// failed write is tried again, and a driver that has restarted is soon put right.
pub fn apply(site: Path, outputs: Outputs, equipment: [Name]) -> List<Relay> {
  var faulty = List<Relay>()
  if not set(site, :starter, outputs.starter) { faulty.push(:starter) }
  if not set(site, :fuel, outputs.fuel) { faulty.push(:fuel) }
  faulty + set_switches(site, outputs) + set_equipment(site, outputs.shed, equipment)
}

fn set_switches(site: Path, outputs: Outputs) -> List<Relay> {
  // A switch is told to close only if the controller chose it, and the other has just been told to
  // open.
  claim before set(_, relay, is_on) {
    if relay == :generator_switch and is_on {
      outputs.connected == :generator and set(relay: :grid_switch, is_on: false) returned true
    }
  }

  claim before set(_, relay, is_on) {
    if relay == :grid_switch and is_on {
      outputs.connected == :grid and set(relay: :generator_switch, is_on: false) returned true
    }
  }

  var faulty = List<Relay>()
  (first, second): (Relay, Relay) = if outputs.connected == :grid {
    (:generator_switch, :grid_switch)
  } else {
    (:grid_switch, :generator_switch)
  }

  is_released = set(site, first, false)
  if not is_released { faulty.push(first) }

  // The generator is dropped if the grid's relay can't be trusted, but a working grid is left
  // alone.
  if is_released or second == :generator_switch {
    if not set(site, second, is_released and outputs.connected is not none) { faulty.push(second) }
  }

  faulty
}

// Switches off from the front of the order, and on from the back, so that the order holds even if
// the keeper dies partway. The link, which is last, stays on unless all the rest are off.
fn set_equipment(site: Path, shed: Size, names: [Name]) -> List<Relay> {
  var faulty = List<Relay>()
  for index in 0..shed {
    is_held_on = index == names.size - 1 and not faulty.is_empty()
    if not set(site, :equipment(names[index]), is_held_on) { faulty.push(:equipment(names[index])) }
  }

  for index in reverse shed..names.size {
    if not set(site, :equipment(names[index]), true) { faulty.push(:equipment(names[index])) }
  }

  faulty
}

// A switch can report open only because its coil has lost the grid, and snap shut when that comes
// back. So "open" means nothing while its relay can't be written.
pub fn trusted_positions(seen: Switches, faulty: [Relay]) -> Switches {
  Switches {
    grid: if seen.grid == :open and faulty.has(:grid_switch) { none } else { seen.grid },
    generator: if seen.generator == :open and faulty.has(:generator_switch) {
      none
    } else {
      seen.generator
    },
  }
}
