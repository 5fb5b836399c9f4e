// Writes the files in SITE/relays, which the site's I/O driver applies to the hardware. 1 runs the
// fuel or the starter, closes a switch, or powers a piece of equipment.
import io
import ./config { Name }
import ./controller { Outputs }
import ./transfer { Switches }

pub type Relay = fuel | starter | grid_switch | generator_switch | equipment(Name)

pub fn Relay.file_name(self) -> Text {
  match self {
    :fuel => "fuel"
    :starter => "starter"
    :grid_switch => "grid_switch"
    :generator_switch => "generator_switch"
    :equipment(name) => "equipment_{name}"
  }
}

fn Relay.path(self, site: Path) -> Path { "{site}/relays/{@file_name()}" }

// Returns false if it couldn't be written. It writes in place, which works even on a full disk.
fn set(site: Path, relay: Relay, is_on: Bool) -> Bool {
  file = io.open_to_write(relay.path(site), durable: false) catch _ { return false }
  file.write_at(0, if is_on { "1\n" } else { "0\n" }) catch _ { return false }
  true
}

// Returns false if it couldn't be written. Nothing but `apply` can turn a relay on.
pub fn turn_off(site: Path, relay: Relay) -> Bool {
  // The switches and the equipment have an order to keep, so only `apply` may turn them off.
  proved require relay is :starter | :fuel

  claim before set(_, written, is_on) { written == relay and not is_on }

  set(site, relay, false)
}

// Says whether an earlier run left this relay on. Returns none if that isn't known.
pub fn was_left_on(site: Path, relay: Relay) -> Bool? {
  text = io.read(relay.path(site), max_bytes: 4096) catch _ { return none }
  if text.starts_with("1") { true } else if text.starts_with("0") { false } else { none }
}

// Returns how far through the equipment an earlier run had got in shedding it.
pub fn left_shed(site: Path, equipment: [Name]) -> Size {
  for index, name in reverse equipment {
    if was_left_on(site, :equipment(name)) == false { return index + 1 }
  }

  0
}

// Writes every relay, and returns those that couldn't be written. It's called at every step, so a
// failed write is tried again, and a driver that has restarted is soon put right.
pub fn apply(site: Path, outputs: Outputs, equipment: [Name]) -> List<Relay> {
  // Each relay is written by just one of the functions below, so their claims cover every write.
  claim never uses set except [set_engine, set_switches, set_equipment]
  claim before set_engine(_, passed) { passed == outputs }
  claim before set_switches(_, passed) { passed == outputs }
  claim before set_equipment(_, shed, names) { shed == outputs.shed and names == equipment }
  claim set_engine called and set_switches called and set_equipment called

  set_engine(site, outputs)
    + set_switches(site, outputs)
    + set_equipment(site, outputs.shed, equipment)
}

fn set_engine(site: Path, outputs: Outputs) -> List<Relay> {
  // The starter and the fuel are always written, and only as the controller chose.
  claim set(relay: :starter, is_on: outputs.starter) called
    and set(relay: :fuel, is_on: outputs.fuel) called
  claim before set(_, relay, is_on) {
    (relay == :starter and is_on == outputs.starter) or (relay == :fuel and is_on == outputs.fuel)
  }

  var faulty = List<Relay>()
  if not set(site, :starter, outputs.starter) { faulty.push(:starter) }
  if not set(site, :fuel, outputs.fuel) { faulty.push(:fuel) }
  faulty
}

fn set_switches(site: Path, outputs: Outputs) -> List<Relay> {
  claim before set(_, relay, _) { relay is :grid_switch | :generator_switch }

  // A switch is told to close only if the controller chose it, and the other has just been told to
  // open.
  claim before set(_, relay, is_on) {
    if relay == :generator_switch and is_on {
      outputs.connected == :generator and set(relay: :grid_switch, is_on: false) returned true
    }
  }

  claim before set(_, relay, is_on) {
    if relay == :grid_switch and is_on {
      outputs.connected == :grid and set(relay: :generator_switch, is_on: false) returned true
    }
  }

  // The generator's switch is always told to open unless the controller chose it.
  claim outputs.connected == :generator or set(relay: :generator_switch, is_on: false) called

  // So is the grid's. The one that was chosen is told to close, unless a write has failed.
  claim outputs.connected == :grid or set(relay: :grid_switch, is_on: false) called
  claim outputs.connected != :grid
    or set(relay: :grid_switch, is_on: true) called
    or set returned false
  claim outputs.connected != :generator
    or set(relay: :generator_switch, is_on: true) called
    or set returned false

  // A grid that's chosen is never let go, whatever fails.
  claim if outputs.connected == :grid { set(relay: :grid_switch, is_on: false) never called }

  var faulty = List<Relay>()
  (first, second): (Relay, Relay) = if outputs.connected == :grid {
    (:generator_switch, :grid_switch)
  } else {
    (:grid_switch, :generator_switch)
  }

  is_released = set(site, first, false)
  if not is_released { faulty.push(first) }

  // The generator is dropped if the grid's relay can't be trusted, but a working grid is left
  // alone.
  if is_released or second == :generator_switch {
    if not set(site, second, is_released and outputs.connected is not none) { faulty.push(second) }
  }

  faulty
}

// Switches off from the front of the order, and on from the back, so that the order holds even if
// the keeper dies partway. The link, which is last, stays on unless all the rest are off.
fn set_equipment(site: Path, shed: Size, names: [Name]) -> List<Relay> {
  // An item is told to go off only if it's shed, and after all those before it have been. The link
  // goes only if those writes all succeeded.
  claim before set(_, relay, is_on) {
    if not is_on {
      any at in 0..min(shed, names.size) {
        relay == :equipment(names[at])
          and every earlier in 0..at { set(relay: :equipment(names[earlier]), is_on: false) called }
          and (at < names.size - 1 or set never returned false)
      }
    }
  }

  // An item is told to come on only if it isn't shed, and after all those behind it have been. The
  // exception is a link that's held on because a write has failed.
  claim before set(_, relay, is_on) {
    if is_on {
      any at in 0..names.size {
        relay == :equipment(names[at])
          and every later in at + 1..names.size {
            set(relay: :equipment(names[later]), is_on: true) called
          }
          and (at >= shed or (at == names.size - 1 and set returned false))
      }
    }
  }

  // None is left out.
  claim every at in 0..names.size {
    set(relay: :equipment(names[at]), is_on: at >= shed) called
      or (at == names.size - 1 and set returned false)
  }

  var faulty = List<Relay>()
  for index in 0..shed {
    invariant every at in 0..index {
      at < names.size
        and (set(relay: :equipment(names[at]), is_on: false) called
          or (at == names.size - 1 and set returned false))
    }

    invariant faulty.is_empty() == set never returned false

    is_held_on = index == names.size - 1 and not faulty.is_empty()
    if not set(site, :equipment(names[index]), is_held_on) { faulty.push(:equipment(names[index])) }
  }

  for index in reverse shed..names.size {
    invariant every at in index..names.size {
      set(relay: :equipment(names[at]), is_on: true) called
    }

    if not set(site, :equipment(names[index]), true) { faulty.push(:equipment(names[index])) }
  }

  faulty
}

// A switch can report open only because its coil has lost the grid, and snap shut when that comes
// back. So "open" means nothing while its relay can't be written.
pub fn trusted_positions(seen: Switches, faulty: [Relay]) -> Switches {
  Switches {
    grid: if seen.grid == :open and faulty.has(:grid_switch) { none } else { seen.grid },
    generator: if seen.generator == :open and faulty.has(:generator_switch) {
      none
    } else {
      seen.generator
    },
  }
}
