import system { FakeDisk }

const names: List<Name> = ["lights", "radios", "backhaul"]
const on_grid = Outputs { fuel: false, starter: false, connected: :grid, shed: 0 }
const on_generator = Outputs { ..on_grid, fuel: true, connected: :generator }

fn empty_site() -> FakeDisk {
  var disk = FakeDisk.new()
  disk.folders["site/relays"] = true
  disk
}

with Fs, Disk, FileInfo, FileControl = empty_site()

fn is_on(relay: Relay) -> Bool { was_left_on("site", relay) == true }

// Nothing can be written where there's a folder.
fn spoil(relay: Relay) {
  io.remove(relay.path("site"))
  io.make_folders(relay.path("site"))
}

test "each relay has its own file" {
  expect apply("site", Outputs { ..on_generator, shed: 1 }, names).is_empty()
  files = io.list_names("site/relays").map(name => "{name}={io.read_text("site/relays/{name}")}")
  expect files.join("") == """
    equipment_backhaul=1
    equipment_lights=0
    equipment_radios=1
    fuel=1
    generator_switch=1
    grid_switch=0
    starter=0

    """
}

test "the generator is dropped if the grid's relay can't be written" {
  _ = apply("site", on_generator, names)
  spoil(:grid_switch)
  faulty = apply("site", on_generator, names)
  expect faulty == [:grid_switch] and not is_on(:generator_switch)
  expect trusted_positions(Switches { grid: :open, generator: :open }, faulty)
    == Switches { generator: :open }
}

test "the grid is neither connected nor dropped if the generator's relay can't be written" {
  was_on = each(true, false)
  expect set("site", :grid_switch, was_on)
  spoil(:generator_switch)
  expect apply("site", on_grid, names) == [:generator_switch] and is_on(:grid_switch) == was_on
}

test "the link stays on while something before it can't be switched off" {
  spoil(:equipment("lights"))
  expect apply("site", Outputs { ..on_grid, shed: 3 }, names) == [:equipment("lights")]
  expect not is_on(:equipment("radios")) and is_on(:equipment("backhaul"))
}

test "a restart finds how much was shed, and takes no missing or empty relay to be off" {
  expect left_shed("site", names) == 0
  io.save(Relay.equipment("backhaul").path("site"), "")
  expect left_shed("site", names) == 0

  shed = each(0..=3)
  _ = apply("site", Outputs { ..on_grid, shed }, names)
  expect left_shed("site", names) == shed
  spoil(:equipment("lights"))
  expect left_shed("site", names) == if shed == 1 { 0 } else { shed }
}

test "a switch that's chosen but can't be written is reported, and the other is still opened" {
  (outputs, chosen, other) = each(
    (on_grid, Relay.grid_switch, Relay.generator_switch),
    (on_generator, Relay.generator_switch, Relay.grid_switch),
  )
  expect set("site", other, true)
  spoil(chosen)
  expect apply("site", outputs, names) == [chosen] and was_left_on("site", other) == false
}
