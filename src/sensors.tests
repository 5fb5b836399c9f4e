import server/scenarios { move_clock, remove_file, wait, write_file }

fn no_main() -> u8 { 0 }

// Plays a scene while the sensors are polled.
fn polling(scene: fn()) {
  scenarios.run(no_main, autostart: false, () => tasks.cancel_when(scene, () => poll("site")))
}

fn set(sensor: Sensor, text: Str) { write_file("site/sensors/{sensor.name}", text) }
fn seen() -> Readings { Sensors.readings(Clock.monotonic()) }

with scenarios, Sensors = Latest()

test "each file gives its own reading" {
  polling(() => {
    for index, text in ["229.6\n", "12", " 55\r\n", "120.25", "1", "0", "1"] {
      set(Sensor.all[index], text)
    }

    wait(1s)
    expect seen() == Readings {
      grid_volts: 230,
      generator_volts: 12,
      battery: 55,
      fuel: 120.25,
      engine_running: true,
      switches: Switches { grid: :open, generator: :closed },
    }
  })
}

test "nonsense is no reading" {
  expect Sensor.battery_percent.parse(each("", "-1", "101", "NaN", "inf", "5 5", "full")) is none
  expect Sensor.grid_switch_closed.parse(each("0.2", "2", "open")) is none
}

test "a reading is kept for four seconds after its file is spoiled, removed or abandoned" {
  polling(() => {
    set(:grid_switch_closed, "0")
    wait(1s)
    match each(0..3) {
      0 => set(:grid_switch_closed, "")
      1 => remove_file("site/sensors/grid_switch_closed")
      else => {}
    }

    wait(2s)
    expect seen().switches.grid == :open
    wait(1100ms)
    expect seen().switches.grid is none
  })
}

test "an abandoned file isn't made fresh by the date going back" {
  polling(() => {
    set(:grid_switch_closed, "0")
    move_clock(-1h)
    wait(5s)
    expect seen().switches.grid is none
  })
}

test "an abandoned file isn't made fresh when its date comes round again" {
  polling(() => {
    set(:grid_switch_closed, "0")
    wait(10s)
    move_clock(-20s)
    wait(10s)
    expect seen().switches.grid is none
  })
}

type Jump = Int where -12 <= it <= 12  // seconds
type Jumps = List<Jump> where it.size <= 20

test "however the date jumps, a reading lasts four seconds from when it was written" (
  jumps: Jumps,
) {
  polling(() => {
    set(:grid_switch_closed, "0")
    wait(600ms)
    for second, jump in jumps {
      move_clock(1s * jump)
      wait(1s)
      expect (seen().switches.grid == :open) == (second < 3)
    }

    set(:grid_switch_closed, "1")
    wait(1s)
    expect seen().switches.grid == :closed
  })
}
