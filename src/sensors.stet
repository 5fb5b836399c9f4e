// Polls the files in SITE/sensors, which the site's I/O driver rewrites at least once a second.
import cores
import io
import tasks
import ./controller { Readings }
import ./transfer { Position, Switches }
import ./units { Litres }

// A case's name is its file's.
pub table Sensor          | max_value: F64 | is_contact: Bool {
  grid_volts              | 1000.0         | false
  generator_volts         | 1000.0         | false
  battery_percent         | 100.0          | false
  fuel_litres             | 1_000_000.0    | false
  engine_running          | 1.0            | true
  grid_switch_closed      | 1.0            | true
  generator_switch_closed | 1.0            | true
}

const poll_interval = 500ms

// A reading is used until it's this old, which rides out a file that's caught half written.
pub const max_age = 4s

expect max_age + 2s <= transfer.settle_time

fn Sensor.parse(self, text: [u8]) -> F64? {
  value = try text.trim().to_float()
  is_valid = if @is_contact { value == 0.0 or value == 1.0 } else { 0.0 <= value <= @max_value }
  if is_valid { value } else { none }
}

pub data Sample { value: F64, taken: MonotonicTime }

pub shared port Sensors = Latest { post, readings, unreadable }

pub type Latest { samples: Map<Sensor, Sample> = Map() }

pub fn Latest.new() -> Latest { Latest {} }

pub fn Latest.post(edit self, sensor: Sensor, sample: Sample) { @samples[sensor] = sample }

fn Latest.value(self, sensor: Sensor, now: MonotonicTime) -> F64? {
  sample = try @samples.get(sensor)
  if now - sample.taken <= max_age { sample.value } else { none }
}

pub fn Latest.unreadable(self, now: MonotonicTime) -> List<Sensor> {
  Sensor.all.filter(sensor => @value(sensor, now) is none)
}

pub fn Latest.readings(self, now: MonotonicTime) -> Readings {
  Readings {
    grid_volts: @value(:grid_volts, now).map(value => whole(value)),
    generator_volts: @value(:generator_volts, now).map(value => whole(value)),
    battery: @value(:battery_percent, now).map(value => whole(value)),
    fuel: @value(:fuel_litres, now).map(value => Litres.units(whole(value * 1000.0))),
    engine_running: @value(:engine_running, now).map(value => value == 1.0),
    switches: Switches {
      grid: @value(:grid_switch_closed, now).map(value => position(value)),
      generator: @value(:generator_switch_closed, now).map(value => position(value)),
    },
  }
}

fn whole(value: F64) -> Int {
  value.round().to_int() else panic("parse has checked its range")
}

fn position(value: F64) -> Position {
  if value == 0.0 { :open } else { :closed }
}

// Runs until it's canceled. Each sensor has its own task, so one that hangs holds up nothing else,
// and its last reading just grows old.
pub fn poll(site: Path) {
  tasks.each_index(Sensor.all.size, index => {
    sensor = Sensor.all[index]
    var latest: Write? = none
    loop {
      if read(site, sensor, edit latest) is some(sample) { Sensors.post(sensor, sample) }
      if tasks.sleep(poll_interval) is not :woke { return }
    }
  })
}

// When a file was written, by its own date and by the monotonic clock.
data Write { date: Moment, at: MonotonicTime }

// A reading is as old as its file. Otherwise a driver that had died would go on saying that the
// grid switch is open. Every way to fail gives none, which the controller has an answer for.
fn read(site: Path, sensor: Sensor, edit latest: Write?) -> Sample? {
  (began, today) = (Clock.monotonic(), Clock.now())
  path: Path = "{site}/sensors/{sensor.name}"
  (date, text) = cores.without_blocking(() => {
    file = io.open(path)
    (file.stat().modified.moment(), file.read_all(max_bytes: 4096))
  }) catch _ {
    return none
  }

  // Each write is timed only when it's first seen, since the date may jump afterward.
  at = if latest is some(write) and write.date == date {
    write.at
  } else {
    began - (today - date).abs()
  }

  latest = Write { date, at }
  if began - at > max_age { return none }
  Sample { value: try sensor.parse(text), taken: at }
}
