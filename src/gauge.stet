// Steadies the fuel gauge, whose float bobs while the engine runs.
import ./units { Level, Uptime }

const window = 30s

data Sample { at: Uptime, level: Level }

pub type Gauge { samples: List<Sample> = [] }

pub fn Gauge.new() -> Gauge { Gauge {} }

pub fn Gauge.observe(edit self, reading: Level?, now: Uptime) {
  @samples.retain(sample => now - sample.at < window)
  if reading is some(level) { @samples.push(Sample { at: now, level }) }
}

// Returns the median of the recent readings.
pub fn Gauge.level(self) -> Level? {
  @samples.map(sample => sample.level).sorted().get(@samples.size / 2)
}

// The first few readings are enough to run the engine by, but not to report a loss.
pub fn Gauge.settled_level(self) -> Level? {
  span = (try @samples.last()).at - (try @samples.first()).at
  if span >= window / 2 { @level() } else { none }
}
