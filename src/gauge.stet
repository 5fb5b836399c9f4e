// Steadies the fuel gauge, whose float bobs while the engine runs.
import ./units { Level, Uptime }

const window = 30s

// `time_read` is how long the gauge had been readable in all, when the sample was taken.
data Sample { at: Uptime, time_read: Duration, level: Level }

pub type Gauge { samples: List<Sample> = [], now: Uptime = 0s, time_read: Duration = 0s }

pub fn Gauge.new() -> Gauge { Gauge {} }

// Only new readings push old ones out. If silence did, a failing gauge's last few would decide.
pub fn Gauge.observe(edit self, reading: Level?, now: Uptime) {
  if reading is some(level) {
    @time_read += now - @now
    @samples.push(Sample { at: now, time_read: @time_read, level })
    oldest = @time_read - window
    @samples.retain(sample => sample.time_read > oldest)
  }

  @now = now
}

// Returns the median of the last window's worth of readings, unless it's been silent for as long.
pub fn Gauge.level(self) -> Level? {
  if @now - (try @samples.last()).at < window { median(@samples) } else { none }
}

// A few readings, or some from before a silence, are enough to run the engine by. Reporting a loss
// takes half a window of recent ones.
pub fn Gauge.settled_level(self) -> Level? {
  recent = @samples.filter(sample => @now - sample.at < window)
  time_read = (try recent.last()).time_read - (try recent.first()).time_read
  if time_read >= window / 2 { median(recent) } else { none }
}

fn median(samples: [Sample]) -> Level? {
  samples.map(sample => sample.level).sorted().get(samples.size / 2)
}
