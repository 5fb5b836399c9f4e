// Steadies a sensor's readings. The fuel's float bobs while the engine runs, and the battery's
// sensor may be wrong for a moment.
import ./units { Level, Percent, Uptime }

// `time_read` is how long the gauge had been readable in all, when the sample was taken, and `span`
// is the sample's own part of that.
data Sample<T> { at: Uptime, span: Duration, time_read: Duration, level: T }

pub type Gauge<T: Ordered + Plain> {
  window: Duration,
  now: Uptime,
  samples: List<Sample<T>> = [],
  time_read: Duration = 0s,
  is_silent: Bool = true,
}

pub fn for_fuel(now: Uptime) -> Gauge<Level> { Gauge { window: 30s, now } }

// A change shows after half the window. That outlasts a false reading of four seconds, even if the
// sensor then dies and it's used for four more.
pub fn for_battery(now: Uptime) -> Gauge<Percent> { Gauge { window: 20s, now } }

// Only new readings push old ones out. If silence did, a failing gauge's last few would decide.
pub fn Gauge.observe(edit self, reading: T?, now: Uptime) {
  if reading is some(level) {
    span = now - @now
    @time_read += span
    @samples.push(Sample { at: now, span, time_read: @time_read, level })
    oldest = @time_read - @window
    @samples.retain(sample => sample.time_read > oldest)
  }

  (@now, @is_silent) = (now, reading is none)
}

pub fn Gauge.forget(edit self) { @samples.clear() }

// Returns the median of the last window's worth of readings, unless it's been silent for as long.
pub fn Gauge.level(self) -> T? {
  if @is_recent(try @samples.last()) { median(@samples) } else { none }
}

// Returns the level only while the gauge can be read. One from before a silence may be long out of
// date, so it counts only if the gauge has given it again.
pub fn Gauge.live_level(self) -> T? {
  if @is_silent { return none }
  level = try @level()
  if @samples.any(sample => sample.level == level and @is_recent(sample)) { level } else { none }
}

// Returns the live level, once there are enough readings that the first few can't decide it.
pub fn Gauge.confirmed_level(self) -> T? {
  if @time_read >= @window / 2 { @live_level() } else { none }
}

// A few readings, or some from before a silence, are enough to run the engine by. Reporting a loss
// takes half a window of recent ones.
pub fn Gauge.settled_level(self) -> T? {
  recent = @samples.filter(sample => @is_recent(sample))
  time_read = (try recent.last()).time_read - (try recent.first()).time_read
  if time_read >= @window / 2 { median(recent) } else { none }
}

// Says whether half a window's worth of readings pass the test, which is enough to decide the
// level whatever was read before the keeper started.
pub fn Gauge.has_mostly_read(self, passes: fn(T) -> Bool) -> Bool {
  @samples.filter(sample => passes(sample.level)).sum(sample => sample.span) >= @window / 2
}

fn Gauge.is_recent(self, sample: Sample<T>) -> Bool { @now - sample.at < @window }

fn median<T: Ordered + Plain>(samples: [Sample<T>]) -> T? {
  samples.map(sample => sample.level).sorted().get(samples.size / 2)
}
