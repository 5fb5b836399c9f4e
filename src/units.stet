// The quantities that the keeper measures. The ranges are far beyond any tower's, and are there so
// that a sensor's nonsense is refused where it comes in.
import time

pub type Litres = Decimal(3)
pub type Level = Litres where 0 <= it <= 1_000_000
pub type BurnRate = Litres where 0 < it <= 1000  // for each hour that the engine runs
pub type Percent = Int where 0 <= it <= 100
pub type Volts = Int where 0 <= it <= 1000
pub type Watts = Int where 1 <= it <= 1_000_000

// The time since the keeper started. Timeouts use it because the date may jump.
pub type Uptime = Duration

// Shows a time to the second, in UTC.
pub fn show_time(moment: Moment) -> Text { "{time.Timestamp.of(moment.round_down(1s))}" }

pub fn show_litres(litres: Litres) -> Text { "{(F64(litres.units) / 1000.0).to_fixed(1)} L" }
pub fn show_hours(span: Duration) -> Text { "{(span.float_seconds() / 3600.0).to_fixed(2)} h" }
