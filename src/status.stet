// A page for the engineer, which the keeper saves every few seconds and `status` prints.
import cores
import io
import tasks
import ./bookkeeper
import ./books { Books }
import ./config { Config }
import ./controller { Readings }
import ./holds
import ./load_test
import ./shedding
import ./situation { Situation }
import ./state_folder
import ./transfer { Position }
import ./units { Level, show_hours, show_litres, show_time }

pub data Snapshot {
  today: Moment,
  situation: Situation,
  readings: Readings,
  fuel: Level?,
  delivery: Moment?,
  books: Books,
}

fn show_reading(value: Int?, unit: Str) -> Text {
  if value is some(number) { "{number}{unit}" } else { "unknown" }
}

fn show_position(position: Position?) -> Str { position?.name else "unknown" }

fn Snapshot.describe_fuel(self, config: Config) -> Text {
  level = @fuel else return "unknown"
  time = shedding.time_to_delivery(@delivery, @today, config)
  outlook = if @readings.battery is none {
    // Nothing can tell the engine that the battery is full, so shedding saves no fuel.
    if shedding.fuel_lasts_nonstop(level, time, config) { "enough" } else { "NOT ENOUGH" }
  } else if shedding.fuel_lasts(level, time, 0, config) {
    "enough"
  } else if shedding.fuel_lasts(level, time, config.equipment.minor.size, config) {
    "with shedding, enough"
  } else {
    "NOT ENOUGH"
  }

  "{show_litres(level)}, {outlook} to reach the delivery without the grid"
}

fn Snapshot.describe_delivery(self, config: Config) -> Text {
  assumed = "taken to be {show_hours(config.fuel.delivery_interval_seconds)} away"
  due = @delivery else return "not announced, so {assumed}"
  if due > @today {
    show_time(due)
  } else {
    "was due at {show_time(due)}, so the next is {assumed}"
  }
}

fn Snapshot.is_stopped(self, config: Config) -> Bool {
  @situation.control is some(control)
    and not control.phase.has_fuel
    and not @situation.alarms.any(alarm => alarm is :relay(:fuel | :starter))
    and @readings.is_running(config) == false
}

fn describe_test(state: load_test.State) -> Text {
  :ended(verdict, at) = state else return "running"
  reason = verdict.reason() else return "passed at {show_time(at)}"
  "failed at {show_time(at)}: {reason}"
}

// Returns the lines that an engineer waits for, beside the engine.
fn Snapshot.service_lines(self, config: Config) -> List<Text> {
  var lines = List<Text>()
  if not @situation.jobs.is_empty() {
    advice = if @is_stopped(config) { "STOPPED" } else { "WAIT" }
    lines.push("Hold      {holds.show(@situation.jobs)}: {advice}")
  }

  if @situation.last_test?.state is some(state) { lines.push("Test      {describe_test(state)}") }
  lines
}

fn service_lines_of(page: Str) -> List<Text> {
  page.lines().filter(line => line.cut(' ').0 is "Hold" | "Test").map(line => copy line)
}

// A page that no keeper stands behind mustn't tell anyone to reach into the engine.
pub fn without_all_clear(page: Str) -> Text { page.replace(": STOPPED\n", ": WAIT\n") }

fn Snapshot.page(self, config: Config) -> Text {
  switches = @readings.switches
  shed = config.equipment.in_order()[..@situation.shed].map(load => load.name)
  var page = """
    As of     {show_time(@today)}
    Grid      {show_reading(@readings.grid_volts, " V")}, {@situation.describe_grid()}
    Battery   {show_reading(@readings.battery, "%")}
    Engine    {@situation.describe_engine(config)}
    Attempts  {@situation.attempts} of {config.engine.attempt_limit} used
    Switches  grid {show_position(switches.grid)}, generator {show_position(switches.generator)}
    Shed      {if shed.is_empty() { "nothing" } else { shed.join(", ") }}
    Fuel      {@describe_fuel(config)}
    Delivery  {@describe_delivery(config)}
    Account   {bookkeeper.describe(@books.account, config.fuel)}
    In all    {show_hours(@books.total_run_time)} run, {show_litres(@books.total_lost)} unexplained

    """
  for line in @service_lines(config) { page.add("{line}\n") }
  if @situation.control?.failure is some(failure) { page.add("FAULT     {failure.description}\n") }
  for alarm in @situation.alarms { page.add("ALARM     {alarm.describe()}\n") }
  page
}

const posted = tasks.Notify.new()

pub locked port Status = Board { post, latest }

pub type Board { snapshot: Snapshot? = none }

pub fn Board.new() -> Board { Board {} }

pub fn Board.post(edit self, take snapshot: Snapshot) {
  @snapshot = snapshot
  posted.wake_all()
}

pub fn Board.latest(self) -> Snapshot? { @snapshot }

const save_interval = 5s

fn path(site: Path) -> Path { "{state_folder.of(site)}/status.txt" }

// Runs until it's canceled. A change in the service lines is saved at once, so that an old STOPPED
// or an old verdict isn't taken for a new one.
pub fn keep_saved(site: Path, config: Config) {
  earlier_page = cores.without_blocking(() => io.read_text(path(site))) catch _ { "" }
  var shown = service_lines_of(earlier_page)
  loop {
    _ = posted.wait_until(save_interval, () => {
      Status.latest() is some(latest) and latest.service_lines(config) != shown
    })

    if tasks.is_canceled() { return }
    snapshot = Status.latest() else continue
    page = snapshot.page(config)
    shown = snapshot.service_lines(config)

    // The journal reports a failing disk, and `load` notices a page that's out of date.
    cores.without_blocking(() => io.save(path(site), page, durable: false)) catch _ {}
  }
}

// Returns the last page that was saved, and whether that was recently.
pub fn load(site: Path) -> (Text, Bool)? {
  stat = try io.stat(path(site))
  age = (Clock.now() - stat.modified.moment()).abs()
  (io.read_text(path(site)), age <= save_interval * 3)
}
