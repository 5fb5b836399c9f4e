// Keeps the engineer informed, through the log, the fuel books and the status page. It begins while
// the keeper waits for the driver, and carries on once it has taken over.
import ./bookkeeper { Bookkeeper }
import ./books { Books }
import ./config { Config }
import ./controller { Controller, Readings }
import ./journal { Journal, note }
import ./load_test { LoadTest }
import ./notices { Notices }
import ./situation { Situation }
import ./status { Snapshot, Status }
import ./units { Level, Uptime, show_time }

const books_interval = 1m

pub type Reporter {
  bookkeeper: Bookkeeper,
  next_books_save: Uptime = 0s,
  logged: Situation? = none,
  logged_test: LoadTest?,  // by this keeper or an earlier one
  pub readonly delivery: Moment? = none,
}

pub fn Reporter.new(take books: Books, logged_test: LoadTest?) -> Reporter {
  Reporter { bookkeeper: Bookkeeper(books), logged_test }
}

pub fn Reporter.take_delivery(edit self) {
  delivery = Notices.get(:delivery)
  if delivery is some(due) and @delivery != due {
    note("fuel: the next delivery is due at {show_time(due)}")
  }

  @delivery = delivery
}

// The books are told of the wait, so that it can't be taken for engine hours afterward.
pub fn Reporter.report_wait(edit self, take current: Situation, now: Uptime, config: Config) {
  @log_changes(current, config)
  @keep_books(false, none, now, config)
  @post_status(current, Readings {}, none)
}

pub fn Reporter.report_step(
  edit self,
  take current: Situation,
  state: Controller,
  readings: Readings,
  now: Uptime,
  config: Config,
) {
  @log_changes(current, config)

  // Hours count whoever started the engine. If its sensors have failed, its fuel relay decides.
  is_running = readings.is_running(config) else state.outputs().fuel
  @keep_books(is_running, state.tank.gauge.settled_level(), now, config)
  @post_status(current, readings, state.tank.gauge.level())
}

fn Reporter.log_changes(edit self, current: Situation, config: Config) {
  for line in current.changes(@logged, @logged_test, config) { note(line) }
  (@logged, @logged_test) = (current, current.last_test)
}

fn Reporter.keep_books(edit self, is_running: Bool, level: Level?, now: Uptime, config: Config) {
  lines = @bookkeeper.step(is_running, level, now, Clock.now(), config.fuel)
  for line in lines { note(line) }
  if not lines.is_empty() or now >= @next_books_save {
    @post_books()
    @next_books_save = now + books_interval
  }
}

pub fn Reporter.post_books(self) { Journal.post_books(@bookkeeper.books) }

fn Reporter.post_status(self, take current: Situation, readings: Readings, fuel: Level?) {
  Status.post(Snapshot {
    today: Clock.now(),
    situation: current,
    readings,
    fuel,
    delivery: @delivery,
    books: @bookkeeper.books,
  })
}
