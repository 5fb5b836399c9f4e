// Keeps the fuel books up to date as the keeper runs, and words their lines for the log.
import ./books { Account, Books, expected_burn }
import ./config { Fuel }
import ./units { Level, Uptime, show_hours, show_litres, show_time }

// An account is closed after each run that's long enough to measure, and at least once a day.
const shortest_run = 1m
const longest_account = 24h

pub type Bookkeeper { pub readonly books: Books, last_step: Uptime = 0s }

pub fn Bookkeeper.new(take books: Books) -> Bookkeeper { Bookkeeper { books } }

// Returns the lines to log.
pub fn Bookkeeper.step(
  edit self,
  is_running: Bool,
  level: Level?,
  now: Uptime,
  today: Moment,
  fuel: Fuel,
) -> List<Text> {
  // Every moment of running is booked, whether or not the gauge can be read, and no other is.
  claim @books.total_run_time
    == old @books.total_run_time + if is_running { now - old @last_step } else { 0s }
  claim @last_step == now

  // The books see each level, and a loss always has a line.
  claim if level is some(litres) { Books.observe(level: litres, fuel: fuel) called }
  claim if @books.total_lost != old @books.total_lost { not result.is_empty() }

  if is_running { @books.add_run_time(now - @last_step) }
  @last_step = now

  // An account waits for the gauge, or its hours would be set against only part of their fuel.
  litres = level else return []
  tank = "the tank has {show_litres(litres)}"
  var lines = @books.observe(litres, today, fuel).map(finding => match finding {
    :loss(lost) => "FUEL LOSS: {show_litres(lost)} more than the engine can explain; {tank}"
    :refill(added) => "fuel: {show_litres(added)} delivered; {tank}"
  })

  has_run_ended = not is_running and @books.account.run_time >= shortest_run
  if has_run_ended or (today - @books.account.since).abs() >= longest_account {
    lines.push("fuel: {describe(@books.close_account(today), fuel)}; {tank}")
  }

  lines
}

pub fn describe(account: Account, fuel: Fuel) -> Text {
  expected = expected_burn(account.run_time, fuel)
  "since {show_time(account.since)} the engine ran {show_hours(account.run_time)}"
    + ", which should burn {show_litres(expected)}; used {show_litres(account.used)}"
    + ", unexplained {show_litres(account.lost)}, added {show_litres(account.added)}"
}
