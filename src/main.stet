// keeper --site FOLDER COMMAND
//
// Keeps a cell tower powered from the grid, its batteries and a diesel generator.
import cli
import error
import io
import settings
import sockets
import time
import ./checkpoint
import ./config { Config, Name }
import ./hold_commands
import ./hold_watch
import ./holds
import ./journal
import ./keeper
import ./load_test
import ./locks { is_keeper_running }
import ./notices
import ./relays
import ./state_folder
import ./status
import ./test_requests
import ./units { show_time }

// The claims on the keeper's step and the saver cover every relay that's turned on and every
// checkpoint that's saved, since there's no other way.
claim never uses relays.set except [relays.apply, relays.turn_off]
claim never uses relays.apply except [keeper.Keeper.step]
claim never uses checkpoint.save except [checkpoint.keep_saved]

// Only the engineer changes the holds.
claim never uses hold_commands.change except [hold, release]

claim never uses files except [
  files.read,
  io.lock,
  locks.acquire,
  locks.is_taken,
  io.make_folders,
  relays.set,
  checkpoint.save,
  checkpoint.sync_folder,
  journal.flush,
  status.keep_saved,
  notices.send,
  test_requests.send,
  hold_commands.change,
  hold_watch.make_durable,
]

// Keeps a cell tower powered from the grid, its batteries and a diesel generator.
data Options {
  site: cli.File,  // the folder that has config.json
  command: Command,
}

type Command =
  | run  // keep the tower powered, until stopped by a signal
  | status  // show the tower's state, and any alarms
  | check  // check config.json, and show the order in which equipment is shed
  | reset  // allow a new set of crank attempts, and use a tank refilled under a dead gauge
  | delivery(time: time.Timestamp)  // say when fuel is next due, as in 2027-03-04T12:00:00+01:00
  | hold(job: Name)  // keep the engine off until this job is released
  | release(job: Name)  // end this job's hold
  | test(seconds: load_test.Seconds)  // run the engine under load for this long, up to 3600

Options is cli.Cli { site as "--site FOLDER", command as "COMMAND" }

fn load_config(site: Path) -> Config { settings.json_file<Config>("{site}/config.json") }

// Comes before a command writes to the site, so that a mistyped folder can't look like a success.
fn check_site(site: Path) { _ = load_config(site) }

fn show_order(site: Path) {
  config = load_config(site)
  items = config.equipment.in_order().map(load => {
    if load.off_percent is some(level) { "{load.name} ({level}%)" } else { load.name }
  })

  Console.print("Equipment is shed in this order: {items.join(", ")}")
  for warning in level_warnings(config) { io.print_error("keeper: {warning}") }
}

// The order outranks the levels, so the engineer is told of each item that won't reach its own.
fn level_warnings(config: Config) -> List<Text> {
  loads = config.equipment.in_order()
  var warnings = List<Text>(), highest = 0
  for index, level in reverse config.off_percents() {
    highest = max(highest, level)
    if level < highest {
      warnings.push("to keep that order, {loads[index].name} will go at {highest}%, not {level}%")
    }
  }

  warnings.reversed()
}

fn run(site: Path) {
  // Whatever else fails, the starter is turned off, unless it's another keeper's to control.
  claim relays.turn_off(relay: :starter) called != io.lock failed io.Error { reason: :busy, .. }

  // A sync can be slow, so it's left to the checkpoint's saver.
  io.make_folders(state_folder.of(site), durable: false) catch e {
    end_crank(site)
    fail e
  }

  // `status` holds the lock for a moment, so wait a little.
  _lock = io.lock(locks.keeper_path(site), 2s) catch e {
    if e.reason is :busy { fail error.other("another keeper is running this site") }
    end_crank(site)
    fail e
  }

  end_crank(site)
  config = load_config(site)
  _ = sockets.until_signal([:int, :term, :hup], 10s, () => keeper.run(site, config))
}

// The last run may have been killed as it cranked.
fn end_crank(site: Path) {
  if not relays.turn_off(site, :starter) { Log.line("can't turn off the starter") }
}

fn show_status(site: Path) {
  (page, is_recent) = status.load(site) else fail error.other("no keeper has reported here yet")
  is_running = is_keeper_running(site)
  io.write_stdout(if is_running and is_recent { page } else { status.without_all_clear(page) })
  if not is_running { fail error.other("the keeper isn't running") }
  if not is_recent {
    fail error.other("this is out of date: the keeper or its disk is stuck")
  }
}

fn send(site: Path, notice: notices.Notice, moment: Moment) {
  check_site(site)
  notices.send(site, notice, moment)
}

fn reset(site: Path) {
  send(site, :reset, Clock.now())
  Console.print("The keeper will reset the attempt count. Stand clear: the engine may crank.")
}

fn announce_delivery(site: Path, due: Moment) {
  today = Clock.now()
  if due <= today {
    fail error.other("that time has passed: it's now {show_time(today)}")
  }

  send(site, :delivery, due)
  Console.print("The next delivery is due at {show_time(due)}.")
}

fn hold(site: Path, job: Name) {
  check_site(site)
  jobs = holds.show(hold_commands.change(site, :hold, job))
  Console.print("Held for {jobs}. Wait until status says STOPPED, then isolate the engine.")
}

fn release(site: Path, job: Name) {
  check_site(site)
  jobs = hold_commands.change(site, :release, job)
  if jobs.is_empty() {
    Console.print("No holds are left. Stand clear: the engine may crank.")
  } else {
    Console.print("Still held for {holds.show(jobs)}.")
  }
}

fn ask_for_test(site: Path, seconds: load_test.Seconds) {
  check_site(site)
  if not hold_commands.confirmed_jobs(site).is_empty() { fail error.other("the engine is held") }
  if not is_keeper_running(site) { fail error.other("the keeper isn't running") }
  test_requests.send(site, load_test.Request { asked: Clock.now(), seconds }) catch e {
    fail error.other("{e}. Stand clear: the request may still have reached the keeper")
  }

  Console.print(
    "The keeper will test the engine under load for {seconds} s. Stand clear: the engine may crank."
  )
}

fn perform(command: Command, site: Path) {
  match command {
    :run => run(site)
    :status => show_status(site)
    :check => show_order(site)
    :reset => reset(site)
    :delivery(due) => announce_delivery(site, due.moment())
    :hold(job) => hold(site, job)
    :release(job) => release(site, job)
    :test(seconds) => ask_for_test(site, seconds)
  }
}

fn main() -> u8 {
  options = cli.read<Options>("keeper") catch e { return cli.report(e) }
  perform(options.command, options.site.path()) catch e {
    return io.report(if e is settings.Invalid(_) { 2 } else { 1 }, "keeper: {e}")
  }

  0
}
