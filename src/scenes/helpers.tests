// The tests in this folder run the real main on a simulated machine, with a file for each subject.
// These helpers set the scene, give the engineer's commands and read what the keeper reports.
import server/scenarios {
  CommandResult, HostProcess, main_host, power_loss, read_file, run_command, start_command,
  write_file,
}
import ../field { make_relays, relay_files }
import ../main
import ../samples { config_json }

pub fn at_site(scene: fn()) {
  config_file: (Str, [u8]) = ("site/config.json", config_json)
  scenarios.run(main.main, autostart: false, files: relay_files() + [config_file], scene)
}

// The driver hasn't made its folders yet.
pub fn at_boot(scene: fn()) {
  scenarios.run(main.main, autostart: false, files: [("site/config.json", config_json)], scene)
}

pub fn write_config(text: Str) { write_file("site/config.json", text) }

pub fn keeper(command: Str) -> CommandResult { run_command("--site site {command}") }
pub fn start_keeper() -> HostProcess { start_command("--site site run") }

pub fn ask(command: Str) { expect keeper(command).exit_code == 0 }

pub fn held_for(jobs: Str) -> CommandResult {
  CommandResult {
    stdout: "Held for {jobs}. Wait until status says STOPPED, then isolate the engine.\n",
  }
}

pub fn refused(reason: Str) -> CommandResult {
  CommandResult { exit_code: 1, stderr: "keeper: {reason}\n" }
}

// Returns what follows this label in `status`.
pub fn status_of(label: Str) -> Text? {
  page = keeper("status").stdout
  line = try page.lines().first_where(line => line.starts_with(label))
  copy line[10..]
}

// Returns the log's lines without their times.
pub fn log() -> List<Text> {
  text = read_file("site/state/keeper.log") else ""
  text.lines().filter_map(line => line.cut(' ').1.map(message => copy message))
}

pub fn alarms() -> List<Text> { log().filter(line => line.cut(':').0 is "ALARM" | "cleared") }

pub fn verdicts() -> List<Text> {
  log().filter(line => line.starts_with("test: ") and not line.starts_with("test: requested"))
}

pub fn cut_power() {
  power_loss()
  make_relays()
}

pub fn remove_files(prefix: Str) {
  for name in main_host().edit_disk(disk => disk.files.keys()) {
    if name.starts_with(prefix) { scenarios.remove_file(name) }
  }
}
