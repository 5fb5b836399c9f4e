// These tests run the real main on a simulated machine.
import server/scenarios { CommandResult, run_command, write_file }
import ./samples { config_json }

fn at_site(scene: fn()) {
  scenarios.run(main, autostart: false, files: [("site/config.json", config_json)], scene)
}

fn keeper(command: Str) -> CommandResult { run_command("--site site {command}") }

test "check shows the order in which equipment is shed" with scenarios {
  at_site(() => {
    expect keeper("check") == CommandResult {
      stdout: "Equipment is shed in this order: lights, aircon, radios, backhaul\n",
    }
  })
}

test "a mistake in the config is named" with scenarios {
  (right, wrong, complaint) = each(
    ("aircon", "backhaul", "the same name"),
    ("aircon", "../starter", "lower-case letters"),
    ("9000", "2999", "more than generator_watts"),
    (`"link"`, `"lnik"`, "link"),
    (`"fuel"`, `"battery": {"start_percent": 95}, "fuel"`, "levels must rise"),
    (`"fuel"`, `"engine": {"attempt_limit": 0}, "fuel"`, "attempt_limit"),
    (`"fuel"`, `"engine": {"rest_seconds": 0}, "fuel"`, "at least 1 second"),
    (`"fuel"`, `"engine": {"warm_seconds": 180}, "fuel"`, "below warm_timeout_seconds"),
  )
  at_site(() => {
    write_file("site/config.json", config_json.replace(right, wrong))
    result = keeper("check")
    expect result.exit_code == 2 and result.stderr.contains(complaint)
  })
}
