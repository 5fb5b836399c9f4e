// What the commands make of a config or a command line, and of each other.
import sim
import tasks
import server/scenarios { CommandResult, read_file, run_command, wait }
import ../field { drive }
import ../samples { Levels, config_json, json_with_levels, json_with_section }
import ../tower { wont_start }
import ./helpers { at_site, keeper, log, start_keeper, write_config }

test "check shows the order in which equipment is shed" with scenarios {
  at_site(() => {
    expect keeper("check") == CommandResult {
      stdout: "Equipment is shed in this order: lights, aircon, radios, backhaul\n",
    }
  })
}

test "check shows the level of each item that was given one" with scenarios {
  cases: [(Int, Levels, Str)] = [
    (40, [38, 33, none, none], "lights (38%), aircon (33%), radios, backhaul"),
    (40, [39, 39, 15, 10], "lights (39%), aircon (39%), radios (15%), backhaul (10%)"),
    (60, [55, 25, none, none], "lights (55%), aircon (25%), radios, backhaul"),
  ]
  (start, levels, order) = cases[each(0..3)]
  at_site(() => {
    battery = "\{\"start_percent\": {start}}"
    write_config(json_with_levels(levels, json_with_section("battery", battery)))
    expect keeper("check") == CommandResult { stdout: "Equipment is shed in this order: {order}\n" }
  })
}

test "levels that are out of order are accepted, and check says what will go early" with scenarios {
  at_site(() => {
    write_config(json_with_levels([15, 33, none, 30]))
    expect keeper("check") == CommandResult {
      stdout: "Equipment is shed in this order: lights (15%), aircon (33%), radios, backhaul (30%)\n",
      stderr: """
        keeper: to keep that order, lights will go at 33%, not 15%
        keeper: to keep that order, radios will go at 30%, not 25%

        """,
    }
  })
}

test "check warns only of the item that will go early" with scenarios {
  at_site(() => {
    write_config(json_with_levels([20, 33, none, none]))
    expect keeper("check") == CommandResult {
      stdout: "Equipment is shed in this order: lights (20%), aircon (33%), radios, backhaul\n",
      stderr: "keeper: to keep that order, lights will go at 33%, not 20%\n",
    }
  })
}

test "an off_percent must be a whole number from the cutoff to below the start level"
    with scenarios {
  name = each(`"lights"`, `"radios"`, `"backhaul"`)
  at_site(() => {
    for level in ["40", "9", "37.5", "-1", "101", `"38"`, "null"] {
      write_config(config_json.replace(name, "{name}, \"off_percent\": {level}"))
      result = keeper("check")
      expect result.exit_code == 2 and result.stdout == "" and result.stderr.contains("off_percent")
    }
  })
}

test "a mistake in the config is named" with scenarios {
  (config, complaint) = each(
    (config_json.replace("aircon", "backhaul"), "the same name"),
    (config_json.replace("radios", "lights"), "the same name"),
    (config_json.replace("aircon", "../starter"), "lower-case letters"),
    (config_json.replace("9000", "2999"), "more than generator_watts"),
    (config_json.replace(`"link"`, `"lnik"`), "link"),
    (json_with_section("battery", `{"start_percent": 95}`), "levels must rise"),
    (json_with_section("engine", `{"attempt_limit": 0}`), "attempt_limit"),
    (json_with_section("engine", `{"attempt_limit": 999999999999999999}`), "attempt_limit"),
    (json_with_section("engine", `{"rest_seconds": 0}`), "at least 1 second"),
    (json_with_section("engine", `{"load_timeout_seconds": 5}`), "at least 10 seconds"),
    (json_with_section("engine", `{"warm_seconds": 180}`), "below warm_timeout_seconds"),
    (config_json.replace("9000", `9000, "burn_tolerance_percent": -1`), "burn_tolerance_percent"),
  )
  at_site(() => {
    write_config(config)
    result = keeper("check")
    expect result.exit_code == 2 and result.stderr.contains(complaint)
  })
}

test "the burn may have no tolerance" with scenarios {
  at_site(() => {
    write_config(config_json.replace("9000", `9000, "burn_tolerance_percent": 0`))
    expect keeper("check") == CommandResult {
      stdout: "Equipment is shed in this order: lights, aircon, radios, backhaul\n",
    }
  })
}

test "a reset needs a sound config, but no keeper" with scenarios {
  at_site(() => {
    expect keeper("reset") == CommandResult {
      stdout: "The keeper will reset the attempt count. Stand clear: the engine may crank.\n",
    }

    expect keeper("status")
      == CommandResult { exit_code: 1, stderr: "keeper: no keeper has reported here yet\n" }

    write_config(config_json.replace("9000", `9000, "reserve_litres": -1`))
    result = keeper("reset")
    expect result.exit_code == 2
      and result.stdout == ""
      and result.stderr.contains("reserve_litres")
  })
}

test "a request with a bad time or a mistyped site is refused" with scenarios {
  at_site(() => {
    expect keeper("delivery Thursday").exit_code == 2
    expect keeper("delivery 2027-02-01T12:00:00Z").exit_code == 1
    expect run_command("--site stie reset").exit_code == 2
    expect read_file("site/state/delivery") is none and read_file("stie/state/reset") is none
  })
}

test "a delivery needs no keeper, and a time that has passed is refused before the config is read"
    with scenarios {
  at_site(() => {
    expect keeper("delivery 2099-03-01T00:30:00+01:00")
      == CommandResult { stdout: "The next delivery is due at 2099-02-28T23:30:00Z.\n" }
    if each(false, true) { write_config("") }
    result = keeper("delivery 2020-03-04T12:00:00Z")
    expect result.exit_code == 1 and result.stdout == "" and result.stderr.contains("passed")
  })
}

test "requests that are made at once, while the keeper cranks, all take effect" with scenarios {
  at_site(() => {
    var tower = wont_start
    _ = start_keeper()
    drive(edit tower, 3s)
    commands: [Str] = ["reset", "delivery 2027-03-02T12:00:00Z", "reset"]
    sim.set_max_delay(4s)
    results = simulate(only: [], () => tasks.map(commands, command => keeper(command)))
    expect results.all(result => result.exit_code == 0)

    // The keeper needs 4 s to read and log them, and may have been paused for as long again.
    drive(edit tower, 8s)
    expect log().has("engine: the attempt count was reset by request")
    expect log().has("fuel: the next delivery is due at 2027-03-02T12:00:00Z")
  })
}

test "a second keeper is refused" with scenarios {
  at_site(() => {
    _ = start_keeper()
    wait(1s)
    result = keeper("run")
    expect result.exit_code == 1 and result.stderr.contains("another keeper")
  })
}
