// keeper --site FOLDER COMMAND
//
// Keeps a cell tower powered from the grid, its batteries and a diesel generator.
import cli
import io
import settings
import ./config { Config }

// Keeps a cell tower powered from the grid, its batteries and a diesel generator.
data Options {
  site: cli.File,  // the folder that has config.json
  command: Command,
}

type Command =
  | check  // check config.json, and show the order in which equipment is shed

Options is cli.Cli { site as "--site FOLDER", command as "COMMAND" }

fn load_config(site: Path) -> Config { settings.json_file<Config>("{site}/config.json") }

fn show_order(site: Path) {
  names = load_config(site).equipment.in_order().map(load => load.name)
  Console.print("Equipment is shed in this order: {names.join(", ")}")
}

fn main() -> u8 {
  options = cli.read<Options>("keeper") catch e { return cli.report(e) }
  site = options.site.path()
  match options.command {
    :check => show_order(site) catch e { return io.report(2, "keeper: {e}") }
  }

  0
}
