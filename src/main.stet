// weather-loops SHOW
import cli
import io
import ./show

// Renders forecast animations from coarse to fine until airtime.
data Options {
  show: cli.File,  // a JSON file that lists the maps, in the order they're shown
}

Options is cli.Cli { show as "SHOW" }

fn main() -> u8 {
  options = cli.read<Options>("weather-loops") catch e { return cli.report(e) }
  maps = show.parse(io.read(options.show.path())).maps catch e {
    return io.report(2, "weather-loops: can't read the show: {e}")
  }

  for map in maps { Console.print("{map.name}: {map.frame_count()} frames") }
  0
}
