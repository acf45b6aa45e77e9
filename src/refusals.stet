// What stops a run from starting. A mistake should be reported at once, and not by an empty
// playlist at airtime. Each function fails with the reason.
import cli
import cores
import exec
import io
import unix { Process }
import ./forecasts
import ./show { Show }
import ./worker { Setup }

pub type Refusal { reason: LogLine }

pub Refusal is Shown {
  fn text(self) -> LogLine { @reason }
}

// Running out of descriptors would leave none for saving the playlist.
pub fn check_open_files(renderer_count: Size) {
  :ok(limit, _) = Process.resource_limit(:files) else return  // This system has no such limit.

  // Each renderer takes four: its pipe, and those for watching it and what it starts.
  needed = 64 + 4 * renderer_count
  if needed > limit {
    fail Refusal { reason: "use fewer renderers, or raise the limit on open files to {needed}" }
  }
}

pub fn read_show(path: Path) -> Show {
  show.parse(io.read(path)) catch e { fail Refusal { reason: "can't read the show: {e}" } }
}

// A folder that doesn't answer may yet come back, so that isn't refused.
pub fn check_forecast_folder(folder: Path) {
  _ = forecasts.list(folder, Clock.now(), patience: 1s) catch cores.Interrupted(_) {}
}

// The lock lasts until it's dropped.
pub fn lock_output_folder(out: cli.File) -> io.Lock {
  io.make_folders(out.path())
  io.lock("{out.path()}/", 0s) catch io.Error { reason: :busy, .. } {
    fail Refusal { reason: "another run is using {out}" }
  }
}

// A run that has no time to draw needs no renderer.
pub fn check_renderer(setup: Setup) {
  if Clock.now() < setup.deadline and why_cannot_run(setup.program, setup.out) is some(why) {
    fail Refusal { reason: "can't run --renderer {setup.program.text()}: {why}" }
  }
}

// Returns none if the renderer can be run, or if there's no telling just now.
fn why_cannot_run(renderer: cli.Setting, out: Path) -> LogLine? {
  exec.check_exists("{renderer.setting()}") catch e {
    return match e {
      :missing | :not_folder | :invalid => "{e}"
      :denied => why_denied(renderer, out)
      else => none
    }
  }

  none
}

// The limits deny a program that this one could write to, in the same way as the system denies a
// file that isn't executable.
fn why_denied(renderer: cli.Setting, out: Path) -> LogLine {
  // The limits don't let it look along PATH, or follow a link out of the output folder.
  either: LogLine = "it isn't executable, or it's inside --out"
  if not renderer.text().has('/') { return either }
  is_inside = io.is_within("{renderer.setting()}", out) catch _ { return either }
  if is_inside { "it's inside --out" } else { "it isn't executable" }
}
