// weather-loops SHOW --forecasts FOLDER --out FOLDER --renderer PROGRAM --airtime TIME
import cli
import io
import sockets
import tasks
import ./archive
import ./clearing
import ./frame_store
import ./loops { Track }
import ./outlet { Outlet }
import ./playlist { Playlist }
import ./refusals
import ./schedule { Schedule }
import ./show { Show }
import ./worker { Setup, Worker }

// Frames are stored, listed and counted only by the functions whose claims say when they may be.
claim never uses frame_store.store except [Worker.store_frame]
claim never uses frame_store.list_pictures except [archive.Archive.list_frames]
claim never uses Schedule.finish except [Worker.collect]

claim never uses Track.add_frame except [
  Schedule.finish,
  archive.Archive.add_frames,
  archive.Archive.recheck,
]

claim never uses Track.lose_frame except [archive.Archive.recheck]

const all_usable: u8 = 0
const some_unusable: u8 = 1
const cannot_start: u8 = 2
const cannot_deliver: u8 = 3

// How long a slow reader of the summary, or of the log, gets once everything else is done.
const reader_patience = 1s

// Renders forecast animations from coarse to fine until airtime, and delivers a playlist.
data Options {
  show: cli.File,  // a JSON file that lists the maps, in the order they're shown
  forecasts: cli.File,  // where forecasts arrive, with names like 20270106T1200Z.grib2
  out: cli.File,  // where to put playlist.json and the frames
  renderer: cli.Setting,  // draws a frame, when run as PROGRAM MAP FORECAST TIME OUT.png NUMBER
  renderers: RendererCount = 1,  // how many to run at once; each is told its NUMBER, from 1
  airtime: Moment?,  // when the show begins, as in 2027-01-06T18:30:00Z
  airtime_in: Duration?,  // or how long from now that is, as in 20m
  margin: Margin = 5s,  // how long before airtime to stop and deliver
  frame_timeout: Period = 2m,  // how long a renderer may take over one frame
  // at the end, delete the frames of forecasts older than this at airtime, as in 24h
  keep: Period?,
} where (airtime is none) != (airtime_in is none), "give either --airtime or --in"

Options is cli.Cli {
  show as "SHOW"
  forecasts as "--forecasts FOLDER"
  out as "--out FOLDER"
  renderer as "--renderer PROGRAM"
  airtime as "--airtime TIME"
  airtime_in as "--in DURATION"
  margin as "--margin DURATION"
  frame_timeout as "--frame-timeout DURATION"
  keep as "--keep DURATION"
}

type RendererCount = Int where 1 <= it <= 1000
type Margin = Duration where it >= 0s, "can't be negative"
type Period = Duration where it > 0s, "must be more than 0s"

fn Options.setup(self, now: Moment) -> Setup {
  airtime = @airtime else (now + (@airtime_in else panic("Options has one or the other")))
  Setup {
    forecast_folder: @forecasts.path(),
    out: @out.path(),
    program: @renderer,
    renderer_count: @renderers,
    airtime,
    deadline: airtime - @margin,
    frame_timeout: @frame_timeout,
  }
}

// Fails only before the work has begun.
fn run(options: Options) -> u8 {
  // Once the work has stopped, the playlist comes before any wait for a renderer or a reader.
  claim after Worker.work_until_deadline(_) returned _ { Worker.deliver called }
  claim before Worker.stop_renderers(_) { Worker.deliver called }
  claim before Outlet.drain(_, _) { Worker.deliver called }

  // Frames are cleared only as --keep asks, and by the final playlist once that's saved.
  claim before clearing.clear_old_frames(out, final, keep, _) {
    out == options.out.path() and options.keep == keep and Worker.deliver returned final
  }

  refusals.check_open_files(options.renderers)
  setup = options.setup(Clock.now())
  rundown = refusals.read_show(options.show.path())
  refusals.check_forecast_folder(setup.forecast_folder)
  refusals.check_renderer(setup)
  _lock = refusals.lock_output_folder(options.out)

  var studio = Worker.new(rundown, setup)
  studio.work_until_deadline()
  wrap_up(options, rundown, edit studio)
}

// Delivers the playlist, clears out old frames and returns the exit code.
fn wrap_up(options: Options, rundown: Show, edit studio: Worker) -> u8 {
  // This runs after a signal too. The playlist comes first, since a renderer may be slow to stop.
  var summary = Outlet.open(:output)
  delivered = as_cleanup(() => {
    saved = deliver(rundown, edit studio, edit summary)
    studio.stop_renderers()
    saved
  })

  if options.keep is some(keep) and delivered is some(final) and not tasks.is_canceled() {
    cleared =
      clearing.clear_old_frames(options.out.path(), final, keep, line => studio.log.line(line))
    summary.write("cleared {cleared.with_noun("old frame", "old frames")}\n")
  }

  as_cleanup(() => {
    studio.log.drain(reader_patience)
    summary.drain(reader_patience)
  })

  maps = delivered?.maps else return cannot_deliver
  if maps.all(entry => entry.status is :usable) { all_usable } else { some_unusable }
}

// Returns the final playlist, or none if it couldn't be saved.
fn deliver(rundown: Show, edit studio: Worker, edit summary: Outlet) -> Playlist? {
  var problems = List<LogLine>()
  saved: Playlist? = studio.deliver(edit problems) catch e {
    problems.push("weather-loops: can't save the final playlist: {e}")
    none
  }

  for problem in problems { studio.log.line(problem) }
  final = try saved
  for place, entry in final.maps { summary.write("{entry.summary(rundown.maps[place])}\n") }
  final
}

pub fn main() -> u8 {
  options = cli.read<Options>("weather-loops") catch e { return cli.report(e) }

  // A signal brings the deadline forward to now.
  (exit_code, received) = sockets.until_signal([:int, :term, :hup], 5s, () => {
    run(options) catch e { io.report(cannot_start, "weather-loops: {e}") }
  })

  if received is some(signal) { Signals.exit_with_signal(signal) }
  exit_code
}
