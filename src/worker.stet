// The event loop. It keeps every renderer busy, watches for forecasts and lost pictures, and saves
// the playlist, until the deadline.
import children
import cli
import error
import exec { any_argument }
import io
import system
import tasks
import zone
import ./archive { Archive }
import ./forecasts { Forecast, Watch }
import ./frame_store
import ./loops { Loop, Track }
import ./outlet { Outlet }
import ./playlist { Playlist }
import ./playlist_file
import ./schedule { Job, Request, Schedule }
import ./show { Show, WeatherMap }

// With nothing else to wake it, the loop looks this often for forecasts and for work to retry.
const poll_interval = 1s

// The pictures on the air are looked at again at the first poll that's this long after the last
// look.
const recheck_interval = 1s

// How long a renderer has between SIGTERM and SIGKILL.
const grace = 1s

pub data Setup {
  forecast_folder: Path,
  out: Path,
  program: cli.Setting,
  renderer_count: Size,
  airtime: Moment,
  deadline: Moment,
  frame_timeout: Duration,
}

pub type Worker {
  setup: Setup,
  schedule: Schedule,
  archive: Archive,
  processes: children.Children<Size>,      // by renderer
  scratch_files: Map<Size, Path> = Map(),  // by renderer
  watch: Watch = Watch.new(),
  forecasts: List<Forecast> = [],  // those that may be drawn from
  saved_loops: List<Loop?> = [],   // what the playlist on disk has
  next_recheck: MonotonicTime = MonotonicTime.distant_past(),
  pub log: Outlet,
  warnings: Set<Text> = Set(),
}
  // The schedule needs the forecasts oldest first.
  claim @forecasts.is_sorted()
  // Nothing that happens in a run loses a usable loop, but the loss of one of its pictures.
  claim every method {
    schedule.keeps_usable_loops(old @schedule.tracks, @schedule.tracks)
  }

pub fn Worker.new(rundown: Show, setup: Setup) -> Worker {
  var log = Outlet.open(:error)
  for map in rundown.maps {
    if not map.key_times.is_empty() { log.line(usable_loop_cost(map)) }
  }

  clear_scratch(setup.out, edit log)

  // After a signal the frames would otherwise seem unreadable, and the playlist would lose them.
  var stored = Archive.new(), problems = List<LogLine>()
  tracks = tasks.uncanceled(forever, () => {
    last = playlist_file.recover(setup.out, edit problems)
    rundown.maps.map(map => stored.recover(setup.out, map, last?.loop_for(map), edit problems))
  })

  for problem in problems { log.line(problem) }
  Worker {
    schedule: Schedule.new(tracks, setup.renderer_count),
    archive: stored,
    processes: children.Children<Size>.new(max_queued_bytes: 0),
    log,
    setup,
  }
}

// Key times that are close together can make this far more than min_frames.
fn usable_loop_cost(map: WeatherMap) -> LogLine {
  length = loops.loop_length(map, schedule.first_usable_grid(map))
  "{system.unquoted_line(map.name)}: a usable loop takes {length} of {map.frame_count()} frames"
}

// Nothing that goes wrong ends the work early, since it may come right again before airtime.
pub fn Worker.work_until_deadline(edit self) {
  // It prints only through an Outlet, and never waits for that to empty.
  claim never uses Log except [Outlet.write]
  claim never uses Stdout except [Outlet.write]
  claim never uses Outlet.drain

  while @has_time() {
    @look_for_forecasts()
    @look_for_losses()
    @look_for_stored_frames()
    @start_renderers()
    @save_progress()
    @log.flush()
    @attend_to_renderers()
  }
}

fn Worker.time_left(self) -> Duration { @setup.deadline - Clock.now() }

fn Worker.has_time(self) -> Bool { Clock.now() < @setup.deadline and not tasks.is_canceled() }

// Passes the renderers' errors on to the log, until one of them ends or it's time to poll again.
fn Worker.attend_to_renderers(edit self) {
  next_poll = Clock.monotonic() + min(@time_left(), poll_interval)
  var has_one_ended = false
  while not has_one_ended and Clock.monotonic() < next_poll and @has_time() {
    tasks.limit_waits(next_poll - Clock.monotonic(), () => @processes.wait())

    // Many renderers may end at once, and storing all of their frames could outlast the margin.
    while @has_time() and @processes.next() is some(event) {
      match event {
        :error(_, bytes) => @log.write(bytes)
        :exited(renderer, result) => {
          @collect(renderer, result.status)
          has_one_ended = true
        }
        :output(_, _) | :writable(_) => {}
      }
    }
  }
}

// Saves the final playlist, and returns it. Each picture that turns out to be lost adds a line to
// `problems`.
pub fn Worker.deliver(edit self, edit problems: List<LogLine>) -> Playlist {
  // It waits for no renderer, and no reader.
  claim never uses programs
  claim never uses network.io
  claim never uses Log
  claim never uses Stdout
  claim if succeeds {
    result == Playlist.of(@schedule.tracks, @setup.airtime, true)
      and playlist_file.save(@setup.out, result) returned _
  }

  // Every picture that it lists was seen to be whole during this call, so after the work stopped.
  claim every track in @schedule.tracks { archive.was_seen_whole(@setup.out, track) }

  for place in 0..@schedule.tracks.size { @recheck(place, edit problems) }

  final = Playlist.of(@schedule.tracks, @setup.airtime, is_final: true)
  playlist_file.save(@setup.out, final)
  final
}

pub fn Worker.stop_renderers(edit self) {
  @processes.stop_all()
  clear_scratch(@setup.out, edit @log)
}

// A renderer may have left something that we can't remove, which does no harm where it is.
fn clear_scratch(out: Path, edit log: Outlet) {
  frame_store.clear_scratch(out) catch e { log.line("can't remove unfinished frames: {e}") }
}

fn Worker.look_for_forecasts(edit self) {
  listing = forecasts.list(@setup.forecast_folder, Clock.now(), @time_left()) catch e {
    return @warn_once("can't look for forecasts: {e}")
  }

  for name in listing.ignored {
    @warn_once("ignoring {name}: a forecast is a plain file that's named for a past time")
  }

  now = Clock.monotonic()
  var settled = List<Forecast>()
  for forecast in listing.forecasts {
    if @watch.see(forecast, now) {
      settled.push(forecast)
    } else {
      @warn_once("{forecast.file_name} has changed, so it's left alone until it stays the same")
    }
  }

  if settled.last() is some(newest) and @forecasts.last() != newest {
    @log.line("the newest forecast is {newest.file_name}")
  }

  @forecasts = settled
}

// Checks each loop before the playlist lists it, and from time to time afterward.
fn Worker.look_for_losses(edit self) {
  is_due = Clock.monotonic() >= @next_recheck
  var problems = List<LogLine>()
  for place in 0..@schedule.tracks.size {
    if not @is_saved(place) or (is_due and @has_time()) { @recheck(place, edit problems) }
  }

  for problem in problems { @log.line(problem) }
  if is_due { @next_recheck = Clock.monotonic() + recheck_interval }
}

fn Worker.is_saved(self, place: Size) -> Bool {
  @saved_loops.get(place) == some(@schedule.tracks[place].current)
}

fn Worker.recheck(edit self, place: Size, edit problems: List<LogLine>) {
  @revise(place, (edit stored, out, edit track) => stored.recheck(out, edit track, edit problems))
}

// Finds what earlier runs drew from the forecasts that a map may now be drawn from.
fn Worker.look_for_stored_frames(edit self) {
  for forecast in copy schedule.recent(@forecasts) {
    for place in 0..@schedule.tracks.size { @read_stored_frames(place, forecast) }
  }
}

fn Worker.read_stored_frames(edit self, place: Size, forecast: Forecast) {
  if not (@archive.is_wanted(@schedule.tracks[place], forecast) and @has_time()) { return }
  var problems = List<LogLine>()
  @revise(
    place,
    (edit stored, out, edit track) => stored.read(out, edit track, forecast, edit problems),
  )
  for problem in problems { @log.line(problem) }
}

// Has `look` bring a map's track into line with the disk, and gives the schedule the result.
inline fn Worker.revise(edit self, place: Size, look: fn(edit Archive, Path, edit Track)) {
  var track = @schedule.tracks[place]

  // After a signal the pictures would otherwise seem unreadable.
  tasks.uncanceled(forever, () => look(edit @archive, @setup.out, edit track))
  @schedule.revise(place, track)
}

fn Worker.start_renderers(edit self) {
  claim before Worker.start(worker, asked, given) { worker.schedule.job_of(asked) == given }

  for renderer in 0..@setup.renderer_count {
    if @schedule.job_of(renderer) is not none { continue }
    now = Clock.monotonic()
    time_left = @time_left()
    if not @has_time() { return }
    job = @schedule.assign(Request { renderer, forecasts: @forecasts, now, time_left })
      else continue
    @start(renderer, job) catch e { @report_failure(renderer, job, "{e}") }
  }
}

fn Worker.start(edit self, renderer: Size, job: Job) {
  // The renderer is asked for its job's frame, in the file that will be collected from it.
  claim before Setup.run_renderer(_, number, map_name, source, time, _) {
    number == renderer and (old self).is_frame_of(job, map_name, source, time)
  }

  claim if succeeds {
    @scratch_files.get(renderer) is some(file) and Setup.run_renderer(scratch: file) called
  }

  map = @schedule.tracks[job.map].map
  scratch = frame_store.new_scratch_file(@setup.out)
  started = @setup.run_renderer(renderer, map.name, job.forecast, map.time_of(job.frame), scratch)
  timeout = min(@setup.frame_timeout, @schedule.time_limit_of(renderer) else forever)
  if not @processes.add(renderer, started, timeout, exec.StopOptions { grace }) {
    panic("a renderer draws one frame at a time")
  }

  @scratch_files[renderer] = scratch
}

spec fn Worker.is_frame_of(self, job: Job, map_name: Str, source: Forecast, time: Moment) -> Bool {
  schedule.is_in_show(job, @schedule.tracks)
    and map_name == @schedule.tracks[job.map].map.name
    and source == job.forecast
    and time == @schedule.tracks[job.map].map.time_of(job.frame)
}

fn Setup.run_renderer(
  self,
  renderer: Size,
  map_name: Str,
  forecast: Forecast,
  time: Moment,
  scratch: Path,
) -> exec.StartResult {
  program = @program.setting()
  source = forecast.path(@forecast_folder)
  shown_time = zone.format("%FT%TZ", time)

  // In a tree, stopping a script also stops whatever it started. Its errors have a pipe of their
  // own, so that one renderer can't stall the others by filling ours.
  exec.start(
    "{program} {any_argument(map_name)} {any_argument(source)} {any_argument(shown_time)} {any_argument(scratch)} {renderer + 1}",
    exec.Start { error: :pipe, group: :tree(0s) },
  )
}

fn Worker.collect(edit self, renderer: Size, status: exec.ExitStatus) {
  // A frame counts as drawn only once that renderer's own picture has been stored as that frame.
  claim before Schedule.finish(plan, finished, _) {
    finished == renderer
      and plan.job_of(renderer) is some(assigned)
      and (old @scratch_files).get(renderer) is some(file)
      and Worker.store_frame(_, assigned, file, status) returned _
  }

  job = @schedule.job_of(renderer) else panic("a running renderer has a job")
  scratch = @scratch_files.swap_remove(renderer) else panic("a running renderer has a file")
  @store_frame(job, scratch, status) catch e {
    @report_failure(renderer, job, "{e}")
    io.remove(scratch, durable: false) catch left { @warn_once("can't remove a bad frame: {left}") }
    return
  }

  @schedule.finish(renderer, Clock.monotonic())
}

fn Worker.store_frame(self, job: Job, scratch: Path, status: exec.ExitStatus) {
  // A picture is filed under its job's map, forecast and time, and only if that forecast is still
  // the same.
  claim before frame_store.store(out, file, map_name, source, time) {
    status is :exited(0)
      and out == @setup.out
      and file == scratch
      and @is_frame_of(job, map_name, source, time)
      and Forecast.is_unchanged(source, @setup.forecast_folder, _) returned true
  }

  claim if succeeds { frame_store.store returned _ }

  if why_failed(status) is some(reason) { fail error.other(reason) }

  // The renderer may have read either version of the file, or some of each.
  if not job.forecast.is_unchanged(@setup.forecast_folder, @time_left()) {
    fail error.other("the forecast changed meanwhile")
  }

  map = @schedule.tracks[job.map].map
  frame_store.store(@setup.out, scratch, map.name, job.forecast, map.time_of(job.frame))
}

fn why_failed(status: exec.ExitStatus) -> LogLine? {
  match status {
    :exited(0) => none
    :exited(code) => "it exited with {code}"
    :killed(signal) => "it was killed by signal {signal}"
    :timed_out => "it took too long"
    :not_runnable => "it isn't a program"
    :failed(cause) => "it didn't start: {cause}"
    :needs_terminal => "it needed the terminal"
    :too_large | :canceled => "it was stopped"
  }
}

fn Worker.report_failure(edit self, renderer: Size, job: Job, reason: LogLine) {
  map = @schedule.tracks[job.map].map
  frame = system.unquoted_line("{map.name} at {forecasts.stamp(map.time_of(job.frame))}")
  @log.line("renderer {renderer + 1} didn't draw {frame} from {job.forecast.file_name}: {reason}")

  // A forecast that has changed explains the failure, and that version isn't tried again.
  is_unchanged = job.forecast.is_unchanged(@setup.forecast_folder, @time_left()) catch _ { true }
  if is_unchanged {
    @schedule.record_failure(renderer, Clock.monotonic())
  } else {
    @schedule.release(renderer)
    @forecasts.retain(forecast => forecast != job.forecast)
  }
}

// Saves the playlist whenever a loop has changed, so that there's one to air even if this program
// is killed.
fn Worker.save_progress(edit self) {
  claim before playlist_file.save(_, saved) {
    saved == Playlist.of(old @schedule.tracks, old @setup.airtime, false)
  }

  current_loops = @schedule.tracks.map(track => track.current)
  if current_loops == @saved_loops { return }

  draft = Playlist.of(@schedule.tracks, @setup.airtime, is_final: false)
  playlist_file.save(@setup.out, draft) catch e {
    return @warn_once("can't save the playlist yet: {e}")
  }

  for place, entry in draft.maps {
    if entry.status is :usable and not @is_saved(place) {
      @log.line("{system.unquoted_line(entry.summary(@schedule.tracks[place].map))}")
    }
  }

  @saved_loops = current_loops
}

fn Worker.warn_once(edit self, warning: LogLine) {
  if @warnings.add("{warning}") { @log.line(warning) }
}
