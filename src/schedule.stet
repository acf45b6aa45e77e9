// Decides which frame a free renderer draws next. There's no standing plan: each choice is made
// afresh from what has been drawn and what's being drawn.
import ./failures { Failures }
import ./forecasts { Forecast }
import ./loops { Grid, Loop, Track, every_frame }
import ./show { WeatherMap }
import ./timing { Timing }

// A map starts on only the newest few forecasts. Otherwise a brief outage, in which every frame
// fails, would race back through a whole archive and draw a loop from last month.
const forecasts_to_try = 5

// `map` is the map's place in the show.
pub data Job { map: Size, forecast: Forecast, frame: Int }

// A free renderer's request for work, with the forecasts that there are to draw from, oldest first.
pub data Request { renderer: Size, forecasts: [Forecast], now: MonotonicTime, time_left: Duration }

fn Request.recent(self) -> [Forecast] { recent(@forecasts) }

// Returns the forecasts that a map may start on, out of all that there are, oldest first.
pub fn recent(all: [Forecast]) -> [Forecast] { all.last_items(forecasts_to_try) }

data Drawing {
  job: Job,
  started: MonotonicTime,
  time_left: Duration,    // when it started
  time_limit: Duration?,  // for a second try, since it may be the frame itself that hangs
}

pub type Schedule {
  pub readonly tracks: List<Track>,
  renderer_count: Size,
  running: Map<Size, Drawing> = Map(),  // by renderer
  timing: Timing = Timing.new(),
  failures: Failures = Failures.new(),
}
  // Each frame that's being drawn belongs to one of the maps.
  claim every _, drawing in @running { is_in_show(drawing.job, @tracks) }
  // However long a frame takes, it never ties up more than two renderers.
  claim every a, first in @running, b, second in @running, c, third in @running {
    if first.job == second.job == third.job { a == b or b == c or a == c }
  }
  // And one of the two has a time limit.
  claim every a, first in @running, b, second in @running {
    if a != b and first.job == second.job {
      (first.time_limit is none) != (second.time_limit is none)
    }
  }
  // Nothing that happens to a schedule loses a usable loop, but the loss of one of its pictures.
  claim every method { keeps_usable_loops(old @tracks, @tracks) }

pub spec fn is_in_show(job: Job, tracks: [Track]) -> Bool {
  job.map < tracks.size and 0 <= job.frame < tracks[job.map].map.frame_count()
}

pub spec fn keeps_usable_loops(before: [Track], after: [Track]) -> Bool {
  after.size == before.size and every map in 0..before.size {
    after[map].map == before[map].map and loops.keeps_usable_loop(before[map], after[map])
  }
}

// This renderer now has this job, and the others have the ones that they had.
spec fn changes_job(before: Schedule, after: Schedule, renderer: Size, job: Job?) -> Bool {
  every other: Size {
    after.job_of(other) == if other == renderer { job } else { before.job_of(other) }
  }
}

// This renderer now has this many failures in a row on this map, and no other count has changed.
spec fn sets_failures(
  before: Failures,
  after: Failures,
  renderer: Size,
  map: Size,
  count: Int,
) -> Bool {
  every who: Size, place: Size {
    after.count_on_map(who, place)
      == if who == renderer and place == map { count } else { before.count_on_map(who, place) }
  }
}

// The frames of one pass that nobody has started. Level 0 has all that a usable loop needs, and
// each level after it is one pass finer.
data Pass { map: Size, forecast: Forecast, level: Size, frames: List<Int> }

// The frame has yet to be drawn, and nobody is drawing it who isn't overdue.
spec fn Schedule.is_open(self, job: Job, now: MonotonicTime) -> Bool {
  is_in_show(job, @tracks)
    and not @tracks[job.map].has_frame(job.forecast, job.frame)
    and every _, drawing in @running { drawing.job != job or @is_overdue(drawing, now) }
}

spec fn Schedule.is_open_pass(self, pass: Pass, now: MonotonicTime) -> Bool {
  not pass.frames.is_empty() and every frame in pass.frames {
    @is_open(Job { map: pass.map, forecast: pass.forecast, frame }, now)
      and (pass.level == 0) == first_usable_grid(@tracks[pass.map].map).has(frame)
  }
}

spec fn Schedule.has_open_frame(
  self,
  map: Size,
  forecast: Forecast,
  grid: Grid,
  now: MonotonicTime,
) -> Bool {
  any frame: Int {
    grid.has(frame) and @is_open(Job { map, forecast, frame }, now)
  }
}

// The map has no usable loop, this renderer may draw it from some forecast, and none of those
// forecasts has all the frames for one under way already.
spec fn Schedule.could_draw_first_loop(self, map: Size, request: Request) -> Bool {
  @tracks.get(map) is some(track)
    and track.usable_loop() is none
    and (any forecast in request.recent() { not @is_paused(map, forecast, request) })
    and every forecast in request.recent() {
      @is_paused(map, forecast, request)
        or @has_open_frame(map, forecast, first_usable_grid(track.map), request.now)
    }
}

spec fn Schedule.keeps_failing(self, map: Size, request: Request) -> Bool {
  @failures.count_on_map(request.renderer, map) > 1
    and @failures.is_putting_off(request.renderer, map, request.now)
}

spec fn Schedule.is_for_first_loop(self, map: Size, frame: Int) -> Bool {
  @tracks.get(map) is some(track)
    and track.usable_loop() is none
    and first_usable_grid(track.map).has(frame)
}

// The loop lacks a frame that this renderer could draw now.
spec fn Schedule.could_smooth(self, map: Size, current: Loop, request: Request) -> Bool {
  request.forecasts.has(current.forecast)
    and not @is_paused(map, current.forecast, request)
    and @has_open_frame(map, current.forecast, every_frame, request.now)
}

pub fn Schedule.new(tracks: [Track], renderer_count: Size) -> Schedule {
  claim identical(result.tracks, tracks)

  Schedule { tracks: copy tracks, renderer_count }
}

pub fn Schedule.job_of(self, renderer: Size) -> Job? { @running.get(renderer)?.job }

pub fn Schedule.time_limit_of(self, renderer: Size) -> Duration? {
  @running.get(renderer)?.time_limit
}

// Chooses a frame, and records that the renderer is drawing it.
pub fn Schedule.assign(edit self, request: Request) -> Job? {
  require not @running.has(request.renderer)
  proved require request.forecasts.is_sorted()
  claim identical(@tracks, old @tracks)
  claim changes_job(old self, self, request.renderer, result)
  claim identical(@failures, old @failures)
  claim if result is some(job) { (old self).is_open(job, request.now) }

  // A renderer that could draw some map's first usable loop doesn't polish a map, or stand idle,
  // unless it has put that map off after failing on it more than once in a row.
  claim every map in 0..@tracks.size {
    if (old self).could_draw_first_loop(map, request)
        and not (old self).keeps_failing(map, request) {
      result is some(job) and (old self).is_for_first_loop(job.map, job.frame)
    }
  }

  // The frame comes from the best pass, so it follows the order that `best_pass` claims.
  claim if (old self).best_pass(request) is some(pass) {
    result is some(job)
      and job.map == pass.map
      and job.forecast == pass.forecast
      and pass.frames.has(job.frame)
  } else {
    result is none
  }

  pass = try @best_pass(request)
  frame = coarsest(@tracks[pass.map].map, pass.frames)
  job = Job { map: pass.map, forecast: pass.forecast, frame }
  @running[request.renderer] = Drawing {
    job,
    started: request.now,
    time_left: request.time_left,
    time_limit: @time_spent_on(job, request.now),
  }

  job
}

// Returns none if nobody is drawing the frame.
fn Schedule.time_spent_on(self, job: Job, now: MonotonicTime) -> Duration? {
  claim (result is none) == every _, drawing in @running { drawing.job != job }

  for _, drawing in @running {
    if drawing.job == job { return now - drawing.started }
  }

  none
}

// Records that the renderer's frame is safely stored.
pub fn Schedule.finish(edit self, renderer: Size, now: MonotonicTime) {
  claim changes_job(old self, self, renderer, none)

  // It's recorded under the map, forecast and number that were assigned, and nowhere else.
  claim (old self).job_of(renderer) is some(job) and every map, before in old @tracks {
    if map == job.map {
      loops.adds_frame(before, @tracks[map], job.forecast, job.frame)
    } else {
      identical(@tracks[map], before)
    }
  }

  claim (old self).job_of(renderer) is some(job)
    and sets_failures(old @failures, @failures, renderer, job.map, 0)

  // A renderer's first frame isn't used in judging what can be ready in time.
  claim (old @timing.warm_renderers).has(renderer)
    or identical(@timing.warm_times, old @timing.warm_times)

  Drawing { job, started, .. } = @running.swap_remove(renderer) else panic("the renderer is busy")
  @failures.forget(renderer, job.map, job.forecast)

  // An overdue frame that another renderer has drawn meanwhile says nothing about the usual time.
  if @tracks[job.map].has_frame(job.forecast, job.frame) { return @timing.mark_warm(renderer) }
  @tracks[job.map].add_frame(job.forecast, job.frame)
  @timing.record(renderer, job.map, now - started)
}

// Takes in what a look at the disk has shown about a map's frames.
pub fn Schedule.revise(edit self, map: Size, take track: Track) {
  proved require map < @tracks.size and track.map == @tracks[map].map
  proved require loops.keeps_usable_loop(@tracks[map], track)
  claim identical(self, Schedule { ..old self, tracks: @tracks })
  claim every place, before in old @tracks {
    identical(@tracks[place], if place == map { old track } else { before })
  }

  @tracks[map] = track
}

// Records that the renderer didn't deliver its frame.
pub fn Schedule.record_failure(edit self, renderer: Size, now: MonotonicTime) {
  claim identical(@tracks, old @tracks)
  claim changes_job(old self, self, renderer, none)

  // One failure counts once.
  claim (old self).job_of(renderer) is some(job)
    and sets_failures(
      old @failures,
      @failures,
      renderer,
      job.map,
      (old @failures).count_on_map(renderer, job.map) + 1,
    )

  // The first pause is over in a second, however long the failure took.
  claim (old self).job_of(renderer) is some(job) and every later: Request {
    if later.renderer == renderer
        and later.now >= now + 1s
        and not (old @failures).has_any(renderer, job.map, job.forecast) {
      not @is_paused(job.map, job.forecast, later)
    }
  }

  Drawing { job, started, .. } = @running.swap_remove(renderer) else panic("the renderer is busy")
  @failures.record(renderer, job.map, job.forecast, now - started, now)
}

// Frees the renderer, for a frame that was lost through no fault of its own or the map's.
pub fn Schedule.release(edit self, renderer: Size) {
  claim identical(self, Schedule { ..old self, running: @running })
  claim changes_job(old self, self, renderer, none)

  @running.swap_remove(renderer)
}

fn Schedule.is_paused(self, map: Size, forecast: Forecast, request: Request) -> Bool {
  @failures.is_pausing(request.renderer, map, forecast, request.now)
}

// An overdue frame is offered to another renderer too, so that one that hangs can't hold up a loop.
// That second try is never overdue, since it's stopped at its time limit.
fn Schedule.is_overdue(self, drawing: Drawing, now: MonotonicTime) -> Bool {
  if drawing.time_limit is not none { return false }
  taken = now - drawing.started

  // With no timing to go by, it leaves a second try as much time as the first has had.
  usual = @timing.usual_times.get(drawing.job.map) else return taken > drawing.time_left / 2
  taken > usual * 3 + 1s
}

// Each map puts one pass forward, and this returns the one that ranks first.
fn Schedule.best_pass(self, request: Request) -> Pass? {
  claim if result is some(pass) { @is_open_pass(pass, request.now) }
  claim if result is some(pass) { @choose_pass(pass.map, request) == pass }
  claim every map in 0..@tracks.size {
    if @could_draw_first_loop(map, request) and not @keeps_failing(map, request) {
      result is some(pass) and @is_first_loop(pass)
    }
  }

  // What has been put off is drawn only if there's nothing else.
  claim every map in 0..@tracks.size {
    if @choose_pass(map, request) is some(other) and not @is_put_off(other, request) {
      result is some(pass) and not @is_put_off(pass, request)
    }
  }

  // A map gives way to a later one only if it has been put off, for a first loop when its own pass
  // isn't one or has just failed, for a pass that can end in time when its own can't, for a new
  // loop when its own pass only smooths, or for a coarser pass.
  claim every map in 0..@tracks.size {
    if @choose_pass(map, request) is some(other) {
      result is some(pass)
        and (pass.map <= map
          or (@is_put_off(other, request) and not @is_put_off(pass, request))
          or (@is_first_loop(pass) and not @is_first_loop(other))
          or (@is_first_loop(pass) and @is_retry(other, request) and not @is_retry(pass, request))
          or (@is_late(other, request) and not @is_late(pass, request))
          or (@is_new_loop(pass) and not @is_new_loop(other))
          or pass.level < other.level)
    }
  }

  var passes = List<Pass>()
  for map in 0..@tracks.size {
    invariant every pass in passes { @choose_pass(pass.map, request) == pass }
    invariant every earlier in 0..map {
      if @choose_pass(earlier, request) is some(pass) { passes.has(pass) and pass.map == earlier }
    }

    invariant every earlier in 0..map {
      if @could_draw_first_loop(earlier, request) {
        any pass in passes { pass.map == earlier and @is_first_loop(pass) }
      }
    }

    if @choose_pass(map, request) is some(pass) { passes.push(pass) }
  }

  passes.min_by(pass => @rank(pass, request))
}

// The lowest goes first. The fields are compared in order, and false is lower than true.
data Rank {
  is_put_off: Bool,
  is_beyond_first_loop: Bool,
  is_retry: Bool,
  // A pass that can't end in time adds nothing to its loop, but it's still better than standing
  // idle, since the estimate may be wrong.
  is_late: Bool,
  only_smooths: Bool,
  level: Size,
  map: Size,
}

Rank is Ordered

fn Schedule.rank(self, pass: Pass, request: Request) -> Rank {
  Rank {
    is_put_off: @is_put_off(pass, request),
    is_beyond_first_loop: not @is_first_loop(pass),
    is_retry: @is_retry(pass, request),
    is_late: @is_late(pass, request),
    only_smooths: not @is_new_loop(pass),
    level: pass.level,
    map: pass.map,
  }
}

// Only a new loop counts, so that a damaged forecast doesn't stop the old one being smoothed.
fn Schedule.is_retry(self, pass: Pass, request: Request) -> Bool {
  @is_new_loop(pass) and @failures.is_putting_off(request.renderer, pass.map, request.now)
}

// One failure may be bad luck, which mustn't keep a map off the air while others are polished.
fn Schedule.is_put_off(self, pass: Pass, request: Request) -> Bool {
  @is_retry(pass, request)
    and (not @is_first_loop(pass) or @failures.count_on_map(request.renderer, pass.map) > 1)
}

fn Schedule.is_first_loop(self, pass: Pass) -> Bool {
  pass.level == 0 and @tracks[pass.map].usable_loop() is none
}

// A usable loop that was carried over may lack frames of level 0, and drawing those only smooths
// it.
fn Schedule.is_new_loop(self, pass: Pass) -> Bool {
  pass.level == 0 and @tracks[pass.map].usable_loop()?.forecast != pass.forecast
}

fn Schedule.is_late(self, pass: Pass, request: Request) -> Bool {
  not @fits(pass.map, pass.forecast, pass.frames.size, request)
}

// Estimates whether this many of a map's frames can be drawn in the time that's left. A map gets
// the benefit of the doubt until one of its frames has been timed that wasn't its renderer's first.
fn Schedule.fits(self, map: Size, forecast: Forecast, count: Size, request: Request) -> Bool {
  claim if count == 0 or not @timing.warm_times.has(map) { result }
  claim if @timing.warm_times.get(map) is some(usual)
      and timing.are_ordinary(usual, request.time_left)
      and request.renderer < @renderer_count {
    work = count * usual.micros()
    left = request.time_left.micros()

    // It says yes if this renderer has time for them alone, and no if all of them together haven't.
    (if result { work <= @renderer_count * left } else { work > left })
      // Whatever has failed before, it counts on every renderer if all of them are ready.
      and if @are_all_ready(map, forecast, request) {
        result or (count + @renderer_count - 1) * usual.micros() > @renderer_count * left
      }
  }

  frame_time = @timing.warm_times.get(map) else return true
  timing.can_draw(count, frame_time, @list_waits(map, forecast, request), request.time_left)
}

// Returns how soon each renderer that can be counted on will be free. The one that's asking is
// first.
fn Schedule.list_waits(self, map: Size, forecast: Forecast, request: Request) -> List<Duration> {
  claim result.first() == 0s and every wait in result { wait >= 0s }
  claim if request.renderer < @renderer_count {
    result.size <= @renderer_count
      and if @are_all_ready(map, forecast, request) {
        result.size == @renderer_count and every wait in result { wait == 0s }
      }
  }

  var waits: List<Duration> = [0s]
  for renderer in 0..@renderer_count {
    invariant if @are_all_ready(map, forecast, request) {
      waits.size == renderer + (if request.renderer < renderer { 0 } else { 1 })
        and every wait in waits { wait == 0s }
    }

    if renderer == request.renderer { continue }
    if @failures.is_pausing(renderer, map, forecast, request.now) { continue }
    if @time_until_free(renderer, request.now) is some(wait) { waits.push(wait) }
  }

  waits
}

// No renderer is busy, or is pausing on this map and forecast.
spec fn Schedule.are_all_ready(self, map: Size, forecast: Forecast, request: Request) -> Bool {
  @running.is_empty() and every renderer in 0..@renderer_count {
    not @failures.is_pausing(renderer, map, forecast, request.now)
  }
}

// Returns none if there's no telling when the renderer will be free.
fn Schedule.time_until_free(self, renderer: Size, now: MonotonicTime) -> Duration? {
  drawing = @running.get(renderer) else return 0s
  if @is_overdue(drawing, now) { return none }
  frame_time = @timing.warm_times.get(drawing.job.map) else return 0s
  max(drawing.started + frame_time - now, 0s)
}

// Returns what this map should work on next.
fn Schedule.choose_pass(self, map: Size, request: Request) -> Pass? {
  claim if result is some(pass) { pass.map == map and @is_open_pass(pass, request.now) }
  claim if @could_draw_first_loop(map, request) { result is some(pass) and @is_first_loop(pass) }
  claim if result is some(pass) {
    request.forecasts.has(pass.forecast) and not @is_paused(map, pass.forecast, request)
  }

  claim if @tracks[map].usable_loop() is none and result is some(pass) {
    @is_fair_first_choice(map, pass.forecast, request)
  }

  // A map with a usable loop never goes back to an older forecast. Nor does it leave a loop that
  // could be smoothed for one that isn't expected to be usable in time.
  claim if @tracks[map].usable_loop() is some(current) and result is some(pass) {
    pass.forecast == current.forecast
      or (pass.forecast > current.forecast
        and (@can_be_usable_in_time(map, pass.forecast, request)
          or not @could_smooth(map, current, request)))
  }

  // It passes over no recent forecast whose loop is expected to be usable in time.
  claim if @tracks[map].usable_loop() is not none
      and result is some(pass)
      and request.forecasts.is_sorted() {
    every forecast in request.recent() {
      if forecast > pass.forecast and not @is_paused(map, forecast, request) {
        not @can_be_usable_in_time(map, forecast, request)
      }
    }
  }

  // It rests only if all of a newer loop is under way, or it can neither smooth nor start over.
  claim if @tracks[map].usable_loop() is some(current) and result is none {
    (any forecast in request.recent() {
      forecast > current.forecast and not @has_open_frame(map, forecast, every_frame, request.now)
    })
      or (not @could_smooth(map, current, request) and every forecast in request.recent() {
        forecast <= current.forecast or @is_paused(map, forecast, request)
      })
  }

  now = request.now
  current =
    @tracks[map].usable_loop() else return @next_pass(map, try @closest_forecast(map, request), now)

  // It starts over only if the new loop can become usable in time.
  newer = @forecasts_on_offer(map, request).filter(forecast => forecast > current.forecast)
  prove if request.forecasts.is_sorted() { is_newest_first(newer) }
  prove every forecast in request.recent() {
    if forecast > current.forecast and not @is_paused(map, forecast, request) {
      newer.has(forecast)
    }
  }

  for place, forecast in newer {
    invariant every passed in 0..place { not @can_be_usable_in_time(map, newer[passed], request) }

    if @can_be_usable_in_time(map, forecast, request) { return @next_pass(map, forecast, now) }
  }

  if request.forecasts.has(current.forecast)
      and not @is_paused(map, current.forecast, request)
      and @next_pass(map, current.forecast, now) is some(pass) {
    return pass
  }

  // The current loop can't be improved, so there's nothing to lose by trying.
  @next_pass(map, try newer.first(), now)
}

// Until a map has a usable loop, it sticks with the forecast that's closest to giving it one.
// Frames that are under way don't count, since their renderers may be broken. Each failure counts
// as another frame to draw, so that a damaged forecast gives way even once its pause is over.
fn Schedule.closest_forecast(self, map: Size, request: Request) -> Forecast? {
  claim (result is none) == request.recent().all(forecast => @is_paused(map, forecast, request))
  claim if result is some(closest) {
    request.recent().has(closest) and not @is_paused(map, closest, request)
  }

  claim if result is some(closest) { @is_fair_first_choice(map, closest, request) }

  @forecasts_on_offer(map, request).min_by(forecast => {
    @frames_lacking(map, forecast) + @failures.count_on(request.renderer, map, forecast)
  })
}

// For a first loop, a renderer passes over a newer forecast only if it has failed on that one
// itself, or more of the older loop has really been drawn.
spec fn Schedule.is_fair_first_choice(self, map: Size, chosen: Forecast, request: Request) -> Bool {
  if request.forecasts.is_sorted() {
    every forecast in request.recent() {
      forecast <= chosen
        or @failures.has_any(request.renderer, map, forecast)
        or @frames_lacking(map, chosen) < @frames_lacking(map, forecast)
    }
  }
}

// Returns the recent forecasts that this renderer may draw the map from, newest first.
fn Schedule.forecasts_on_offer(self, map: Size, request: Request) -> List<Forecast> {
  claim if request.forecasts.is_sorted() { is_newest_first(result) }
  claim every forecast: Forecast {
    result.has(forecast)
      == (request.recent().has(forecast) and not @is_paused(map, forecast, request))
  }

  request.recent().filter(forecast => not @is_paused(map, forecast, request)).reversed()
}

spec fn is_newest_first(listed: [Forecast]) -> Bool {
  every later in 0..listed.size, earlier in 0..later { listed[earlier] >= listed[later] }
}

fn Schedule.can_be_usable_in_time(self, map: Size, forecast: Forecast, request: Request) -> Bool {
  @fits(map, forecast, @needed(map, forecast, request.now).size, request)
}

// A pass may begin while the last frames of the one before are still being drawn.
fn Schedule.next_pass(self, map: Size, forecast: Forecast, now: MonotonicTime) -> Pass? {
  claim if result is some(pass) {
    pass.map == map and pass.forecast == forecast and @is_open_pass(pass, now)
  }

  spec has_first_pass = @has_open_frame(map, forecast, first_usable_grid(@tracks[map].map), now)
  claim has_first_pass == (result is some(pass) and pass.level == 0)
  claim @has_open_frame(map, forecast, every_frame, now) == (result is not none)

  // It's the coarsest pass that has open frames, and lists all of those.
  claim if result is some(pass) {
    all = usable_grids(@tracks[map].map)
    all.get(pass.level) is some(grid)
      and pass.frames == @unstarted(map, forecast, grid, now)
      and every coarser in 0..pass.level { not @has_open_frame(map, forecast, all[coarser], now) }
  }

  grids = usable_grids(@tracks[map].map)
  for level, grid in grids {
    invariant every coarser in 0..level { not @has_open_frame(map, forecast, grids[coarser], now) }

    frames = @unstarted(map, forecast, grid, now)
    if not frames.is_empty() { return Pass { map, forecast, level, frames } }
  }

  none
}

// Counts the frames that have yet to be stored for a usable loop.
fn Schedule.frames_lacking(self, map: Size, forecast: Forecast) -> Size {
  @tracks[map].missing_frames(forecast, first_usable_grid(@tracks[map].map)).size
}

// Returns the frames that have yet to be started for a usable loop.
fn Schedule.needed(self, map: Size, forecast: Forecast, now: MonotonicTime) -> List<Int> {
  @unstarted(map, forecast, first_usable_grid(@tracks[map].map), now)
}

fn Schedule.unstarted(
  self,
  map: Size,
  forecast: Forecast,
  grid: Grid,
  now: MonotonicTime,
) -> List<Int> {
  claim every frame: Int {
    result.has(frame) == (grid.has(frame) and @is_open(Job { map, forecast, frame }, now))
  }

  claim result.is_empty() == not @has_open_frame(map, forecast, grid, now)

  var frames = @tracks[map].missing_frames(forecast, grid)
  spec missing = frames
  for _, drawing in @running {
    // Only frames that are still missing are left, less those that a renderer has in hand.
    invariant every frame: Int {
      frames.has(frame)
        == (missing.has(frame) and every renderer, other in @running {
          _rest.has(renderer)
            or other.job != Job { map, forecast, frame }
            or @is_overdue(other, now)
        })
    }

    job = drawing.job
    if job.map == map and job.forecast == forecast and not @is_overdue(drawing, now) {
      frames.retain(frame => frame != job.frame)
    }
  }

  frames
}

// Returns the frames of the coarsest loop that's usable.
pub fn first_usable_grid(map: WeatherMap) -> Grid {
  claim loops.pass_grids(map).has(result) and loops.is_usable(map, result)
  claim every grid in loops.pass_grids(map) {
    grid.stride <= result.stride or not loops.is_usable(map, grid)
  }

  usable_grids(map)[0]
}

// This is never empty, since a map with all of its frames is usable.
fn usable_grids(map: WeatherMap) -> List<Grid> {
  claim result.has(every_frame)
  claim never panics
  claim terminates

  loops.pass_grids(map).filter(grid => loops.is_usable(map, grid))
}

// Returns the first frame of the earliest pass, so that even a loop that never becomes usable is
// drawn from coarse to fine.
fn coarsest(map: WeatherMap, frames: [Int]) -> Int {
  claim frames.has(result)

  for grid in loops.pass_grids(map) {
    if frames.first_where(frame => grid.has(frame)) is some(first) { return first }
  }

  panic("a pass has frames")
}
