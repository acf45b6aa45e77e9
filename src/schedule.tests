import ./samples { forecast_at, hourly, keyed, loop_of }

// A schedule with a clock, an hour before its deadline.
type Studio {
  schedule: Schedule,
  now: MonotonicTime = MonotonicTime.distant_past(),
  time_left: Duration = 1h,
}

fn Studio.new(maps: [WeatherMap], renderers: Size = 1) -> Studio {
  Studio { schedule: Schedule.new(maps.map(map => Track.new(map)), renderers) }
}

fn Studio.wait(edit self, time: Duration) {
  @now += time
  @time_left -= time
}

// Gives the renderer a frame, and describes it as the map, the forecast's hour and the frame.
fn Studio.start(edit self, renderer: Size, hours: [Int]) -> Text {
  available = hours.map(hour => forecast_at(hour))
  request = Request { renderer, forecasts: available, now: @now, time_left: @time_left }
  job = @schedule.assign(request) else return "idle"
  hour = (job.forecast.issued - samples.midnight) / 1h
  "{@schedule.tracks[job.map].map.name}{hour}:{job.frame}"
}

// Has the first renderer draw that many frames, at 10 s each.
fn Studio.draw(edit self, count: Int, hours: [Int]) -> Text {
  var drawn = List<Text>()
  for _ in 0..count {
    drawn.push(@start(0, hours))
    @wait(10s)
    if @schedule.job_of(0) is not none { @schedule.finish(0, @now) }
  }

  drawn.join(" ")
}

test "frames are drawn from coarse to fine, from the newest forecast" {
  var studio = Studio([hourly("a", 9, 5)])
  expect studio.draw(10, [0, 6]) == "a6:0 a6:8 a6:4 a6:2 a6:6 a6:1 a6:3 a6:5 a6:7 idle"
}

test "a map with key times is drawn pass by pass, from the earliest of them" {
  var studio = Studio([keyed(hourly("a", 10, each(2, 10)), [9, 3])])
  expect studio.draw(11, [6]) == "a6:3 a6:9 a6:1 a6:5 a6:7 a6:0 a6:2 a6:4 a6:6 a6:8 idle"
}

test "every map is made usable first, and then each pass goes in the order of the show" {
  var studio = Studio([hourly("a", 5, 2), hourly("b", 5, 2)])
  expect studio.draw(10, [6]) == "a6:0 a6:4 b6:0 b6:4 a6:2 b6:2 a6:1 a6:3 b6:1 b6:3"
}

test "renderers get different frames, and don't wait for a pass to end" {
  var studio = Studio([hourly("a", 3, 2), hourly("b", 1, 1)], renderers: 5)
  expect List.filled_by(5, renderer => studio.start(renderer, [6])).join(" ")
    == "a6:0 a6:2 b6:0 a6:1 idle"
}

test "a map's first loop isn't abandoned for a newer forecast" {
  var studio = Studio([hourly("a", 5, 3)])
  expect studio.draw(1, [0]) == "a0:0"
  expect studio.draw(2, [0, 6]) == "a0:4 a0:2"
}

test "there's nothing to draw without a forecast" {
  var studio = Studio([hourly("a", 5, 2)])
  expect studio.draw(1, []) == "idle"
  _ = studio.draw(2, [6])
  expect studio.draw(1, [0]) == "idle"
}

test "a map starts over if there's just time for the new loop to become usable" {
  var studio = Studio([hourly("a", 5, 3)])
  _ = studio.draw(3, [0])
  studio.time_left = 30s
  expect studio.draw(3, [0, 6]) == "a6:0 a6:4 a6:2"
}

test "with less time, it smooths the loop that it has, and only then tries the new one" {
  var studio = Studio([hourly("a", 5, 3)])
  _ = studio.draw(3, [0])
  studio.time_left = 29s
  expect studio.draw(3, [0, 6]) == "a0:1 a0:3 a6:0"
}

test "a map's key times come before another map's polish" {
  var studio = Studio([hourly("a", 5, 2), keyed(hourly("b", 5, 2), [1, 2])])
  expect studio.draw(8, [6]) == "a6:0 a6:4 b6:1 b6:3 b6:0 b6:2 b6:4 a6:2"
}

test "a map starts over only if there's time for a loop with all of its key times" {
  var studio = Studio([keyed(hourly("a", 13, 2), [0, 3])])
  _ = studio.draw(5, [0])
  (time_left, expected) = each((50s, "a6:0"), (49s, "a0:1"))
  studio.time_left = time_left
  expect studio.draw(1, [0, 6]) == expected
}

// Returns a map of 9 frames, with a usable loop of the odd ones carried over from 06:00.
fn carried(name: Str) -> Track {
  var track = Track.new(hourly(name, 9, 3))
  for frame in [1, 3, 5, 7] { track.add_frame(forecast_at(6), frame) }
  track.carry_over(loop_of(6, 2, first: 1))
  track
}

test "a loop that's carried over is smoothed by the usual passes, after other maps' first loops" {
  var studio = Studio { schedule: Schedule.new([carried("a"), Track.new(hourly("b", 2, 2))], 1) }
  expect studio.draw(8, [0, 6]) == "b6:0 b6:1 a6:0 a6:8 a6:4 a6:2 a6:6 idle"
}

test "smoothing a loop that's carried over waits while a later map starts over" {
  var stale = Track.new(hourly("b", 3, 2))
  for frame in [0, 2] { stale.add_frame(forecast_at(0), frame) }
  var studio = Studio { schedule: Schedule.new([carried("a"), stale], 1) }
  expect studio.draw(3, [0, 6]) == "b6:0 b6:2 a6:0"
}

test "a damaged forecast doesn't put off the smoothing of a loop that's carried over" {
  var other = Track.new(hourly("b", 3, 2))
  for frame in [0, 2] { other.add_frame(forecast_at(12), frame) }
  var studio = Studio { schedule: Schedule.new([carried("a"), other], 1) }
  expect studio.start(0, [6, 12]) == "a12:0"
  studio.wait(10s)
  studio.schedule.record_failure(0, studio.now)
  expect studio.draw(1, [6, 12]) == "a6:0"
}

test "if only one map can start over, it's the earliest" {
  var studio = Studio([hourly("a", 5, 3), hourly("b", 5, 3)])
  _ = studio.draw(6, [0])
  studio.time_left = 50s
  expect studio.draw(5, [0, 6]) == "a6:0 a6:4 a6:2 a6:1 a6:3"
}

test "a replacement that's under way is finished if it's too late for an even newer one" {
  var studio = Studio([hourly("a", 5, 3)])
  _ = studio.draw(3, [0])
  expect studio.draw(2, [0, 6]) == "a6:0 a6:4"
  studio.time_left = 25s
  expect studio.draw(1, [0, 6, 12]) == "a6:2"
}

test "the estimate counts every renderer, and what each is still drawing" {
  var studio = Studio([hourly("a", 7, 4)], renderers: 2)
  _ = studio.draw(4, [0])
  expect studio.start(1, [0]) == "a0:1"
  studio.wait(4s)

  // The other renderer is free in 6 s, and then needs 20 s for its two frames.
  (time_left, expected) = each((26s, "a6:0"), (25s, "a0:3"))
  studio.time_left = time_left
  expect studio.start(0, [0, 6]) == expected
}

test "a pass that can't end in time gives way to a later map's that can" {
  var studio = Studio([hourly("a", 9, 5), hourly("b", 5, 3)])
  _ = studio.draw(8, [6])
  studio.time_left = 25s
  expect studio.draw(2, [6]) == "b6:1 b6:3"
}

test "no map starts over while another has no loop" {
  var studio = Studio([hourly("a", 3, 2), hourly("b", 3, 2)])
  _ = studio.draw(2, [0])
  expect studio.draw(4, [0, 6]) == "b6:0 b6:2 a6:0 a6:2"
}

test "a failed frame goes to another renderer at once, and to the same one after a pause" {
  var studio = Studio([hourly("a", 1, 1)], renderers: 2)
  for renderer in 0..2 {
    expect studio.start(renderer, [6]) == "a6:0"
    studio.schedule.record_failure(renderer, studio.now)
    expect studio.start(renderer, [6]) == "idle"
  }

  studio.wait(1s)
  expect studio.start(0, [6]) == "a6:0"
}

test "the pause grows with the time that failures waste, until a frame succeeds" {
  var studio = Studio([hourly("a", 5, 5)])
  for pause in [1s, 12s, 23s, 1s] {
    _ = studio.start(0, [6])
    studio.wait(10s)
    studio.schedule.record_failure(0, studio.now)
    studio.wait(pause - 1ms)
    expect studio.start(0, [6]) == "idle"
    studio.wait(1ms)
    if pause == 23s { expect studio.draw(1, [6]) == "a6:0" }
  }

  expect studio.start(0, [6]) == "a6:4"
}

test "if the newest forecast fails, the first loop comes from an older one" {
  var studio = Studio([hourly("a", 3, 2)])
  expect studio.start(0, [0, 6]) == "a6:0"
  studio.schedule.record_failure(0, studio.now)
  expect studio.draw(3, [0, 6]) == "a0:0 a0:2 a6:0"
}

test "a map that has been put off comes back to the newest forecast that it hasn't failed on" {
  var studio = Studio([hourly("a", 3, 2), hourly("b", 9, 2)])
  for (failed, meanwhile) in [("a12:0", "b12:0"), ("a6:0", "b12:8 b12:4")] {
    expect studio.start(0, [0, 6, 12]) == failed
    studio.wait(10s)
    studio.schedule.record_failure(0, studio.now)
    expect studio.draw(meanwhile.words().count(), [0, 6, 12]) == meanwhile
  }

  expect studio.draw(2, [0, 6, 12]) == "a0:0 a0:2"
}

test "an overdue frame is given to another renderer, and may then be finished twice" {
  var studio = Studio([hourly("a", 2, 2)], renderers: 2)
  expect studio.start(1, [6]) == "a6:0"
  expect studio.draw(5, [6]) == "a6:1 idle idle idle a6:0"
  studio.schedule.finish(1, studio.now)
  expect studio.schedule.tracks[0].usable_loop() is not none
  expect studio.schedule.timing.usual_times[0] == 10s
}

test "a renderer's first frame is behind it, even if another drew that frame meanwhile" {
  var studio = Studio([hourly("a", 2, 2), hourly("b", 9, 2)], renderers: 2)
  expect studio.start(1, [6]) == "a6:0" and studio.draw(5, [6]).ends_with("a6:0")
  studio.schedule.finish(1, studio.now)

  expect studio.start(1, [6]).starts_with("b")
  studio.wait(2s)
  studio.schedule.finish(1, studio.now)
  expect studio.schedule.timing.warm_times[1] == 8s
}

test "a second try gets as long as the first has had, and there's no third until it ends" {
  var studio = Studio([hourly("a", 2, 2)], renderers: 3)
  expect studio.start(2, [6]) == "a6:0" and studio.draw(1, [6]) == "a6:1"
  studio.wait(30s)
  expect studio.start(1, [6]) == "a6:0"
  expect studio.schedule.time_limit_of(1) == 40s and studio.schedule.time_limit_of(2) is none

  studio.wait(40s)
  expect studio.start(0, [6]) == "idle"
  studio.schedule.record_failure(1, studio.now)
  expect studio.start(0, [6]) == "a6:0" and studio.schedule.time_limit_of(0) == 80s
}

test "the estimate doesn't count on a renderer while it's pausing or overdue" {
  var studio = Studio([hourly("a", 7, 4)], renderers: 2)
  _ = studio.draw(4, [0])
  if each(true, false) {
    expect studio.start(1, [0, 6]) == "a6:0"
    studio.schedule.record_failure(1, studio.now)
  } else {
    expect studio.start(1, [0]) == "a0:1"
    studio.wait(1m)
  }

  studio.time_left = 39s
  expect studio.start(0, [0, 6]) == "a0:1"
}

test "failures don't lead back through an archive of forecasts" {
  var studio = Studio([hourly("a", 3, 2)])
  archive = List.filled_by(12, hour => hour)
  for hour in reverse 7..12 {
    expect studio.start(0, archive) == "a{hour}:0"
    studio.schedule.record_failure(0, studio.now)
  }

  expect studio.start(0, archive) == "idle"
}

test "a loop can still be smoothed after many newer forecasts have come too late" {
  var studio = Studio([hourly("a", 3, 2)])
  _ = studio.draw(2, [0])
  studio.time_left = 15s
  expect studio.draw(1, List.filled_by(12, hour => hour)) == "a0:1"
}

type Place = Int where 0 <= it <= 3
type ForecastCount = Int where 1 <= it <= 7
type FailureSeconds = Int where 1 <= it <= 120

test "a map that keeps failing gets no more time than the good maps do" (
  one: Place,
  other: Place,
  forecast_count: ForecastCount,
  failure_seconds: FailureSeconds,
  had_loops: Bool,
) {
  var studio = Studio(["a", "b", "c", "d"].map(name => hourly(name, 5, 3)))
  studio.time_left = 1000h
  if had_loops { _ = studio.draw(12, [0]) }

  bad_maps = Set.of([one, other])
  hours = List.filled_by(forecast_count, place => place + 1)
  best = loop_of(forecast_count, 1)
  failure_time = 1s * failure_seconds
  var useful = 0s, wasted = 0s
  while studio.schedule.tracks.count(track => track.current == best) < 4 - bad_maps.size {
    _ = studio.start(0, hours)
    job = studio.schedule.job_of(0) else panic("a good map has frames to draw")
    if bad_maps.has(job.map) {
      studio.wait(failure_time)
      studio.schedule.record_failure(0, studio.now)
      wasted += failure_time
    } else {
      studio.wait(10s)
      studio.schedule.finish(0, studio.now)
      useful += 10s
    }

    // It takes a few failures to find out that a map is bad.
    expect wasted <= useful * bad_maps.size + failure_time * (3 * bad_maps.size)
  }
}

test "a second after one failure, a first loop waits only for other first loops" (
  unlucky: Place,
  frames_before: Place,
  forecast_count: ForecastCount,
  failure_seconds: FailureSeconds,
  frame_ms: u16,
  gets_newer_forecast: Bool,
) {
  var studio = Studio(["a", "b", "c", "d"].map(name => hourly(name, 17, 5)))
  studio.time_left = 1000h
  var hours = List.filled_by(forecast_count, hour => hour)
  _ = studio.draw(5 * unlucky + frames_before, hours)
  _ = studio.start(0, hours)
  expect studio.schedule.job_of(0)?.map == unlucky
  studio.wait(1s * failure_seconds)
  studio.schedule.record_failure(0, studio.now)
  if gets_newer_forecast { hours.push(forecast_count) }

  pause_end = studio.now + 1s
  while studio.schedule.tracks[unlucky].usable_loop() is none {
    _ = studio.start(0, hours)
    job = studio.schedule.job_of(0)
    if studio.now >= pause_end {
      expect job is some(given) and studio.schedule.tracks[given.map].usable_loop() is none
    }

    studio.wait(1ms + 1ms * Int(frame_ms))
    if job is not none { studio.schedule.finish(0, studio.now) }
  }
}

// Gives every renderer a frame, and has them all finish in 10 s.
fn Studio.draw_together(edit self, hours: [Int]) {
  for renderer in 0..@schedule.renderer_count { _ = @start(renderer, hours) }
  @wait(10s)
  for renderer in @schedule.running.keys() { @schedule.finish(renderer, @now) }
}

type RendererCount = Int where 1 <= it <= 8
type MinFrames = Int where 1 <= it <= 19

test "once the waits after any failures are over, a newer loop airs if there's just time for it" (
  renderers: RendererCount,
  min_frames: MinFrames,
  failures: List<(u8, FailureSeconds)>,
) {
  map = hourly("a", 289, min_frames)
  var studio = Studio([map, hourly("b", 289, 1)], renderers)
  studio.time_left = 1000h
  while studio.schedule.tracks.any(track => track.usable_loop() is none) {
    studio.draw_together([0])
  }

  for _ in 0..2 { studio.draw_together([0]) }

  for (number, seconds) in failures {
    renderer = Int(number) % renderers
    is_idle = studio.start(renderer, [0, 6]) == "idle"
    studio.wait(1s * seconds)
    if not is_idle { studio.schedule.record_failure(renderer, studio.now) }
  }

  studio.wait(100h)
  rounds = loops.loop_length(map, first_usable_grid(map)).ceil_div(renderers)
  studio.time_left = 10s * rounds
  for _ in 0..rounds { studio.draw_together([0, 6]) }
  expect studio.schedule.tracks[0].usable_loop()?.forecast == forecast_at(6)
}

// One renderer's try at a frame, while the others are idle.
data Turn { renderer: Renderer, seconds_left: u8, seconds: FailureSeconds, is_failure: Bool }

// Returns the frame that each turn gets, if each renderer's first finished frame takes this much
// longer.
fn choices(turns: [Turn], warm_up: Duration) -> List<Text> {
  var studio = Studio(["a", "b", "c"].map(name => hourly(name, 9, 5)), renderers: 3)
  var warm = Set<Size>(), chosen = List<Text>()
  for number, turn in turns {
    studio.wait(100h)
    studio.time_left = 1s * Int(turn.seconds_left)
    chosen.push(studio.start(turn.renderer, List.filled_by(1 + number / 18, hour => hour)))
    if studio.schedule.job_of(turn.renderer) is none { continue }
    studio.wait(1s * turn.seconds)
    if turn.is_failure {
      studio.schedule.record_failure(turn.renderer, studio.now)
    } else {
      if warm.add(turn.renderer) { studio.wait(warm_up) }
      studio.schedule.finish(turn.renderer, studio.now)
    }
  }

  chosen
}

test "how long each renderer's first frame takes never changes what's drawn next" (
  turns: List<Turn>,
  warm_up_seconds: u16,
) {
  expect choices(turns, 1s * Int(warm_up_seconds)) == choices(turns, 0s)
}

type FrameCount = Int where 1 <= it <= 9

test "one hung renderer never costs a loop, however little is left to draw" (
  frames: FrameCount,
  lacking: FrameCount,
  spare_seconds: u16,
) {
  // An earlier run drew the rest, so there's nothing to go by for how long a frame takes.
  var track = Track.new(hourly("a", frames, frames))
  for frame in min(lacking, frames)..frames { track.add_frame(forecast_at(6), frame) }

  time_left = 100s + 1s * Int(spare_seconds / 16)
  var studio = Studio { schedule: Schedule.new([track], 2), time_left }
  expect studio.start(1, [6]) != "idle"
  _ = studio.draw(time_left / 10s, [6])
  expect studio.schedule.tracks[0].usable_loop() is not none
}

type Renderer = Int where 0 <= it <= 2

type Event =
  | ask(Renderer)
  | finish(Renderer)
  | fails_frame(Renderer)
  | seconds_pass(u8)
  | new_forecast

test "whatever happens, no frame is drawn twice, and good renderers then catch up" (
  events: List<Event>,
  minutes_left: u8,
) {
  var studio = Studio([hourly("a", 6, 3), hourly("b", 4, 1), hourly("c", 5, 5)], renderers: 3)
  studio.time_left = 1m * Int(minutes_left)
  var hours: List<Int> = [0]
  for event in events {
    match event {
      :ask(renderer) if studio.schedule.job_of(renderer) is none => {
        _ = studio.start(renderer, hours)
        job = studio.schedule.job_of(renderer) else continue
        expect not studio.schedule.tracks[job.map].has_frame(job.forecast, job.frame)
      }
      :finish(renderer) if studio.schedule.job_of(renderer) is not none =>
        studio.schedule.finish(renderer, studio.now)
      :fails_frame(renderer) if studio.schedule.job_of(renderer) is not none =>
        studio.schedule.record_failure(renderer, studio.now)
      :seconds_pass(seconds) => studio.wait(1s * Int(seconds))
      :new_forecast => hours.push(hours.size)
      else => {}
    }
  }

  for renderer in 0..3 {
    if studio.schedule.job_of(renderer) is not none { studio.schedule.finish(renderer, studio.now) }
  }

  // Once the pauses are over, the 9 frames of the first loops come before anything else.
  studio.wait(1000h)
  studio.time_left = 1000h
  for _ in 0..9 {
    if studio.schedule.tracks.all(track => track.usable_loop() is not none) { break }
    expect studio.start(0, hours) != "idle"
    job = studio.schedule.job_of(0) else panic("it isn't idle")
    expect studio.schedule.tracks.find_where(track => track.usable_loop() is none) == job.map
    studio.schedule.finish(0, studio.now)
  }

  _ = studio.draw(15, hours)
  best = loop_of(hours.size - 1, 1)
  expect studio.schedule.tracks.all(track => track.current == best)
}
