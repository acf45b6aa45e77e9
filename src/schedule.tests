import ./samples { forecast_at, hourly }

fn schedule_of(maps: [WeatherMap]) -> Schedule { Schedule.new(maps.map(map => Track.new(map))) }

// Gives the renderer a frame, and describes it as the map, the forecast's hour and the frame.
fn Schedule.start(edit self, renderer: Size, hours: [Int]) -> Text {
  available = hours.map(hour => forecast_at(hour))
  job = @assign(Request { renderer, forecasts: available }) else return "idle"
  "{@tracks[job.map].map.name}{(job.forecast.issued - samples.midnight) / 1h}:{job.frame}"
}

// Has one renderer draw that many frames.
fn Schedule.draw(edit self, count: Int, hours: [Int]) -> Text {
  var drawn = List<Text>()
  for _ in 0..count {
    drawn.push(@start(0, hours))
    if @job_of(0) is not none { @finish(0) }
  }

  drawn.join(" ")
}

test "frames are drawn from coarse to fine, from the newest forecast" {
  var schedule = schedule_of([hourly("a", 9, 5)])
  expect schedule.draw(10, [6, 0]) == "a6:0 a6:8 a6:4 a6:2 a6:6 a6:1 a6:3 a6:5 a6:7 idle"
}

test "every map is made usable first, and then each pass goes in the order of the show" {
  var schedule = schedule_of([hourly("a", 5, 2), hourly("b", 5, 2)])
  expect schedule.draw(10, [6]) == "a6:0 a6:4 b6:0 b6:4 a6:2 b6:2 a6:1 a6:3 b6:1 b6:3"
}

test "renderers get different frames, and don't wait for a pass to end" {
  var schedule = schedule_of([hourly("a", 3, 2), hourly("b", 1, 1)])
  expect List.filled_by(5, renderer => schedule.start(renderer, [6])).join(" ")
    == "a6:0 a6:2 b6:0 a6:1 idle"
}

test "a map's first loop isn't abandoned for a newer forecast" {
  var schedule = schedule_of([hourly("a", 5, 3)])
  expect schedule.draw(1, [0]) == "a0:0"
  expect schedule.draw(2, [0, 6]) == "a0:4 a0:2"
}

test "there's nothing to draw without a forecast" {
  var schedule = schedule_of([hourly("a", 5, 2)])
  expect schedule.draw(1, []) == "idle"
  _ = schedule.draw(2, [6])
  expect schedule.draw(1, [0]) == "idle"
}
