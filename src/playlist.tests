import ./samples { forecast_at, hourly, keyed, loop_of, midnight }

const airtime = midnight + 18h + 30m

fn track_with(frames: [Int], keys: [Int] = []) -> Track {
  var track = Track.new(keyed(hourly("rain", 9, 3), keys))
  for frame in frames { track.add_frame(forecast_at(12), frame) }
  track
}

test "the playlist gives each map's frames, age and smoothness" {
  folder = "frames/rain/20270106T1200Z.grib2@1799236800000000000@100_1799236800000000000"
  tracks = [track_with([0, 4, 8, 2]), Track.new(hourly("wind", 2, 2))]
  expected = """
    \{"airtime":"2027-01-06T18:30:00.000Z","is_final":true,"maps":[
    \{"name":"rain","slot_ms":8000,"status":"usable","animation":\{
    "forecast":"20270106T1200Z.grib2","issued":"2027-01-06T12:00:00.000Z",
    "age_minutes":390,"step_minutes":240,"smoothness_percent":33,"frames":[
    \{"file":"{folder}/20270106T1800Z.png","time":"2027-01-06T18:00:00.000Z","display_ms":2667},
    \{"file":"{folder}/20270106T2200Z.png","time":"2027-01-06T22:00:00.000Z","display_ms":2667},
    \{"file":"{folder}/20270107T0200Z.png","time":"2027-01-07T02:00:00.000Z","display_ms":2666}]}},
    \{"name":"wind","slot_ms":8000,"status":"missing"}]}
    """
  expect json.encode(Playlist.of(tracks, airtime, true)) == expected.replace("\n", "")
}

fn summary_of(track: Track, at: Moment) -> Text { Entry.of(track, at).summary(track.map) }

test "the summary warns of a loop that's rough or missing" {
  expect summary_of(track_with([]), airtime) == "rain: MISSING"
  expect summary_of(track_with([0]), midnight + 12h + 5m)
    == "rain: TOO ROUGH, 1 frame (11% smooth), forecast 5m old"
  expect summary_of(track_with([0, 4, 8]), airtime)
    == "rain: 3 frames 4h apart (33% smooth), forecast 6h30m old"
}

test "the summary ends with the key times that a loop lacks, in time order" {
  expect summary_of(track_with([], keys: [7, 4, 1]), airtime) == "rain: MISSING"
  expect summary_of(track_with([0, 4, 8], keys: [7, 4, 1]), airtime)
    == "rain: TOO ROUGH, 3 frames 4h apart (33% smooth), forecast 6h30m old, "
      + "lacks 2027-01-06T19:00:00Z, 2027-01-07T01:00:00Z"
  expect summary_of(track_with([3, 7], keys: [3]), airtime)
    == "rain: TOO ROUGH, 2 frames 4h apart (22% smooth), forecast 6h30m old"
}

test "the shortest slot gives each frame a millisecond" {
  frames = list_frames(hourly("rain", 7, 1, 7), loop_of(0, 1))
  expect frames.map(frame => frame.display_ms) == [1, 1, 1, 1, 1, 1, 1]
}

// Gives the map a key time at each of these frames, with its hold.
fn held(map: WeatherMap, holds: [(Int, Int)]) -> WeatherMap {
  key_times = holds.map(((frame, hold_ms)) => show.KeyTime { time: map.time_of(frame), hold_ms })
  WeatherMap { ..map, key_times }
}

test "a hold goes to its own frame, and the rest of the slot is shared" {
  frames = list_frames(held(hourly("storm", 25, 3, 10_000), [(9, 2000)]), loop_of(0, 4, first: 1))
  expect frames.map(frame => (frame.time - midnight) / 1h % 24) == [19, 23, 3, 7, 11, 15]
  expect frames.map(frame => frame.display_ms) == [1334, 1334, 3333, 1333, 1333, 1333]
}

test "a key time that the loop lacks takes nothing from the slot" {
  storm = held(hourly("storm", 25, 3, 10_000), [(15, 3000), (9, 500), (11, 0)])
  expect list_frames(storm, loop_of(0, 4, first: 1)).map(frame => frame.display_ms)
    == [1584, 1584, 2083, 1583, 1583, 1583]
}

test "the longest holds leave each frame a millisecond" {
  slot_ms = each(10, Int.max_value())
  map = held(hourly("rain", 4, 1, slot_ms), [(3, slot_ms - 6), (0, 2)])
  expect list_frames(map, loop_of(0, 1)).map(frame => frame.display_ms) == [3, 1, 1, slot_ms - 5]
  expect list_frames(map, loop_of(0, 6)).map(frame => frame.display_ms) == [slot_ms]
}

// Rain's loop is at 19:00, 21:00, 23:00 and 01:00.
fn aired() -> Playlist {
  tracks = [Track.new(hourly("wind", 9, 3)), track_with([1, 3, 5, 7], keys: [3, 5])]
  Playlist.of(tracks, airtime, true)
}

test "a map's loop is read back by its name" {
  expect aired().loop_for(hourly("rain", 9, 3)) == loop_of(12, 2, first: 1)
  expect aired().loop_for(hourly(each("wind", "snow"), 9, 3)) is none
}

test "a loop is read back only if it's among the map's times, and runs as far as they do" {
  (from_hour, to_hour, step_minutes, grid) = each(
    (19, 25, 60, some(Grid { stride: 2 })),
    (19, 25, 120, some(Grid { stride: 1 })),
    (18, 26, 30, some(Grid { first: 2, stride: 4 })),
    (17, 26, 60, none),
    (18, 27, 60, none),
    (20, 26, 60, none),
    (18, 24, 60, none),
    (18, 26, 120, none),
    (19, 25, 180, none),
  )
  from = midnight + 1h * from_hour
  map = WeatherMap { ..hourly("rain", 9, 3), from, to: midnight + 1h * to_hour, step_minutes }
  expect aired().loop_for(map)?.grid == grid
}

test "a loop of one frame is read back, wherever it is in the map" {
  frame = each(0..9)
  saved = Playlist.of([track_with([frame], keys: [frame])], airtime, true)
  expect saved.loop_for(hourly("rain", 9, 3)) == loop_of(12, 9, first: frame)
}

test "frames that aren't a loop from one forecast aren't read back as one" {
  var saved = aired()
  edit animation = saved.maps[1].animation else panic("rain has a loop")
  edit frames = animation.frames
  place = each(0..4)
  match each("removed", "repeated", "swapped", "mixed", "foreign", "emptied") {
    "removed" => _ = frames.remove(place)
    "repeated" => frames.insert(place, frames[place])
    "swapped" => frames.swap(place, (place + 1) % 4)
    "mixed" => frames[place].file = layout.relative_path("rain", forecast_at(6), frames[place].time)
    "foreign" => frames[place].file = frames[place].file.replace("rain", "wind")
    else => frames.clear()
  }

  expect saved.loop_for(hourly("rain", 9, 3)) is none
}

test hours {
  0    => "0m"
  59   => "59m"
  60   => "1h"
  65   => "1h05m"
  1500 => "25h"
}

test "a forecast that was issued after airtime has a negative age" {
  expect Entry.of(track_with([0]), midnight + 10h).animation?.age_minutes == -120
}
