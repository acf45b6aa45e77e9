import file_details
import system { Disks, FakeDisk, FileTime }
import ./loops { Track }
import ./samples { forecast_at, hourly, midnight, picture }

with Fs, Disk, Disks, FileInfo, FileControl = FakeDisk.new()

const airtime = midnight + 18h

// Stores the frame for this many hours after airtime, and returns its path.
fn store(map_name: Str, forecast: Forecast, hour: Int = 0) -> Text {
  path = "out/{layout.relative_path(map_name, forecast, airtime + 1h * hour)}"
  Fs.files[path] = picture("wet")
  path
}

// Returns the first names of a path, as in out/frames/rain for 3.
fn above(path: Str, depth: Size) -> Text { path.split('/').list()[..depth].join("/") }

// Returns the count and the log.
fn clear(keep: Duration, on_air: [Track] = []) -> (Int, List<Text>) {
  var log = List<Text>()
  final = Playlist.of(on_air, airtime, is_final: true)
  cleared = clear_old_frames("out", final, keep, line => log.push("{line}"))
  (cleared, log)
}

test "a forecast of exactly that age stays, and one that's any older goes" {
  (keep, cleared) = each((12h, 0), (12h - 1us, 1), (forever, 0), (1us, 1))
  path = store("rain", forecast_at(6))
  from_the_future = store("rain", forecast_at(1000))
  expect clear(keep) == (cleared, [])
  expect Fs.files.has(path) == (cleared == 0) and Fs.files.has(from_the_future)
}

test "age goes by the issue time, whenever the file was written" {
  (late, early) = (FileTime.of(airtime), FileTime.of(midnight - 24h))
  _ = store("rain", Forecast { ..forecast_at(6), changed: late, modified: late })
  _ = store("rain", Forecast { ..forecast_at(6), changed: forecasts.unknown_time })
  young = store("rain", Forecast { ..forecast_at(12), changed: early, modified: early })
  expect clear(6h) == (2, []) and Fs.files.keys() == [young]
}

test "only the folders that it empties are removed" {
  Fs.files[store("snow", forecast_at(0))] = copy "damaged".bytes
  old_rain = store("rain", forecast_at(0))
  young = store("rain", forecast_at(12))
  emptied_before = store("hail", forecast_at(0))
  io.remove(system.any_path(emptied_before))
  io.make_folders("out/frames/mine")

  expect clear(6h) == (2, [])
  expect io.list_names("out/frames") == ["hail", "mine", "rain"] and Fs.files.keys() == [young]
  expect Fs.is_folder(above(emptied_before, 4)) and not Fs.is_folder(above(old_rain, 4))
}

test "clearing every frame leaves the output folder, and can be done again" {
  _ = store("rain", forecast_at(0))
  expect clear(6h) == (1, []) and io.list_names("out").is_empty()
  expect clear(6h) == (0, [])
}

test "whatever isn't a stored frame stays" {
  path = store("rain", forecast_at(0))
  other = each(
    "out/frames/notes",
    "out/frames/rain/notes.txt",
    "{above(path, 4)}/notes.txt",
    "{above(path, 4)}/favorite.png",
    "{above(path, 4)}/20270106T2500Z.png",
    "{above(path, 4)}/20270106T1900Z.png/20270106T1900Z.png",
    "{above(path, 4)} copy/20270106T1800Z.png",
    above(path, 4).replace("@100_", "@101_"),
    "{path}.bak",
    path.replace("rain", "Rain copy"),
    path.replace("frames", "archive"),
    path.replace("out/", "elsewhere/"),
  )
  Fs.files[other] = picture("mine")
  expect clear(6h) == (1, []) and Fs.files.keys() == [other]
}

test "a link is neither followed nor deleted" {
  path = store("rain", forecast_at(0))
  link = system.any_path(above(path, each(2..=5)))
  target = system.any_path(each("/here/elsewhere", "/here/out/archive"))
  io.rename(link, target)
  file_details.make_symlink(target, link)

  expect clear(6h) == (0, [])
  expect io.read(system.any_path(path)) == picture("wet")
}

test "the playlist's pictures stay, even in a rough loop, and the rest of their forecast goes" {
  var track = Track.new(hourly("rain", 5, each(3, 5)))
  for frame in [0, 1, 2, 4] { track.add_frame(forecast_at(0), frame) }
  paths = [0, 1, 2, 4, 9].map(hour => store("rain", forecast_at(0), hour))
  _ = store("wind", forecast_at(0))
  expect clear(6h, [track]) == (3, [])
  expect Fs.files.keys().sorted() == [paths[0], paths[2], paths[3]]
}

test "a picture that the playlist reaches through a link stays" {
  var track = Track.new(hourly("rain", 1, 1))
  track.add_frame(forecast_at(0), 0)
  listed = "out/{layout.relative_path("rain", forecast_at(0), airtime)}"
  (map_name, forecast, depth) = each(("snow", forecast_at(0), 3), ("rain", forecast_at(6), 4))
  real = store(map_name, forecast)
  _ = store(map_name, forecast, 1)
  file_details.make_symlink(
    system.any_path("/here/{above(real, depth)}"),
    system.any_path(above(listed, depth)),
  )

  expect clear(6h, [track]) == (1, [])
  expect io.read(system.any_path(listed)) == picture("wet")
}

test "a picture that has gone from the playlist's folder doesn't stop the clearing" {
  var track = Track.new(hourly("rain", 1, 1))
  track.add_frame(forecast_at(12), 0)
  _ = store("rain", forecast_at(0))
  expect clear(6h, [track]) == (1, [])
}

test "what can't be deleted or read is named, and the rest still goes" {
  stuck = store("hail", forecast_at(0))
  _ = store("rain", forecast_at(0))
  (depth, mode, named) = each((4, 0o555, 5), (4, 0o444, 4), (4, 0, 4), (3, 0, 3))
  file_details.chmod(system.any_path(above(stuck, depth)), mode)

  (cleared, log) = clear(6h)
  expect cleared == 1 and Fs.files.keys() == [stuck]
  expect log.size == 1 and log[0].contains(above(stuck, named))
}

test "whichever call fails, the count is right, and anything that's left is in the log" {
  old_frames = [
    store("hail", forecast_at(0)),
    store("rain", forecast_at(0), 1),
    store("rain", forecast_at(0), 2),
  ]
  young = store("rain", forecast_at(12))
  Fs.failing_calls = [each(0..80)]

  (cleared, log) = clear(6h)
  expect cleared == old_frames.count(path => not Fs.files.has(path)) and Fs.files.has(young)
  expect cleared == 3 or not log.is_empty()
}
