import clock { FakeRandom }
import system { Disks, FakeDisk, FileTime }
import ./frame_store { store_bytes }
import ./samples { forecast_at, hourly, loop_of, picture }

with Fs, Disk, Disks, FileInfo, FileControl = FakeDisk.new(), Random = FakeRandom.new()

fn recovered(map: WeatherMap) -> Track {
  var archive = Archive.new(), problems = List<LogLine>()
  archive.recover("out", map, none, edit problems)
}

test "frames are recovered by their forecast and time, and strays are left out" {
  map = hourly("rain", 3, 2)
  for time in [map.from, map.to, map.to + 1h, map.from + 30m] {
    store_bytes(picture("wet"), "rain", forecast_at(6), time)
  }

  store_bytes(picture("wet"), "rain", forecast_at(12), map.from + 1h)
  store_bytes(picture("calm"), "wind", forecast_at(6), map.from + 1h)
  for stray in ["notes.txt", "copy/20270106T1900Z.png"] { Fs.files["out/frames/rain/{stray}"] = [] }

  var archive = Archive.new(), problems = List<LogLine>()
  var track = archive.recover("out", map, none, edit problems)
  expect track.current == loop_of(6, 2)
  archive.read("out", edit track, forecast_at(12), edit problems)
  expect track.has_frame(forecast_at(12), 1)
}

test "a loop that's recovered survives a power cut, even if its run never synced it" {
  map = hourly("rain", 1, 1)
  Fs.syncs_before_failure = each(0..12)
  store_bytes(picture("wet"), "rain", forecast_at(6), map.from) catch _ {}
  Fs.syncs_before_failure = none

  track = recovered(map)
  Disk.restart(0)
  stored = Fs.files.get("out/{layout.relative_path("rain", forecast_at(6), map.from)}")
  if track.current is not none { expect stored == picture("wet") }
}

test "a picture that was damaged between runs isn't recovered" {
  map = hourly("rain", 3, 2)
  for frame in 0..3 {
    store_bytes(picture("wet"), "rain", forecast_at(6), map.time_of(frame))
  }

  Fs.files["out/{layout.relative_path("rain", forecast_at(6), map.time_of(1))}"] = []
  expect recovered(map).current == loop_of(6, 2)
}

test "an error that passes costs no frame when a loop is looked at again" {
  map = hourly("rain", 1, 1)
  store_bytes(picture("wet"), "rain", forecast_at(6), map.from)
  var archive = Archive.new(), problems = List<LogLine>()
  var track = archive.recover("out", map, none, edit problems)
  Disk.read_at.answer_next(:failed(:other))
  archive.recheck("out", edit track, edit problems)
  expect track.usable_loop() is not none and problems.is_empty()
}

test "an error that passes costs no frame" {
  map = hourly("rain", 1, 1)
  store_bytes(picture("wet"), "rain", forecast_at(6), map.from)
  if each(true, false) {
    Disk.read_at.answer_next(:failed(:other))
  } else {
    Fs.list.answer_next(:failed(:other))
  }

  var archive = Archive.new(), problems = List<LogLine>()
  expect archive.recover("out", map, none, edit problems).usable_loop() is not none
    and problems.is_empty()
}

test "forecasts with odd names and times are recovered as themselves" {
  odd_time = FileTime.from_seconds(each(-11_644_473_600, -1, 0, 1 << 40), each(0, 999_999_999))
  forecast = Forecast {
    ..forecast_at(6),
    changed: each(odd_time, forecasts.unknown_time),
    modified: odd_time,
    file_name: "20270106T0600Z{each("", ".", ".a@1@2", ".a@1@2_3", ". é")}",
  }

  map = hourly("rain", 1, 1)
  store_bytes(picture("wet"), "rain", forecast, map.from)
  expect recovered(map).current?.forecast == forecast
  expect Fs.files.has("out/{layout.relative_path("rain", forecast, map.from)}")
}
