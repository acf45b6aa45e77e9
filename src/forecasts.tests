import system { FakeDisk }
import zone
import ./samples { forecast_at, midnight }

with Fs, Disk, FileInfo, FileControl = FakeDisk.new()

test "a stamp reads back" (minutes: u32) {
  moment = Moment.epoch() + 1m * Int(minutes / 2)
  expect parse_stamp(stamp(moment)) == moment
  expect stamp(moment) == zone.format("%Y%m%dT%H%MZ", moment)
}

test "other text isn't a stamp" {
  expect parse_stamp(
    each("", "20270230T1200Z", "20270106t1200Z", "20270106T1200X", "202é106T1200Z")
  ) is none
  expect parse_stamp(each("20270106T2400Z", "20270106T1260Z", "+0270106T1200Z", "20270106T-000Z"))
    is none
}

test "only files that are named for a past time are forecasts" {
  names = [
    ".20270106T0100Z.grib2",
    "20270106T0000Z",
    "20270106T0600Z.grib2",
    "20270106T0600Z.grib2.idx",
    "20270106T0700Z.part",
    "20270106T0800Z.zarr/data",
    "20720106T0600Z.grib2",
    "readme.txt",
  ]
  for name in names { Fs.files["in/{name}"] = [] }

  listing = list("in", midnight + 12h, 1s)
  expect listing.forecasts.map(forecast => forecast.issued) == [midnight, midnight + 6h]
  expect listing.ignored.size == 5
}

test "a name that a playlist can't spell isn't a forecast's" {
  name = concat(["20270106T0600Z.caf", [0xe9]])
  expect issue_time(system.decode_file_name(name)) is none
  expect issue_time("20270106T0600Z.café") == midnight + 6h
}

test "a forecast that's rewritten or removed has changed" {
  Fs.files["in/20270106T0600Z.grib2"] = copy "first".bytes
  forecast = list("in", midnight + 12h, 1s).forecasts[0]
  expect forecast.is_unchanged("in", 1s)

  io.save("in/20270106T0600Z.grib2", "corrected")
  expect not forecast.is_unchanged("in", 1s)
  io.remove("in/20270106T0600Z.grib2")
  expect not forecast.is_unchanged("in", 1s)
}

test "a correction is newer than its original, and older than the next forecast" {
  correction = Forecast {
    ..forecast_at(6),
    changed: FileTime.of(midnight + 13h),
    modified: FileTime.of(midnight + each(0h, 6h, 13h)),
    size: each(1, 100),
  }

  expect forecast_at(6) < correction < forecast_at(12)
}

test "a file is left alone for 2 s after each change, and not before the first" {
  var watch = Watch.new()
  start = MonotonicTime.distant_past()
  original = forecast_at(6)
  expect watch.see(original, start) and watch.see(original, start + 1s)

  expect not watch.see(Forecast { ..original, size: 200 }, start + 2s)
  whole = Forecast { ..original, size: 300 }
  expect not watch.see(whole, start + 3s)
  expect watch.see(forecast_at(12), start + 4s)
  expect not watch.see(whole, start + 4999ms)
  expect watch.see(whole, start + 5s)
}
