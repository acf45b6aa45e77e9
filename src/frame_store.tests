import clock { FakeRandom }
import system { Disks, FakeDisk }
import ./samples { forecast_at, midnight, picture }

with Fs, Disk, Disks, FileInfo, FileControl = FakeDisk.new(), Random = FakeRandom.new()

pub fn store_bytes(bytes: [u8], map_name: Str, forecast: Forecast, time: Moment) {
  scratch = new_scratch_file("out")
  io.save(scratch, bytes)
  store("out", scratch, map_name, forecast, time)
}

test "a frame is stored where the playlist says it is" {
  store_bytes(picture("wet"), "rain", forecast_at(6), midnight)
  expect Fs.files["out/{layout.relative_path("rain", forecast_at(6), midnight)}"] == picture("wet")
}

test "a picture that's missing, cut off or not a PNG is refused" {
  expect store(
    "out",
    new_scratch_file("out"),
    "rain",
    forecast_at(6),
    midnight,
  ) fails BadFrame.absent

  whole = picture("wet")
  bytes = if each(true, false) { whole[..each(0..whole.size)] } else { whole[1..] }
  expect store_bytes(bytes, "rain", forecast_at(6), midnight) fails BadFrame.not_whole
  clear_scratch("out")
  expect Fs.files.is_empty()
}
