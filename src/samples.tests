// Values that several modules' tests share.
import system { FileTime }
import ./forecasts { Forecast }
import ./loops { Grid, Loop }
import ./show { KeyTime, WeatherMap }

// 2027-01-06T00:00:00Z
pub const midnight = Moment.from_seconds(1_799_193_600)

pub fn forecast_at(hour: Int) -> Forecast {
  issued = midnight + 1h * hour
  file_name = "{forecasts.stamp(issued)}.grib2"
  written = FileTime.of(issued)
  Forecast { issued, changed: written, modified: written, size: 100, file_name }
}

pub fn loop_of(hour: Int, stride: Int, first: Int = 0) -> Loop {
  Loop { forecast: forecast_at(hour), grid: Grid { first, stride } }
}

// Returns a map with a frame for each hour from 18:00.
pub fn hourly(name: Str, frames: Int, min_frames: Int, slot_ms: Int = 8000) -> WeatherMap {
  from = midnight + 18h
  WeatherMap { name, from, to: from + 1h * (frames - 1), step_minutes: 60, min_frames, slot_ms }
}

// Returns the map with these frames as its key times.
pub fn keyed(map: WeatherMap, frames: [Int]) -> WeatherMap {
  WeatherMap { ..map, key_times: frames.map(frame => KeyTime { time: map.time_of(frame) }) }
}

// Returns a stand-in for a PNG, with a caption between its two ends.
pub fn picture(caption: Str) -> List<u8> {
  start: [u8] = [137, 80, 78, 71, 13, 10, 26, 10]
  end: [u8] = [0, 0, 0, 0, 73, 69, 78, 68, 174, 66, 96, 130]
  concat([start, caption, end])
}
