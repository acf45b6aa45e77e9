// The generated inputs and slow models that several subjects share. No model calls the program's
// own code for choosing a loop.
import server/scenarios { read_file_bytes }
import ../playlist { Animation }
import ../samples { picture }
import ../show { WeatherMap }
import ./studio { rain_files }

pub type Seconds = Int where 0 <= it <= 40
pub type FrameCount = Int where 1 <= it <= 13
pub type MinFrames = Int where 1 <= it <= 4
pub type FramesDrawn = Int where 0 <= it <= 8

// Each number picks one of a map's frames, by its remainder.
pub type FramePicks = List<u8> where it.size <= 3

pub fn is_usable_for(map: WeatherMap, animation: Animation) -> Bool {
  animation.frames.size >= map.min_frames
    and map.key_times.all(key => animation.frames.any(frame => frame.time == key.time))
}

// Returns the length of the longest loop that has only such frames, or 0 if there's none.
pub fn longest_loop(map: WeatherMap, is_there: fn(Int) -> Bool) -> Int {
  for stride in [1, 2, 4, 8, 16] {
    frames = List.filled_by(map.frame_count(), frame => frame).filter(frame => frame % stride == 0)
    if frames.all(frame => is_there(frame)) { return frames.size }
  }

  0
}

// A slow model of the best loop that rain's whole pictures make, described as `on_air` would.
pub fn best_whole_loop(map: WeatherMap, forecast_count: Int) -> Text {
  contents = rain_files().filter_map(path => read_file_bytes(path))
  var usable: Text? = none, rough = "rain missing", rough_length = 1
  for version in 0..forecast_count {
    length =
      longest_loop(map, frame => contents.has(picture("rain v{version} {map.time_of(frame)}")))
    description = "rain v{version} {length}"
    if length >= map.min_frames { usable = description }
    if length >= rough_length { (rough, rough_length) = (description, length) }
  }

  usable else rough
}
