// Which of a map's frames have been drawn, and which loop they make.
//
// A map is drawn in passes. The first has only frame 0, and each later one halves the stride, so it
// fills the middle of every gap. A loop is made of a complete pass and those before it.
import ./forecasts { Forecast }
import ./show { Positive, WeatherMap }

// Frames 0, stride, 2 * stride and so on, to the end of the map, all from one forecast.
pub data Loop { forecast: Forecast, stride: Positive }

// Returns the strides of the map's passes, from coarse to fine, as in [8, 4, 2, 1].
pub fn strides(map: WeatherMap) -> List<Positive> {
  claim result.size > 0 and result[0] >= map.frame_count() and result[result.size - 1] == 1
  claim every pass in 1..result.size { result[pass - 1] == 2 * result[pass] }
  claim every later in 0..result.size, earlier in 0..later { result[earlier] > result[later] }
  claim never panics
  claim terminates

  var all: List<Positive> = [1]
  while all[0] < map.frame_count() {
    decreases 2 * map.frame_count() - all[0]

    all.insert(0, all[0] * 2)
  }

  all
}

pub fn loop_length(map: WeatherMap, stride: Positive) -> Positive {
  claim (result - 1) * stride < map.frame_count() <= result * stride

  (map.frame_count() - 1) / stride + 1
}

pub fn is_usable(map: WeatherMap, stride: Positive) -> Bool {
  loop_length(map, stride) >= map.min_frames
}

// One map's progress. `current` is the loop that would go on the air now.
pub type Track {
  pub readonly map: WeatherMap,
  pub readonly current: Loop? = none,
  drawn: Map<Forecast, Set<Int>> = Map(),
}
  // Every frame of the current loop has been drawn from that loop's forecast.
  claim if @current is some(current) { is_complete(@map, @drawn, current) }
  // No usable loop that has been drawn is newer than the current one, or as new and smoother.
  claim every drawn: Loop {
    if strides(@map).has(drawn.stride)
        and is_usable(@map, drawn.stride)
        and is_complete(@map, @drawn, drawn) {
      @current is some(current) and is_usable(@map, current.stride) and is_as_good(current, drawn)
    }
  }

pub spec fn is_as_good(one: Loop, other: Loop) -> Bool {
  one.forecast > other.forecast or (one.forecast == other.forecast and one.stride <= other.stride)
}

// A usable loop only gives way to a usable one that's newer, or smoother and just as new.
pub spec fn keeps_usable_loop(before: Track, after: Track) -> Bool {
  if before.usable_loop() is some(had) { after.usable_loop() is some(has) and is_as_good(has, had) }
}

// The frame counts for its own forecast, and for no other.
pub spec fn adds_frame(before: Track, after: Track, forecast: Forecast, frame: Int) -> Bool {
  every other: Forecast, number: Int {
    after.has_frame(other, number)
      == (before.has_frame(other, number) or (other == forecast and number == frame))
  }
}

spec fn is_complete(map: WeatherMap, drawn: Map<Forecast, Set<Int>>, candidate: Loop) -> Bool {
  drawn.get(candidate.forecast) is some(frames) and covers(map, frames, candidate.stride)
}

spec fn covers(map: WeatherMap, frames: Set<Int>, stride: Positive) -> Bool {
  every place in 0..loop_length(map, stride) { frames.has(place * stride) }
}

pub fn Track.new(map: WeatherMap) -> Track {
  claim result.map == map
  claim every forecast: Forecast, frame: Int { not result.has_frame(forecast, frame) }

  Track { map }
}

pub fn Track.has_frame(self, forecast: Forecast, frame: Int) -> Bool {
  @drawn.get(forecast) is some(frames) and frames.has(frame)
}

// Returns the frames that a loop of this stride still lacks, in order.
pub fn Track.missing_frames(self, forecast: Forecast, stride: Positive) -> List<Int> {
  claim every frame: Int {
    result.has(frame)
      == (0 <= frame < @map.frame_count()
        and frame % stride == 0
        and not @has_frame(forecast, frame))
  }

  var missing = List.filled_by(loop_length(@map, stride), place => place * stride)
  prove every frame in 0..@map.frame_count() {
    if frame % stride == 0 { missing.get(frame / stride) == frame and missing.has(frame) }
  }

  if @drawn.get(forecast) is some(frames) { missing.retain(frame => not frames.has(frame)) }
  missing
}

pub fn Track.usable_loop(self) -> Loop? {
  if @current is some(current) and is_usable(@map, current.stride) { current } else { none }
}

pub fn Track.add_frame(edit self, forecast: Forecast, frame: Int) {
  require 0 <= frame < @map.frame_count()
  claim @map == old @map
  claim adds_frame(old self, self, forecast, frame)
  claim keeps_usable_loop(old self, self)

  edit frames = @drawn.get_or_insert(forecast, Set())
  frames.add(frame)
  stride = finest_stride(@map, frames) else return
  candidate = Loop { forecast, stride }
  if @current is some(current) and not is_better(@map, candidate, current) { return }
  @current = candidate
}

fn finest_stride(map: WeatherMap, frames: Set<Int>) -> Positive? {
  claim if result is some(stride) { covers(map, frames, stride) }
  claim every stride in strides(map) {
    if covers(map, frames, stride) { result is some(finest) and finest <= stride }
  }

  strides(map).last_where(stride => has_loop(map, frames, stride))
}

fn has_loop(map: WeatherMap, frames: Set<Int>, stride: Positive) -> Bool {
  claim result == covers(map, frames, stride)

  every place in 0..loop_length(map, stride) { frames.has(place * stride) }
}

// Among usable loops, the newest is best. Until there's one, more frames are better than fewer.
fn is_better(map: WeatherMap, candidate: Loop, current: Loop) -> Bool {
  match (is_usable(map, candidate.stride), is_usable(map, current.stride)) {
    (true, false) => true
    (false, true) => false
    (true, true) if candidate.forecast != current.forecast => candidate.forecast > current.forecast
    _ if candidate.stride != current.stride => candidate.stride < current.stride
    else => candidate.forecast > current.forecast
  }
}
