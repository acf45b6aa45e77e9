// The show file: the maps that the presenter needs, in the order in which they're shown.
import json { Json }

pub type Positive = Int where it >= 1

// A map's name is also a folder's name and a renderer's argument.
pub type MapName = Text
  where is_map_name(it), "must be lower-case letters, digits, - and _, and can't begin with -"

pub fn is_map_name(name: Str) -> Bool {
  not name.is_empty()
    and not name.starts_with("-")
    and name.bytes.all(byte => byte is 'a'..='z' | '0'..='9' | '-' | '_')
}

// A time that a map's loop has to show, and how much longer than the others its frame stays up.
pub data KeyTime { time: Moment, hold_ms: Hold = 0 }

pub type Hold = Int where it >= 0, "can't be negative"

// At its smoothest, a map has a frame every `step_minutes`, from `from` to `to` inclusive. Frames
// are numbered from 0.
pub data WeatherMap {
  name: MapName,
  from: Moment,
  to: Moment,
  step_minutes: Positive,
  min_frames: Positive,  // A usable loop has at least this many.
  slot_ms: Positive,
  key_times: List<KeyTime> = [],  // in any order
}
  where from.micros() % 60_000_000 == 0, "from must be on a whole minute",
    is_whole_steps(from, to, step_minutes), "to must be a whole number of steps after from",
    min_frames <= count_frames(from, to, step_minutes), "min_frames is more than the map has",
    slot_ms >= count_frames(from, to, step_minutes), "slot_ms must allow 1 ms for each frame",
    key_times.all(key => key.time <= to and is_whole_steps(from, key.time, step_minutes)),
    "key_times has a time that isn't one of the map's",
    Set.of(key_times.map(key => key.time)).size == key_times.size, "key_times repeats a time",
    key_times.sum(key => i128(key.hold_ms)) <= slot_ms - count_frames(from, to, step_minutes),
    "hold_ms must leave 1 ms of the slot for each frame"

fn is_whole_steps(from: Moment, to: Moment, step_minutes: Positive) -> Bool {
  span = (to - from).micros()
  span >= 0 and span % 60_000_000 == 0 and span / 60_000_000 % step_minutes == 0
}

fn count_frames(from: Moment, to: Moment, step_minutes: Positive) -> Int {
  (to - from).micros() / 60_000_000 / step_minutes + 1
}

pub fn WeatherMap.frame_count(self) -> Positive {
  claim @from.micros() + (result - 1) * @step_minutes * 60_000_000 == @to.micros()

  count_frames(@from, @to, @step_minutes)
}

// Returns the time whose weather this frame shows.
pub fn WeatherMap.time_of(self, frame: Int) -> Moment {
  require 0 <= frame < @frame_count()
  claim result.micros() == @from.micros() + frame * @step_minutes * 60_000_000
  claim @from <= result <= @to

  @from + 1m * (frame * @step_minutes)
}

// Returns the frame that shows this time, if the map has one.
pub fn WeatherMap.frame_at(self, time: Moment) -> Int? {
  claim if result is some(frame) { 0 <= frame < @frame_count() and @time_of(frame) == time }

  if time > @to or not is_whole_steps(@from, time, @step_minutes) { return none }
  count_frames(@from, time, @step_minutes) - 1
}

pub proof fn time_reads_back(map: WeatherMap, frame: Int) {
  require 0 <= frame < map.frame_count()
  claim map.frame_at(map.time_of(frame)) == frame
}

// Returns the frames that show the key times, in the same order.
pub fn WeatherMap.key_frames(self) -> List<Size> {
  claim result.size == @key_times.size
  claim every place, frame in result {
    frame < @frame_count() and @time_of(frame) == @key_times[place].time
  }

  @key_times.map(key => Size(count_frames(@from, key.time, @step_minutes) - 1))
}

pub data Show { maps: List<WeatherMap> }
  where not maps.is_empty(), "needs at least one map",
    Set.of(maps.map(map => map.name)).size == maps.size, "two maps have the same name"

pub Show is Json

pub fn parse(text: [u8]) -> Show { json.decode_strict<Show>(text) }
