// The playlist, which tells the player what to show and the presenter how good it is.
import json { Json }
import zone
import ./layout
import ./loops { Grid, Loop, Track }
import ./show { KeyTime, Positive, WeatherMap }

pub data Playlist { airtime: Moment, is_final: Bool, maps: List<Entry> }

pub Playlist is Json { is_saved = true }

pub data Entry { name: Text, slot_ms: Int, status: Status, animation: Animation? }

// A rough loop has fewer frames than its map's min_frames, or lacks one of its key times.
pub type Status = usable | rough | missing

pub data Animation {
  forecast: Text,
  issued: Moment,
  age_minutes: Int,         // at airtime
  step_minutes: Int?,       // none if there's just one frame
  smoothness_percent: Int,  // the share of the map's frames that the loop has
  frames: List<Frame>,
}

pub data Frame { file: Text, time: Moment, display_ms: Int }

// The frame's display time, less the hold that the show gives for its time.
spec fn Frame.unheld_ms(self, map: WeatherMap) -> Int {
  @display_ms - hold_at(map.key_times, @time)
}

spec fn hold_at(key_times: [KeyTime], time: Moment) -> Int {
  key_times.first_where(key => key.time == time)?.hold_ms else 0
}

spec fn shows_key_times(frames: [Frame], map: WeatherMap) -> Bool {
  every key in map.key_times {
    any frame in frames { frame.time == key.time }
  }
}

// What doesn't divide evenly goes to the first frames, a millisecond each.
fn share_ms(total_ms: Positive, length: Positive, place: Int) -> Int {
  total_ms / length + if place < total_ms % length { 1 } else { 0 }
}

// Returns the hold of each of the loop's frames. A key time that the loop lacks takes nothing.
fn list_holds(map: WeatherMap, grid: Grid) -> List<Int> {
  claim result.size == loops.loop_length(map, grid)
  claim every place, hold in result {
    hold == hold_at(map.key_times, map.time_of(grid.frame(place)))
  }

  claim result.sum() <= map.slot_ms - map.frame_count()

  var holds = List.filled(loops.loop_length(map, grid), 0)
  prove every later in 0..map.key_times.size, earlier in 0..later {
    map.key_times[earlier].time != map.key_times[later].time
  }

  for number, frame in map.key_frames() {
    invariant holds.sum() <= map.key_times[..number].sum(key => i128(key.hold_ms))
    invariant every place, hold in holds {
      hold == hold_at(map.key_times[..number], map.time_of(grid.frame(place)))
    }

    prove every place in 0..holds.size {
      (map.time_of(grid.frame(place)) == map.key_times[number].time) == (grid.frame(place) == frame)
    }

    prove every place in 0..holds.size {
      (grid.frame(place) == frame) == (grid.has(frame) and place == frame / grid.stride)
    }

    if grid.has(frame) { holds[frame / grid.stride] = map.key_times[number].hold_ms }
  }

  holds
}

fn list_frames(map: WeatherMap, shown: Loop) -> List<Frame> {
  require shown.grid.first < map.frame_count()
  claim result.size == loops.loop_length(map, shown.grid)
  claim result.sum(frame => frame.display_ms) == map.slot_ms
  claim every place, frame in result {
    frame.time == map.time_of(shown.grid.frame(place))
      and frame.file == layout.relative_path(map.name, shown.forecast, frame.time)
  }

  claim every frame in result {
    layout.relative_path(map.name, shown.forecast, frame.time) returns _
  }

  claim every a in result, b in result { 1 <= a.unheld_ms(map) <= b.unheld_ms(map) + 1 }
  claim every frame in result { frame.display_ms >= 1 }
  claim shows_key_times(result, map) == map.key_frames().all(frame => shown.grid.has(frame))

  length = loops.loop_length(map, shown.grid)
  holds = list_holds(map, shown.grid)
  shared_ms = map.slot_ms - holds.sum()
  var frames = List<Frame>()
  for place in 0..length {
    invariant frames.sum(frame => frame.display_ms)
      == place * (shared_ms / length) + min(place, shared_ms % length) + holds[..place].sum()

    // Apart from its hold, each frame has just its share.
    invariant every done, frame in frames {
      frame.unheld_ms(map) == share_ms(shared_ms, length, done)
    }

    time = map.time_of(shown.grid.frame(place))
    file = layout.relative_path(map.name, shown.forecast, time)
    display_ms = share_ms(shared_ms, length, place) + holds[place]
    frames.push(Frame { file, time, display_ms })
  }

  // A key time that's on the grid is listed at its own place in the loop.
  prove every number, frame in map.key_frames() {
    if shown.grid.has(frame) {
      frames.get(frame / shown.grid.stride)?.time == map.key_times[number].time
    }
  } by {
    // That place is within the loop.
    if shown.grid.has(frame) { loops.has_place(map, shown.grid, frame) }
  }

  // And one that's listed is on the grid.
  prove every number, frame in map.key_frames(), listed in frames {
    if listed.time == map.key_times[number].time { shown.grid.has(frame) }
  }

  frames
}

fn Entry.of(track: Track, airtime: Moment) -> Entry {
  claim (result.animation is none) == (track.current is none)
  claim (result.status is :usable) == (track.usable_loop() is not none)
  claim result.name == track.map.name and result.slot_ms == track.map.slot_ms

  // The status goes by the frames that are listed.
  claim match result.animation {
    none => result.status is :missing
    some(animation) if animation.frames.size < track.map.min_frames => result.status is :rough
    some(animation) if not shows_key_times(animation.frames, track.map) => result.status is :rough
    some(_) => result.status is :usable
  }

  // Without key times, the loop starts at the map's first time, unless it was carried over.
  claim if result.animation is some(animation) and track.map.key_times.is_empty() {
    animation.frames.first()?.time == track.map.from
      or (track.current is some(shown) and track.carried == shown)
  }

  // The loop is within the map, and another step either way would take it outside.
  claim if result.animation is some(animation) {
    animation.frames.first() is some(first)
      and animation.frames.last() is some(last)
      and track.map.from <= first.time
      and last.time <= track.map.to
      and (animation.step_minutes is none) == (animation.frames.size == 1)
      and if animation.step_minutes is some(step) {
        first.time.micros() - step * 60_000_000 < track.map.from.micros()
          and last.time.micros() + step * 60_000_000 > track.map.to.micros()
      }
  }

  // The age is the whole minutes from the forecast's issue to airtime.
  claim if result.animation is some(animation) and track.current is some(shown) {
    animation.issued == shown.forecast.issued
      and animation.age_minutes == (airtime.micros() - animation.issued.micros()) / 60_000_000
  }

  // The smoothness is rounded down, so only a loop with every frame is called 100% smooth.
  claim if result.animation is some(animation) {
    count = track.map.frame_count()
    percent = animation.smoothness_percent
    percent * count <= 100 * animation.frames.size < (percent + 1) * count
      and (percent == 100) == (animation.frames.size == count)
  }

  // The loop fills its slot exactly, and each frame gets its hold and an even share of the rest.
  claim if result.animation is some(animation) {
    animation.frames.sum(frame => frame.display_ms) == result.slot_ms
      and every a in animation.frames, b in animation.frames {
        1 <= a.display_ms and 1 <= a.unheld_ms(track.map) <= b.unheld_ms(track.map) + 1
      }
  }

  // The weather moves on by the stated step from each frame to the next.
  claim if result.animation is some(animation) {
    every place in 1..animation.frames.size {
      animation.step_minutes is some(step)
        and step > 0
        and animation.frames[place].time.micros() - animation.frames[place - 1].time.micros()
          == step * 60_000_000
    }
  }

  // Every frame has been drawn, and from the one forecast that the entry names.
  claim if result.animation is some(animation) and track.current is some(shown) {
    animation.forecast == shown.forecast.file_name and every place, frame in animation.frames {
      track.has_frame(shown.forecast, shown.grid.frame(place))
        and frame.time == track.map.time_of(shown.grid.frame(place))
        and frame.file == layout.relative_path(track.map.name, shown.forecast, frame.time)
    }
  }

  map = track.map
  shown = track.current
    else return Entry { name: map.name, slot_ms: map.slot_ms, status: :missing, animation: none }

  frames = list_frames(map, shown)
  prove every place in 0..frames.size { track.has_frame(shown.forecast, shown.grid.frame(place)) }

  animation = Animation {
    forecast: shown.forecast.file_name,
    issued: shown.forecast.issued,
    age_minutes: (airtime - shown.forecast.issued) / 1m,
    step_minutes: if frames.size > 1 { map.step_minutes * shown.grid.stride } else { none },
    smoothness_percent: frames.size * 100 / map.frame_count(),
    frames,
  }

  status: Status = if loops.is_usable(map, shown.grid) { :usable } else { :rough }
  Entry { name: map.name, slot_ms: map.slot_ms, status, animation }
}

pub fn Playlist.of(tracks: [Track], airtime: Moment, is_final: Bool) -> Playlist {
  claim result.airtime == airtime and result.is_final == is_final
  claim result.maps.size == tracks.size
  claim every place, track in tracks { result.maps[place] == Entry.of(track, airtime) }

  Playlist { airtime, is_final, maps: tracks.map(track => Entry.of(track, airtime)) }
}

pub fn Playlist.json_text(self) -> Text {
  claim json.try_decode<Playlist>(result) == self

  json.pretty(json.encode(self))
}

// Returns the loop that's listed for this map, if it's still one that the map could have.
pub fn Playlist.loop_for(self, map: WeatherMap) -> Loop? {
  frames = try @maps.first_where(entry => entry.name == map.name)?.animation?.frames
  parse_frames(frames, map)
}

// Returns the loop that has just these times and pictures.
fn parse_frames(frames: [Frame], map: WeatherMap) -> Loop? {
  claim if result is some(found) {
    has_times(frames, map, found.grid) and every frame in frames {
      frame.file == layout.relative_path(map.name, found.forecast, frame.time)
    }
  }

  grid = try parse_grid(frames, map)
  forecast = try layout.forecast_of(frames[0].file, map.name, frames[0].time)
  is_one_forecast =
    frames.all(frame => frame.file == layout.relative_path(map.name, forecast, frame.time))
  if is_one_forecast { Loop { forecast, grid } } else { none }
}

fn parse_grid(frames: [Frame], map: WeatherMap) -> Grid? {
  first = try map.frame_at(try frames.first()?.time)

  // A lone frame has no step, so any stride will do that leaves it alone.
  stride = if frames.get(1) is some(second) {
    (try map.frame_at(second.time)) - first
  } else {
    map.frame_count()
  }

  if stride <= first { return none }
  grid = Grid { first, stride }
  if has_times(frames, map, grid) { grid } else { none }
}

// They're evenly spaced on this grid, and run as far both ways as the map allows.
fn has_times(frames: [Frame], map: WeatherMap, grid: Grid) -> Bool {
  0 < frames.size == loops.loop_length(map, grid)
    and every place, frame in frames { frame.time == map.time_of(grid.frame(place)) }
}

// Whatever is done to a map's key times, min_frames or slot, its loop reads back from the playlist.
pub proof fn loop_reads_back(
  saved: Playlist,
  track: Track,
  shown: Loop,
  airtime: Moment,
  edited: WeatherMap,
) {
  require track.current == shown, shown.forecast.is_well_formed()
  require saved.maps.first_where(entry => entry.name == edited.name) == Entry.of(track, airtime)
  require edited.from == track.map.from, edited.to == track.map.to
  require edited.step_minutes == track.map.step_minutes
  claim saved.loop_for(edited) is some(found)
    and found.forecast == shown.forecast
    and has_times(list_frames(track.map, shown), edited, found.grid)

  frames = list_frames(track.map, shown)
  prove Entry.of(track, airtime).animation?.frames == frames
  prove edited.frame_count() == track.map.frame_count()
  prove has_times(frames, edited, shown.grid)
  frames_read_back(frames, edited, shown)
}

proof fn frames_read_back(frames: [Frame], map: WeatherMap, shown: Loop) {
  require shown.forecast.is_well_formed(), has_times(frames, map, shown.grid)
  require every frame in frames {
    layout.relative_path(map.name, shown.forecast, frame.time) returns _
      and frame.file == layout.relative_path(map.name, shown.forecast, frame.time)
  }

  claim parse_frames(frames, map) is some(found)
    and found.forecast == shown.forecast
    and has_times(frames, map, found.grid)

  layout.relative_path_reads_back(map.name, shown.forecast, frames[0].time)
  grid_reads_back(frames, map, shown.grid)
  prove layout.forecast_of(frames[0].file, map.name, frames[0].time) == shown.forecast
}

proof fn grid_reads_back(frames: [Frame], map: WeatherMap, grid: Grid) {
  require has_times(frames, map, grid)
  claim parse_grid(frames, map) is not none

  // The first time gives the grid's first frame.
  show.time_reads_back(map, grid.frame(0))
}

// Describes a map in one line, for the presenter.
pub fn Entry.summary(self, map: WeatherMap) -> Text {
  animation = @animation else return "{@name}: MISSING"
  frames = animation.frames.size.with_noun("frame", "frames")
  spacing = if animation.step_minutes is some(step) { " {hours(step)} apart" } else { "" }
  warning = if @status is :rough { "TOO ROUGH, " } else { "" }
  smoothness = "{frames}{spacing} ({animation.smoothness_percent}% smooth)"
  lacking = animation.lacking_key_times(map).map(time => zone.format("%FT%TZ", time))
  ending = if lacking.is_empty() { "" } else { ", lacks {lacking.join(", ")}" }
  "{@name}: {warning}{smoothness}, forecast {hours(animation.age_minutes)} old{ending}"
}

fn Animation.lacking_key_times(self, map: WeatherMap) -> List<Moment> {
  var lacking = Set.of(map.key_times.map(key => key.time))
  for frame in @frames { lacking.swap_remove(frame.time) }
  lacking.keys().sorted()
}

fn hours(minutes: Int) -> Text {
  if minutes < 60 { return "{minutes}m" }
  if minutes % 60 == 0 { "{minutes / 60}h" } else { "{minutes / 60}h{(minutes % 60).zero_pad(2)}m" }
}
