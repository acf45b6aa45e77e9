// Decides which stored frames to read, and which to check again. It's what keeps each map's Track
// in step with the disk.
import io
import ./forecasts { Forecast }
import ./frame_store { check_picture, find_fault, list_pictures }
import ./layout { forecast_folder, frame_path }
import ./loops { Loop, Track }
import ./retry { with_second_look }
import ./show { WeatherMap }

// Each picture of the map's loop has been looked at, in its own place, and was whole.
pub spec fn was_seen_whole(out: Path, track: Track) -> Bool {
  if track.current is some(shown) {
    every place in 0..loops.loop_length(track.map, shown.grid) {
      has_passed_check(out, track.map, shown.forecast, shown.grid.frame(place))
    }
  }
}

spec fn has_passed_check(out: Path, map: WeatherMap, forecast: Forecast, frame: Int) -> Bool {
  check_picture(frame_path(out, map.name, forecast, map.time_of(frame))) returned _
}

// What earlier runs left, by map name.
pub type Archive {
  // The forecasts whose frames this run hasn't yet had a reason to read. Reading all of them could
  // take until after airtime.
  unread: Map<Text, Set<Forecast>> = Map(),
  previous_loops: Map<Text, Loop?> = Map(),  // from the last playlist
}

pub fn Archive.new() -> Archive { Archive {} }

fn Archive.previous_loop(self, map: WeatherMap) -> Loop? { try @previous_loops.get(map.name) }

fn Archive.mark_read(edit self, map: WeatherMap, forecast: Forecast) {
  if edit @unread.get(map.name) is some(unread) { unread.swap_remove(forecast) }
}

// Returns a track with the map's best loop from earlier runs, and remembers the rest of what they
// stored. `previous` is its loop in the last playlist. Frames are named for their times, so they
// still count if the map's span or step has been edited since. What can't be read counts as not
// drawn, and adds a line to `problems`.
pub fn Archive.recover(
  edit self,
  out: Path,
  map: WeatherMap,
  previous: Loop?,
  edit problems: List<LogLine>,
) -> Track {
  // Nothing that's wrong with the stored frames stops a run.
  claim succeeds
  claim carries_over(result, previous)

  folders = list_stored(() => io.list_names(layout.map_folder(out, map.name)), edit problems)
  @unread[map.name] = Set.of((folders else []).filter_map(name => layout.parse_folder_name(name)))
  @previous_loops[map.name] = previous

  var track = Track.new(map)
  @find_best_loop(out, edit track, edit problems)
  track
}

// The last playlist's loop is carried over if all of its frames count, and no other loop is.
spec fn carries_over(track: Track, previous: Loop?) -> Bool {
  (track.carried is none or track.carried == previous)
    and if previous is some(last) and track.has_all_frames(last) { track.carried == last }
}

// Reads each forecast, from the newest back, whose pictures would give the map a better loop if
// they were whole.
fn Archive.find_best_loop(edit self, out: Path, edit track: Track, edit problems: List<LogLine>) {
  spec previous = old @previous_loop(track.map)
  claim if carries_over(old track, previous) { carries_over(track, previous) }

  unread = @unread.get(track.map.name)?.keys() else return
  for forecast in reverse unread.sorted() {
    invariant if carries_over(old track, previous) { carries_over(track, previous) }

    if track.has_newer_loop(forecast) { return }
    frames = @list_frames(out, track, forecast, edit problems)
    if track.would_gain(forecast, frames, @previous_loop(track.map)) {
      @add_frames(out, edit track, forecast, frames, edit problems)
    }
  }
}

// Returns whether the map might be drawn from this forecast, and has frames of it that are unread.
pub fn Archive.is_wanted(self, track: Track, forecast: Forecast) -> Bool {
  @unread.get(track.map.name) is some(unread)
    and unread.has(forecast)
    and not track.has_newer_loop(forecast)
}

// Reads a forecast's frames, so that they aren't drawn again.
pub fn Archive.read(
  edit self,
  out: Path,
  edit track: Track,
  forecast: Forecast,
  edit problems: List<LogLine>,
) {
  proved require @is_wanted(track, forecast)
  claim track.map == old track.map and loops.keeps_usable_loop(old track, track)

  frames = @list_frames(out, track, forecast, edit problems)
  @add_frames(out, edit track, forecast, frames, edit problems)
}

// Returns the map's frames that have a name in the forecast's folder.
fn Archive.list_frames(
  edit self,
  out: Path,
  track: Track,
  forecast: Forecast,
  edit problems: List<LogLine>,
) -> Set<Int> {
  // A forecast's folder isn't even listed while the map has a newer usable loop.
  proved require if track.usable_loop() is some(shown) { shown.forecast <= forecast }

  folder = forecast_folder(out, track.map.name, forecast)
  names = list_stored(() => list_pictures(folder), edit problems) else {
    @mark_read(track.map, forecast)
    return Set()
  }

  Set.of(names.filter_map(name => track.map.frame_at(try layout.parse_file_name(name))))
}

fn Archive.add_frames(
  edit self,
  out: Path,
  edit track: Track,
  forecast: Forecast,
  frames: Set<Int>,
  edit problems: List<LogLine>,
) {
  // A frame counts only if there's a whole picture in the place where it would have been stored.
  claim before Track.add_frame(_, source, number) {
    has_passed_check(out, old track.map, source, number)
  }

  claim track.map == old track.map and loops.keeps_usable_loop(old track, track)
  spec previous = old @previous_loop(track.map)
  claim if carries_over(old track, previous) { carries_over(track, previous) }

  @mark_read(track.map, forecast)
  map = track.map
  for frame in frames {
    invariant loops.keeps_usable_loop(old track, track)
    invariant every other: Loop {
      if other.forecast != forecast {
        track.has_all_frames(other) == (old track).has_all_frames(other)
      }
    }

    match find_fault(frame_path(out, map.name, forecast, map.time_of(frame))) {
      some(fault) => problems.push(fault)
      none => track.add_frame(forecast, frame)
    }
  }

  if @previous_loop(map) is some(last) and last.forecast == forecast { track.carry_over(last) }

  // The last run may have stopped between moving a frame and syncing its folder.
  if track.current?.forecast == forecast {
    io.sync(forecast_folder(out, map.name, forecast)) catch e {
      problems.push("can't sync stored frames: {e}")
    }
  }
}

// Returns a folder's names. If it's there but can't be read, it returns none, and adds a line to
// `problems`.
fn list_stored(
  list: fn() -> List<Text> fails io.Error,
  edit problems: List<LogLine>,
) -> List<Text>? {
  with_second_look(list) catch e {
    if e.reason is :missing { return [] }
    problems.push("can't read stored frames: {e}")
    return none
  }
}

// Looks again at the pictures of the map's loop, and of each loop that has to take its place. One
// that isn't whole counts as not drawn, and adds a line to `problems`.
pub fn Archive.recheck(edit self, out: Path, edit track: Track, edit problems: List<LogLine>) {
  claim was_seen_whole(out, track)
  claim track.map == old track.map and loops.keeps_usable_loop(old track, track)

  // A frame is lost only if its own picture has failed a check, and counts again only if it passes.
  claim before Track.lose_frame(_, source, number) {
    check_picture(
      frame_path(out, old track.map.name, source, (old track.map).time_of(number))
    ) failed _
  }

  claim before Track.add_frame(_, source, number) {
    has_passed_check(out, old track.map, source, number)
  }

  // A disk that has failed for a while mustn't cost a loop for good.
  map = track.map
  for (forecast, frame) in track.lost_frames.keys() {
    check_picture(frame_path(out, map.name, forecast, map.time_of(frame))) catch _ { continue }
    track.add_frame(forecast, frame)
  }

  // Taking all of a forecast's frames covers its coarser loops too, and the pass that's under way.
  var checked = Set<Forecast>()
  while track.current?.forecast is some(forecast) and checked.add(forecast) {
    invariant every source in checked, number in 0..map.frame_count() {
      if track.has_frame(source, number) { has_passed_check(out, map, source, number) }
    }

    shown = track.current
    for frame in 0..map.frame_count() {
      invariant every source in checked, number in 0..map.frame_count() {
        if track.has_frame(source, number) and (source != forecast or number < frame) {
          has_passed_check(out, map, source, number)
        }
      }

      if not track.has_frame(forecast, frame) { continue }
      fault = find_fault(frame_path(out, map.name, forecast, map.time_of(frame))) else continue
      problems.push(fault)
      track.lose_frame(forecast, frame)
    }

    if track.current != shown { @find_best_loop(out, edit track, edit problems) }
  }
}
