// Which of a map's frames have been drawn, and which loop they make.
//
// A map is drawn in passes. The first has only its earliest key time, or frame 0 if it has none.
// Each later one divides the stride, so it fills every gap evenly. A loop is made of a complete
// pass and those before it, unless it's carried over from an earlier run, whose passes may differ.
import ./forecasts { Forecast }
import ./show { Positive, WeatherMap }

// Every `stride`th frame of a map, as far both ways as the map allows.
pub data Grid { first: Size = 0, stride: Positive } where first < stride

pub const every_frame = Grid { stride: 1 }

pub fn Grid.has(self, frame: Int) -> Bool { frame % @stride == @first }

// It has every frame that the other has.
spec fn Grid.includes(self, other: Grid) -> Bool {
  other.stride % @stride == 0 and other.first % @stride == @first
}

// Returns the frame at this place in a loop.
pub fn Grid.frame(self, place: Int) -> Int { @first + place * @stride }

// A grid's frames, all from one forecast.
pub data Loop { forecast: Forecast, grid: Grid }

// Returns the frames that the map has after each of its passes, from coarse to fine.
pub fn pass_grids(map: WeatherMap) -> List<Grid> {
  claim result.last() == every_frame
  claim is_coarse_to_fine(result)

  // The first pass is the earliest key time alone, and every pass goes through it.
  claim loop_length(map, result[0]) == 1
  claim every grid in result { grid.has(map.key_frames().min() else 0) }

  // Without key times, every pass starts at the map's first frame and halves the stride.
  claim if map.key_times.is_empty() {
    (every grid in result { grid.first == 0 })
      and every pass in 1..result.size { result[pass - 1].stride == 2 * result[pass].stride }
  }

  claim never panics
  claim terminates

  keys = map.key_frames()
  anchor = keys.min() else 0
  all = strides(map, anchor, common_stride(keys, anchor))
  prove every later in 0..all.size, earlier in 0..later {
    anchor % all[earlier] % all[later] == anchor % all[later]
  } by {
    remainder_of_remainder(anchor, all[earlier], all[later])
  }

  all.map(stride => Grid { first: anchor % stride, stride })
}

// Returns the passes that the map would have without key times.
fn plain_grids(map: WeatherMap) -> List<Grid> {
  claim is_coarse_to_fine(result)
  claim result.size > 0 and result[0].first == 0 and loop_length(map, result[0]) == 1

  strides(map, 0, 1).map(stride => Grid { stride })
}

spec fn is_coarse_to_fine(grids: [Grid]) -> Bool {
  every later in 0..grids.size, earlier in 0..later {
    grids[earlier].stride > grids[later].stride and grids[later].includes(grids[earlier])
  }
}

// Returns the widest stride that leads from the earliest key frame to all of the others, or 1 if
// there are no others.
fn common_stride(keys: [Size], earliest: Size) -> Positive {
  var common = 0
  for key in keys { common = common.gcd(key - earliest) }
  if common == 0 { 1 } else { common }
}

// Returns the strides of passes that begin with the `anchor` frame alone. They halve down to
// `common`, and then lose its prime factors, largest first, as in [48, 24, 12, 4, 2, 1].
fn strides(map: WeatherMap, anchor: Size, common: Positive) -> List<Positive> {
  require anchor < map.frame_count()
  claim result.size > 0 and result[result.size - 1] == 1
  claim result[0] > anchor and anchor + result[0] >= map.frame_count()
  claim result.has(common)
  claim halves_down_to(result, common) and each_divides_those_before(result)
  claim never panics
  claim terminates

  reach = max(anchor, map.frame_count() - 1 - anchor)
  var all: List<Positive> = [common]
  while all[0] <= reach {
    decreases 2 * reach - all[0]
    invariant all.size > 0 and all[all.size - 1] == common

    all.insert(0, all[0] * 2)
  }

  var stride = common
  while stride > 1 {
    decreases stride
    invariant all.size > 0 and all[all.size - 1] == stride and stride <= common

    stride /= largest_prime_factor(stride)
    all.push(stride)
  }

  all
}

spec fn halves_down_to(all: [Positive], common: Int) -> Bool {
  every pass in 1..all.size {
    if all[pass] >= common { all[pass - 1] == 2 * all[pass] }
  }
}

spec fn each_divides_those_before(all: [Positive]) -> Bool {
  every later in 0..all.size, earlier in 0..later {
    all[earlier] > all[later] and all[earlier] % all[later] == 0
  }
}

proof fn remainder_of_remainder(number: Int, wide: Int, narrow: Int) {
  require number >= 0, wide > 0, narrow > 0, wide % narrow == 0
  claim number % wide % narrow == number % narrow
}

fn largest_prime_factor(number: Positive) -> Positive {
  claim number % result == 0 and (result > 1) == (number > 1)

  var rest = number, factor = 2
  while factor <= rest / factor {
    decreases rest - factor

    if rest % factor == 0 { rest /= factor } else { factor += 1 }
  }

  rest
}

pub fn loop_length(map: WeatherMap, grid: Grid) -> Size {
  claim (result - 1) * grid.stride < map.frame_count() - grid.first <= result * grid.stride

  (map.frame_count() - 1 - grid.first).floor_div(grid.stride) + 1
}

// Each of a grid's frames has a place in its loop.
pub proof fn has_place(map: WeatherMap, grid: Grid, frame: Int) {
  require 0 <= frame < map.frame_count(), grid.has(frame)
  claim 0 <= frame / grid.stride < loop_length(map, grid)
  claim grid.frame(frame / grid.stride) == frame
}

pub fn is_usable(map: WeatherMap, grid: Grid) -> Bool {
  loop_length(map, grid) >= map.min_frames and map.key_frames().all(frame => grid.has(frame))
}

// A finer pass has the key times of a coarser one, and at least as many frames.
proof fn finer_is_usable(map: WeatherMap, coarse: Grid, fine: Grid) {
  require fine.includes(coarse), is_usable(map, coarse)
  claim is_usable(map, fine) and loop_length(map, fine) >= loop_length(map, coarse)
}

// One map's progress. `current` is the loop that would go on the air now.
pub type Track {
  pub readonly map: WeatherMap,
  pub readonly current: Loop? = none,
  pub readonly carried: Loop? = none,  // the last playlist's loop, if it has been carried over
  drawn: Map<Forecast, Set<Int>> = Map(),
  // Frames that were drawn and have since failed a check. They count again if they come back whole.
  pub readonly lost_frames: Set<(Forecast, Int)> = Set(),
  // For proofs only: a loop is added each time that it loses a frame while it's the current one.
  pub readonly broken_loops: ProofOnly<List<Loop>> = proof_only([]),
}
  // Every frame of the current loop has been drawn from that loop's forecast.
  claim if @current is some(current) { is_complete(@map, @drawn, current) }
  // Without key times, it starts at the map's first frame, unless it was carried over.
  claim if @map.key_times.is_empty() and @current is some(current) {
    current.grid.first == 0 or @carried == current
  }
  // Key times never blank a map: its first frame gives it a loop, as it would without them.
  claim every forecast: Forecast {
    if @drawn.get(forecast) is some(frames) and frames.has(0) { @current is not none }
  }
  // No usable loop that has been drawn is newer than the current one, or as new and smoother.
  claim every drawn: Loop {
    if pass_grids(@map).has(drawn.grid)
        and is_usable(@map, drawn.grid)
        and is_complete(@map, @drawn, drawn) {
      is_usable_and_as_good(@map, @current, drawn)
    }
  }
  // Nor is one that was carried over. Even a rough one keeps the map from going blank.
  claim if @carried is some(carried) and is_complete(@map, @drawn, carried) {
    stands_in_for(@map, @current, carried)
  }

// There's a loop, and if the other is usable, it's usable and as good.
spec fn stands_in_for(map: WeatherMap, current: Loop?, other: Loop) -> Bool {
  current is not none
    and if is_usable(map, other.grid) { is_usable_and_as_good(map, current, other) }
}

// There's a usable loop that's newer than the other, or as new and with at least as many frames.
pub spec fn is_usable_and_as_good(map: WeatherMap, current: Loop?, other: Loop) -> Bool {
  current is some(one)
    and is_usable(map, one.grid)
    and (one.forecast > other.forecast
      or (one.forecast == other.forecast
        and loop_length(map, one.grid) >= loop_length(map, other.grid)))
}

// A usable loop only gives way to a usable one that's newer, or as new and at least as smooth,
// unless the current loop has lost a frame meanwhile. Comparing the two tracks' frames wouldn't
// show that, since the frame may have been drawn again. But `broken_loops` only grows, so its size
// does.
pub spec fn keeps_usable_loop(before: Track, after: Track) -> Bool {
  after.broken_loops.size > before.broken_loops.size
    or (after.broken_loops.size == before.broken_loops.size
      and if before.usable_loop() is some(had) {
        is_usable_and_as_good(after.map, after.current, had)
      })
}

// The frame counts for its own forecast, and for no other.
pub spec fn adds_frame(before: Track, after: Track, forecast: Forecast, frame: Int) -> Bool {
  every other: Forecast, number: Int {
    after.has_frame(other, number)
      == (before.has_frame(other, number) or (other == forecast and number == frame))
  }
}

spec fn is_complete(map: WeatherMap, drawn: Map<Forecast, Set<Int>>, candidate: Loop) -> Bool {
  drawn.get(candidate.forecast) is some(frames) and covers(map, frames, candidate.grid)
}

spec fn covers(map: WeatherMap, frames: Set<Int>, grid: Grid) -> Bool {
  grid.first < map.frame_count()
    and every place in 0..loop_length(map, grid) { frames.has(grid.frame(place)) }
}

pub fn Track.new(map: WeatherMap) -> Track {
  claim result.map == map
  claim every forecast: Forecast, frame: Int { not result.has_frame(forecast, frame) }
  claim result.carried is none

  Track { map }
}

pub fn Track.has_frame(self, forecast: Forecast, frame: Int) -> Bool {
  @drawn.get(forecast) is some(frames) and frames.has(frame)
}

pub spec fn Track.has_all_frames(self, candidate: Loop) -> Bool {
  is_complete(@map, @drawn, candidate)
}

// Returns the frames that a loop on this grid still lacks, in order.
pub fn Track.missing_frames(self, forecast: Forecast, grid: Grid) -> List<Int> {
  claim every frame: Int {
    result.has(frame)
      == (0 <= frame < @map.frame_count() and grid.has(frame) and not @has_frame(forecast, frame))
  }

  var missing = List.filled_by(loop_length(@map, grid), place => grid.frame(place))
  prove every frame in 0..@map.frame_count() {
    if grid.has(frame) {
      missing.get(frame / grid.stride) == frame and missing.has(frame)
    }
  }

  if @drawn.get(forecast) is some(frames) { missing.retain(frame => not frames.has(frame)) }
  missing
}

pub fn Track.usable_loop(self) -> Loop? {
  if @current is some(current) and is_usable(@map, current.grid) { current } else { none }
}

// Nothing from such a forecast could air.
pub fn Track.has_newer_loop(self, forecast: Forecast) -> Bool {
  @usable_loop() is some(shown) and shown.forecast > forecast
}

// Returns whether these frames would make a better loop than the current one, either as passes or
// by carrying over `previous`, the map's loop in the last playlist.
pub fn Track.would_gain(self, forecast: Forecast, frames: Set<Int>, previous: Loop?) -> Bool {
  var best = best_with_passes(@map, @current, forecast, frames)
  if previous is some(last) and last.forecast == forecast {
    best = best_with_loop(@map, best, last, frames)
  }

  best != @current
}

pub fn Track.add_frame(edit self, forecast: Forecast, frame: Int) {
  require 0 <= frame < @map.frame_count()
  claim @map == old @map and @carried == old @carried and @broken_loops == old @broken_loops
  claim adds_frame(old self, self, forecast, frame)
  claim keeps_usable_loop(old self, self)

  @lost_frames.swap_remove((forecast, frame))
  edit frames = @drawn.get_or_insert(forecast, Set())
  frames.add(frame)
  @current = best_with_passes(@map, @current, forecast, frames)
  @current = best_with_carried(@map, @current, @carried, @drawn)
}

// Counts a frame as not drawn. If the current loop needs it, the best of the rest takes its place.
pub fn Track.lose_frame(edit self, forecast: Forecast, frame: Int) {
  claim @map == old @map and @carried == old @carried
  claim every other: Forecast, number: Int {
    @has_frame(other, number)
      == ((old self).has_frame(other, number) and (other != forecast or number != frame))
  }

  claim if old @current is some(had) and had.forecast == forecast and had.grid.has(frame) {
    @broken_loops == old @broken_loops + [had]
  } else {
    @broken_loops == old @broken_loops and @current == old @current
  }

  @lost_frames.add((forecast, frame))
  if edit @drawn.get(forecast) is some(frames) { frames.swap_remove(frame) }
  shown = @current else return
  if shown.forecast != forecast or not shown.grid.has(frame) { return }

  @broken_loops = proof_only(@broken_loops + [shown])
  var best: Loop? = none
  for source, frames in @drawn {
    invariant if best is some(won) {
      is_complete(@map, @drawn, won) and if @map.key_times.is_empty() { won.grid.first == 0 }
    }

    invariant every other, had in @drawn {
      if had.has(0) and not _rest.has(other) { best is not none }
    }

    invariant every drawn: Loop {
      if pass_grids(@map).has(drawn.grid)
          and is_usable(@map, drawn.grid)
          and is_complete(@map, @drawn, drawn)
          and not _rest.has(drawn.forecast) {
        is_usable_and_as_good(@map, best, drawn)
      }
    }

    best = best_with_passes(@map, best, source, frames)
  }

  @current = best_with_carried(@map, best, @carried, @drawn)
}

// Lets the last playlist's loop compete with the passes, if all of its frames have been added. That
// playlist has one loop for each map, so a run never carries over a second.
pub fn Track.carry_over(edit self, previous: Loop) {
  claim @map == old @map and identical(@drawn, old @drawn) and @broken_loops == old @broken_loops
  claim if old @carried is none and @has_all_frames(previous) {
    @carried == previous
  } else {
    @carried == old @carried
  }

  claim keeps_usable_loop(old self, self)

  frames = @drawn.get(previous.forecast) else return
  if @carried is not none or not has_loop(@map, frames, previous.grid) { return }

  @carried = previous
  @current = best_with_loop(@map, @current, previous, frames)
}

// Lets the best loop from this forecast's passes compete with `best`. It wins a tie.
fn best_with_passes(map: WeatherMap, best: Loop?, forecast: Forecast, frames: Set<Int>) -> Loop? {
  claim result == best
    or (result is some(won)
      and won.forecast == forecast
      and covers(map, frames, won.grid)
      and if map.key_times.is_empty() { won.grid.first == 0 })
  claim if best is some(had) { stands_in_for(map, result, had) }
  claim if frames.has(0) { result is not none }
  claim every grid in pass_grids(map) {
    if is_usable(map, grid) and covers(map, frames, grid) {
      is_usable_and_as_good(map, result, Loop { forecast, grid })
    }
  }

  candidate = Loop { forecast, grid: best_grid(map, frames) else return best }
  if best is some(other) and is_better(map, other, candidate) { other } else { candidate }
}

// Lets the loop that was carried over compete with `best`, if there is one.
fn best_with_carried(
  map: WeatherMap,
  best: Loop?,
  carried: Loop?,
  drawn: Map<Forecast, Set<Int>>,
) -> Loop? {
  claim result == best or (result is some(won) and carried == won and is_complete(map, drawn, won))
  claim if best is some(had) { stands_in_for(map, result, had) }
  claim if carried is some(candidate) and is_complete(map, drawn, candidate) {
    stands_in_for(map, result, candidate)
  }

  candidate = carried else return best
  best_with_loop(map, best, candidate, drawn.get(candidate.forecast) else return best)
}

// Lets the candidate compete with `best`, if these frames complete it. It loses a tie.
fn best_with_loop(map: WeatherMap, best: Loop?, candidate: Loop, frames: Set<Int>) -> Loop? {
  if best is some(other) and not is_better(map, candidate, other) { return best }
  if has_loop(map, frames, candidate.grid) { candidate } else { best }
}

// Until a pass is usable, a longer loop that was drawn before the map had key times is better.
fn best_grid(map: WeatherMap, frames: Set<Int>) -> Grid? {
  claim if result is some(grid) { covers(map, frames, grid) }
  claim if map.key_times.is_empty() and result is some(grid) { grid.first == 0 }
  claim if frames.has(0) { result is not none }
  claim every grid in pass_grids(map) {
    if is_usable(map, grid) and covers(map, frames, grid) {
      result is some(best)
        and is_usable(map, best)
        and loop_length(map, best) >= loop_length(map, grid)
    }
  }

  finest = finest_grid(map, frames, pass_grids(map))
  prove every grid in pass_grids(map) {
    if is_usable(map, grid) and covers(map, frames, grid) {
      finest is some(best)
        and is_usable(map, best)
        and loop_length(map, best) >= loop_length(map, grid)
    }
  } by {
    if finest is some(best) and is_usable(map, grid) and covers(map, frames, grid) {
      finer_is_usable(map, grid, best)
    }
  }

  if map.key_times.is_empty() or (finest is some(grid) and is_usable(map, grid)) { return finest }

  plain = finest_grid(map, frames, plain_grids(map)) else return finest
  pass = finest else return plain
  if loop_length(map, plain) > loop_length(map, pass) { plain } else { pass }
}

fn finest_grid(map: WeatherMap, frames: Set<Int>, grids: [Grid]) -> Grid? {
  proved require is_coarse_to_fine(grids)
  claim if result is some(grid) { grids.has(grid) and covers(map, frames, grid) }
  claim every grid in grids {
    if covers(map, frames, grid) {
      result is some(finest) and finest.stride <= grid.stride and finest.includes(grid)
    }
  }

  grids.last_where(grid => has_loop(map, frames, grid))
}

fn has_loop(map: WeatherMap, frames: Set<Int>, grid: Grid) -> Bool {
  claim result == covers(map, frames, grid)

  length = loop_length(map, grid)
  length > 0 and every place in 0..length { frames.has(grid.frame(place)) }
}

// Of usable loops the newest is best, and then the longest. Failing those, it's the longest, and
// then the newest.
fn is_better(map: WeatherMap, one: Loop, other: Loop) -> Bool {
  extra_frames = loop_length(map, one.grid) - loop_length(map, other.grid)
  match (is_usable(map, one.grid), is_usable(map, other.grid)) {
    (true, false) => true
    (false, true) => false
    (true, true) if one.forecast == other.forecast => extra_frames > 0
    (false, false) if extra_frames != 0 => extra_frames > 0
    else => one.forecast > other.forecast
  }
}
