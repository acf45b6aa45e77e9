import ./samples { forecast_at, hourly, keyed, loop_of }

fn Track.add_frames(edit self, hour: Int, frames: [Int]) {
  for frame in frames { @add_frame(forecast_at(hour), frame) }
}

fn strides_of(map: WeatherMap) -> List<Int> { pass_grids(map).map(grid => Int(grid.stride)) }

test "each pass halves the stride" {
  expect strides_of(hourly("rain", 1, 1)) == [1]
  expect strides_of(hourly("rain", 8, 1)) == [8, 4, 2, 1]
  expect strides_of(hourly("rain", 9, 1)) == [16, 8, 4, 2, 1]
}

test "the strides halve down to the one that key times share, and then lose its prime factors" {
  week = hourly("week", 121, 4)
  expect strides_of(keyed(week, [120, 0])) == [240, 120, 24, 8, 4, 2, 1]
  expect strides_of(keyed(week, [24, 96])) == [144, 72, 24, 8, 4, 2, 1]
  expect strides_of(keyed(week, [78, 60, 72])) == [96, 48, 24, 12, 6, 2, 1]
  expect strides_of(keyed(week, [0, 98])) == [196, 98, 14, 2, 1]
  expect strides_of(keyed(week, [3, 116])) == [226, 113, 1]
}

test "each pass goes through the earliest key time, and as far both ways as the map allows" {
  track = Track.new(keyed(hourly("rain", 12, 1), [10, 7]))
  passes = pass_grids(track.map).map(grid => track.missing_frames(forecast_at(6), grid))
  expect passes == [[7], [1, 7], [1, 4, 7, 10], List.filled_by(12, frame => frame)]
}

test "the largest prime factor is the one that a plain search finds" {
  for number in 2..400 {
    primes = List
      .filled_by(number - 1, place => place + 2)
      .filter(factor => number % factor == 0 and every other in 2..factor { factor % other != 0 })
    expect primes.last() == largest_prime_factor(number)
  }
}

test "the frames of an unfinished pass stay out of the loop" {
  var track = Track.new(hourly("rain", 9, 3))
  track.add_frames(6, [8, 4])
  expect track.current is none
  track.add_frames(6, [0, 2])
  expect track.current == loop_of(6, 4)
  track.add_frames(6, [6])
  expect track.current == loop_of(6, 2)
}

test "another forecast's frames don't fill the gaps" {
  var track = Track.new(hourly("rain", 9, 3))
  track.add_frames(6, [0, 8])
  track.add_frames(12, [4])
  expect track.current == loop_of(6, 8) and track.usable_loop() is none
}

test "an older loop stays until the newer one is usable" {
  var track = Track.new(hourly("rain", 9, 3))
  track.add_frames(6, [0, 2, 4, 6, 8])
  track.add_frames(12, [0, 8])
  expect track.current == loop_of(6, 2)
  track.add_frames(12, [4])
  expect track.current == loop_of(12, 4)
  track.add_frames(6, [1, 3, 5, 7])
  expect track.current == loop_of(12, 4)
}

test "a loop isn't usable, and doesn't replace an older one, until it has every key time" {
  var track = Track.new(keyed(hourly("rain", 13, 2), [0, 3]))
  track.add_frames(6, [0, 6, 12])
  expect track.current == loop_of(6, 6) and track.usable_loop() is none
  track.add_frames(6, [3, 9])
  track.add_frames(12, [0, 1, 2, 4, 5, 6, 7, 8, 9, 10, 11, 12])
  expect track.usable_loop() == loop_of(6, 3)
  track.add_frames(12, [3])
  expect track.usable_loop() == loop_of(12, 1)
}

test "the longest rough loop airs, even one that the map would have without key times" {
  var track = Track.new(keyed(hourly("rain", 9, 2), [3]))
  track.add_frames(6, [0, 4, 8, 3])
  expect track.current == loop_of(6, 4) and track.usable_loop() is none
  track.add_frames(6, [7])
  expect track.usable_loop() == loop_of(6, 4, first: 3)
}

test "a tie between rough loops goes to the newer forecast, and then to the key time's passes" {
  var track = Track.new(keyed(hourly("rain", 9, 4), [3]))
  track.add_frames(6, each([0, 8, 3, 7], [3, 7, 0, 8]))
  expect track.current == loop_of(6, 4, first: 3)
  track.add_frames(12, [0, 8])
  track.add_frames(0, [3, 7])
  expect track.current == loop_of(12, 8)
}

test "a loop that's carried over airs until a usable one is newer, or as new and as long" {
  var track = Track.new(hourly("rain", 9, 3))
  track.add_frames(6, [1, 3, 5, 7])
  track.carry_over(loop_of(6, 2, first: 1))
  track.add_frames(0, [0, 1, 2, 3, 4, 5, 6, 7, 8])
  track.add_frames(6, [0, 4, 8])
  track.add_frames(12, [0, 8])
  expect track.usable_loop() == loop_of(6, 2, first: 1)

  (hour, stride) = each((6, 1), (12, 4))
  track.add_frames(hour, if hour == 6 { [2, 6] } else { [4, 6] })
  expect track.usable_loop() == loop_of(hour, stride)
}

test "a loop that's carried over loses a tie, even to a pass with a wider stride" {
  var track = Track.new(hourly("rain", 9, each(2, 3)))
  track.add_frames(6, [3, 7])
  is_carried_first = each(true, false)
  if is_carried_first { track.carry_over(loop_of(6, 4, first: 3)) }
  track.add_frames(6, [0, 8])
  if not is_carried_first { track.carry_over(loop_of(6, 4, first: 3)) }
  expect track.current == loop_of(6, 8)
}

test "a loop isn't carried over without all of its frames" {
  var track = Track.new(hourly("rain", 9, 3))
  track.add_frames(6, [1, 3, 7])
  track.add_frames(12, [5])
  track.carry_over(loop_of(each(0, 6, 12), 2, first: 1))
  expect track.current is none
}

type Hour = Int where 0 <= it <= 2
type Count = Int where 1 <= it <= 6

// Tries every forecast and stride, without the code's helpers.
fn best_loop(count: Int, min_frames: Int, drawn: Set<(Int, Int)>) -> Loop? {
  var usable: Loop? = none, rough: Loop? = none, rough_length = 0
  for hour in 0..=2 {
    for stride in [8, 4, 2, 1] {
      if stride > 1 and stride >= 2 * count { continue }
      frames = List.filled_by(count, frame => frame).filter(frame => frame % stride == 0)
      if not frames.all(frame => drawn.has((hour, frame))) { continue }
      if frames.size >= min_frames { usable = loop_of(hour, stride) }
      if frames.size >= rough_length {
        rough = loop_of(hour, stride)
        rough_length = frames.size
      }
    }
  }

  usable else rough
}

test "the current loop is the best that the frames allow, in whatever order they come" (
  count: Count,
  wanted: Count,
  arrivals: List<(Hour, u8)>,
) {
  min_frames = min(wanted, count)
  var track = Track.new(hourly("rain", count, min_frames)), drawn = Set<(Int, Int)>()
  for (hour, number) in arrivals {
    frame = Int(number) % count
    track.add_frame(forecast_at(hour), frame)
    drawn.add((hour, frame))
    expect track.current == best_loop(count, min_frames, drawn)
  }
}

test "a grid may start after the map's first frame" {
  map = hourly("rain", 10, 1)
  grid = Grid { first: 2, stride: 4 }
  expect loop_length(map, grid) == 2 and loop_length(map, Grid { first: 1, stride: 4 }) == 3
  expect Track.new(map).missing_frames(forecast_at(6), grid) == [2, 6]
}

// A slow model of the passes, as lists of frames, without the code's helpers.
fn model_passes(count: Int, keys: [Int]) -> List<List<Int>> {
  all = List.filled_by(count, frame => frame)
  earliest = keys.min() else 0
  var stride = 1
  for steps in 1..count {
    if keys.size > 1 and keys.all(a => keys.all(b => (a - b) % steps == 0)) { stride = steps }
  }

  common = stride
  while all.count(frame => (frame - earliest) % stride == 0) > 1 { stride *= 2 }

  var passes = List<List<Int>>()
  loop {
    passes.push(all.filter(frame => (frame - earliest) % stride == 0))
    if stride == 1 { return passes }
    var divisor = 2
    for factor in 2..=stride {
      is_prime = every other in 2..factor { factor % other != 0 }
      if stride <= common and stride % factor == 0 and is_prime { divisor = factor }
    }

    stride /= divisor
  }
}

// A loop's forecast and frames, and whether it's usable.
type Airing = (Forecast, List<Int>, Bool)

fn Track.airing(self) -> Airing? {
  shown = try @current
  frames = Track.new(@map).missing_frames(shown.forecast, shown.grid)
  (shown.forecast, frames, @usable_loop() is not none)
}

// Returns the best loop that the passes give.
fn model_loop(count: Int, min_frames: Int, keys: [Int], drawn: Set<(Int, Int)>) -> Airing? {
  var usable: Airing? = none, rough: Airing? = none
  var rough_length = 0
  passes = model_passes(count, []) + model_passes(count, keys)
  for hour in 0..=2 {
    for frames in passes {
      if not frames.all(frame => drawn.has((hour, frame))) { continue }
      if frames.size >= min_frames and keys.all(key => frames.has(key)) {
        usable = (forecast_at(hour), frames, true)
      } else if frames.size >= rough_length {
        rough = (forecast_at(hour), frames, false)
        rough_length = frames.size
      }
    }
  }

  usable else rough
}

type LongCount = Int where 1 <= it <= 40
type KeyNumbers = List<u8> where it.size <= 3

test "with any key times, the passes and the current loop are the model's" (
  count: LongCount,
  wanted: Count,
  numbers: KeyNumbers,
  arrivals: List<(Hour, u8)>,
) {
  keys = Set.of(numbers.map(number => Int(number) % count)).keys()
  min_frames = min(wanted, count)
  blank = Track.new(keyed(hourly("rain", count, min_frames), keys))
  expect pass_grids(blank.map).map(grid => blank.missing_frames(forecast_at(0), grid))
    == model_passes(count, keys)

  // Frames come a pass at a time, since a few at random would seldom make a loop.
  passes = model_passes(count, []) + model_passes(count, keys)
  var track = copy blank, drawn = Set<(Int, Int)>()
  for (hour, number) in arrivals {
    for frame in passes[Int(number) % passes.size] {
      if not drawn.add((hour, frame)) { continue }
      track.add_frame(forecast_at(hour), frame)
      expect model_loop(count, min_frames, keys, drawn) == track.airing()
    }
  }
}

fn Track.draw(edit self, hour: Int, frames: [Int], edit drawn: Set<(Int, Int)>) {
  @add_frames(hour, frames.filter(frame => not drawn.has((hour, frame))))
  drawn.extend(frames.map(frame => (hour, frame)))
}

// Returns which airs, of the best that the passes give and a loop that's carried over.
fn model_winner(best: Airing?, carried: Airing) -> Airing {
  var all: List<Airing> = [carried]
  if best is some(pass) { all.insert(0, pass) }
  usable = all.filter(one => one.2).sorted_by(one => (samples.midnight - one.0.issued, -one.1.size))
  rough = all.sorted_by(one => (-one.1.size, samples.midnight - one.0.issued))
  (usable + rough)[0]
}

test "a loop that's carried over competes as it does in the model, whenever the frames come" (
  count: LongCount,
  wanted: Count,
  numbers: KeyNumbers,
  aired: (Hour, Count, u8),
  before: List<(Hour, u8)>,
  after: List<(Hour, u8)>,
) {
  (aired_hour, stride, offset) = aired
  first = Int(offset) % min(stride, count)
  listed = List.filled_by(count, frame => frame).filter(frame => frame % stride == first)

  // Most of the key times are on that loop, or it would seldom be usable.
  keys = Set.of(numbers.map(number => {
    if number % 4 == 3 { Int(number) % count } else { listed[Int(number) % listed.size] }
  })).keys()

  min_frames = min(wanted, count)
  is_listed_usable = listed.size >= min_frames and keys.all(key => listed.has(key))
  carried = (forecast_at(aired_hour), listed, is_listed_usable)

  passes = model_passes(count, []) + model_passes(count, keys)
  var track = Track.new(keyed(hourly("rain", count, min_frames), keys)), drawn = Set<(Int, Int)>()
  track.draw(aired_hour, listed, edit drawn)
  for (hour, number) in before {
    track.draw(hour, passes[Int(number) % passes.size], edit drawn)
  }

  track.carry_over(loop_of(aired_hour, stride, first))
  expect track.airing() == model_winner(model_loop(count, min_frames, keys, drawn), carried)
  for (hour, number) in after {
    track.draw(hour, passes[Int(number) % passes.size], edit drawn)
    expect track.airing() == model_winner(model_loop(count, min_frames, keys, drawn), carried)
  }
}

test "as frames are lost and drawn again, the current loop is still the model's" (
  count: LongCount,
  wanted: Count,
  numbers: KeyNumbers,
  aired: (Hour, Count, u8),
  changes: List<(Hour, u8, Bool)>,
) {
  (aired_hour, stride, offset) = aired
  first = Int(offset) % min(stride, count)
  listed = List.filled_by(count, frame => frame).filter(frame => frame % stride == first)
  keys = Set.of(numbers.map(number => listed[Int(number) % listed.size])).keys()
  min_frames = min(wanted, count)
  carried = (forecast_at(aired_hour), listed, listed.size >= min_frames)

  passes = model_passes(count, []) + model_passes(count, keys)
  var track = Track.new(keyed(hourly("rain", count, min_frames), keys)), drawn = Set<(Int, Int)>()
  track.draw(aired_hour, listed, edit drawn)
  track.carry_over(loop_of(aired_hour, stride, first))
  for (hour, number, is_lost) in changes {
    if is_lost {
      track.lose_frame(forecast_at(hour), Int(number) % count)
      drawn.swap_remove((hour, Int(number) % count))
    } else {
      track.draw(hour, passes[Int(number) % passes.size], edit drawn)
    }

    best = model_loop(count, min_frames, keys, drawn)
    is_whole = listed.all(frame => drawn.has((aired_hour, frame)))
    expect track.airing() == if is_whole { model_winner(best, carried) } else { best }
  }
}
