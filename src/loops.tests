import ./samples { forecast_at, hourly, keyed, loop_of }

fn Track.add_frames(edit self, hour: Int, frames: [Int]) {
  for frame in frames { @add_frame(forecast_at(hour), frame) }
}

fn strides_of(map: WeatherMap) -> List<Int> { pass_grids(map).map(grid => Int(grid.stride)) }

test "each pass halves the stride" {
  expect strides_of(hourly("rain", 1, 1)) == [1]
  expect strides_of(hourly("rain", 8, 1)) == [8, 4, 2, 1]
  expect strides_of(hourly("rain", 9, 1)) == [16, 8, 4, 2, 1]
}

test "the strides halve down to the one that key times share, and then lose its prime factors" {
  week = hourly("week", 121, 4)
  expect strides_of(keyed(week, [120, 0])) == [240, 120, 24, 8, 4, 2, 1]
  expect strides_of(keyed(week, [24, 96])) == [144, 72, 24, 8, 4, 2, 1]
  expect strides_of(keyed(week, [78, 60, 72])) == [96, 48, 24, 12, 6, 2, 1]
  expect strides_of(keyed(week, [0, 98])) == [196, 98, 14, 2, 1]
  expect strides_of(keyed(week, [3, 116])) == [226, 113, 1]
}

test "each pass goes through the earliest key time, and as far both ways as the map allows" {
  track = Track.new(keyed(hourly("rain", 12, 1), [10, 7]))
  passes = pass_grids(track.map).map(grid => track.missing_frames(forecast_at(6), grid))
  expect passes == [[7], [1, 7], [1, 4, 7, 10], List.filled_by(12, frame => frame)]
}

test "the largest prime factor is the one that a plain search finds" {
  for number in 2..400 {
    primes = List
      .filled_by(number - 1, place => place + 2)
      .filter(factor => number % factor == 0 and every other in 2..factor { factor % other != 0 })
    expect primes.last() == largest_prime_factor(number)
  }
}

test "the frames of an unfinished pass stay out of the loop" {
  var track = Track.new(hourly("rain", 9, 3))
  track.add_frames(6, [8, 4])
  expect track.current is none
  track.add_frames(6, [0, 2])
  expect track.current == loop_of(6, 4)
  track.add_frames(6, [6])
  expect track.current == loop_of(6, 2)
}

test "another forecast's frames don't fill the gaps" {
  var track = Track.new(hourly("rain", 9, 3))
  track.add_frames(6, [0, 8])
  track.add_frames(12, [4])
  expect track.current == loop_of(6, 8) and track.usable_loop() is none
}

test "an older loop stays until the newer one is usable" {
  var track = Track.new(hourly("rain", 9, 3))
  track.add_frames(6, [0, 2, 4, 6, 8])
  track.add_frames(12, [0, 8])
  expect track.current == loop_of(6, 2)
  track.add_frames(12, [4])
  expect track.current == loop_of(12, 4)
  track.add_frames(6, [1, 3, 5, 7])
  expect track.current == loop_of(12, 4)
}

test "a loop isn't usable, and doesn't replace an older one, until it has every key time" {
  var track = Track.new(keyed(hourly("rain", 13, 2), [0, 3]))
  track.add_frames(6, [0, 6, 12])
  expect track.current == loop_of(6, 6) and track.usable_loop() is none
  track.add_frames(6, [3, 9])
  track.add_frames(12, [0, 1, 2, 4, 5, 6, 7, 8, 9, 10, 11, 12])
  expect track.usable_loop() == loop_of(6, 3)
  track.add_frames(12, [3])
  expect track.usable_loop() == loop_of(12, 1)
}

type Hour = Int where 0 <= it <= 2
type Count = Int where 1 <= it <= 6

// Tries every forecast and stride, without the code's helpers.
fn best_loop(count: Int, min_frames: Int, drawn: Set<(Int, Int)>) -> Loop? {
  var usable: Loop? = none, rough: Loop? = none, rough_length = 0
  for hour in 0..=2 {
    for stride in [8, 4, 2, 1] {
      if stride > 1 and stride >= 2 * count { continue }
      frames = List.filled_by(count, frame => frame).filter(frame => frame % stride == 0)
      if not frames.all(frame => drawn.has((hour, frame))) { continue }
      if frames.size >= min_frames { usable = loop_of(hour, stride) }
      if frames.size >= rough_length {
        rough = loop_of(hour, stride)
        rough_length = frames.size
      }
    }
  }

  usable else rough
}

test "the current loop is the best that the frames allow, in whatever order they come" (
  count: Count,
  wanted: Count,
  arrivals: List<(Hour, u8)>,
) {
  min_frames = min(wanted, count)
  var track = Track.new(hourly("rain", count, min_frames)), drawn = Set<(Int, Int)>()
  for (hour, number) in arrivals {
    frame = Int(number) % count
    track.add_frame(forecast_at(hour), frame)
    drawn.add((hour, frame))
    expect track.current == best_loop(count, min_frames, drawn)
  }
}

test "a grid may start after the map's first frame" {
  map = hourly("rain", 10, 1)
  grid = Grid { first: 2, stride: 4 }
  expect loop_length(map, grid) == 2 and loop_length(map, Grid { first: 1, stride: 4 }) == 3
  expect Track.new(map).missing_frames(forecast_at(6), grid) == [2, 6]
}
