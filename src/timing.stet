// How long frames have been taking, and how many more there's time for.

pub type Timing {
  // The averages of all frames, by map. They say when a frame is overdue.
  pub readonly usual_times: Map<Size, Duration> = Map(),
  // The same without each renderer's first frame, which may have been slowed by a cold start. These
  // say what can be ready in time.
  pub readonly warm_times: Map<Size, Duration> = Map(),
  pub readonly warm_renderers: Set<Size> = Set(),  // those that have finished a frame
}

pub fn Timing.new() -> Timing { Timing {} }

// Records that the renderer has finished one of the map's frames in this time.
pub fn Timing.record(edit self, renderer: Size, map: Size, took: Duration) {
  add_to_average(edit @usual_times, map, took)
  if @warm_renderers.has(renderer) { add_to_average(edit @warm_times, map, took) }
  @mark_warm(renderer)
}

// Records that the renderer has finished a frame, whether or not its time counts.
pub fn Timing.mark_warm(edit self, renderer: Size) { @warm_renderers.add(renderer) }

// A moving average follows renderers that slow down or speed up.
fn add_to_average(edit averages: Map<Size, Duration>, map: Size, took: Duration) {
  edit average = averages.get_or_insert(map, took)
  average = (average * 3 + took) / 4
}

// Estimates whether this many frames can be drawn in the time that's left, if each goes to the
// renderer that's free first. `waits` says how soon each renderer will be free.
pub fn can_draw(count: Size, frame_time: Duration, waits: [Duration], time_left: Duration) -> Bool {
  proved require waits.first() == 0s and every wait in waits { wait >= 0s }
  spec is_ordinary = are_ordinary(frame_time, time_left)
  spec are_all_free = is_ordinary and every wait in waits { wait == 0s }
  spec each_us = frame_time.micros()
  spec left_us = time_left.micros()
  claim if count == 0 { result }
  claim if is_ordinary and result { count * each_us <= waits.size * left_us }
  claim if is_ordinary and count * each_us <= left_us { result }
  claim if are_all_free and (count + waits.size - 1) * each_us <= waits.size * left_us { result }

  var free_in = copy waits
  for placed in 0..count {
    invariant if is_ordinary {
      free_in[0].micros() <= placed * each_us
        and placed * each_us <= busy_micros(free_in, time_left)
        and every time in free_in { time >= 0s }
    }

    invariant if are_all_free {
      placed * each_us == busy_micros(free_in, time_left)
        and every time in free_in { time <= time_left }
    }

    next = free_in.find_min_by(time => time) else panic("one renderer is free")
    proof if are_all_free { busy_bounds(free_in, free_in[next], time_left) }
    free_in[next] += frame_time
    if free_in[next] > time_left { return false }
  }

  proof if is_ordinary { busy_bounds(free_in, 0s, time_left) }
  true
}

// Neither time is negative, and the deadline will come.
pub spec fn are_ordinary(frame_time: Duration, time_left: Duration) -> Bool {
  0s <= frame_time and 0s <= time_left < forever
}

// How long the renderers are busy before the deadline, in all.
spec fn busy_micros(free_in: [Duration], time_left: Duration) -> Int {
  free_in.sum(time => min(time, time_left).micros())
}

// The renderer that's free first has no more than an even share of that.
proof fn busy_bounds(free_in: [Duration], least: Duration, time_left: Duration) {
  require least <= time_left, every time in free_in { least <= time }
  claim free_in.size * least.micros() <= busy_micros(free_in, time_left)
  claim busy_micros(free_in, time_left) <= free_in.size * time_left.micros()
}
