// How long frames have been taking.

pub type Timing {
  // The averages of all frames, by map. They say when a frame is overdue.
  pub readonly usual_times: Map<Size, Duration> = Map(),
  // The same without each renderer's first frame, which may have been slowed by a cold start. These
  // say what can be ready in time.
  pub readonly warm_times: Map<Size, Duration> = Map(),
  pub readonly warm_renderers: Set<Size> = Set(),  // those that have finished a frame
}

pub fn Timing.new() -> Timing { Timing {} }

// Records that the renderer has finished one of the map's frames in this time.
pub fn Timing.record(edit self, renderer: Size, map: Size, took: Duration) {
  add_to_average(edit @usual_times, map, took)
  if @warm_renderers.has(renderer) { add_to_average(edit @warm_times, map, took) }
  @mark_warm(renderer)
}

// Records that the renderer has finished a frame, whether or not its time counts.
pub fn Timing.mark_warm(edit self, renderer: Size) { @warm_renderers.add(renderer) }

// A moving average follows renderers that slow down or speed up.
fn add_to_average(edit averages: Map<Size, Duration>, map: Size, took: Duration) {
  edit average = averages.get_or_insert(map, took)
  average = (average * 3 + took) / 4
}
