// What a renderer does after it fails. It pauses on that map and forecast, and others may take the
// frame at once. That one rule copes with a broken renderer, a damaged forecast and a brief outage,
// without having to know which it is.
//
// But the map itself may be at fault, and then trying one forecast after another would take all of
// the time. So the renderer also puts the map off, which means that other work may go first.
import ./forecasts { Forecast }

// Until it ends, the renderer draws nothing of that map from that forecast.
data Pause { failures_in_a_row: Size, ends: MonotonicTime }

// Until it ends, the renderer may still draw the map, if it has nothing better to do.
data PutOff { failures_in_a_row: Size, ends: MonotonicTime }

// Each record outlasts its end, and counts the failures until a frame succeeds.
pub type Failures {
  pauses: Map<(Size, Size, Forecast), Pause> = Map(),  // by renderer, map and forecast
  put_offs: Map<(Size, Size), PutOff> = Map(),         // by renderer and map
}

pub fn Failures.new() -> Failures { Failures {} }

// Both waits grow with the time that repeated failures waste, so that those can't crowd out the
// work that succeeds.
pub fn Failures.record(
  edit self,
  renderer: Size,
  map: Size,
  forecast: Forecast,
  wasted: Duration,
  now: MonotonicTime,
) {
  earlier = @count_on(renderer, map, forecast)
  pause = 1s + (wasted + 1s) * earlier
  @pauses[(renderer, map, forecast)] = Pause { failures_in_a_row: earlier + 1, ends: now + pause }

  failures_in_a_row = @count_on_map(renderer, map) + 1
  @put_offs[(renderer, map)] = PutOff { failures_in_a_row, ends: now + wasted * failures_in_a_row }
}

// A frame has succeeded, so the failures before it no longer count.
pub fn Failures.forget(edit self, renderer: Size, map: Size, forecast: Forecast) {
  @pauses.swap_remove((renderer, map, forecast))
  @put_offs.swap_remove((renderer, map))
}

pub spec fn Failures.has_any(self, renderer: Size, map: Size, forecast: Forecast) -> Bool {
  @pauses.has((renderer, map, forecast))
}

pub fn Failures.count_on(self, renderer: Size, map: Size, forecast: Forecast) -> Size {
  @pauses.get((renderer, map, forecast))?.failures_in_a_row else 0
}

pub fn Failures.count_on_map(self, renderer: Size, map: Size) -> Size {
  @put_offs.get((renderer, map))?.failures_in_a_row else 0
}

pub fn Failures.is_pausing(
  self,
  renderer: Size,
  map: Size,
  forecast: Forecast,
  now: MonotonicTime,
) -> Bool {
  @pauses.get((renderer, map, forecast)) is some(pause) and now < pause.ends
}

pub fn Failures.is_putting_off(self, renderer: Size, map: Size, now: MonotonicTime) -> Bool {
  @put_offs.get((renderer, map)) is some(put_off) and now < put_off.ends
}
