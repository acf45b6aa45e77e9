// Decides which frame a free renderer draws next. There's no standing plan: each choice is made
// afresh from what has been drawn and what's being drawn.
import ./forecasts { Forecast }
import ./loops { Track }
import ./show { Positive, WeatherMap }

// `map` is the map's place in the show.
pub data Job { map: Size, forecast: Forecast, frame: Int }

// A free renderer's request for work, with the forecasts that there are to draw from.
pub data Request { renderer: Size, forecasts: [Forecast] }

pub type Schedule {
  pub readonly tracks: List<Track>,
  running: Map<Size, Job> = Map(),  // by renderer
}

// The frames of one pass that nobody has started. Level 0 has all that a usable loop needs, and
// each level after it halves the stride.
data Pass { map: Size, forecast: Forecast, level: Size, frames: List<Int> }

pub fn Schedule.new(tracks: [Track]) -> Schedule { Schedule { tracks: copy tracks } }

pub fn Schedule.job_of(self, renderer: Size) -> Job? { copy @running.get(renderer) }

// Chooses a frame, and records that the renderer is drawing it.
pub fn Schedule.assign(edit self, request: Request) -> Job? {
  require not @running.has(request.renderer)

  var passes = List<Pass>()
  for map in 0..@tracks.size {
    if @choose_pass(map, request) is some(pass) { passes.push(pass) }
  }

  pass = try passes.min_by(each_pass => @rank(each_pass))
  job = Job { map: pass.map, forecast: pass.forecast, frame: coarsest(pass.frames) }
  @running[request.renderer] = job
  job
}

// Records that the renderer's frame is safely stored.
pub fn Schedule.finish(edit self, renderer: Size) {
  job = @running.swap_remove(renderer) else panic("only a busy renderer can finish")
  @tracks[job.map].add_frame(job.forecast, job.frame)
}

// The lowest goes first: a map's first usable loop, then coarser passes, then earlier maps.
fn Schedule.rank(self, pass: Pass) -> (Bool, Size, Size) {
  is_first_loop = pass.level == 0 and @tracks[pass.map].usable_loop() is none
  (not is_first_loop, pass.level, pass.map)
}

// Returns what this map should work on next.
fn Schedule.choose_pass(self, map: Size, request: Request) -> Pass? {
  newest_first = request.forecasts.sorted().reversed()

  // Until a map has a usable loop, it sticks with the forecast that's closest to giving it one.
  current = @tracks[map].usable_loop()
    else return @next_pass(map, try newest_first.min_by(each_one => @needed(map, each_one).size))

  if newest_first.has(current.forecast) { @next_pass(map, current.forecast) } else { none }
}

// A pass may begin while the last frames of the one before are still being drawn.
fn Schedule.next_pass(self, map: Size, forecast: Forecast) -> Pass? {
  for level, stride in usable_strides(@tracks[map].map) {
    frames = @unstarted(map, forecast, stride)
    if not frames.is_empty() { return Pass { map, forecast, level, frames } }
  }

  none
}

// Returns the frames that have yet to be started for a usable loop.
fn Schedule.needed(self, map: Size, forecast: Forecast) -> List<Int> {
  @unstarted(map, forecast, usable_strides(@tracks[map].map)[0])
}

fn Schedule.unstarted(self, map: Size, forecast: Forecast, stride: Positive) -> List<Int> {
  var frames = @tracks[map].missing_frames(forecast, stride)
  for _, job in @running {
    if job.map == map and job.forecast == forecast { frames.retain(frame => frame != job.frame) }
  }

  frames
}

// This is never empty, since a map with all of its frames is usable.
fn usable_strides(map: WeatherMap) -> List<Positive> {
  loops.strides(map).filter(stride => loops.is_usable(map, stride))
}

// Returns the first frame of the widest stride, so that even a loop that never becomes usable is
// drawn from coarse to fine.
fn coarsest(frames: [Int]) -> Int {
  frames.min_by(frame => -frame.gcd(1 << 62)) else panic("a pass has frames")
}
