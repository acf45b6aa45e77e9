// The simulated renderer. Its name says what it does, as in `--renderer stuck-on-rain`:
//
//   HABIT              Every renderer has the habit.
//   HABIT-first        Only renderer 1 has it, and the others are good.
//   HABIT-on-MAP       They all have it on that map, and are good on the others.
//   HABIT-on-MAP-HOUR  The same, for the map's frame at that hour.
//
// A picture's caption is its map, the word that the forecast's file holds and its time. A frame
// fails at the last moment if that word is "damaged", or if there's a file named outage.
import io
import tasks
import time
import ../samples { picture }

// A name has - in place of _, as in cut-off or fails-after-5.
type Habit =
  | good              // takes 10 s over a frame
  | quick             // takes 1 s
  | cold              // takes 100 s more over the first frame that any renderer tries
  | stuck             // hangs
  | stuck_once        // hangs on the first frame that any renderer tries
  | broken            // exits with 1 at once, and logs "out of ink"
  | fails_after(Int)  // exits with 1 after that many seconds
  | silent            // exits with 0 at once, and writes no picture
  | cut_off           // writes only the start of its picture
  | blind             // doesn't read the forecast, and has "blind" in place of its word

fn Habit.named(name: Str) -> Habit {
  if name.strip_prefix("fails-after-")?.to_int() is some(seconds) { return :fails_after(seconds) }
  match name {
    "good" => :good
    "quick" => :quick
    "cold" => :cold
    "stuck" => :stuck
    "stuck-once" => :stuck_once
    "broken" => :broken
    "silent" => :silent
    "cut-off" => :cut_off
    "blind" => :blind
    else => panic("no renderer has that habit")
  }
}

// `frame` is its map and hour, as in rain-18.
fn habit_of(program: Str, is_first: Bool, frame: Str) -> Habit {
  (name, applies) = if program.cut_text("-on-") is (habit, some(target)) {
    (habit, frame.starts_with(target))
  } else {
    (program.trim_suffix("-first"), is_first or not program.ends_with("-first"))
  }

  if applies { Habit.named(name) } else { :good }
}

fn Habit.frame_time(self) -> Duration {
  match self {
    :quick => 1s
    :cold if is_first_try() => 110s
    :stuck => 24h
    :stuck_once if is_first_try() => 24h
    :fails_after(seconds) => 1s * seconds
    else => 10s
  }
}

fn is_first_try() -> Bool {
  io.save_new("tried", "") catch _ { return false }
  true
}

pub fn render(program: Str) -> u8 {
  [map, source, shown_time, out, number] = Env.args() else panic("a renderer gets five arguments")
  habit = habit_of(program, number.to_int() == 1, "{map}-{shown_time[11..13]}")
  if habit is :broken { return io.report(1, "out of ink") }
  if habit is :silent { return 0 }
  if tasks.sleep(habit.frame_time()) is not :woke or habit is :fails_after(_) { return 1 }

  weather: Text = if habit is :blind {
    "blind"
  } else {
    io.read_text("{source}") catch _ { return 1 }
  }

  if weather == "damaged" or (io.exists("outage") catch _ { false }) { return 1 }
  whole = picture("{map} {weather} {time.parse(shown_time) else panic("it's RFC 3339")}")
  bytes = if habit is :cut_off { whole[..24] } else { whole[..] }
  io.save("{out}", bytes, durable: false) catch _ { return 1 }
  0
}
