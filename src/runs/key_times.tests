// Key times, and the loop that's carried over when they're edited.
import json
import server/scenarios { run_command, start_command, wait, write_file }
import ../samples
import ../show { KeyTime, Show, WeatherMap }
import ./models { FrameCount, FramePicks, FramesDrawn, MinFrames, is_usable_for }
import ./studio {
  command, draw_and_remove_key_times, in_studio, landfall, morning, on_air, saved_playlist,
  set_key_times, stored_frames,
}

test "the log begins with what key times cost, and the exit code goes by them" with scenarios {
  (seconds, exit_code, expected) =
    each((80, 1, "rain morning 4, wind morning 2"), (90, 0, "rain morning 4, wind morning 4"))
  in_studio(() => {
    set_key_times(landfall)
    result = run_command(command("--renderer good --in {seconds}s"))
    expect result.exit_code == exit_code and on_air() == expected
    expect result.stderr.starts_with("rain: a usable loop takes 4 of 9 frames\n")
    expect result.stderr.count("a usable loop takes") == 1
  })
}

test "stored frames are judged by the key times that the show has now" with scenarios {
  in_studio(() => {
    expect run_command(command("--renderer good --in 80s")).exit_code == 0
    set_key_times(`{"time": "2020-01-06T22:00:00Z", "hold_ms": 2000}`)
    expect run_command(command("--renderer good --in 0s")).exit_code == 0
    expect saved_playlist()?.maps[0].animation?.frames.map(frame => frame.display_ms)
      == [2000, 4000, 2000]

    // The old loop has neither of these, but it airs until there's a better one.
    set_key_times(landfall)
    result = run_command(command("--renderer good --in 0s"))
    expect result.exit_code == 1 and on_air() == "rain morning 3, wind morning 4"
    expect result.stdout.lines()[0].ends_with(", lacks 2020-01-06T21:00:00Z, 2020-01-06T23:00:00Z")

    expect run_command(command("--renderer good --in 50s")).exit_code == 0
    expect on_air() == "rain morning 4, wind morning 4"
  })
}

test "a loop stays on the air after its key times are removed or moved" with scenarios {
  (key_times, exit_code) =
    each(("", 0), (`{"time": "2020-01-07T01:00:00Z"}`, 0), (`{"time": "2020-01-06T22:00:00Z"}`, 1))
  in_studio(() => {
    set_key_times(landfall)
    expect run_command(command("--renderer good --in 90s")).exit_code == 0
    drawn = stored_frames(0)

    set_key_times(key_times)
    for _ in 0..2 {
      expect run_command(command("--renderer good --in 0s")).exit_code == exit_code
      expect on_air() == "rain morning 4, wind morning 4" and stored_frames(0) == drawn
    }
  })
}

test "a loop isn't carried over if one of its pictures is gone or damaged" with scenarios {
  in_studio(() => {
    draw_and_remove_key_times()
    file = stored_frames(0)[each(0..4)]
    if each(true, false) { scenarios.remove_file(file) } else { write_file(file, "damaged") }
    expect run_command(command("--renderer good --in 0s")).exit_code == 1
    expect on_air() == "rain missing, wind morning 4"
  })
}

test "a loop that's carried over outlasts a signal or a power cut during the restart"
    with scenarios {
  (is_power_cut, stopped_after) = (each(true, false), 300ms * each(1..8))
  in_studio(() => {
    draw_and_remove_key_times()
    scenarios.set_disk_fault(:slow(100ms))
    process = start_command(command("--renderer good --in 1h"))
    wait(stopped_after)
    if is_power_cut {
      scenarios.power_loss()
    } else {
      process.signal(:term)
      expect process.wait_for_exit(5s) is not none
    }

    scenarios.set_disk_fault(:ok)
    expect run_command(command("--renderer good --in 0s")).exit_code == 0
    expect on_air() == "rain morning 4, wind morning 4"
  })
}

// A run after an edit. Each number picks a key time, and is also its hold.
data Edit { key_picks: FramePicks, has_new_forecast: Bool, frames_drawn: FramesDrawn }

type Edits = List<Edit> where 2 <= it.size <= 5

fn Edit.applied_to(self, map: WeatherMap) -> WeatherMap {
  holds = Map.of(@key_picks, number => (Int(number) % map.frame_count(), Int(number)))
  key_times = holds.map((frame, hold_ms) => KeyTime { time: map.time_of(frame), hold_ms })
  WeatherMap { ..map, key_times }
}

// Runs a show of one map, and checks that what airs is no worse than what the playlist had.
fn check_restart(map: WeatherMap, seconds: Int) {
  before = saved_playlist()?.maps[0].animation
  write_file("show.json", json.encode(Show { maps: [map] }))
  exit_code = run_command(command("--renderer good --margin 0s --in {seconds}s")).exit_code
  _ = on_air()

  had = before else return
  has = saved_playlist()?.maps[0].animation else panic("the map has gone blank")
  expect exit_code == if is_usable_for(map, has) { 0 } else { 1 }
  if is_usable_for(map, had) {
    expect is_usable_for(map, has)
      and (has.issued, has.frames.size) >= (had.issued, had.frames.size)
  } else if not is_usable_for(map, has) {
    expect (has.frames.size, has.issued) >= (had.frames.size, had.issued)
  }
}

test "however key times are edited between runs, a loop only gives way to a better one" (
  count: FrameCount,
  wanted: MinFrames,
  edits: Edits,
) with scenarios {
  in_studio(() => {
    for number, change in edits {
      if change.has_new_forecast { write_file("in/20200106T1{number}00Z.grib2", "v{number}") }
      map = change.applied_to(samples.hourly("rain", count, min(wanted, count)))
      check_restart(map, 0)
      check_restart(map, 10 * change.frames_drawn + 5)
    }
  })
}
