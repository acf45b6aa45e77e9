// These tests run the real main on a simulated machine, with simulated renderers.
import file_details
import io
import json
import system
import server/scenarios { read_file, run_command, start_command, wait, write_file }
import ./forecasts
import ./samples { picture }
import ./show { Show, WeatherMap }
import ./runs/models {
  FrameCount, FramePicks, FramesDrawn, MinFrames, Seconds, best_whole_loop, is_usable_for,
  longest_loop,
}
import ./runs/studio {
  command, draw_and_remove_key_times, in_studio, morning, noon, on_air, one_map, rain_files,
  saved_playlist, stored_frames, two_maps,
}

test "a restart goes on without a playlist that's absent or can't be read" with scenarios {
  harm = each("absent", "empty", "cut off", "other JSON", "no permission")
  in_studio(() => {
    draw_and_remove_key_times()
    path = "out/playlist.json"
    whole = read_file(path) else panic("the run saved it")
    match harm {
      "absent" => scenarios.remove_file(path)
      "empty" => write_file(path, "")
      "cut off" => write_file(path, whole[..whole.size / 2])
      "other JSON" => write_file(path, two_maps)
      else =>
        scenarios.main_host().run_function(() => file_details.chmod("out/playlist.json", 0o200))
    }

    result = run_command(command("--renderer good --in 0s"))
    expect result.exit_code == 1 and result.stdout.starts_with("rain: MISSING\nwind: 4 frames")
    expect result.stderr.count("can't read the last playlist")
      == if harm == "absent" { 0 } else { 1 }
  })
}

test "a mistake in the command or its files is refused at once" with scenarios {
  (arguments, message) = each(
    ("missing.json --forecasts in --out out --renderer good --in 1h", "can't read the show"),
    ("in/{morning} --forecasts in --out out --renderer good --in 1h", "can't read the show"),
    ("show.json --forecasts typo --out out --renderer good --in 1h", "no such file"),
    (command("--in 1h"), "--renderer"),
    (command("--renderer good"), "either --airtime or --in"),
    (command("--renderer good --in 1h --airtime 2020-01-06T18:30:00Z"), "either --airtime or --in"),
    (command("--renderer good --in 1h --frame-timeout 0s"), "more than 0s"),
    (command("--renderer good --in 1h --keep 0s"), "more than 0s"),
    (command("--renderer good --in 1h --keep=-1h"), "has to be a length of time"),
  )
  in_studio(() => {
    result = run_command(arguments)
    expect result.exit_code == 2 and result.stderr.contains(message) and on_air() == "no playlist"
  })
}

test "a renderer that isn't there is refused, unless the deadline has passed" with scenarios {
  in_studio(() => {
    expect run_command(command("--renderer good --in 80s")).exit_code == 0
    last = read_file("out/playlist.json")
    Exec.only_scripts = true

    result = run_command(command("--renderer typo --in 6s"))
    expect result.exit_code == 2
      and result.stdout == ""
      and result.stderr.contains("--renderer typo")
    expect read_file("out/playlist.json") == last
    expect run_command(command("--renderer typo --in 5s")).exit_code == 0
  })
}

test "what a renderer left behind can't stop the next run" with scenarios {
  in_studio(() => {
    write_file("out/.unfinished-frames/locked/part", "")
    scenarios.main_host().edit_disk(disk => disk.denied.push("out/.unfinished-frames/locked/part"))
    result = run_command(command("--renderer good --in 80s"))
    expect result.exit_code == 0 and result.stderr.contains("can't remove unfinished frames")
  })
}

test "one unreadable picture doesn't stop a restart" with scenarios {
  in_studio(() => {
    expect run_command(command("--renderer good --in 200s")).exit_code == 0
    file = stored_frames(0)[1]
    scenarios.main_host().run_function(() => file_details.chmod(system.any_path(file), 0))

    result = run_command(command("--renderer good --in 0s"))
    expect result.exit_code == 0 and result.stderr.contains(file)
    expect on_air() == "rain morning 5, wind morning 7"

    expect run_command(command("--renderer good --in 20s")).exit_code == 0
    expect on_air() == "rain morning 9, wind morning 7"
  })
}

test "whatever can't be read among one map's frames is logged, and the work goes on"
    with scenarios {
  // The names in the path of the map's folder, the forecast's folder or a picture.
  depth = each(3, 4, 5)
  harm = each("no permission", "no lookup", "wrong kind")
  in_studio(() => {
    expect run_command(command("--renderer good --in 80s")).exit_code == 0
    place = stored_frames(0)[1].split('/').list()[..depth].join("/")
    if harm == "no lookup" {
      scenarios.main_host().edit_disk(disk => disk.denied.push(place))
    }

    scenarios.main_host().run_function(() => {
      path = system.any_path(place)
      if harm == "no permission" { file_details.chmod(path, 0) }
      if harm == "wrong kind" {
        io.rename(path, "elsewhere")
        if depth == 5 { io.make_folders(path) } else { io.save(path, "not a folder") }
      }
    })

    result = run_command(command("--renderer good --in 0s"))
    expect result.exit_code == 1 and result.stderr.contains(place)
    expect on_air() == "rain {if depth == 5 { "morning 2" } else { "missing" }}, wind morning 4"

    _ = run_command(command("--renderer good --in 150s"))
    expect on_air().ends_with("wind morning 7")
  })
}

type Harm = deleted | emptied | all_deleted

fn Harm.befall(self, file: Str) {
  match self {
    :deleted => scenarios.remove_file(file)
    :emptied => write_file(file, "")
    :all_deleted => scenarios.main_host().run_function(() => io.remove_tree("out/frames"))
  }
}

test "a picture that's lost during a run is logged, leaves the playlist and is drawn again"
    with scenarios {
  harm = each(Harm.all)
  in_studio(() => {
    process = start_command(command("--renderer good --renderers 2 --in 200s"))
    wait(90s)
    file = stored_frames(0)[1]
    harm.befall(file)
    wait(3s)
    expect process.stderr().count(file) == 1
    expect on_air()
      == if harm is :all_deleted {
        "rain missing, wind missing"
      } else {
        "rain morning 5, wind morning 7"
      }

    expect process.wait_for_exit(200s) == 0 and on_air() == "rain morning 9, wind morning 7"
  })
}

test "a new loop that has lost a picture doesn't replace the old one, even for a moment"
    with scenarios {
  in_studio(() => {
    expect run_command(command("--renderer good --in 80s")).exit_code == 0
    write_file("in/{noon}", "noon")
    process = start_command(command("--renderer good --in 50s"))
    wait(15s)
    scenarios.remove_file(rain_files().last() else panic("noon's first frame is stored"))
    while process.wait_for_exit(100ms) is none { expect not on_air().starts_with("rain missing") }
    expect on_air() == "rain noon 3, wind morning 4"
    expect process.stderr().count("rain: 3 frames") == 2
  })
}

test "loops come back with their pictures, though they can't be drawn again" with scenarios {
  in_studio(() => {
    expect run_command(command("--renderer good --in 80s")).exit_code == 0
    process = start_command(command("--renderer broken --in 1m"))
    wait(5s)
    scenarios.main_host().run_function(() => io.rename("out/frames", "elsewhere"))
    wait(5s)
    expect on_air() == "rain missing, wind missing"
    scenarios.main_host().run_function(() => io.rename("elsewhere", "out/frames"))
    expect process.wait_for_exit(1m) == 0 and on_air() == "rain morning 3, wind morning 4"
    expect process.stderr().count("it's gone") == 7
  })
}

// The number picks a picture, counting back from the newest forecast's last.
data Loss { harm: Harm, number: u8 }

fn Loss.befall(self) {
  files = rain_files().reversed()
  if not files.is_empty() { @harm.befall(files[Int(@number) % files.size]) }
}

type Losses = List<Loss> where it.size <= 5
type Runs = List<FramesDrawn> where 1 <= it.size <= 3

test "whichever pictures are lost, and however late, what airs is the best that the rest make" (
  count: FrameCount,
  wanted: MinFrames,
  runs: Runs,
  losses: Losses,
  last_loss: Loss,
  is_signaled: Bool,
) with scenarios {
  map = samples.hourly("rain", count, min(wanted, count))
  in_studio(() => {
    write_file("show.json", json.encode(Show { maps: [map] }))
    scenarios.remove_file("in/{morning}")
    for version, frames_drawn in runs {
      write_file("in/20200106T1{version}00Z.grib2", "v{version}")
      _ = run_command(command("--renderer good --margin 0s --in {10 * frames_drawn + 5}s"))
    }

    // This run draws two more frames, and then its renderer goes down.
    deadline = Clock.now() + 45.5s
    process = start_command(command("--renderer good --margin 0s --airtime {deadline}"))
    wait(25s)
    write_file("outage", "")
    for loss in losses {
      loss.befall()
      wait(3s)
      expect on_air() == best_whole_loop(map, runs.size)
    }

    wait(deadline - Clock.now() - 100ms)
    last_loss.befall()
    if is_signaled { process.signal(:term) }
    exit_code = process.wait_for_exit(2s)
    expect on_air() == best_whole_loop(map, runs.size) and saved_playlist()?.is_final == true

    entry = saved_playlist()?.maps[0] else panic("it has been delivered")
    is_usable = entry.animation is some(animation) and is_usable_for(map, animation)
    expect process.stdout() == "{entry.summary(map)}\n"
    expect exit_code == if is_signaled { 143 } else if is_usable { 0 } else { 1 }
  })
}

test "an old forecast's frames don't delay a restart, however slow they are to read"
    with scenarios {
  is_signaled = each(false, true)
  in_studio(() => {
    expect run_command(command("--renderer good --in 80s")).exit_code == 0
    old_folder = stored_frames(0)[0].cut_last('/').0
    write_file("in/{noon}", "noon")
    expect run_command(command("--renderer good --in 80s")).exit_code == 0
    scenarios.remove_file("out/playlist.json")

    scenarios.set_disk_fault(:stalled(old_folder), optional: true)
    process = start_command(command("--renderer good --in {if is_signaled { "1h" } else { "6s" }}"))
    wait(500ms)
    if is_signaled { process.signal(:term) }
    _ = process.wait_for_exit(2s)
    expect on_air() == "rain noon 3, wind noon 4" and saved_playlist()?.is_final == true
  })
}

test "a restart draws only the rest of a new loop, even if what's stored makes no loop yet"
    with scenarios {
  in_studio(() => {
    expect run_command(command("--renderer good --in 80s")).exit_code == 0
    write_file("in/{noon}", "noon")
    _ = start_command(command("--renderer good --in 10m"))
    wait(25s)
    scenarios.power_loss()
    scenarios.remove_file(rain_files().reversed()[1])

    expect run_command(command("--renderer good --in 30s")).exit_code == 0
    expect on_air() == "rain noon 3, wind morning 4"
  })
}

test "the last playlist's loop is there to fall back on, though a newer one aired at first"
    with scenarios {
  in_studio(() => {
    draw_and_remove_key_times()
    last = read_file("out/playlist.json") else panic("the run saved it")
    write_file("in/{noon}", "noon")
    expect run_command(command("--renderer good --in 40s")).exit_code == 0
    write_file("out/playlist.json", last)

    process = start_command(command("--renderer broken --in 1m"))
    wait(5s)
    expect on_air() == "rain noon 3, wind morning 4"
    scenarios.remove_file(stored_frames(0)[1])
    expect process.wait_for_exit(1m) == 0 and on_air() == "rain morning 4, wind morning 4"
  })
}

// One forecast's stored frames. The numbers pick those that are absent, and those that are damaged.
data Stored { absent: FramePicks, damaged: FramePicks }

type StoredForecasts = List<Stored> where 2 <= it.size <= 6

fn picks(numbers: [u8], map: WeatherMap, frame: Int) -> Bool {
  numbers.any(number => Int(number) % map.frame_count() == frame)
}

test "a restart airs the best stored loop, and waits for nothing that couldn't affect it" (
  count: FrameCount,
  wanted: FrameCount,
  archive: StoredForecasts,
  slow_number: u8,
) with scenarios {
  map = samples.hourly("rain", count, min(wanted, count))
  in_studio(() => {
    write_file("show.json", json.encode(Show { maps: [map] }))
    var needless = List<Text>(), longest_newer = 0
    for version, stored in reverse archive {
      folder = "out/frames/rain/20200106T1{version}00Z.grib2@0@2_0"
      write_file("{folder}/notes.txt", "so that the folder is there even with no frames")
      if longest_newer >= map.min_frames { needless.push(folder) }

      // The pictures don't matter either if they'd be no use even if all of them were whole.
      is_of_use = longest_loop(map, frame => not picks(stored.absent, map, frame)) > longest_newer
      for frame in 0..count {
        if picks(stored.absent, map, frame) { continue }
        path = "{folder}/{forecasts.stamp(map.time_of(frame))}.png"
        whole = picture("rain v{version} {map.time_of(frame)}")
        write_file(path, if picks(stored.damaged, map, frame) { whole[1..] } else { whole[..] })
        if not is_of_use { needless.push(path) }
      }

      length = longest_loop(map, frame => not picks(stored.absent + stored.damaged, map, frame))
      longest_newer = max(longest_newer, length)
    }

    expected = best_whole_loop(map, archive.size)
    if not needless.is_empty() {
      scenarios.set_disk_fault(:stalled(needless[Int(slow_number) % needless.size]), optional: true)
    }

    _ = start_command(command("--renderer good --in 6s")).wait_for_exit(2s)
    expect on_air() == expected and saved_playlist()?.is_final == true
  })
}

test "a second run can't use the same folder" with scenarios {
  in_studio(() => {
    first = start_command(command("--renderer good --in 200s"))
    wait(15s)
    second = run_command(command("--renderer good --in 200s"))
    expect second.exit_code == 2 and second.stderr.contains("another run is using out")
    expect first.wait_for_exit(200s) == 0 and on_air() == "rain morning 9, wind morning 7"
  })
}

test "a new run keeps the loops, even if their forecast is gone" with scenarios {
  in_studio(() => {
    expect run_command(command("--renderer good --in 80s")).exit_code == 0
    scenarios.remove_file("in/{morning}")
    write_file("in/{noon}", "noon")
    expect run_command(command("--renderer broken --in 1m")).exit_code == 0
    expect on_air() == "rain morning 3, wind morning 4"
  })
}

test "after a power cut, the loops are still there, and the next run only draws the rest"
    with scenarios {
  in_studio(() => {
    _ = start_command(command("--renderer good --in 10m"))
    wait(95s)
    scenarios.power_loss()
    expect on_air() == "rain morning 5, wind morning 4" and saved_playlist()?.is_final == false
    expect run_command(command("--renderer good --in 80s")).exit_code == 0
    expect on_air() == "rain morning 9, wind morning 7"
  })
}

test "whatever fails during a replacement, a usable loop stays on the air" with scenarios {
  in_studio(() => {
    write_file("show.json", one_map)
    expect run_command(command("--renderer good --renderers 2 --in 30s")).exit_code == 0
    write_file("in/{noon}", "noon")
    result = simulate(() => run_command(command("--renderer quick --renderers 2 --in 9s")))

    // The one exception is a loop that the disk won't read, which counts as not drawn.
    expect on_air() is "rain morning 3" | "rain noon 2" | "rain noon 3"
      or result.stderr.lines()
        .any(line => line.starts_with("can't read") and line.contains("out/frames/rain"))

    expect run_command(command("--renderer good --renderers 2 --in 30s")).exit_code == 0
    expect on_air() == "rain noon 3"
  })
}

test "a signal during a restart loses no loop" with scenarios {
  signal_after = 100ms * each(1..8)
  in_studio(() => {
    expect run_command(command("--renderer good --in 80s")).exit_code == 0
    scenarios.set_disk_fault(:slow(200ms))
    process = start_command(command("--renderer good --in 1h"))
    wait(signal_after)
    process.signal(:term)
    expect process.wait_for_exit(5s) is not none
    expect on_air() == "rain morning 3, wind morning 4"
  })
}

type Issue = morning | noon

type Happening =
  | seconds_pass(Seconds)
  | arrives(Issue)
  | is_damaged(Issue)
  | is_withdrawn(Issue)
  | power_cut

type Happenings = List<Happening> where it.size <= 10

fn Issue.path(self) -> Text { "in/{if self is :morning { morning } else { noon }}" }

// Checks the playlist, and that no map's usable loop has been lost or got older since last time.
fn check_progress(edit issue_times: Map<Text, Moment>) {
  _ = on_air()
  var latest = Map<Text, Moment>()
  for entry in saved_playlist()?.maps else [] {
    if entry.status is :usable and entry.animation is some(animation) {
      latest[entry.name] = animation.issued
    }
  }

  expect issue_times.all((name, before) => latest.get(name) is some(now) and now >= before)
  issue_times = latest
}

test "whatever happens in an evening, loops are kept and the playlist is on time" (
  happenings: Happenings,
  habit: u8,
) with scenarios {
  renderer = ["good", "broken", "silent", "stuck", "cut-off"][habit % 5]
  in_studio(() => {
    airtime = Clock.now() + 50s * (happenings.size + 1)
    arguments = command("--renderer {renderer}-first --renderers 3 --airtime {airtime}")
    var process = start_command(arguments), issue_times = Map<Text, Moment>()
    for number, happening in happenings {
      match happening {
        :seconds_pass(seconds) => wait(1s * seconds)
        :arrives(issue) => write_file(issue.path(), "version{number}")
        :is_damaged(issue) => write_file(issue.path(), "damaged")
        :is_withdrawn(issue) => if read_file(issue.path()) is not none {
          scenarios.remove_file(issue.path())
        }
        :power_cut => {
          scenarios.power_loss()
          process = start_command(arguments)
        }
      }

      wait(7s)
      check_progress(edit issue_times)
    }

    expect process.wait_for_exit(airtime - Clock.now()) is not none
    check_progress(edit issue_times)
    expect saved_playlist()?.is_final == true
    expect process.exit_code() == if issue_times.size == 2 { 0 } else { 1 }
  })
}
