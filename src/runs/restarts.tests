// A new run on a folder that earlier runs have used.
import file_details
import io
import json
import system
import server/scenarios { read_file, run_command, start_command, wait, write_file }
import ../forecasts
import ../samples { picture }
import ../show { Show, WeatherMap }
import ./models { FrameCount, FramePicks, best_whole_loop, longest_loop }
import ./studio {
  command, draw_and_remove_key_times, in_studio, morning, noon, on_air, rain_files, saved_playlist,
  stored_frames, two_maps,
}

test "a new run keeps the loops, even if their forecast is gone" with scenarios {
  in_studio(() => {
    expect run_command(command("--renderer good --in 80s")).exit_code == 0
    scenarios.remove_file("in/{morning}")
    write_file("in/{noon}", "noon")
    expect run_command(command("--renderer broken --in 1m")).exit_code == 0
    expect on_air() == "rain morning 3, wind morning 4"
  })
}

test "after a power cut, the loops are still there, and the next run only draws the rest"
    with scenarios {
  in_studio(() => {
    _ = start_command(command("--renderer good --in 10m"))
    wait(95s)
    scenarios.power_loss()
    expect on_air() == "rain morning 5, wind morning 4" and saved_playlist()?.is_final == false
    expect run_command(command("--renderer good --in 80s")).exit_code == 0
    expect on_air() == "rain morning 9, wind morning 7"
  })
}

test "a signal during a restart loses no loop" with scenarios {
  signal_after = 100ms * each(1..8)
  in_studio(() => {
    expect run_command(command("--renderer good --in 80s")).exit_code == 0
    scenarios.set_disk_fault(:slow(200ms))
    process = start_command(command("--renderer good --in 1h"))
    wait(signal_after)
    process.signal(:term)
    expect process.wait_for_exit(5s) is not none
    expect on_air() == "rain morning 3, wind morning 4"
  })
}

test "a restart draws only the rest of a new loop, even if what's stored makes no loop yet"
    with scenarios {
  in_studio(() => {
    expect run_command(command("--renderer good --in 80s")).exit_code == 0
    write_file("in/{noon}", "noon")
    _ = start_command(command("--renderer good --in 10m"))
    wait(25s)
    scenarios.power_loss()
    scenarios.remove_file(rain_files().reversed()[1])

    expect run_command(command("--renderer good --in 30s")).exit_code == 0
    expect on_air() == "rain noon 3, wind morning 4"
  })
}

test "a restart goes on without a playlist that's absent or can't be read" with scenarios {
  harm = each("absent", "empty", "cut off", "other JSON", "no permission")
  in_studio(() => {
    draw_and_remove_key_times()
    path = "out/playlist.json"
    whole = read_file(path) else panic("the run saved it")
    match harm {
      "absent" => scenarios.remove_file(path)
      "empty" => write_file(path, "")
      "cut off" => write_file(path, whole[..whole.size / 2])
      "other JSON" => write_file(path, two_maps)
      else =>
        scenarios.main_host().run_function(() => file_details.chmod("out/playlist.json", 0o200))
    }

    result = run_command(command("--renderer good --in 0s"))
    expect result.exit_code == 1 and result.stdout.starts_with("rain: MISSING\nwind: 4 frames")
    expect result.stderr.count("can't read the last playlist")
      == if harm == "absent" { 0 } else { 1 }
  })
}

test "what a renderer left behind can't stop the next run" with scenarios {
  in_studio(() => {
    write_file("out/.unfinished-frames/locked/part", "")
    scenarios.main_host().edit_disk(disk => disk.denied.push("out/.unfinished-frames/locked/part"))
    result = run_command(command("--renderer good --in 80s"))
    expect result.exit_code == 0 and result.stderr.contains("can't remove unfinished frames")
  })
}

test "one unreadable picture doesn't stop a restart" with scenarios {
  in_studio(() => {
    expect run_command(command("--renderer good --in 200s")).exit_code == 0
    file = stored_frames(0)[1]
    scenarios.main_host().run_function(() => file_details.chmod(system.any_path(file), 0))

    result = run_command(command("--renderer good --in 0s"))
    expect result.exit_code == 0 and result.stderr.contains(file)
    expect on_air() == "rain morning 5, wind morning 7"

    expect run_command(command("--renderer good --in 20s")).exit_code == 0
    expect on_air() == "rain morning 9, wind morning 7"
  })
}

test "whatever can't be read among one map's frames is logged, and the work goes on"
    with scenarios {
  // The names in the path of the map's folder, the forecast's folder or a picture.
  depth = each(3, 4, 5)
  harm = each("no permission", "no lookup", "wrong kind")
  in_studio(() => {
    expect run_command(command("--renderer good --in 80s")).exit_code == 0
    place = stored_frames(0)[1].split('/').list()[..depth].join("/")
    if harm == "no lookup" {
      scenarios.main_host().edit_disk(disk => disk.denied.push(place))
    }

    scenarios.main_host().run_function(() => {
      path = system.any_path(place)
      if harm == "no permission" { file_details.chmod(path, 0) }
      if harm == "wrong kind" {
        io.rename(path, "elsewhere")
        if depth == 5 { io.make_folders(path) } else { io.save(path, "not a folder") }
      }
    })

    result = run_command(command("--renderer good --in 0s"))
    expect result.exit_code == 1 and result.stderr.contains(place)
    expect on_air() == "rain {if depth == 5 { "morning 2" } else { "missing" }}, wind morning 4"

    _ = run_command(command("--renderer good --in 150s"))
    expect on_air().ends_with("wind morning 7")
  })
}

test "an old forecast's frames don't delay a restart, however slow they are to read"
    with scenarios {
  is_signaled = each(false, true)
  in_studio(() => {
    expect run_command(command("--renderer good --in 80s")).exit_code == 0
    old_folder = stored_frames(0)[0].cut_last('/').0
    write_file("in/{noon}", "noon")
    expect run_command(command("--renderer good --in 80s")).exit_code == 0
    scenarios.remove_file("out/playlist.json")

    scenarios.set_disk_fault(:stalled(old_folder), optional: true)
    process = start_command(command("--renderer good --in {if is_signaled { "1h" } else { "6s" }}"))
    wait(500ms)
    if is_signaled { process.signal(:term) }
    _ = process.wait_for_exit(2s)
    expect on_air() == "rain noon 3, wind noon 4" and saved_playlist()?.is_final == true
  })
}

// One forecast's stored frames. The numbers pick those that are absent, and those that are damaged.
data Stored { absent: FramePicks, damaged: FramePicks }

type StoredForecasts = List<Stored> where 2 <= it.size <= 6

fn picks(numbers: [u8], map: WeatherMap, frame: Int) -> Bool {
  numbers.any(number => Int(number) % map.frame_count() == frame)
}

test "a restart airs the best stored loop, and waits for nothing that couldn't affect it" (
  count: FrameCount,
  wanted: FrameCount,
  archive: StoredForecasts,
  slow_number: u8,
) with scenarios {
  map = samples.hourly("rain", count, min(wanted, count))
  in_studio(() => {
    write_file("show.json", json.encode(Show { maps: [map] }))
    var needless = List<Text>(), longest_newer = 0
    for version, stored in reverse archive {
      folder = "out/frames/rain/20200106T1{version}00Z.grib2@0@2_0"
      write_file("{folder}/notes.txt", "so that the folder is there even with no frames")
      if longest_newer >= map.min_frames { needless.push(folder) }

      // The pictures don't matter either if they'd be no use even if all of them were whole.
      is_of_use = longest_loop(map, frame => not picks(stored.absent, map, frame)) > longest_newer
      for frame in 0..count {
        if picks(stored.absent, map, frame) { continue }
        path = "{folder}/{forecasts.stamp(map.time_of(frame))}.png"
        whole = picture("rain v{version} {map.time_of(frame)}")
        write_file(path, if picks(stored.damaged, map, frame) { whole[1..] } else { whole[..] })
        if not is_of_use { needless.push(path) }
      }

      length = longest_loop(map, frame => not picks(stored.absent + stored.damaged, map, frame))
      longest_newer = max(longest_newer, length)
    }

    expected = best_whole_loop(map, archive.size)
    if not needless.is_empty() {
      scenarios.set_disk_fault(:stalled(needless[Int(slow_number) % needless.size]), optional: true)
    }

    _ = start_command(command("--renderer good --in 6s")).wait_for_exit(2s)
    expect on_air() == expected and saved_playlist()?.is_final == true
  })
}
