// Forecasts that arrive, are corrected, are damaged or are still being downloaded.
import file_details
import io
import json
import system { FileTime }
import server/scenarios { run_command, start_command, wait, write_file }
import ../samples { picture }
import ../show { Show }
import ./models { Seconds }
import ./studio { command, in_studio, morning, noon, on_air, one_map }

test "the work begins when the first forecast arrives" with scenarios {
  in_studio(() => {
    scenarios.remove_file("in/{morning}")
    write_file("in/latest.grib2", "misnamed")
    process = start_command(command("--renderer good --in 5m"))
    wait(1m)
    expect on_air() == "rain missing, wind missing"
    write_file("in/{noon}", "noon")
    expect process.wait_for_exit(5m) == 0 and on_air() == "rain noon 9, wind noon 7"
    expect process.stderr().count("ignoring latest.grib2") == 1
  })
}

test "a newer forecast replaces a loop only once it's usable" with scenarios {
  in_studio(() => {
    process = start_command(command("--renderer good --in 10m"))
    wait(200s)
    write_file("in/{noon}", "noon")
    wait(25s)
    expect on_air() == "rain morning 9, wind morning 7"
    wait(10s)
    expect on_air() == "rain noon 3, wind morning 7"
    expect process.wait_for_exit(10m) == 0 and on_air() == "rain noon 9, wind noon 7"
  })
}

test "a forecast that comes too late doesn't stop the loops from being smoothed" with scenarios {
  in_studio(() => {
    process = start_command(command("--renderer good --in 100s"))
    wait(65s)
    write_file("in/{noon}", "noon")
    expect process.wait_for_exit(1m) == 0 and on_air() == "rain morning 5, wind morning 4"
  })
}

test "a damaged forecast gives way to the one before" with scenarios {
  in_studio(() => {
    write_file("in/{noon}", "damaged")
    result = run_command(command("--renderer good --in 10m"))
    expect result.exit_code == 0 and on_air() == "rain morning 9, wind morning 7"
    expect result.stderr.contains("from {noon}: it exited with 1")
  })
}

test "a forecast that always fails doesn't stop many renderers from smoothing the old loop"
    with scenarios {
  in_studio(() => {
    write_file("show.json", json.encode(Show { maps: [samples.hourly("rain", 289, 19)] }))
    process = start_command(command("--renderer good --renderers 8 --in 170s --margin 0s"))
    wait(35s)
    write_file("in/{noon}", "damaged")
    expect process.wait_for_exit(3m) == 0 and on_air() == "rain morning 73"
  })
}

test "a renderer isn't started again and again for a forecast folder that has gone" with scenarios {
  in_studio(() => {
    process = start_command(command("--renderer good --in 5m"))
    wait(5s)
    scenarios.main_host().run_function(() => io.rename("in", "elsewhere"))
    expect process.wait_for_exit(5m) == 1
    expect process.stderr().count("didn't draw") == 1
  })
}

test "a forecast that's corrected under the same name isn't mixed with the original"
    with scenarios {
  seconds = each(5, 15, 25, 75, 155)
  in_studio(() => {
    process = start_command(command("--renderer good --renderers 2 --in 5m"))
    wait(1s * seconds)
    write_file("in/{morning}", "corrected")
    while process.wait_for_exit(5s) is none { _ = on_air() }
    expect on_air() == "rain corrected 9, wind corrected 7"
  })
}

// Writes a file as a copying tool that keeps dates would, either in place or by a rename.
fn copy_in(path: Text, contents: Text, modified: Moment, is_renamed: Bool = true) {
  scenarios.main_host().run_function(() => {
    target = system.any_path(path)
    file: Path = if is_renamed { "incoming" } else { target }
    io.open_to_write(file).write_at(0, contents)
    file_details.set_times(file, FileTime.of(modified), FileTime.of(modified))
    io.sync(file)
    if is_renamed { io.rename(file, target) }
  })
}

test "a correction with the same size and modification time isn't mixed in" with scenarios {
  in_studio(() => {
    copy_in("in/{morning}", "first", samples.midnight)
    process = start_command(command("--renderer good --in 5m"))
    wait(15s)
    copy_in("in/{morning}", "fixed", samples.midnight)
    expect process.wait_for_exit(5m) == 0 and on_air() == "rain fixed 9, wind fixed 7"
  })
}

test "a correction with an earlier modification time is drawn" with scenarios {
  in_studio(() => {
    copy_in("in/{morning}", "first", samples.midnight)
    process = start_command(command("--renderer good --in 5m"))
    wait(75s)
    copy_in("in/{morning}", "fixed", samples.midnight - 24h)
    expect process.wait_for_exit(5m) == 0 and on_air() == "rain fixed 9, wind fixed 7"
  })
}

type Offset = Int where -1 <= it <= 1

data Version {
  years_off: Offset,  // its modification time
  is_renamed: Bool,
  has_other_extension: Bool,
  is_between_runs: Bool,
  seconds_later: Seconds,
}

type Versions = List<Version> where 1 <= it.size <= 4

test "however a forecast's versions are copied in, none are mixed and the last one airs" (
  versions: Versions,
) with scenarios {
  in_studio(() => {
    write_file("show.json", one_map)
    start = Clock.now()
    arguments = command("--renderer good --airtime {start + 5m}")
    var process = start_command(arguments)
    for number, version in versions {
      wait(1s + 1s * version.seconds_later)
      if version.is_between_runs { scenarios.power_loss() }
      name = if version.has_other_extension { noon.replace("grib2", "nc") } else { noon }
      copy_in("in/{name}", "v{number}", start + 24h * (365 * version.years_off), version.is_renamed)
      if version.is_between_runs { process = start_command(arguments) }
      _ = on_air()
    }

    while process.wait_for_exit(5s) is none { _ = on_air() }
    expect on_air() == "rain v{versions.size - 1} 3"

    // The order is the same for a later run, which has only the stored frames to go by.
    _ = run_command(command("--renderer broken --in 0s"))
    expect on_air() == "rain v{versions.size - 1} 3"
  })
}

test "a loop that was stored without a change time airs until it's replaced, and isn't added to"
    with scenarios {
  modified = Clock.now() + each(-24h, 24h)
  in_studio(() => {
    write_file("show.json", one_map)
    copy_in("in/{morning}", "fixed", modified)
    for hour in [18, 20] {
      write_file(
        "out/frames/rain/{morning}@{FileTime.of(modified)}@5/20200106T{hour}00Z.png",
        picture("rain first 2020-01-06T{hour}:00:00.000Z"),
      )
    }

    expect run_command(command("--renderer good --in 20s")).exit_code == 0
    expect on_air() == "rain first 2"
    expect run_command(command("--renderer good --in 30s")).exit_code == 0
    expect on_air() == "rain fixed 3"
  })
}

// Keeps rewriting the noon forecast for this long.
fn download(contents: Str, pause: Duration, time: Duration) {
  for _ in 0..time / pause {
    write_file("in/{noon}", contents)
    wait(pause)
  }
}

test "a download in progress doesn't take the renderers from a sound forecast" with scenarios {
  begins_at = each(0s, 75s)
  in_studio(() => {
    if begins_at == 0s { write_file("in/{noon}", "partial") }
    process = start_command(command("--renderer good --in 180s"))
    wait(begins_at + 4500ms * each(0, 1))
    download("partial", 500ms, 180s)
    expect process.exit_code() == 0 and on_air() == "rain morning 9, wind morning 7"
  })
}

type PauseMs = Int where 200 <= it <= 1999
type Renderers = Int where 1 <= it <= 3

test "any download costs each renderer one frame at most, and airs once it's whole" (
  begins_after: Seconds,
  pause_ms: PauseMs,
  renderers: Renderers,
  is_drawable: Bool,
) with scenarios {
  in_studio(() => {
    process = start_command(command("--renderer good --renderers {renderers} --in 10m"))
    wait(1s * begins_after)

    // The two maps have 16 frames between them.
    time_for_all = 10s * 16.ceil_div(renderers)
    download(
      if is_drawable { "partial" } else { "damaged" },
      1ms * pause_ms,
      time_for_all + 13s - 1s * begins_after,
    )
    expect on_air() == "rain morning 9, wind morning 7"

    write_file("in/{noon}", "noon")
    wait(time_for_all + 4s)
    expect on_air() == "rain noon 9, wind noon 7"
    expect process.stderr().count("didn't draw") <= renderers
  })
}

test "a frame that's lost to a download doesn't count as a second failure" with scenarios {
  contents = each("partial", "damaged")
  in_studio(() => {
    process = start_command(command("--renderer stuck-once-on-wind --frame-timeout 1m --in 150s"))

    // Wind hangs until 90 s, and is then tried from a file that hasn't yet been seen to change.
    wait(80s)
    write_file("in/{noon}", contents)
    wait(15s)
    download(contents, 500ms, 1m)
    expect process.exit_code() == 0 and on_air() == "rain morning 3, wind morning 4"
  })
}
