// Clearing out old frames, with --keep.
import sim
import server/scenarios { read_file_bytes, run_command, start_command, wait, write_file }
import ../forecasts
import ../samples { picture }
import ./studio {
  command, in_studio, morning, noon, on_air, one_map, saved_playlist, stored_frames,
}

// Stores pictures from an old forecast, for a map that isn't in the show, and returns their paths.
fn store_hail(count: Int, day: Int = 1) -> List<Text> {
  List.filled_by(count, hour => {
    shown_time = samples.midnight + 1h * hour
    path = "out/frames/hail/2020010{day}T0000Z.txt@0@2_0/{forecasts.stamp(shown_time)}.png"
    write_file(path, picture("hail"))
    path
  })
}

fn count_gone(paths: [Text]) -> Int { paths.count(path => read_file_bytes(path) is none) }

test "--keep clears a loop once it has been replaced, and says so last" with scenarios {
  in_studio(() => {
    expect run_command(command("--renderer good --in 80s")).exit_code == 0
    replaced = stored_frames(0) + stored_frames(1)
    write_file("in/{noon}", "noon")

    // Both forecasts are years old, but there's only time for a new loop of rain.
    first = run_command(command("--renderer good --in 40s --keep 24h"))
    expect first.exit_code == 0 and first.stdout.lines()[2..] == ["cleared 3 old frames"]
    expect on_air() == "rain noon 3, wind morning 4" and count_gone(replaced) == 3

    second = run_command(command("--renderer good --in 50s --keep 24h"))
    expect second.exit_code == 0 and second.stdout.lines()[2..] == ["cleared 4 old frames"]
    expect on_air() == "rain noon 3, wind noon 4" and count_gone(replaced) == 7
  })
}

test "a run whose deadline has passed clears too, by the age at airtime" with scenarios {
  (option, gone, ending) = each(
    ("", 0, ""),
    ("--keep 24h", 0, "cleared 0 old frames\n"),
    ("--keep 86399s", 1, "cleared 1 old frame\n"),
  )
  in_studio(() => {
    hail = store_hail(1)
    result = run_command(command("--renderer good --airtime 2020-01-02T00:00:00Z {option}"))
    expect result.exit_code == 1 and result.stdout == "rain: MISSING\nwind: MISSING\n{ending}"
    expect count_gone(hail) == gone
  })
}

test "a picture that can't be deleted is logged, and doesn't change the exit code" with scenarios {
  in_studio(() => {
    hail = store_hail(3)
    scenarios.main_host().edit_disk(disk => disk.denied.push(hail[1]))
    result = run_command(command("--renderer good --in 80s --keep 24h"))
    expect result.exit_code == 0 and result.stderr.contains(hail[1])
    expect result.stdout.ends_with("\ncleared 2 old frames\n")
  })
}

test "a run that a signal stops clears nothing, even if its deadline had passed" with scenarios {
  (airtime_in, signal_after) = each(("1h", 75s), ("0s", 300ms))
  in_studio(() => {
    hail = store_hail(2)
    scenarios.set_disk_fault(:slow(200ms))
    process = start_command(command("--renderer good --in {airtime_in} --keep 24h"))
    wait(signal_after)
    process.signal(each(:int, :term, :hup))
    expect process.wait_for_exit(5s) is not none and saved_playlist()?.is_final == true
    expect process.stdout().lines().size == 2 and count_gone(hail) == 0
  })
}

test "a signal during clearing stops it, and what had gone is counted" with scenarios {
  gone_before = each(2, 4)
  in_studio(() => {
    hail = [1, 2, 3, 4].flat_map(day => store_hail(2, day))
    scenarios.set_disk_fault(:slow(200ms))
    process = start_command(command("--renderer good --in 0s --keep 24h"))
    while count_gone(hail) < gone_before { wait(100ms) }
    process.signal(:term)
    expect process.wait_for_exit(2s) == 143 and count_gone(hail) == gone_before
    expect process.stdout().ends_with("\ncleared {gone_before} old frames\n")
    expect process.stderr() == ""

    // No emptied folder was left behind.
    _ = run_command(command("--renderer good --in 0s --keep 24h"))
    expect not scenarios.main_host().edit_disk(disk => disk.is_folder("out/frames"))
  })
}

test "a run that can't save its final playlist clears nothing" with scenarios {
  in_studio(() => {
    hail = store_hail(2)
    write_file("out/playlist.json/in-the-way", "")
    result = run_command(command("--renderer good --in 0s --keep 24h"))
    expect result.exit_code == 3 and result.stdout == "" and count_gone(hail) == 0
  })
}

test "whatever fails while clearing, the playlist's pictures stay and the count is true"
    with scenarios {
  has_errors = each(false, true)
  in_studio(() => {
    write_file("show.json", one_map)
    expect run_command(command("--renderer good --in 40s")).exit_code == 0
    stored = stored_frames(0) + store_hail(2)
    left_out: List<sim.FaultKind> = if has_errors { [] } else { [:error] }
    result =
      simulate(except: left_out, () => run_command(command("--renderer good --in 0s --keep 24h")))

    // This checks every picture that's listed. Errors in reading can keep a loop out of the
    // playlist.
    aired = on_air()
    expect has_errors or aired == "rain morning 3"

    if result.stdout.cut_text("cleared ") is (_, some(rest)) {
      expect rest.cut(' ').0.to_int() == count_gone(stored)
    }
  })
}
