// Pictures that are deleted or damaged during a run.
import io
import json
import server/scenarios { read_file, run_command, start_command, wait, write_file }
import ../samples { picture }
import ../show { Show }
import ./models { FrameCount, FramesDrawn, MinFrames, best_whole_loop, is_usable_for }
import ./studio {
  command, draw_and_remove_key_times, in_studio, morning, noon, on_air, rain_files, saved_playlist,
  stored_frames,
}

type Harm = deleted | emptied | all_deleted

fn Harm.befall(self, file: Str) {
  match self {
    :deleted => scenarios.remove_file(file)
    :emptied => write_file(file, "")
    :all_deleted => scenarios.main_host().run_function(() => io.remove_tree("out/frames"))
  }
}

test "a picture that's lost during a run is logged, leaves the playlist and is drawn again"
    with scenarios {
  harm = each(Harm.all)
  in_studio(() => {
    process = start_command(command("--renderer good --renderers 2 --in 200s"))
    wait(90s)
    file = stored_frames(0)[1]
    harm.befall(file)
    wait(3s)
    expect process.stderr().count(file) == 1
    expect on_air()
      == if harm is :all_deleted {
        "rain missing, wind missing"
      } else {
        "rain morning 5, wind morning 7"
      }

    expect process.wait_for_exit(200s) == 0 and on_air() == "rain morning 9, wind morning 7"
  })
}

test "a new loop that has lost a picture doesn't replace the old one, even for a moment"
    with scenarios {
  in_studio(() => {
    expect run_command(command("--renderer good --in 80s")).exit_code == 0
    write_file("in/{noon}", "noon")
    process = start_command(command("--renderer good --in 50s"))
    wait(15s)
    scenarios.remove_file(rain_files().last() else panic("noon's first frame is stored"))
    while process.wait_for_exit(100ms) is none { expect not on_air().starts_with("rain missing") }
    expect on_air() == "rain noon 3, wind morning 4"
    expect process.stderr().count("rain: 3 frames") == 2
  })
}

test "loops come back with their pictures, though they can't be drawn again" with scenarios {
  in_studio(() => {
    expect run_command(command("--renderer good --in 80s")).exit_code == 0
    process = start_command(command("--renderer broken --in 1m"))
    wait(5s)
    scenarios.main_host().run_function(() => io.rename("out/frames", "elsewhere"))
    wait(5s)
    expect on_air() == "rain missing, wind missing"
    scenarios.main_host().run_function(() => io.rename("elsewhere", "out/frames"))
    expect process.wait_for_exit(1m) == 0 and on_air() == "rain morning 3, wind morning 4"
    expect process.stderr().count("it's gone") == 7
  })
}

test "the last playlist's loop is there to fall back on, though a newer one aired at first"
    with scenarios {
  in_studio(() => {
    draw_and_remove_key_times()
    last = read_file("out/playlist.json") else panic("the run saved it")
    write_file("in/{noon}", "noon")
    expect run_command(command("--renderer good --in 40s")).exit_code == 0
    write_file("out/playlist.json", last)

    process = start_command(command("--renderer broken --in 1m"))
    wait(5s)
    expect on_air() == "rain noon 3, wind morning 4"
    scenarios.remove_file(stored_frames(0)[1])
    expect process.wait_for_exit(1m) == 0 and on_air() == "rain morning 4, wind morning 4"
  })
}

// The number picks a picture, counting back from the newest forecast's last.
data Loss { harm: Harm, number: u8 }

fn Loss.befall(self) {
  files = rain_files().reversed()
  if not files.is_empty() { @harm.befall(files[Int(@number) % files.size]) }
}

type Losses = List<Loss> where it.size <= 5
type Runs = List<FramesDrawn> where 1 <= it.size <= 3

test "whichever pictures are lost, and however late, what airs is the best that the rest make" (
  count: FrameCount,
  wanted: MinFrames,
  runs: Runs,
  losses: Losses,
  last_loss: Loss,
  is_signaled: Bool,
) with scenarios {
  map = samples.hourly("rain", count, min(wanted, count))
  in_studio(() => {
    write_file("show.json", json.encode(Show { maps: [map] }))
    scenarios.remove_file("in/{morning}")
    for version, frames_drawn in runs {
      write_file("in/20200106T1{version}00Z.grib2", "v{version}")
      _ = run_command(command("--renderer good --margin 0s --in {10 * frames_drawn + 5}s"))
    }

    // This run draws two more frames, and then its renderer goes down.
    deadline = Clock.now() + 45.5s
    process = start_command(command("--renderer good --margin 0s --airtime {deadline}"))
    wait(25s)
    write_file("outage", "")
    for loss in losses {
      loss.befall()
      wait(3s)
      expect on_air() == best_whole_loop(map, runs.size)
    }

    wait(deadline - Clock.now() - 100ms)
    last_loss.befall()
    if is_signaled { process.signal(:term) }
    exit_code = process.wait_for_exit(2s)
    expect on_air() == best_whole_loop(map, runs.size) and saved_playlist()?.is_final == true

    entry = saved_playlist()?.maps[0] else panic("it has been delivered")
    is_usable = entry.animation is some(animation) and is_usable_for(map, animation)
    expect process.stdout() == "{entry.summary(map)}\n"
    expect exit_code == if is_signaled { 143 } else if is_usable { 0 } else { 1 }
  })
}
