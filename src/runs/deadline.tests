// What's delivered, and when, at the deadline or after a signal.
import server/scenarios { run_command, start_command, wait, write_file }
import ./studio { command, in_studio, morning, on_air, saved_playlist, two_maps }

test "with enough time, every frame is drawn" with scenarios {
  in_studio(() => {
    result = run_command(command("--renderer good --renderers 2 --in 100s"))
    expect result.exit_code == 0 and on_air() == "rain morning 9, wind morning 7"
    expect result.stdout.starts_with("rain: 9 frames 1h apart (100% smooth), forecast ")
  })
}

test "the deadline leaves whole passes" with scenarios {
  (seconds, exit_code, expected) = each(
    (0, 1, "rain missing, wind missing"),
    (30, 1, "rain morning 2, wind missing"),
    (40, 1, "rain morning 3, wind missing"),
    (60, 1, "rain morning 3, wind morning 2"),
    (80, 0, "rain morning 3, wind morning 4"),
    (110, 0, "rain morning 5, wind morning 4"),
  )
  in_studio(() => {
    expect run_command(command("--renderer good --in {seconds}s")).exit_code == exit_code
    expect on_air() == expected and saved_playlist()?.is_final == true
  })
}

test "a map that can't be usable in time gives way, once a second frame has shown that"
    with scenarios {
  in_studio(() => {
    write_file("show.json", two_maps.replace("\"min_frames\": 3", "\"min_frames\": 5"))
    expect run_command(command("--renderer good --in 40s")).exit_code == 1
    expect on_air() == "rain morning 2, wind morning 1"
  })
}

test "the work stops at the margin before a given airtime" with scenarios {
  in_studio(() => {
    airtime = Clock.now() + 100s
    process = start_command(command("--renderer good --airtime {airtime} --margin 25s"))
    expect process.wait_for_exit(74s) is none
    expect process.wait_for_exit(2s) == 0 and on_air() == "rain morning 3, wind morning 4"
    expect saved_playlist()?.airtime == airtime
  })
}

test "setting the clock forward brings the deadline with it" with scenarios {
  in_studio(() => {
    process = start_command(command("--renderer good --in 1h"))
    wait(75s)
    scenarios.move_clock(1h)
    expect process.wait_for_exit(3s) == 0 and on_air() == "rain morning 3, wind morning 4"
  })
}

test "a signal delivers what there is at once" with scenarios {
  in_studio(() => {
    process = start_command(command("--renderer good --in 1h"))
    wait(75s)
    process.signal(each(:int, :term, :hup))
    expect process.wait_for_exit(2s) is not none
    expect on_air() == "rain morning 3, wind morning 4" and saved_playlist()?.is_final == true
    expect process.stdout().starts_with("rain: 3 frames 4h apart (33% smooth)")
  })
}

test "a full disk only delays the work, unless it's still full at the deadline" with scenarios {
  is_mended = each(true, false)
  in_studio(() => {
    process = start_command(command("--renderer good --in 10m"))
    wait(35s)
    scenarios.set_disk_fault(:full, checks_next_run: false)
    wait(1m)
    if is_mended { scenarios.set_disk_fault(:ok) }
    outcome = (process.wait_for_exit(10m) else panic("it ends at the deadline"), on_air())
    expect outcome
      == if is_mended {
        (0, "rain morning 9, wind morning 7")
      } else {
        (3, "rain morning 3, wind missing")
      }
  })
}

test "a rush of frames onto a slow disk doesn't make the playlist late" with scenarios {
  seconds = each(16..32)
  in_studio(() => {
    process = start_command(command("--renderer good --renderers 16 --in {seconds}s"))
    wait(5s)
    scenarios.set_disk_fault(:slow(300ms))
    expect process.wait_for_exit(1s * (seconds - 5)) is not none
    expect saved_playlist()?.is_final == true and on_air().starts_with("rain morning")
  })
}

test "a forecast folder that stops answering doesn't make the playlist late" with scenarios {
  in_studio(() => {
    process = start_command(command("--renderer good --in 100s"))
    wait(75s)
    scenarios.set_disk_fault(:stalled("in"))
    expect process.wait_for_exit(24s) == 0
    expect on_air() == "rain morning 3, wind morning 4" and saved_playlist()?.is_final == true
  })
}

test "whenever the forecasts hang, the run can still end, or carry on once they're back"
    with scenarios {
  // At 0 s it hangs as it starts, at 5 s as it polls, and at 9.5 s as it collects a frame.
  hangs_at = each(0s, 5s, 9.5s)
  ending = each("deadline", "signal", "recovery")
  in_studio(() => {
    if hangs_at == 0s { scenarios.set_disk_fault(:stalled("in")) }
    process = start_command(command("--renderer blind --in 5m"))
    wait(hangs_at)
    if hangs_at > 0s { scenarios.set_disk_fault(:stalled("in")) }
    wait(1m - hangs_at)

    if ending == "signal" { process.signal(:term) }
    if ending == "recovery" { scenarios.set_disk_fault(:ok) }
    expect process.wait_for_exit(if ending == "signal" { 2s } else { 237s }) is not none
    expect saved_playlist()?.is_final == true
    expect on_air()
      == if ending == "recovery" {
        "rain blind 9, wind blind 7"
      } else {
        "rain missing, wind missing"
      }
  })
}
