// Renderers that fail, hang or start slowly.
import json
import server/scenarios { run_command, start_command, wait, write_file }
import ../samples { picture }
import ../show { Show }
import ./studio { command, in_studio, morning, noon, on_air, one_map }

test "one good renderer is enough, whatever the other does" with scenarios {
  other = each("broken", "silent", "stuck", "cut-off")
  in_studio(() => {
    expect run_command(command("--renderer {other}-first --renderers 2 --in 200s")).exit_code == 0
    expect on_air() == "rain morning 9, wind morning 7"
  })
}

test "a renderer that hangs doesn't keep a map with one frame off the air" with scenarios {
  in_studio(() => {
    write_file("show.json", one_map.replace("T20:", "T18:").replace(": 2,", ": 1,"))
    _ = run_command(command("--renderer stuck-first --renderers 2 --in 100s"))
    expect on_air() == "rain morning 1"
  })
}

test "a faulty renderer doesn't lead a good one to an older forecast" with scenarios {
  in_studio(() => {
    write_file("in/{noon}", "noon")
    _ = run_command(command("--renderer fails-after-5-first --renderers 2 --in 90s"))
    expect on_air() == "rain noon 3, wind noon 4"
  })
}

test "a forecast that arrives during a brief outage airs, if the renderers together have time"
    with scenarios {
  in_studio(() => {
    write_file("show.json", json.encode(Show { maps: [samples.hourly("rain", 289, 19)] }))
    process = start_command(command("--renderer good --renderers 8 --in 170s --margin 0s"))
    wait(35s)
    write_file("in/{noon}", "noon")
    wait(10s)
    write_file("outage", "")
    wait(10s)
    scenarios.remove_file("outage")
    expect process.wait_for_exit(2m) == 0 and on_air().starts_with("rain noon")
    expect process.stderr().count("didn't draw") == 8
  })
}

test "a slow first frame doesn't cost the opening map its loop" with scenarios {
  maps = ["rain", "wind", "snow", "hail"].map(name => samples.hourly(name, 7, 7))
  in_studio(() => {
    // The first frame takes 100 s more, and after that there's time for three maps.
    write_file("show.json", json.encode(Show { maps }))
    expect run_command(command("--renderer cold --in 315s --margin 0s")).exit_code == 1
    expect on_air() == "rain morning 7, wind morning 7, snow morning 7, hail missing"
  })
}

test "a map that can't be drawn from any forecast doesn't keep the next off the air"
    with scenarios {
  habit = each("fails-after-10", "stuck")
  in_studio(() => {
    for day in 1..=4 { write_file("in/2020010{day}T0600Z.grib2", "stale") }
    _ = run_command(command("--renderer {habit}-on-rain --frame-timeout 20s --in 100s"))
    expect on_air() == "rain missing, wind morning 4"
  })
}

test "one hang doesn't keep a map off the air while another is smoothed" with scenarios {
  in_studio(() => {
    // Rain takes 30 s, the hang 60 s, a frame during the pause 10 s, and wind 40 s.
    _ = run_command(command("--renderer stuck-once-on-wind --frame-timeout 1m --in 150s"))
    expect on_air() == "rain morning 3, wind morning 4"
  })
}

test "a frame that hangs wherever it's drawn doesn't take every renderer with it" with scenarios {
  in_studio(() => {
    _ = run_command(command("--renderer stuck-on-rain-18 --renderers 2 --in 120s"))
    expect on_air() == "rain missing, wind morning 4"
  })
}

test "with no good renderer, an honest playlist still comes on time" with scenarios {
  (renderer, reason) = each(
    ("broken", "it exited with 1"),
    ("broken", "out of ink"),
    ("silent", "it wrote no picture"),
    ("stuck", "it took too long"),
    ("cut-off", "its picture isn't a whole PNG"),
  )
  in_studio(() => {
    process = start_command(command("--renderer {renderer} --frame-timeout 20s --in 1m"))
    expect process.wait_for_exit(56s) == 1 and process.stderr().contains(reason)
    expect process.stdout() == "rain: MISSING\nwind: MISSING\n"
  })
}
