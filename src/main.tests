// What's refused at the start. The other tests of whole runs are in runs/, by subject.
import server/scenarios { read_file, run_command, start_command, wait }
import ./runs/studio { command, in_studio, morning, on_air }

test "a mistake in the command or its files is refused at once" with scenarios {
  (arguments, message) = each(
    ("missing.json --forecasts in --out out --renderer good --in 1h", "can't read the show"),
    ("in/{morning} --forecasts in --out out --renderer good --in 1h", "can't read the show"),
    ("show.json --forecasts typo --out out --renderer good --in 1h", "no such file"),
    (command("--in 1h"), "--renderer"),
    (command("--renderer good"), "either --airtime or --in"),
    (command("--renderer good --in 1h --airtime 2020-01-06T18:30:00Z"), "either --airtime or --in"),
    (command("--renderer good --in 1h --frame-timeout 0s"), "more than 0s"),
    (command("--renderer good --in 1h --keep 0s"), "more than 0s"),
    (command("--renderer good --in 1h --keep=-1h"), "has to be a length of time"),
  )
  in_studio(() => {
    result = run_command(arguments)
    expect result.exit_code == 2 and result.stderr.contains(message) and on_air() == "no playlist"
  })
}

test "a renderer that isn't there is refused, unless the deadline has passed" with scenarios {
  in_studio(() => {
    expect run_command(command("--renderer good --in 80s")).exit_code == 0
    last = read_file("out/playlist.json")
    Exec.only_scripts = true

    result = run_command(command("--renderer typo --in 6s"))
    expect result.exit_code == 2
      and result.stdout == ""
      and result.stderr.contains("--renderer typo")
    expect read_file("out/playlist.json") == last
    expect run_command(command("--renderer typo --in 5s")).exit_code == 0
  })
}

test "a second run can't use the same folder" with scenarios {
  in_studio(() => {
    first = start_command(command("--renderer good --in 200s"))
    wait(15s)
    second = run_command(command("--renderer good --in 200s"))
    expect second.exit_code == 2 and second.stderr.contains("another run is using out")
    expect first.wait_for_exit(200s) == 0 and on_air() == "rain morning 9, wind morning 7"
  })
}
