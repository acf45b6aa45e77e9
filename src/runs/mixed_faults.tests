// A usable loop stays on the air through faults of many kinds.
import server/scenarios { read_file, run_command, start_command, wait, write_file }
import ./models { Seconds }
import ./studio { command, in_studio, morning, noon, on_air, one_map, saved_playlist }

test "whatever fails during a replacement, a usable loop stays on the air" with scenarios {
  in_studio(() => {
    write_file("show.json", one_map)
    expect run_command(command("--renderer good --renderers 2 --in 30s")).exit_code == 0
    write_file("in/{noon}", "noon")
    result = simulate(() => run_command(command("--renderer quick --renderers 2 --in 9s")))

    // The one exception is a loop that the disk won't read, which counts as not drawn.
    expect on_air() is "rain morning 3" | "rain noon 2" | "rain noon 3"
      or result.stderr.lines()
        .any(line => line.starts_with("can't read") and line.contains("out/frames/rain"))

    expect run_command(command("--renderer good --renderers 2 --in 30s")).exit_code == 0
    expect on_air() == "rain noon 3"
  })
}

type Issue = morning | noon

fn Issue.path(self) -> Text { "in/{if self is :morning { morning } else { noon }}" }

type Happening =
  | seconds_pass(Seconds)
  | arrives(Issue)
  | is_damaged(Issue)
  | is_withdrawn(Issue)
  | power_cut

type Happenings = List<Happening> where it.size <= 10

// Checks the playlist, and that no map's usable loop has been lost or got older since last time.
fn check_progress(edit issue_times: Map<Text, Moment>) {
  _ = on_air()
  var latest = Map<Text, Moment>()
  for entry in saved_playlist()?.maps else [] {
    if entry.status is :usable and entry.animation is some(animation) {
      latest[entry.name] = animation.issued
    }
  }

  expect issue_times.all((name, before) => latest.get(name) is some(now) and now >= before)
  issue_times = latest
}

test "whatever happens in an evening, loops are kept and the playlist is on time" (
  happenings: Happenings,
  habit: u8,
) with scenarios {
  renderer = ["good", "broken", "silent", "stuck", "cut-off"][habit % 5]
  in_studio(() => {
    airtime = Clock.now() + 50s * (happenings.size + 1)
    arguments = command("--renderer {renderer}-first --renderers 3 --airtime {airtime}")
    var process = start_command(arguments), issue_times = Map<Text, Moment>()
    for number, happening in happenings {
      match happening {
        :seconds_pass(seconds) => wait(1s * seconds)
        :arrives(issue) => write_file(issue.path(), "version{number}")
        :is_damaged(issue) => write_file(issue.path(), "damaged")
        :is_withdrawn(issue) => if read_file(issue.path()) is not none {
          scenarios.remove_file(issue.path())
        }
        :power_cut => {
          scenarios.power_loss()
          process = start_command(arguments)
        }
      }

      wait(7s)
      check_progress(edit issue_times)
    }

    expect process.wait_for_exit(airtime - Clock.now()) is not none
    check_progress(edit issue_times)
    expect saved_playlist()?.is_final == true
    expect process.exit_code() == if issue_times.size == 2 { 0 } else { 1 }
  })
}
