// These tests run the real main on a simulated machine.
import server/scenarios { run_command }

test "a show that's missing or wrong is refused" with scenarios {
  scenarios.run(main, autostart: false, files: [("empty.json", `{"maps": []}`)], () => {
    result = run_command(each("missing.json", "empty.json"))
    expect result.exit_code == 2 and result.stderr.contains("can't read the show")
  })
}
