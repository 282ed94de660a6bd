// These tests run the real main, and the real Python, on a simulated disk.
import server/scenarios { CommandResult, run_command }

test "a file is parsed" with scenarios {
  scenarios.run(main, autostart: false, files: [("a.xml", "<a><b/></a>")], () => {
    expect run_command("a.xml") == CommandResult { stdout: "2 elements\n" }
  })
}
