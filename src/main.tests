// These tests run the real main on a simulated machine.
import server/scenarios { CommandResult, run_command, write_file }
import ./synthetic { field }

fn with_tool(scene: fn()) {
  scenarios.run(main, autostart: false, files: [("stars", synthetic.marks_text)], scene)
}

test "measures a frame" with scenarios {
  with_tool(() => {
    write_file("a.fits", field().file())
    expect run_command("-s stars --radius 10 a.fits").stdout.ends_with("4 stars\n")
  })
}

test "a mistake in the marks stops the run" with scenarios {
  with_tool(() => {
    write_file("bad", "1 2\n3\n")
    expect run_command("-s bad a.fits") == CommandResult {
      exit_code: 2,
      stderr: "skycull: bad: line 2 isn't an x and a y, counted from 1\n",
    }

    expect run_command("-s gone a.fits")
      == CommandResult { exit_code: 2, stderr: "skycull: \"gone\": no such file or folder\n" }
  })
}
