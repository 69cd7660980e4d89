// These tests run the real main on a simulated machine.
import server/scenarios { run_command, write_file }
import ./synthetic

fn with_tool(scene: fn()) { scenarios.run(main, autostart: false, scene) }

test "lists a frame, and refuses one that's cut short" with scenarios {
  with_tool(() => {
    file = synthetic.flat(32, 32, 100).file()
    write_file("a.fits", file)
    write_file("b.fits", file[..file.size - 1])
    expect run_command("a.fits").stdout == "a.fits 102400 0\n"
    expect run_command("b.fits").stderr.contains("cut short")
  })
}
