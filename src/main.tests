// Helps the tests in command/ to run the real main on a simulated machine.
import server/scenarios { CommandResult, run_command, write_file }
import ./synthetic { View, field }

// The options that suit most of the frames in cases/.
pub const small = "--radius 6 --search 4"

pub fn with_tool(scene: fn()) {
  scenarios.run(main, autostart: false, files: [("stars", synthetic.marks_text)], scene)
}

// Each frame is a two-minute exposure that starts this many minutes after 21:00.
pub fn write_frame(name: Str, minute: Int, view: View = View {}) {
  write_file(name, field(view).file(["DATE-OBS= '2027-01-06T21:{minute.zero_pad(2)}:00'"]))
}

// The test frames are small, so they need a small radius.
pub fn skycull(arguments: Str) -> CommandResult {
  run_command("--stars stars --radius 10 --search 8 {arguments}")
}

// Returns the report's line for a frame.
pub fn line_for(name: Str, result: CommandResult) -> Text {
  result.stdout.lines().first_where(line => line.starts_with("{name} ")) else panic("no such line")
}

// `files` is usually a folder of cases/, which has some small frames from the owner.
pub fn expect_run(files: [(Str, [u8])], arguments: Str, expected: CommandResult) {
  with_tool(() => {
    for (name, bytes) in files { write_file(name, bytes) }
    expect run_command(arguments) == expected
  })
}

// The same for a run that succeeds with the folder's own marks.
pub fn expect_report(files: [(Str, [u8])], arguments: Str, stdout: Str) {
  expect_run(files, "--stars stars.txt {arguments}", CommandResult { stdout })
}
