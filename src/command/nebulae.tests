// Stars on slopes, ridges and other glow.
import random
import server/scenarios { CommandResult, run_command, write_file }
import ../main { expect_report, expect_run, line_for, small, with_tool }
import ../synthetic { Spot }

const sloping_night = embed "../cases/slopes/"
const ridge_night = embed "../cases/ridge/"
const nebula_night = embed "../cases/nebula/"

// The report of a night that has one frame of a minute, which is kept.
fn expect_kept_alone(files: [(Str, [u8])], arguments: Str, line: Str, from: Str, to: Str) {
  heading = "Frame".pad_end(line.cut(' ').0.size)
  expect_run(files, arguments, CommandResult {
    stdout: """
      {heading}     Start  Stars  Width  Elong  Sharp  Transp  Noise  Weight  Verdict
      {line}

      Date (UTC)  From      To        Frames  Usable so far  Condition
      2027-01-06  {from}  {to}       1         1m 00s  usable     ##############################

      Kept 1 of 1 frame. 1m 00s of 1m 00s is usable (100%).

      """,
  })
}

test "a sky that brightens toward one side isn't cloud" with scenarios {
  var picture = synthetic.sky(500, 400, 10.0), marks = ""
  for (x, y) in [(110, 120), (370, 105), (250, 230), (130, 290), (330, 280)] {
    picture.add_star(Spot { x: F64(x + 80), y: F64(y), flux: 5e4, width: 3.0, length: 3.0 })
    marks.add("{x + 1} {y + 1}\n")
  }

  for i, edit pixel in picture.pixels { pixel += u16(i % 500 / 2) }

  with_tool(() => {
    write_file("a", picture.file())
    write_file("stars", marks)
    expect line_for("a", run_command("--stars stars a")).contains(" 5/5 ")
  })
}

test "stars on a slope read as on a level sky, and haze and trailing still show" with scenarios {
  expect_report(
    sloping_night,
    "{small} level.fits slope.fits haze.fits trail.fits",
    """
      Frame          Start  Stars  Width  Elong  Sharp  Transp  Noise  Weight  Verdict
      level.fits  21:00:00    6/6   2.98   1.01   11.2    1.00    9.4    1.00  keep
      slope.fits  21:01:05    6/6   2.98   1.01   11.2    1.00    9.4    1.00  keep
      haze.fits   21:02:10    6/6   3.00   1.01   11.0    0.62    9.9       -  haze (transparency 0.62 < 0.7)
      trail.fits  21:03:15    6/6   2.97   1.49    7.6    0.89    9.4       -  trailing (elongation 1.49 > 1.3)

      Date (UTC)  From      To        Frames  Usable so far  Condition
      2027-01-06  21:00:00  21:02:05       2         2m 00s  usable     ##############################
                  21:02:10  21:03:10       1         2m 00s  haze       ...............
                  21:03:15  21:04:15       1         2m 00s  trailing   ...............

      Kept 2 of 4 frames. 2m 00s of 4m 00s is usable (50%).
      Lost 1m 00s (1 frame) to trailing.
      Lost 1m 00s (1 frame) to haze.

      """,
  )
}

test "stars that are chosen on a slope read as on a level sky" with scenarios {
  line = "slope.fits  21:01:05    6/6   2.98   1.01   11.2    1.00    9.4    1.00  keep"
  expect_kept_alone(sloping_night, "{small} slope.fits", line, "21:01:05", "21:02:05")
}

test "each color has its own slope, and so does each side of a hill" with scenarios {
  (arguments, line) = each(
    (
      "--stars stars.txt color.fits",
      "color.fits  21:00:00    6/6   3.00   1.01   11.0    1.00    9.6    1.00  keep",
    ),
    (
      "--stars hill.txt hill.fits",
      "hill.fits  21:00:00    6/6   3.00   1.01   11.0    1.00    9.7    1.00  keep",
    ),
  )

  expect_kept_alone(sloping_night, "{small} {arguments}", line, "21:00:00", "21:01:00")
}

test "the highest stars are listed, and not those on the brightest glow" with scenarios {
  expect_run(sloping_night, "--list-stars --max-stars 3 {small} slope.fits", CommandResult {
    stdout: "[]\n# from slope.fits\n15 15\n44 20\n23 47\n",
  })
}

test "stars on a ridge of glow aren't listed" with scenarios {
  expect_run(ridge_night, "--list-stars {small} ridge.fits", CommandResult {
    stdout: "[]\n# from ridge.fits\n19 15\n48 20\n27 47\n56 56\n",
  })
}

test "a bright nebula isn't taken for the marked stars" with scenarios {
  line = "nebula.fits  21:00:00    4/5   2.96   1.01   11.3    1.00    9.6    1.00  keep"
  arguments = "--stars stars.txt --radius 6 nebula.fits"
  expect_kept_alone(nebula_night, arguments, line, "21:00:00", "21:01:00")
}

// The noise is read down the columns, so the slope is across them.
test "a frame has the same verdict on any even slope, with marks or without" (seed: u32)
    with scenarios {
  set_time_limit(120s)
  var rng = random.new(seed), level = synthetic.sky(200, 160, 10.0, seed), marks = ""
  (view, verdict) = [(0, "keep"), (1, "trailing"), (2, "doubled stars (23")][rng.below(3)]
  for (x, y) in [(50, 45), (141, 52), (62, 110), (150, 114)] {
    length = if view == 1 { 5.0 } else { 3.0 }
    star = Spot { x: F64(x), y: F64(y), flux: 5e4, width: 3.0, length, angle: 0.6 }
    level.add_star(star)
    if view == 2 { level.add_star(star.moved(23.0, 1.0, 0.3)) }
    marks.add("{x + 1} {y + 1}\n")
  }

  var sloping = copy level
  slope = 300.0 * rng.float() - 150.0
  sloping.add_glow((x, _) => slope * x - min(slope * 200.0, 0.0))
  with_tool(() => {
    write_file("level", level.file())
    write_file("sloping", sloping.file())
    write_file("stars", marks)
    for name in ["level", "sloping"] {
      line = line_for(name, run_command("--stars stars --search 30 level sloping"))
      expect line.contains(" 4/4 ") and line.contains(verdict)
      list = run_command("--list-stars --search 30 {name}").stdout
      expect list.lines().size == if view == 2 { 2 } else { 6 }
    }
  })
}
