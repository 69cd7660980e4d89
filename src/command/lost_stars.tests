// Telling the marked stars from whatever else lies at the marks.
import random
import server/scenarios { CommandResult, run_command, write_file }
import ../main { expect_report, expect_run, line_for, small, with_tool, write_frame }
import ../synthetic { Spot }

const warm_night = embed "../cases/warm/"
const rich_night = embed "../cases/rich/"
const rough_night = embed "../cases/rough/"

// Returns the marks of these stars, each of which may be `error` pixels off along both axes.
fn marks_for(stars: [Spot], error: Int, edit rng: random.Rng) -> Text {
  var text = ""
  for star in stars {
    (x, y) = (rng.below(2 * error + 1) - error, rng.below(2 * error + 1) - error)
    text.add("{star.x + F64(x + 1)} {star.y + F64(y + 1)}\n")
  }

  text
}

test "stars that haven't moved are found with no search" with scenarios {
  with_tool(() => {
    write_frame("a", 0)
    expect line_for("a", run_command("--stars stars --radius 10 --search 0 a")).ends_with("keep")
  })
}

test "warm pixels and a clipped sky's bumps aren't the marked stars" with scenarios {
  expect_report(
    warm_night,
    "--radius 6 --search 30 a.fits b.fits cloud.fits black.fits",
    """
      Frame          Start  Stars  Width  Elong  Sharp  Transp  Noise  Weight  Verdict
      a.fits      21:00:00  12/12   3.25   1.02    9.3    1.00    5.0    0.98  keep
      b.fits      21:01:05  12/12   3.24   1.02    9.4    1.00    4.9    1.00  keep
      cloud.fits  21:02:10   0/12      -      -      -       -    5.1       -  cloud or lost stars (found 0 of 12)
      black.fits  21:03:15   0/12      -      -      -       -    0.3       -  cloud or lost stars (found 0 of 12); black pixels (share 0.72 > 0.1)

      Date (UTC)  From      To        Frames  Usable so far  Condition
      2027-01-06  21:00:00  21:02:05       2         2m 00s  usable               ##############################
                  21:02:10  21:04:15       2         2m 00s  cloud or lost stars  ..............................

      Kept 2 of 4 frames. 2m 00s of 4m 00s is usable (50%).
      Lost 2m 00s (2 frames) to cloud or lost stars.

      """,
  )
}

test "a rich field that has moved past the search is lost" with scenarios {
  expect_report(
    rich_night,
    "--radius 6 --search 8 a.fits haze.fits far.fits",
    """
      Frame         Start  Stars  Width  Elong  Sharp  Transp  Noise  Weight  Verdict
      a.fits     21:00:00  12/12   2.69   1.01   13.7    1.07   12.0    1.00  keep
      haze.fits  21:01:05  12/12   2.68   1.02   13.7    0.37   12.3       -  haze (transparency 0.37 < 0.7)
      far.fits   21:02:10   0/12      -      -      -       -   12.7       -  cloud or lost stars (found 0 of 12)

      Date (UTC)  From      To        Frames  Usable so far  Condition
      2027-01-06  21:00:00  21:01:00       1         1m 00s  usable               ##############################
                  21:01:05  21:02:05       1         1m 00s  haze                 ..............................
                  21:02:10  21:03:10       1         1m 00s  cloud or lost stars  ..............................

      Kept 1 of 3 frames. 1m 00s of 3m 00s is usable (33%).
      Lost 1m 00s (1 frame) to cloud or lost stars.
      Lost 1m 00s (1 frame) to haze.

      """,
  )
}

// Other things that have over a fifth of their light may pass for the stars, as README.md says.
test "whatever a frame has in place of the marked stars, it's lost and changes no other" (seed: u32)
    with scenarios {
  set_time_limit(120s)
  var rng = random.new(seed)
  stars = synthetic.any_dozen(edit rng).map(star => star.moved(0.0, 0.0, 2.0))
  kind = rng.below(3)
  others = synthetic.faint_stars(if kind == 0 { 100 + rng.below(400) } else { 0 }, edit rng)
  var lost = synthetic.sky_for_dozen(seed).with_stars(others)
  (warm_share, offset) = (0.005 + 0.02 * rng.float(), u16(1000 + rng.below(12)))
  for edit pixel in lost.pixels {
    if kind == 1 and rng.chance(warm_share) { pixel += u16(500 + rng.below(2500)) }
    if kind == 2 { pixel = pixel.saturating_sub(offset) }
  }

  options = "--stars stars --radius {[6, 10, 16][rng.below(3)]} --search 30"
  with_tool(() => {
    write_file("stars", marks_for(stars, rng.below(3), edit rng))
    write_file("clear", synthetic.sky_for_dozen(seed).with_stars(stars).file())
    write_file("lost", lost.file())
    result = run_command("{options} clear lost")
    expect line_for("lost", result).contains("  cloud or lost stars (found 0 of 12)")
    expect line_for("clear", result) == line_for("clear", run_command("{options} clear"))
  })
}

test "stars that line up with their marks are hazy, however dim" with scenarios {
  expect_report(
    rough_night,
    "{small} a.fits b.fits haze.fits dim.fits",
    """
      Frame         Start  Stars  Width  Elong  Sharp  Transp  Noise  Weight  Verdict
      a.fits     21:00:00    6/6   2.70   1.03   13.3    1.00    8.7    0.88  keep
      b.fits     21:01:05    6/6   2.71   1.02   13.4    1.00    8.2    1.00  keep
      haze.fits  21:02:10    6/6   2.72   1.02   13.3    0.25    8.1       -  haze (transparency 0.25 < 0.7)
      dim.fits   21:03:15    6/6   2.70   1.03   13.3    0.15    8.0       -  haze (transparency 0.15 < 0.7)

      Date (UTC)  From      To        Frames  Usable so far  Condition
      2027-01-06  21:00:00  21:02:05       2         2m 00s  usable     ##############################
                  21:02:10  21:04:15       2         2m 00s  haze       ..............................

      Kept 2 of 4 frames. 2m 00s of 4m 00s is usable (50%).
      Lost 2m 00s (2 frames) to haze.

      """,
  )
}

test "roughly marked stars are lost under a fifth of their light" with scenarios {
  frames = "a.fits b.fits haze.fits dim.fits"
  expect_run(rough_night, "--stars rough.txt {small} {frames}", CommandResult {
    stdout: """
      Frame         Start  Stars  Width  Elong  Sharp  Transp  Noise  Weight  Verdict
      a.fits     21:00:00    6/6   2.70   1.03   13.3    1.00    8.7    0.88  keep
      b.fits     21:01:05    6/6   2.71   1.02   13.4    1.00    8.2    1.00  keep
      haze.fits  21:02:10    6/6   2.72   1.02   13.3    0.25    8.1       -  haze (transparency 0.25 < 0.7)
      dim.fits   21:03:15    0/6      -      -      -       -    8.0       -  cloud or lost stars (found 0 of 6)

      Date (UTC)  From      To        Frames  Usable so far  Condition
      2027-01-06  21:00:00  21:02:05       2         2m 00s  usable               ##############################
                  21:02:10  21:03:10       1         2m 00s  haze                 ...............
                  21:03:15  21:04:15       1         2m 00s  cloud or lost stars  ...............

      Kept 2 of 4 frames. 2m 00s of 4m 00s is usable (50%).
      Lost 1m 00s (1 frame) to cloud or lost stars.
      Lost 1m 00s (1 frame) to haze.

      """,
  })
}

test "a frame that shows the stars keeps its reason, however dim and roughly marked" (seed: u32)
    with scenarios {
  set_time_limit(120s)
  var rng = random.new(seed)
  stars = synthetic.any_dozen(edit rng).map(star => star.moved(0.0, 0.0, 3.0))
  all = stars + synthetic.faint_stars(rng.below(300), edit rng)
  (kind, angle, light) = (rng.below(5), 3.2 * rng.float(), [0.25, 0.6][rng.below(2)])
  spoiled = all.flat_map(star => {
    dim = Spot { ..star, angle, flux: light * star.flux }
    images: List<Spot> = match kind {
      0 => [dim]
      1 => [Spot { ..dim, width: 7.0, length: 7.0 }]
      2 => [Spot { ..dim, length: 8.0 }]
      3 => [Spot { ..dim, length: 25.0 }]
      else => [dim.moved(0.0, 0.0, 0.6), dim.moved(20.0, angle, 0.4)]
    }

    images
  })

  with_tool(() => {
    write_file("stars", marks_for(stars, rng.below(3), edit rng))
    write_file("clear", synthetic.sky_for_dozen(seed).with_stars(all).file())
    write_file("spoiled", synthetic.sky_for_dozen(seed).with_stars(spoiled).file())
    result = run_command("--stars stars --radius {[8, 12][rng.below(2)]} --search 8 clear spoiled")
    expect line_for("clear", result).ends_with("keep")
    expect line_for("spoiled", result)
      .contains(["haze", "poor focus", "trailing", "trailing", "doubled"][kind])
  })
}
