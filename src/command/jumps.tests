// Frames whose stars are doubled.
import random
import server/scenarios { CommandResult, run_command, write_file }
import ../main { expect_report, expect_run, line_for, skycull, small, with_tool }
import ../synthetic { Spot }

const jumps_night = embed "../cases/jumps/"
const unmarked_night = embed "../cases/unmarked/"
const rays_night = embed "../cases/rays/"
const clumps_night = embed "../cases/clumps/"

test "a frame whose stars are doubled is rejected, and one whose stars have neighbors isn't"
    with scenarios {
  expect_report(
    jumps_night,
    "--search 4 neighbors.fits jump.fits split.fits",
    """
      Frame              Start  Stars  Width  Elong  Sharp  Transp  Noise  Weight  Verdict
      neighbors.fits  21:00:00    3/3   3.03   1.03   10.6    1.05   10.3    1.00  keep
      jump.fits       21:01:05    3/3   3.03   1.03   10.6    0.79   11.0       -  doubled stars (22 pixels apart)
      split.fits      21:02:10    3/3   3.02   1.03   10.6    0.58   10.1       -  doubled stars (25 pixels apart)

      Date (UTC)  From      To        Frames  Usable so far  Condition
      2027-01-06  21:00:00  21:01:00       1         1m 00s  usable         ###############
                  21:01:05  21:03:10       2         1m 00s  doubled stars  ..............................

      Kept 1 of 3 frames. 1m 00s of 3m 00s is usable (33%).
      Lost 2m 00s (2 frames) to doubled stars.

      """,
  )
}

// A jump may go any way, and either image may be the brighter. Each star also has a real neighbor.
test "a jump is named exactly when it's far, near, bright and common enough" (seed: u32)
    with scenarios {
  set_time_limit(120s)
  var rng = random.new(seed), picture = synthetic.sky(260, 250, 10.0, seed), marks = ""
  distance = [8, 10, 11, 13, 17, 22, 31, 44, 50, 50, 51, 58][rng.below(12)]
  (share, doubled) = ([0.11, 0.14, 0.33, 1.0, 2.5][rng.below(5)], [2, 3, 4, 4][rng.below(4)])
  (angle, width) = (6.3 * rng.float(), 2.5 + rng.float())
  for i, (x, y) in [(70, 64), (191, 70), (64, 181), (185, 186)] {
    star = Spot { x: F64(x), y: F64(y), flux: 5e4 + 3e4 * rng.float(), width, length: width }
    picture.add_star(star)
    picture.add_star(star.moved(19.0 + 7.0 * F64(i), angle + 1.3 * F64(i + 1), 0.5))
    if i < doubled { picture.add_star(star.moved(F64(distance), angle, share)) }
    marks.add("{x + 1} {y + 1}\n")
  }

  with_tool(() => {
    write_file("a", picture.file())
    write_file("stars", marks)
    line = line_for("a", skycull("a"))
    if 10 < distance <= 50 and share > 0.125 and doubled >= 3 {
      expect line.contains("doubled stars ({distance} pixels apart)")
    } else {
      expect not line.contains("doubled")
    }
  })
}

test "the noise of a clipped sky doesn't pass for second images, and real ones still show"
    with scenarios {
  (flux, share) = each((0.0, 0.0), (900.0, 0.0), (50_000.0, 0.0), (50_000.0, 0.15))
  var picture = synthetic.sky(260, 250, 10.0), marks = ""
  for (x, y) in [(70, 64), (191, 70), (64, 181), (185, 186), (130, 120)] {
    star = Spot { x: F64(x), y: F64(y), flux, width: 3.0, length: 3.0 }
    picture.add_star(star)
    picture.add_star(star.moved(22.0, 1.0, share))
    marks.add("{x + 1} {y + 1}\n")
  }

  offset = each(u16(1005), u16(1012), u16(1020))
  for edit pixel in picture.pixels { pixel = pixel.saturating_sub(offset) }

  with_tool(() => {
    write_file("a", picture.file())
    write_file("stars", marks)
    line = line_for("a", run_command("--stars stars --search 8 a"))
    expect line.contains("black pixels") and line.contains("doubled") == (share > 0.0)
  })
}

test "a night without marks is judged by stars that aren't from its doubled frame" with scenarios {
  expect_run(
    unmarked_night,
    "{small} a.fits cloud.fits flipped.fits haze.fits jump.fits trail.fits",
    CommandResult {
      stdout: """
        Frame            Start  Stars  Width  Elong  Sharp  Transp  Noise  Weight  Verdict
        cloud.fits    21:00:00    0/5      -      -      -       -   10.3       -  cloud or lost stars (found 0 of 5)
        haze.fits     21:01:05    5/5   2.92   1.02   11.5    0.30   10.5       -  haze (transparency 0.30 < 0.7)
        jump.fits     21:02:10    5/5   3.05   1.01   10.7    0.64   10.7       -  doubled stars (14 pixels apart)
        a.fits        21:03:15    5/5   3.06   1.02   10.5    1.00    9.6    1.00  keep
        flipped.fits  21:04:20    5/5   3.05   1.01   10.6    1.00    9.9    0.94  keep
        trail.fits    21:05:25    5/5   3.03   1.62    6.7    0.99   10.7       -  trailing (elongation 1.62 > 1.3)

        Date (UTC)  From      To        Frames  Usable so far  Condition
        2027-01-06  21:00:00  21:01:00       1             0s  cloud or lost stars  ...............
                    21:01:05  21:02:05       1             0s  haze                 ...............
                    21:02:10  21:03:10       1             0s  doubled stars        ...............
                    21:03:15  21:05:20       2         2m 00s  usable               ##############################
                    21:05:25  21:06:25       1         2m 00s  trailing             ...............

        Kept 2 of 6 frames. 2m 00s of 6m 00s is usable (33%).
        Lost 1m 00s (1 frame) to cloud or lost stars.
        Lost 1m 00s (1 frame) to trailing.
        Lost 1m 00s (1 frame) to doubled stars.
        Lost 1m 00s (1 frame) to haze.

        """,
    },
  )
}

test "a jump with three cosmic rays doesn't give the stars" with scenarios {
  expect_run(rays_night, "--radius 8 --search 4 a.fits jump.fits b.fits", CommandResult {
    stdout: """
      Frame         Start  Stars  Width  Elong  Sharp  Transp  Noise  Weight  Verdict
      a.fits     21:00:00  12/12   2.73   1.01   13.2    1.00    5.3    0.84  keep
      jump.fits  21:01:05  12/12   2.74   1.02   13.1    0.75    4.9       -  doubled stars (13 pixels apart)
      b.fits     21:02:10  12/12   2.74   1.01   13.2    1.00    4.8    1.00  keep

      Date (UTC)  From      To        Frames  Usable so far  Condition
      2027-01-06  21:00:00  21:01:00       1         1m 00s  usable         ##############################
                  21:01:05  21:02:05       1         1m 00s  doubled stars  ..............................
                  21:02:10  21:03:10       1         2m 00s  usable         ##############################

      Kept 2 of 3 frames. 2m 00s of 3m 00s is usable (66%).
      Lost 1m 00s (1 frame) to doubled stars.

      """,
  })
}

test "a jump doesn't give the stars, though every frame has three hot clumps" with scenarios {
  expect_run(
    clumps_night,
    "--max-stars 12 --radius 8 --search 4 a.fits b.fits jump.fits trail.fits cloud.fits",
    CommandResult {
      stdout: """
        Frame          Start  Stars  Width  Elong  Sharp  Transp  Noise  Weight  Verdict
        a.fits      21:00:00  12/12   2.74   1.01   13.2    1.00    5.1    0.91  keep
        b.fits      21:01:05  12/12   2.74   1.01   13.2    1.00    4.8    1.00  keep
        jump.fits   21:02:10  12/12   2.63   2.51    5.8    0.99    5.2       -  trailing (elongation 2.51 > 1.3)
        trail.fits  21:03:15  12/12   2.67   1.76    8.0    1.00    5.1       -  trailing (elongation 1.76 > 1.3)
        cloud.fits  21:04:20   0/12      -      -      -       -    5.1       -  cloud or lost stars (found 0 of 12)

        Date (UTC)  From      To        Frames  Usable so far  Condition
        2027-01-06  21:00:00  21:02:05       2         2m 00s  usable               ##############################
                    21:02:10  21:04:15       2         2m 00s  trailing             ..............................
                    21:04:20  21:05:20       1         2m 00s  cloud or lost stars  ...............

        Kept 2 of 5 frames. 2m 00s of 5m 00s is usable (40%).
        Lost 1m 00s (1 frame) to cloud or lost stars.
        Lost 2m 00s (2 frames) to trailing.

        """,
    },
  )
}

// The second images may be too faint to be shown, and the specks may be in the clear frame too.
test "whatever its jump and its specks, a frame is judged by a clear frame's stars" (seed: u32)
    with scenarios {
  set_time_limit(120s)
  var rng = random.new(seed)
  (width, light) = (2.0 + 1.5 * rng.float(), [0.2, 1.0][rng.below(2)])
  stars = synthetic.any_dozen(edit rng, width).map(star => star.moved(0.0, 0.0, light))
  radius = [8, 12, 16][rng.below(3)]
  distance = 3.0 * width + (2.0 * F64(radius) - 3.0 * width) * rng.float()
  (angle, share) = (6.3 * rng.float(), 0.2 + 0.6 * rng.float())
  images = stars.map(star => star.moved(0.0, 0.0, 1.0 - share))
    + stars.map(star => star.moved(distance, angle, share))

  var clear = synthetic.sky_for_dozen(seed).with_stars(stars)
  var jump = synthetic.sky_for_dozen(Int(seed) + 1).with_stars(images)
  is_hot = rng.chance(0.5)
  for (x, y) in [(70, 125), (118, 72), (30, 60), (172, 135), (170, 28)][..3 + rng.below(3)] {
    jump.add_speck(x, y)
    if is_hot { clear.add_speck(x, y) }
  }

  with_tool(() => {
    write_file("clear", clear.file())
    write_file("bumped", jump.file())
    expect run_command("--list-stars --radius {radius} --search 8 bumped clear").stdout
      .starts_with("[]\n# from clear\n")
  })
}
