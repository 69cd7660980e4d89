// These tests run the real main on a simulated machine.
import csv
import random
import server/scenarios { CommandResult, run_command, write_file }
import ./synthetic { Picture, Spot, View, field }

fn with_tool(scene: fn()) {
  scenarios.run(main, autostart: false, files: [("stars", synthetic.marks_text)], scene)
}

// Each frame is a two-minute exposure that starts this many minutes after 21:00.
fn write_frame(name: Str, minute: Int, view: View = View {}) {
  write_file(name, field(view).file(["DATE-OBS= '2027-01-06T21:{minute.zero_pad(2)}:00'"]))
}

// The test frames are small, so they need a small radius.
fn skycull(arguments: Str) -> CommandResult {
  run_command("--stars stars --radius 10 --search 8 {arguments}")
}

// Returns the report's line for a frame.
fn line_for(name: Str, result: CommandResult) -> Text {
  result.stdout.lines().first_where(line => line.starts_with("{name} ")) else panic("no such line")
}

test "reports a night in the order that it was taken" with scenarios {
  with_tool(() => {
    write_frame("good", 0)
    write_frame("drifted", 2, View { shift: 5.0, flux: 45_000.0 })
    write_frame("wind", 4, View { length: 5.0 })
    write_frame("soft", 6, View { width: 5.0, length: 5.0 })
    write_frame("haze", 8, View { flux: 25_000.0 })
    write_frame("cloud", 10, View { flux: 0.0 })
    write_frame("dawn", 12, View { noise: 25.0 })
    expect skycull("cloud dawn drifted good haze soft wind") == CommandResult {
      stdout: """
        Frame       Start  Stars  Width  Elong  Sharp  Transp  Noise  Weight  Verdict
        good     21:00:00    4/4   2.99   1.03   10.9    1.00   10.1    1.00  keep
        drifted  21:02:00    4/4   2.99   1.03   10.8    0.90    9.9    0.84  keep
        wind     21:04:00    4/4   3.01   1.68    6.6    1.00   10.0       -  trailing (elongation 1.68 > 1.3)
        soft     21:06:00    4/4   5.02   1.01    3.9    1.00   10.0       -  poor focus (width 5.02 > 4.18)
        haze     21:08:00    4/4   2.99   1.03   10.9    0.50   10.0       -  haze (transparency 0.50 < 0.7)
        cloud    21:10:00    0/4      -      -      -       -    9.9       -  cloud or lost stars (found 0 of 4)
        dawn     21:12:00    4/4   2.99   1.03   10.9    1.00   25.0       -  bright sky (noise 2.52 times the best > 1.5)

        Date (UTC)  From      To        Frames  Usable so far  Condition
        2027-01-06  21:00:00  21:04:00       2         4m 00s  usable               ##############################
                    21:04:00  21:06:00       1         4m 00s  trailing             ...............
                    21:06:00  21:08:00       1         4m 00s  poor focus           ...............
                    21:08:00  21:10:00       1         4m 00s  haze                 ...............
                    21:10:00  21:12:00       1         4m 00s  cloud or lost stars  ...............
                    21:12:00  21:14:00       1         4m 00s  bright sky           ...............

        Kept 2 of 7 frames. 4m 00s of 14m 00s is usable (28%).
        Lost 2m 00s (1 frame) to cloud or lost stars.
        Lost 2m 00s (1 frame) to poor focus.
        Lost 2m 00s (1 frame) to trailing.
        Lost 2m 00s (1 frame) to haze.
        Lost 2m 00s (1 frame) to bright sky.

        """,
    }
  })
}

test "each limit is the user's to set" with scenarios {
  (view, option) = each(
    (View { length: 4.2 }, "-e 1.5"),
    (View { width: 5.0, length: 5.0 }, "--max-blur 2"),
    (View { flux: 25_000.0 }, "--min-transparency 0.4"),
    (View { noise: 25.0 }, "--max-noise 3"),
  )

  with_tool(() => {
    write_frame("a", 0)
    write_frame("b", 2, view)
    expect not line_for("b", skycull("a b")).ends_with("keep")
    expect line_for("b", skycull("{option} a b")).ends_with("keep")
  })
}

test "a lone frame can fail a width or a saturation level" with scenarios {
  with_tool(() => {
    write_frame("a", 0)
    expect line_for("a", skycull("a")).ends_with("1.00  keep")
    expect line_for("a", skycull("--max-width 2.5 a")).contains("poor focus")
    expect line_for("a", skycull("--saturation 3000 a")).contains("saturated stars (4 of 4")
  })
}

test "round saturated stars don't hide that the others trailed" with scenarios {
  var picture = field(View { length: 5.0 })
  for x in [48.0, 80.0] {
    for y in [17.0, 65.0] {
      picture.add_star(Spot { x, y, flux: 3e6, width: 3.0, length: 3.0 })
    }
  }

  with_tool(() => {
    write_file("a", picture.file())
    write_file("stars", "19 21\n51 48\n22 62\n49 18\n81 18\n49 66\n81 66\n")
    line = line_for("a", skycull("a"))
    expect line.contains(" 3/7 ") and line.contains("trailing (elongation 1.6")
  })
}

test "stars that clip at 15,000 aren't scored" with scenarios {
  var picture = field(View { flux: 2e6 })
  for edit pixel in picture.pixels { pixel = min(pixel, 15_000) }

  with_tool(() => {
    write_file("a", picture.file())
    expect line_for("a", skycull("a")).ends_with("saturated stars (4 of 4, so mark fainter ones)")
  })
}

test "a frame with a blank part doesn't make the others look noisy" with scenarios {
  var picture = field()
  picture.pixels[72 * picture.width..].fill(0)
  picture.pixels.grow_by(90 * picture.width, 0)
  picture.height += 90

  with_tool(() => {
    write_frame("whole", 0)
    write_file("blank", picture.file())
    for limit in ["0.1", "1"] {
      expect line_for("whole", skycull("--max-black {limit} whole blank")).ends_with("1.00  keep")
    }
  })
}

test "a 12-bit camera's quiet frames aren't told apart by their rounding" with scenarios {
  with_tool(() => {
    for i, offset in [u16(0), u16(8)] {
      var picture = field(View { noise: 5.0 })
      for edit pixel in picture.pixels { pixel = (pixel + offset) / 16 * 16 }
      write_file("f{i}", picture.file())
    }

    expect skycull("--max-noise 2 f0 f1").stdout.contains("Kept 2 of 2 frames")
  })
}

test "stars that haven't moved are found with no search" with scenarios {
  with_tool(() => {
    write_frame("a", 0)
    expect line_for("a", run_command("--stars stars --radius 10 --search 0 a")).ends_with("keep")
  })
}

test "a sky that brightens toward one side isn't cloud" with scenarios {
  var picture = synthetic.sky(500, 400, 10.0), marks = ""
  for (x, y) in [(110, 120), (370, 105), (250, 230), (130, 290), (330, 280)] {
    picture.add_star(Spot { x: F64(x + 80), y: F64(y), flux: 5e4, width: 3.0, length: 3.0 })
    marks.add("{x + 1} {y + 1}\n")
  }

  for i, edit pixel in picture.pixels { pixel += u16(i % 500 / 2) }

  with_tool(() => {
    write_file("a", picture.file())
    write_file("stars", marks)
    expect line_for("a", run_command("--stars stars a")).contains(" 5/5 ")
  })
}

test "an unreadable file is rejected, and the others are still judged" with scenarios {
  with_tool(() => {
    write_frame("a", 0)
    write_file("short", field().file()[..9000])
    result = skycull("gone a short stars")
    expect result.exit_code == 1 and result.stderr == "skycull: 3 of the files couldn't be read\n"
    expect line_for("a", result).ends_with("keep")
    expect result.stdout.ends_with(
      "Kept 1 of 4 frames. 2m 00s of 2m 00s is usable (100%).\nCouldn't read 3 files.\n"
    )
    expect skycull("gone").exit_code == 1
    expect line_for("gone", result).ends_with("unreadable (no such file or folder)")
    expect line_for("short", result).ends_with("unreadable (the file is cut short)")
    expect line_for("stars", result).ends_with("unreadable (it isn't a FITS file)")
  })
}

test "the CSV has a row for every file" with scenarios {
  with_tool(() => {
    write_frame("m31, 1", 0)
    write_frame("bad", 2, View { length: 5.0, flux: 25_000.0 })
    [names, good, bad, gone] =
      csv.rows(skycull("--csv gone bad 'm31, 1'").stdout, ',') else panic("expected four rows")
    expect names.size == 16 and [good.size, bad.size, gone.size] == [16, 16, 16]
    expect good[..7].join("|") == "m31, 1|yes|1.000000||2027-01-06T21:00:00.000Z|120|"
    expect good[12..].join("|") == "4|0|{field().pixels.sum(pixel => Int(pixel))}|0"
    expect bad[..3].join("|") == "bad|no|" and bad[3].starts_with("trailing (")
    expect bad[3].contains("); haze (")
    expect gone.join("|") == "gone|no||unreadable (no such file or folder)||||||||||||"
  })
}

test "the CSV counts saturated stars, and more saturated pixels than 16 bits hold" with scenarios {
  var picture = field()
  picture.add_star(Spot { x: 50.0, y: 47.4, flux: 3e6, width: 3.0, length: 3.0 })
  picture.pixels.grow_by(700 * picture.width, 65_535)
  picture.height += 700
  (sum, saturated) =
    (picture.pixels.sum(pixel => Int(pixel)), picture.pixels.count(pixel => pixel >= 65_000))

  with_tool(() => {
    write_file("a", picture.file())
    expect saturated > 70_000
    expect skycull("--csv a").stdout.ends_with(",3,1,{sum},{saturated}\n")
  })
}

test "a file that's named twice counts once" with scenarios {
  with_tool(() => {
    write_frame("a", 0)
    expect skycull("a ./a a") == skycull("a")
  })
}

test "each of many files is listed once, however far apart its names are" with scenarios {
  names = List.filled_by(150, i => "f{i}")
  with_tool(() => {
    for i, name in names {
      write_file(
        name,
        synthetic.flat(4, 3, 9).file(if i % 7 == 0 { ["NAXIS   = 0"] } else { ["NAXIS   = 2"] }),
      )
    }

    arguments = names[..100] + names[30..40].map(name => "./{name}") + names[70..]
    rows = csv.rows(skycull("--csv {arguments.join(" ")}").stdout, ',')[1..]
    expect rows.map(row => row[0]).sorted() == names.sorted()
    expect rows.all(row => row[1] == "no" and not row[3].is_empty())
  })
}

test "a mistake in the marks or the options stops the run" with scenarios {
  with_tool(() => {
    write_file("bad", "1 2\n3\n")
    write_file("empty", "# none yet\n")
    expect run_command("-s bad a") == CommandResult {
      exit_code: 2,
      stderr: "skycull: bad: line 2 isn't an x and a y, counted from 1\n",
    }

    expect run_command("-s empty a")
      == CommandResult { exit_code: 2, stderr: "skycull: empty: no star is marked\n" }
    expect run_command("-s gone a")
      == CommandResult { exit_code: 2, stderr: "skycull: gone: no such file or folder\n" }
    for option in ["-e 0.6", "-e nan", "--radius 3", "--min-transparency 70", "--saturation 0"] {
      expect run_command("-s stars {option} a").exit_code == 2
    }
  })
}

test "a list of one or two different marks is refused, and three are enough" with scenarios {
  with_tool(() => {
    write_frame("a.fits", 0)
    write_file("two.txt", each("13 15\n45 13\n13.1 15.2\n", "13 15\n45 13\n", "13 15\n"))
    expect run_command("--stars two.txt a.fits")
      == CommandResult { exit_code: 2, stderr: "skycull: two.txt: mark at least 3 stars\n" }

    write_file("stars", "19 21\n75 18\n51 48\n")
    expect line_for("a.fits", skycull("a.fits")).ends_with("keep")
  })
}

// Each folder of cases/ has some small frames from the owner, and their marks.
fn expect_report(files: [(Str, [u8])], arguments: Str, stdout: Str) {
  expect_run(files, "--stars stars.txt {arguments}", CommandResult { stdout })
}

const spoiled_night = embed "cases/spoiled/"

test "frames that are just past the best light and the best noise are rejected" with scenarios {
  expect_report(
    spoiled_night,
    "--radius 6 --search 4 best.fits b.fits c.fits d.fits",
    """
      Frame         Start  Stars  Width  Elong  Sharp  Transp  Noise  Weight  Verdict
      best.fits  21:00:00    3/3   3.05   1.02   10.5    1.05    7.2    1.00  keep
      b.fits     21:01:05    3/3   3.03   1.04   10.4    0.87   11.2    0.28  keep
      c.fits     21:02:10    3/3   3.02   1.03   10.7    0.87   12.4       -  bright sky (noise 1.56 times the best > 1.5)
      d.fits     21:03:15    3/3   3.04   1.03   10.5    0.70    8.8       -  haze (transparency 0.697 < 0.7)

      Date (UTC)  From      To        Frames  Usable so far  Condition
      2027-01-06  21:00:00  21:02:05       2         2m 00s  usable      ##############################
                  21:02:10  21:03:10       1         2m 00s  bright sky  ...............
                  21:03:15  21:04:15       1         2m 00s  haze        ...............

      Kept 2 of 4 frames. 2m 00s of 4m 00s is usable (50%).
      Lost 1m 00s (1 frame) to haze.
      Lost 1m 00s (1 frame) to bright sky.

      """,
  )
}

const clipped_night = embed "cases/clipped/"

test "a frame whose sky is clipped at 0 is rejected, and the others are kept" with scenarios {
  expect_report(
    clipped_night,
    "--radius 6 --search 4 a.fits b.fits clipped.fits",
    """
      Frame            Start  Stars  Width  Elong  Sharp  Transp  Noise  Weight  Verdict
      a.fits        21:00:00    3/3   3.04   1.02   10.6    0.99   10.9    0.75  keep
      b.fits        21:01:05    3/3   3.07   1.03   10.3    1.00    9.4    1.00  keep
      clipped.fits  21:02:10    3/3   3.03   1.03   10.6    1.00    1.7       -  black pixels (share 0.62 > 0.1)

      Date (UTC)  From      To        Frames  Usable so far  Condition
      2027-01-06  21:00:00  21:02:05       2         2m 00s  usable        ##############################
                  21:02:10  21:03:10       1         2m 00s  black pixels  ...............

      Kept 2 of 3 frames. 2m 00s of 3m 00s is usable (66%).
      Lost 1m 00s (1 frame) to black pixels.

      """,
  )
}

test "with --max-black 1, a clipped sky's noise counts like any other" with scenarios {
  expect_report(
    clipped_night,
    "--radius 6 --search 4 --max-black 1 a.fits b.fits clipped.fits",
    """
      Frame            Start  Stars  Width  Elong  Sharp  Transp  Noise  Weight  Verdict
      a.fits        21:00:00    3/3   3.04   1.02   10.6    0.99   10.9       -  bright sky (noise 3.37 times the best > 1.5)
      b.fits        21:01:05    3/3   3.07   1.03   10.3    1.00    9.4       -  bright sky (noise 2.91 times the best > 1.5)
      clipped.fits  21:02:10    3/3   3.03   1.03   10.6    1.00    1.7    1.00  keep

      Date (UTC)  From      To        Frames  Usable so far  Condition
      2027-01-06  21:00:00  21:02:05       2             0s  bright sky  ..............................
                  21:02:10  21:03:10       1         1m 00s  usable      ###############

      Kept 1 of 3 frames. 1m 00s of 3m 00s is usable (33%).
      Lost 2m 00s (2 frames) to bright sky.

      """,
  )
}

const black_night = embed "cases/black/"

test "a black frame's sharp, bright stars don't set the standard" with scenarios {
  expect_report(
    black_night,
    "--radius 6 --search 4 a.fits b.fits black.fits",
    """
      Frame          Start  Stars  Width  Elong  Sharp  Transp  Noise  Weight  Verdict
      a.fits      21:00:00    4/4   3.88   1.03    6.4    1.01    9.3    1.00  keep
      b.fits      21:01:05    4/4   3.95   1.02    6.3    0.95   10.3    0.70  keep
      black.fits  21:02:10    4/4   2.43   1.01   16.8    1.62   10.6       -  black pixels (share 0.17 > 0.1)

      Date (UTC)  From      To        Frames  Usable so far  Condition
      2027-01-06  21:00:00  21:02:05       2         2m 00s  usable        ##############################
                  21:02:10  21:03:10       1         2m 00s  black pixels  ...............

      Kept 2 of 3 frames. 2m 00s of 3m 00s is usable (66%).
      Lost 1m 00s (1 frame) to black pixels.

      """,
  )
}

const tenth_night = embed "cases/tenth/"

test "a frame with exactly a tenth of its pixels black is kept" with scenarios {
  expect_report(
    tenth_night,
    "--radius 6 --search 4 tenth.fits over.fits",
    """
      Frame          Start  Stars  Width  Elong  Sharp  Transp  Noise  Weight  Verdict
      tenth.fits  21:00:00    3/3   3.05   1.02   10.6    1.00   10.7    1.00  keep
      over.fits   21:01:05    3/3   3.05   1.03   10.4    1.00    9.3       -  black pixels (share 0.101 > 0.1)

      Date (UTC)  From      To        Frames  Usable so far  Condition
      2027-01-06  21:00:00  21:01:00       1         1m 00s  usable        ##############################
                  21:01:05  21:02:05       1         1m 00s  black pixels  ..............................

      Kept 1 of 2 frames. 1m 00s of 2m 00s is usable (50%).
      Lost 1m 00s (1 frame) to black pixels.

      """,
  )
}

test "--max-black is a share, from 0 to 1" with scenarios {
  with_tool(() => {
    result = skycull("--max-black {each("1.5", "-0.1")} a.fits")
    expect result.exit_code == 2 and result.stdout == "" and result.stderr.contains("from 0 to 1")
    expect skycull("--max-black nan a.fits").stderr.contains("has to be a number")
  })
}

type Sigmas = Int where -3 <= it <= 3
type BlankRows = Int where 0 <= it <= 20

// The sky is at 1,000 with a noise of 10, so this takes off anything from none of it to all of it.
test "however a frame got its black pixels, too many reject it and no other" (
  sigmas: Sigmas,
  blank_rows: BlankRows,
  is_signed: Bool,
) with scenarios {
  var picture = field()
  for edit pixel in picture.pixels { pixel = pixel.saturating_sub(u16(1000 + 7 * sigmas)) }
  picture.pixels.grow_by(blank_rows * picture.width, 0)
  picture.height += blank_rows
  is_black = 10 * picture.pixels.count(pixel => pixel == 0) > picture.pixels.size
  if is_signed {
    for edit pixel in picture.pixels { pixel += 32_768 }
  }

  with_tool(() => {
    write_frame("good", 2)
    write_file("dark", picture.file(if is_signed { ["BZERO   = 0"] } else { ["BZERO   = 32768"] }))
    result = skycull("good dark")
    expect line_for("good", result).ends_with(if is_black { "1.00  keep" } else { "keep" })
    expect line_for("dark", result).contains(if is_black { "-  black pixels (" } else { "keep" })
  })
}

const lengths_night = embed "cases/lengths/"

test "short exposures aren't noisy beside long ones, but one is beside its fellows" with scenarios {
  expect_report(
    lengths_night,
    "--radius 6 --search 4 long1.fits long2.fits short1.fits short2.fits glow.fits",
    """
      Frame           Start  Stars  Width  Elong  Sharp  Transp  Noise  Weight  Verdict
      long1.fits   21:00:00    3/3   3.04   1.04   10.4    1.00   12.2    0.96  keep
      long2.fits   21:02:05    3/3   3.04   1.03   10.5    1.00   12.0    1.00  keep
      short1.fits  21:04:10    3/3   2.99   1.05   10.7    0.97    7.8    0.04  keep
      short2.fits  21:04:30    3/3   2.97   1.08   10.5    0.98    8.2    0.03  keep
      glow.fits    21:04:50    3/3   3.00   1.05   10.6    0.98   17.7       -  bright sky (noise 2.25 times the best > 1.5)

      Date (UTC)  From      To        Frames  Usable so far  Condition
      2027-01-06  21:00:00  21:04:45       4         4m 30s  usable      ##############################
                  21:04:50  21:05:05       1         4m 30s  bright sky  ..

      Kept 4 of 5 frames. 4m 30s of 4m 45s is usable (94%).
      Lost 15s (1 frame) to bright sky.

      """,
  )
}

const jumps_night = embed "cases/jumps/"

test "a frame whose stars are doubled is rejected, and one whose stars have neighbors isn't"
    with scenarios {
  expect_report(
    jumps_night,
    "--search 4 neighbors.fits jump.fits split.fits",
    """
      Frame              Start  Stars  Width  Elong  Sharp  Transp  Noise  Weight  Verdict
      neighbors.fits  21:00:00    3/3   3.03   1.03   10.6    1.05   10.3    1.00  keep
      jump.fits       21:01:05    3/3   3.03   1.03   10.6    0.79   11.0       -  doubled stars (22 pixels apart)
      split.fits      21:02:10    3/3   3.02   1.03   10.6    0.58   10.1       -  doubled stars (25 pixels apart)

      Date (UTC)  From      To        Frames  Usable so far  Condition
      2027-01-06  21:00:00  21:01:00       1         1m 00s  usable         ###############
                  21:01:05  21:03:10       2         1m 00s  doubled stars  ..............................

      Kept 1 of 3 frames. 1m 00s of 3m 00s is usable (33%).
      Lost 2m 00s (2 frames) to doubled stars.

      """,
  )
}

// A jump may go any way, and either image may be the brighter. Each star also has a real neighbor.
test "a jump is named exactly when it's far, near, bright and common enough" (seed: u32)
    with scenarios {
  set_time_limit(120s)
  var rng = random.new(seed), picture = synthetic.sky(260, 250, 10.0, seed), marks = ""
  distance = [8, 10, 11, 13, 17, 22, 31, 44, 50, 50, 51, 58][rng.below(12)]
  (share, doubled) = ([0.11, 0.14, 0.33, 1.0, 2.5][rng.below(5)], [2, 3, 4, 4][rng.below(4)])
  (angle, width) = (6.3 * rng.float(), 2.5 + rng.float())
  for i, (x, y) in [(70, 64), (191, 70), (64, 181), (185, 186)] {
    star = Spot { x: F64(x), y: F64(y), flux: 5e4 + 3e4 * rng.float(), width, length: width }
    picture.add_star(star)
    picture.add_star(star.moved(19.0 + 7.0 * F64(i), angle + 1.3 * F64(i + 1), 0.5))
    if i < doubled { picture.add_star(star.moved(F64(distance), angle, share)) }
    marks.add("{x + 1} {y + 1}\n")
  }

  with_tool(() => {
    write_file("a", picture.file())
    write_file("stars", marks)
    line = line_for("a", skycull("a"))
    if 10 < distance <= 50 and share > 0.125 and doubled >= 3 {
      expect line.contains("doubled stars ({distance} pixels apart)")
    } else {
      expect not line.contains("doubled")
    }
  })
}

test "the noise of a clipped sky doesn't pass for second images, and real ones still show"
    with scenarios {
  (flux, share) = each((0.0, 0.0), (900.0, 0.0), (50_000.0, 0.0), (50_000.0, 0.15))
  var picture = synthetic.sky(260, 250, 10.0), marks = ""
  for (x, y) in [(70, 64), (191, 70), (64, 181), (185, 186), (130, 120)] {
    star = Spot { x: F64(x), y: F64(y), flux, width: 3.0, length: 3.0 }
    picture.add_star(star)
    picture.add_star(star.moved(22.0, 1.0, share))
    marks.add("{x + 1} {y + 1}\n")
  }

  offset = each(u16(1005), u16(1012), u16(1020))
  for edit pixel in picture.pixels { pixel = pixel.saturating_sub(offset) }

  with_tool(() => {
    write_file("a", picture.file())
    write_file("stars", marks)
    line = line_for("a", run_command("--stars stars --search 8 a"))
    expect line.contains("black pixels") and line.contains("doubled") == (share > 0.0)
  })
}

const filters_night = embed "cases/filters/"
const filters_frames = "--radius 6 --search 4 ha1.fits ha2.fits l1.fits l2.fits o3.fits"

const filters_report = """
  Frame        Start  Stars  Width  Elong  Sharp  Transp  Noise  Weight  Verdict
  l1.fits   21:00:00    4/5   3.02   1.02   10.8    0.31   10.1       -  haze (transparency 0.31 < 0.7)
  l2.fits   21:01:05    5/5   3.04   1.02   10.6    1.08    9.3    1.00  keep
  ha1.fits  21:02:10    5/5   3.04   1.62    6.7    0.98   10.0       -  trailing (elongation 1.62 > 1.3)
  ha2.fits  21:03:15    5/5   3.04   1.70    6.4    1.00    9.6       -  trailing (elongation 1.70 > 1.3)
  o3.fits   21:04:20    0/0      -      -      -       -   10.8       -  lack of stars (none chosen or marked)

  Date (UTC)  From      To        Frames  Usable so far  Condition
  2027-01-06  21:00:00  21:01:00       1             0s  haze           ...............
              21:01:05  21:02:05       1         1m 00s  usable         ###############
              21:02:10  21:04:15       2         1m 00s  trailing       ..............................
              21:04:20  21:05:20       1         1m 00s  lack of stars  ...............

  Kept 1 of 5 frames. 1m 00s of 5m 00s is usable (20%).
  Lost 1m 00s (1 frame) to lack of stars.
  Lost 2m 00s (2 frames) to trailing.
  Lost 1m 00s (1 frame) to haze.

  """

fn expect_run(files: [(Str, [u8])], arguments: Str, expected: CommandResult) {
  with_tool(() => {
    for (name, bytes) in files { write_file(name, bytes) }
    expect run_command(arguments) == expected
  })
}

test "each filter is judged by its own section of the marks" with scenarios {
  expect_run(filters_night, "--stars mine.txt {filters_frames}", CommandResult {
    stdout: filters_report,
  })
}

test "a section of two marks is refused" with scenarios {
  expect_run(filters_night, "--stars two.txt {filters_frames}", CommandResult {
    exit_code: 2,
    stderr: "skycull: two.txt: mark at least 3 stars for [Ha]\n",
  })
}

test "a list of marks with a repeated section is refused" with scenarios {
  expect_run([("twice", "[Ha]\n[L]\n[Ha]\n".bytes)], "--stars twice a", CommandResult {
    exit_code: 2,
    stderr: "skycull: twice: [Ha] has two sections\n",
  })
}

const unmarked_night = embed "cases/unmarked/"

test "a night without marks is judged by stars that aren't from its doubled frame" with scenarios {
  expect_run(
    unmarked_night,
    "--radius 6 --search 4 a.fits cloud.fits flipped.fits haze.fits jump.fits trail.fits",
    CommandResult {
      stdout: """
        Frame            Start  Stars  Width  Elong  Sharp  Transp  Noise  Weight  Verdict
        cloud.fits    21:00:00    0/5      -      -      -       -   10.3       -  cloud or lost stars (found 0 of 5)
        haze.fits     21:01:05    5/5   2.92   1.02   11.5    0.30   10.5       -  haze (transparency 0.30 < 0.7)
        jump.fits     21:02:10    5/5   3.05   1.01   10.7    0.64   10.7       -  doubled stars (14 pixels apart)
        a.fits        21:03:15    5/5   3.06   1.02   10.5    1.00    9.6    1.00  keep
        flipped.fits  21:04:20    5/5   3.05   1.01   10.6    1.00    9.9    0.94  keep
        trail.fits    21:05:25    5/5   3.03   1.62    6.7    0.99   10.7       -  trailing (elongation 1.62 > 1.3)

        Date (UTC)  From      To        Frames  Usable so far  Condition
        2027-01-06  21:00:00  21:01:00       1             0s  cloud or lost stars  ...............
                    21:01:05  21:02:05       1             0s  haze                 ...............
                    21:02:10  21:03:10       1             0s  doubled stars        ...............
                    21:03:15  21:05:20       2         2m 00s  usable               ##############################
                    21:05:25  21:06:25       1         2m 00s  trailing             ...............

        Kept 2 of 6 frames. 2m 00s of 6m 00s is usable (33%).
        Lost 1m 00s (1 frame) to cloud or lost stars.
        Lost 1m 00s (1 frame) to trailing.
        Lost 1m 00s (1 frame) to doubled stars.
        Lost 1m 00s (1 frame) to haze.

        """,
    },
  )
}

const mixed_field = embed "cases/field/"

test "lists just the fit stars, or the highest of them" with scenarios {
  (option, points) =
    each(("", "31 17\n61 19\n141 49\n41 51\n169 53\n"), ("--max-stars 3", "61 19\n141 49\n41 51\n"))

  expect_run(mixed_field, "--list-stars {option} --radius 6 --search 4 field.fits", CommandResult {
    stdout: "[]\n# from field.fits\n{points}",
  })
}

test "each filter gets its own stars, or none" with scenarios {
  expect_run(filters_night, "--list-stars {filters_frames}", CommandResult {
    stdout: """
      [Ha]
      # from ha1.fits
      76 14
      20 16
      47 20
      79 45
      30 48
      [L]
      # from l2.fits
      77 16
      21 18
      48 22
      31 50
      57 53
      [OIII]
      # none

      """,
  })
}

test "without marks, each filter is judged by the stars that were chosen for it" with scenarios {
  expect_run(filters_night, filters_frames, CommandResult { stdout: filters_report })
}

test "options that clash, or a count that's out of range, stop the run" with scenarios {
  (options, message) = each(
    ("--stars stars --list-stars", "--stars can't be used with --list-stars"),
    ("--stars stars --max-stars 30", "--stars can't be used with --max-stars"),
    ("--csv --list-stars", "--csv can't be used with --list-stars"),
    ("--max-stars 2", "from 3 to 200"),
    ("--max-stars 201", "from 3 to 200"),
  )

  with_tool(() => {
    result = run_command("{options} a")
    expect result.exit_code == 2 and result.stdout == "" and result.stderr.contains(message)
  })
}

const small = "--radius 6 --search 4"

// A frame that shows three fit stars and `extra` others, which are at its edge. It's cloudy if
// `extra` is none.
fn write_sky(name: Str, minute: Int, extra: Int?, filter: Str = "") {
  var picture = synthetic.sky(64, 48, 10.0, minute)
  if extra is some(count) {
    for (x, y) in [(14, 14), (47, 17), (27, 35), (3, 44), (60, 43)][..3 + count] {
      picture.add_star(Spot { x: F64(x), y: F64(y), flux: 5e4, width: 3.0, length: 3.0 })
    }
  }

  start = "DATE-OBS= '2027-01-06T21:{minute.zero_pad(2)}:00'"
  write_file(name, picture.file([start, "FILTER  = '{filter}'"]))
}

fn list_from(name: Str) -> Text { "[]\n# from {name}\n15 15\n48 18\n28 36\n" }

fn listed(arguments: Str) -> Text { run_command("--list-stars {small} {arguments}").stdout }

test "uses the frame that shows the most stars, then the earliest, then the first name"
    with scenarios {
  with_tool(() => {
    write_sky("few", 0, 0)
    write_sky("a", 2, 1)
    write_sky("b", 1, 1)
    write_sky("C", 1, 1)
    write_sky("most", 3, 2)
    expect listed("few a b C most") == list_from("most")
    expect listed("few a b") == list_from("b")
    expect listed("few a b C") == list_from("C")
    expect listed("b ./b") == list_from("./b") and listed("./b b") == list_from("./b")
  })
}

test "tries 30 frames of a filter, and the rest only if none of those will do" with scenarios {
  // Of 59 frames, the even ones are tried first. An unreadable file takes no frame's place.
  names = List.filled_by(59, i => "f{i}")
  with_tool(() => {
    for i, name in names { write_sky(name, i, none) }
    write_file("tiny", synthetic.flat(40, 2, 0).file())
    all = "tiny {names.join(" ")}"
    expect listed(all) == "[]\n# none\n"

    write_sky("f7", 7, 0)
    write_sky("f57", 57, 2)
    expect listed(all) == list_from("f57")

    write_sky("f58", 58, 0)
    expect listed(all) == list_from("f58")
  })
}

test "a frame can give the stars if it's at --max-black, and not if it's past it" with scenarios {
  var picture = field()
  picture.pixels.grow_by(20 * picture.width, 0)
  picture.height += 20

  with_tool(() => {
    write_file("a", picture.file())
    expect listed("--max-black 0.199 a") == "[]\n# none\n"
    expect listed("--max-black 0.2 a") == "[]\n# from a\n75 18\n19 21\n51 48\n22 62\n"
  })
}

test "a frame can give the stars if it's a tenth saturated, and not if it's more" with scenarios {
  var picture = field()
  picture.pixels.append(synthetic.sky(100, 20, 10.0).pixels)
  picture.height += 20

  with_tool(() => {
    picture.pixels[9000..].fill(65_535)
    write_file("tenth", picture.file())
    picture.pixels[8999] = 65_535
    write_file("over", picture.file())
    expect listed("over") == "[]\n# none\n"
    expect listed("over tenth") == "[]\n# from tenth\n75 18\n19 21\n51 48\n22 62\n"
  })
}

test "the list passes over unreadable files, and has the report's exit code" with scenarios {
  with_tool(() => {
    write_sky("a", 0, 0)
    write_file("tiny", synthetic.flat(40, 2, 0).file(["FILTER  = 'R'"]))
    expect run_command("--list-stars {small} gone a tiny stars") == CommandResult {
      exit_code: 1,
      stdout: list_from("a"),
      stderr: "skycull: 3 of the files couldn't be read\n",
    }

    expect run_command("--list-stars gone")
      == CommandResult { exit_code: 1, stderr: "skycull: 1 of the files couldn't be read\n" }
    expect run_command("gone") == run_command("--stars stars gone")
  })
}

test "a file's name can't add marks to the list" with scenarios {
  with_tool(() => {
    write_sky("a\n5 5", 0, 0)
    expect listed("'a\n5 5'") == list_from(`a\x0a5 5`)
  })
}

test "any night is judged as its list would have it, and the files' order changes no choice" (
  seed: u32,
) with scenarios {
  set_time_limit(120s)
  var rng = random.new(seed), names = List.filled_by(1 + rng.below(6), i => "f{i}")
  with_tool(() => {
    for name in names {
      filter = ["", "", "Ha", "[OIII] #2"][rng.below(4)]
      if rng.chance(0.3) {
        write_file(name, synthetic.any_scene(rng.below(1 << 30)).picture.file())
      } else {
        write_sky(name, rng.below(2), [none, some(0), some(0), some(1)][rng.below(4)], filter)
      }
    }

    write_sky("sound", 1, 0)
    names.append(["sound", "./f0", "gone"])
    list = listed(names.join(" "))
    rng.shuffle(edit names)
    expect listed(names.join(" ")) == list

    write_file("list", list)
    arguments = "{small} {if rng.chance(0.5) { "--csv" } else { "" }} {names.join(" ")}"
    expect run_command(arguments) == run_command("--stars list {arguments}")

    // Each star is measured in the frame that it's from.
    for line in list.lines() {
      name = line.strip_prefix("# from ") else continue
      stars = line_for(name, run_command("--stars list {small} {name}")).words().get(2)
      expect stars is some(cell)
        and cell.cut('/') is (measured, some(marked))
        and measured == marked
        and marked != "0"
    }
  })
}

const sloping_night = embed "cases/slopes/"

test "stars on a slope read as on a level sky, and haze and trailing still show" with scenarios {
  expect_report(
    sloping_night,
    "{small} level.fits slope.fits haze.fits trail.fits",
    """
      Frame          Start  Stars  Width  Elong  Sharp  Transp  Noise  Weight  Verdict
      level.fits  21:00:00    6/6   2.98   1.01   11.2    1.00    9.4    1.00  keep
      slope.fits  21:01:05    6/6   2.98   1.01   11.2    1.00    9.4    1.00  keep
      haze.fits   21:02:10    6/6   3.00   1.01   11.0    0.62    9.9       -  haze (transparency 0.62 < 0.7)
      trail.fits  21:03:15    6/6   2.97   1.49    7.6    0.89    9.4       -  trailing (elongation 1.49 > 1.3)

      Date (UTC)  From      To        Frames  Usable so far  Condition
      2027-01-06  21:00:00  21:02:05       2         2m 00s  usable     ##############################
                  21:02:10  21:03:10       1         2m 00s  haze       ...............
                  21:03:15  21:04:15       1         2m 00s  trailing   ...............

      Kept 2 of 4 frames. 2m 00s of 4m 00s is usable (50%).
      Lost 1m 00s (1 frame) to trailing.
      Lost 1m 00s (1 frame) to haze.

      """,
  )
}

// The report of a night that has one frame of a minute, which is kept.
fn expect_kept_alone(files: [(Str, [u8])], arguments: Str, line: Str, from: Str, to: Str) {
  heading = "Frame".pad_end(line.cut(' ').0.size)
  expect_run(files, arguments, CommandResult {
    stdout: """
      {heading}     Start  Stars  Width  Elong  Sharp  Transp  Noise  Weight  Verdict
      {line}

      Date (UTC)  From      To        Frames  Usable so far  Condition
      2027-01-06  {from}  {to}       1         1m 00s  usable     ##############################

      Kept 1 of 1 frame. 1m 00s of 1m 00s is usable (100%).

      """,
  })
}

test "stars that are chosen on a slope read as on a level sky" with scenarios {
  line = "slope.fits  21:01:05    6/6   2.98   1.01   11.2    1.00    9.4    1.00  keep"
  expect_kept_alone(sloping_night, "{small} slope.fits", line, "21:01:05", "21:02:05")
}

test "each color has its own slope, and so does each side of a hill" with scenarios {
  (arguments, line) = each(
    (
      "--stars stars.txt color.fits",
      "color.fits  21:00:00    6/6   3.00   1.01   11.0    1.00    9.6    1.00  keep",
    ),
    (
      "--stars hill.txt hill.fits",
      "hill.fits  21:00:00    6/6   3.00   1.01   11.0    1.00    9.7    1.00  keep",
    ),
  )

  expect_kept_alone(sloping_night, "{small} {arguments}", line, "21:00:00", "21:01:00")
}

test "the highest stars are listed, and not those on the brightest glow" with scenarios {
  expect_run(sloping_night, "--list-stars --max-stars 3 {small} slope.fits", CommandResult {
    stdout: "[]\n# from slope.fits\n15 15\n44 20\n23 47\n",
  })
}

const ridge_night = embed "cases/ridge/"

test "stars on a ridge of glow aren't listed" with scenarios {
  expect_run(ridge_night, "--list-stars {small} ridge.fits", CommandResult {
    stdout: "[]\n# from ridge.fits\n19 15\n48 20\n27 47\n56 56\n",
  })
}

const nebula_night = embed "cases/nebula/"

test "a bright nebula isn't taken for the marked stars" with scenarios {
  line = "nebula.fits  21:00:00    4/5   2.96   1.01   11.3    1.00    9.6    1.00  keep"
  arguments = "--stars stars.txt --radius 6 nebula.fits"
  expect_kept_alone(nebula_night, arguments, line, "21:00:00", "21:01:00")
}

// The noise is read down the columns, so the slope is across them.
test "a frame has the same verdict on any even slope, with marks or without" (seed: u32)
    with scenarios {
  set_time_limit(120s)
  var rng = random.new(seed), level = synthetic.sky(200, 160, 10.0, seed), marks = ""
  (view, verdict) = [(0, "keep"), (1, "trailing"), (2, "doubled stars (23")][rng.below(3)]
  for (x, y) in [(50, 45), (141, 52), (62, 110), (150, 114)] {
    length = if view == 1 { 5.0 } else { 3.0 }
    star = Spot { x: F64(x), y: F64(y), flux: 5e4, width: 3.0, length, angle: 0.6 }
    level.add_star(star)
    if view == 2 { level.add_star(star.moved(23.0, 1.0, 0.3)) }
    marks.add("{x + 1} {y + 1}\n")
  }

  var sloping = copy level
  slope = 300.0 * rng.float() - 150.0
  sloping.add_glow((x, _) => slope * x - min(slope * 200.0, 0.0))
  with_tool(() => {
    write_file("level", level.file())
    write_file("sloping", sloping.file())
    write_file("stars", marks)
    for name in ["level", "sloping"] {
      line = line_for(name, run_command("--stars stars --search 30 level sloping"))
      expect line.contains(" 4/4 ") and line.contains(verdict)
      list = run_command("--list-stars --search 30 {name}").stdout
      expect list.lines().size == if view == 2 { 2 } else { 6 }
    }
  })
}

const poor_night = embed "cases/poor/"
const poor_frames = "a.fits haze.fits cloud.fits soft.fits jump.fits moon.fits b.fits"

test "a short night takes back its best rejected frame" with scenarios {
  expect_report(
    poor_night,
    "{small} --min-time 3 {poor_frames}",
    """
      Frame          Start  Stars  Width  Elong  Sharp  Transp  Noise  Weight  Verdict
      a.fits      21:00:00    4/4   2.60   1.01   14.6    1.00    5.2    0.93  keep
      haze.fits   21:01:05    4/4   2.59   1.02   14.6    0.56    5.2       -  haze (transparency 0.56 < 0.7)
      cloud.fits  21:02:10    0/4      -      -      -       -    5.0       -  cloud or lost stars (found 0 of 4)
      soft.fits   21:03:15    4/4   3.83   1.02    6.7    1.00    5.1    0.44  keep despite poor focus (width 3.83 > 3.63)
      jump.fits   21:04:20    4/4   2.59   1.02   14.6    0.75    4.8       -  doubled stars (16 pixels apart)
      moon.fits   21:05:25    4/4   2.59   1.01   14.7    0.64   10.9       -  haze (transparency 0.64 < 0.7); bright sky (noise 2.22 times the best > 1.5)
      b.fits      21:06:30    4/4   2.60   1.01   14.7    0.96    4.9    1.00  keep

      Date (UTC)  From      To        Frames  Usable so far  Condition
      2027-01-06  21:00:00  21:01:00       1         1m 00s  usable               ##############################
                  21:01:05  21:02:05       1         1m 00s  haze                 ..............................
                  21:02:10  21:03:10       1         1m 00s  cloud or lost stars  ..............................
                  21:03:15  21:04:15       1         2m 00s  usable               ##############################
                  21:04:20  21:05:20       1         2m 00s  doubled stars        ..............................
                  21:05:25  21:06:25       1         2m 00s  haze                 ..............................
                  21:06:30  21:07:30       1         3m 00s  usable               ##############################

      Kept 3 of 7 frames. 3m 00s of 7m 00s is usable (42%).
      Lost 1m 00s (1 frame) to cloud or lost stars.
      Lost 1m 00s (1 frame) to doubled stars.
      Lost 2m 00s (2 frames) to haze.
      Took back 1m 00s (1 frame).

      """,
  )
}

test "a night with just enough takes back nothing" with scenarios {
  expect_report(
    poor_night,
    "{small} --min-time 2 {poor_frames}",
    """
      Frame          Start  Stars  Width  Elong  Sharp  Transp  Noise  Weight  Verdict
      a.fits      21:00:00    4/4   2.60   1.01   14.6    1.00    5.2    0.93  keep
      haze.fits   21:01:05    4/4   2.59   1.02   14.6    0.56    5.2       -  haze (transparency 0.56 < 0.7)
      cloud.fits  21:02:10    0/4      -      -      -       -    5.0       -  cloud or lost stars (found 0 of 4)
      soft.fits   21:03:15    4/4   3.83   1.02    6.7    1.00    5.1       -  poor focus (width 3.83 > 3.63)
      jump.fits   21:04:20    4/4   2.59   1.02   14.6    0.75    4.8       -  doubled stars (16 pixels apart)
      moon.fits   21:05:25    4/4   2.59   1.01   14.7    0.64   10.9       -  haze (transparency 0.64 < 0.7); bright sky (noise 2.22 times the best > 1.5)
      b.fits      21:06:30    4/4   2.60   1.01   14.7    0.96    4.9    1.00  keep

      Date (UTC)  From      To        Frames  Usable so far  Condition
      2027-01-06  21:00:00  21:01:00       1         1m 00s  usable               ##############################
                  21:01:05  21:02:05       1         1m 00s  haze                 ..............................
                  21:02:10  21:03:10       1         1m 00s  cloud or lost stars  ..............................
                  21:03:15  21:04:15       1         1m 00s  poor focus           ..............................
                  21:04:20  21:05:20       1         1m 00s  doubled stars        ..............................
                  21:05:25  21:06:25       1         1m 00s  haze                 ..............................
                  21:06:30  21:07:30       1         2m 00s  usable               ##############################

      Kept 2 of 7 frames. 2m 00s of 7m 00s is usable (28%).
      Lost 1m 00s (1 frame) to cloud or lost stars.
      Lost 1m 00s (1 frame) to poor focus.
      Lost 1m 00s (1 frame) to doubled stars.
      Lost 2m 00s (2 frames) to haze.

      """,
  )
}

test "a night stays short once only useless frames are left" with scenarios {
  expect_report(
    poor_night,
    "{small} --min-time 10 {poor_frames}",
    """
      Frame          Start  Stars  Width  Elong  Sharp  Transp  Noise  Weight  Verdict
      a.fits      21:00:00    4/4   2.60   1.01   14.6    1.00    5.2    0.93  keep
      haze.fits   21:01:05    4/4   2.59   1.02   14.6    0.56    5.2    0.30  keep despite haze (transparency 0.56 < 0.7)
      cloud.fits  21:02:10    0/4      -      -      -       -    5.0       -  cloud or lost stars (found 0 of 4)
      soft.fits   21:03:15    4/4   3.83   1.02    6.7    1.00    5.1    0.44  keep despite poor focus (width 3.83 > 3.63)
      jump.fits   21:04:20    4/4   2.59   1.02   14.6    0.75    4.8       -  doubled stars (16 pixels apart)
      moon.fits   21:05:25    4/4   2.59   1.01   14.7    0.64   10.9    0.09  keep despite haze (transparency 0.64 < 0.7); bright sky (noise 2.22 times the best > 1.5)
      b.fits      21:06:30    4/4   2.60   1.01   14.7    0.96    4.9    1.00  keep

      Date (UTC)  From      To        Frames  Usable so far  Condition
      2027-01-06  21:00:00  21:02:05       2         2m 00s  usable               ##############################
                  21:02:10  21:03:10       1         2m 00s  cloud or lost stars  ...............
                  21:03:15  21:04:15       1         3m 00s  usable               ###############
                  21:04:20  21:05:20       1         3m 00s  doubled stars        ...............
                  21:05:25  21:07:30       2         5m 00s  usable               ##############################

      Kept 5 of 7 frames. 5m 00s of 7m 00s is usable (71%).
      Lost 1m 00s (1 frame) to cloud or lost stars.
      Lost 1m 00s (1 frame) to doubled stars.
      Took back 3m 00s (3 frames).
      Still 5m 00s short.

      """,
  )
}

test "in the CSV, a frame that's taken back is kept and has no reason" with scenarios {
  expect_report(
    poor_night,
    "{small} --min-time 4 --csv {poor_frames}",
    """
      file,kept,weight,reason,start,seconds,filter,width,elongation,sharpness,transparency,noise,stars,saturated_stars,pixel_sum,saturated_pixels
      a.fits,yes,0.925883,,2027-01-06T21:00:00.000Z,60,,2.602,1.01,14.620,1.000,5.238,4,0,57377402,0
      haze.fits,yes,0.298266,,2027-01-06T21:01:05.000Z,60,,2.592,1.02,14.587,0.561,5.176,4,0,57285649,0
      cloud.fits,no,,cloud or lost stars (found 0 of 4),2027-01-06T21:02:10.000Z,60,,,,,,5.040,0,0,57168932,0
      soft.fits,yes,0.441409,,2027-01-06T21:03:15.000Z,60,,3.831,1.02,6.679,1.000,5.129,4,0,57376982,0
      jump.fits,no,,doubled stars (16 pixels apart),2027-01-06T21:04:20.000Z,60,,2.589,1.02,14.627,0.751,4.826,4,0,57376832,0
      moon.fits,no,,haze (transparency 0.64 < 0.7); bright sky (noise 2.22 times the best > 1.5),2027-01-06T21:05:25.000Z,60,,2.593,1.01,14.730,0.636,10.895,4,0,57302317,0
      b.fits,yes,1.000000,,2027-01-06T21:06:30.000Z,60,,2.595,1.01,14.699,0.961,4.858,4,0,57369106,0

      """,
  )
}

const shortfalls_night = embed "cases/shortfalls/"

test "each filter is topped up by itself, and a tie goes to the earlier" with scenarios {
  expect_report(
    shortfalls_night,
    "{small} --min-time 2 o1.fits l1.fits l2.fits l3.fits ha1.fits ha_z.fits ha_a.fits b1.fits",
    """
      Frame         Start  Stars  Width  Elong  Sharp  Transp  Noise  Weight  Verdict
      o1.fits    21:00:00    0/4      -      -      -       -    5.2       -  cloud or lost stars (found 0 of 4)
      l1.fits    21:01:05    4/4   2.59   1.02   14.6    1.01    5.2    1.00  keep
      l2.fits    21:02:10    4/4   2.59   1.02   14.6    0.96    5.0    0.95  keep
      l3.fits    21:03:15    4/4   2.61   1.01   14.6    0.61    5.1       -  haze (transparency 0.61 < 0.7)
      ha1.fits   21:04:20    4/4   2.60   1.02   14.5    1.11    4.8    1.00  keep
      ha_z.fits  21:05:25    4/4   2.59   1.03   14.5    0.55    5.0    0.23  keep despite haze (transparency 0.55 < 0.7)
      ha_a.fits  21:06:30    4/4   2.59   1.03   14.5    0.55    5.0       -  haze (transparency 0.55 < 0.7)
      b1.fits    21:07:35    4/4   2.60   1.01   14.6    1.00    5.3    1.00  keep

      Date (UTC)  From      To        Frames  Usable so far  Condition
      2027-01-06  21:00:00  21:01:00       1             0s  cloud or lost stars  ...............
                  21:01:05  21:03:10       2         2m 00s  usable               ##############################
                  21:03:15  21:04:15       1         2m 00s  haze                 ...............
                  21:04:20  21:06:25       2         4m 00s  usable               ##############################
                  21:06:30  21:07:30       1         4m 00s  haze                 ...............
                  21:07:35  21:08:35       1         5m 00s  usable               ###############

      Kept 5 of 8 frames. 5m 00s of 8m 00s is usable (62%).
      Lost 1m 00s (1 frame) to cloud or lost stars.
      Lost 2m 00s (2 frames) to haze.
      Took back 1m 00s (1 frame).
      Still 1m 00s short in B.
      Still 2m 00s short in OIII.

      """,
  )
}

const outweighed_night = embed "cases/outweighed/"

test "a long frame that's taken back outweighs a sound one" with scenarios {
  expect_report(
    outweighed_night,
    "{small} --min-time 2 short.fits long.fits haze.fits",
    """
      Frame          Start  Stars  Width  Elong  Sharp  Transp  Noise  Weight  Verdict
      short.fits  21:00:00    4/4   2.60   1.01   14.6    1.00    5.2    0.54  keep
      long.fits   21:01:05    4/4   3.86   1.01    6.6    1.00   10.4    1.00  keep despite poor focus (width 3.86 > 3.65)
      haze.fits   21:05:10    4/4   2.61   1.01   14.5    0.60    5.0       -  haze (transparency 0.60 < 0.7)

      Date (UTC)  From      To        Frames  Usable so far  Condition
      2027-01-06  21:00:00  21:05:05       2         5m 00s  usable     ##############################
                  21:05:10  21:06:10       1         5m 00s  haze       ......

      Kept 2 of 3 frames. 5m 00s of 6m 00s is usable (83%).
      Lost 1m 00s (1 frame) to haze.
      Took back 4m 00s (1 frame).

      """,
  )
}

test "--min-time is a whole number of minutes, from 1 to 100000" with scenarios {
  with_tool(() => {
    write_frame("a", 0)
    for minutes in ["0", "-1", "100001"] {
      result = run_command("--min-time {minutes} a")
      expect result.exit_code == 2 and result.stdout == ""
      expect result.stderr.contains("from 1 to 100000")
    }

    for minutes in ["1.5", "5m", "''"] { expect skycull("--min-time {minutes} a").exit_code == 2 }
    expect skycull("--min-time 1 a") == skycull("a")
    expect skycull("--min-time 100000 a")
      == CommandResult { stdout: "{skycull("a").stdout}Still 1666h 38m 00s short.\n" }
  })
}

test "--min-time doesn't change the list of stars" with scenarios {
  with_tool(() => {
    write_sky("a", 0, 0)
    expect run_command("--list-stars {small} --min-time 9 a")
      == CommandResult { stdout: list_from("a") }
  })
}

test "the shortfall comes last, and an unreadable file has none" with scenarios {
  with_tool(() => {
    write_frame("a", 0)
    write_file("tiny", synthetic.flat(40, 2, 0).file(["FILTER  = 'R'"]))
    expect skycull("--min-time 3 a tiny").stdout
      .ends_with("Couldn't read 1 file.\nStill 1m 00s short.\n")
    expect skycull("--min-time 3 tiny") == skycull("tiny")
  })
}

test "of two equal frames that began together, the one that's listed first is taken back"
    with scenarios {
  (first, second) = each(("x", "y"), ("y", "x"))
  with_tool(() => {
    write_frame("a", 0)
    for name in ["x", "y"] { write_frame(name, 2, View { flux: 25_000.0 }) }
    lines = skycull("--min-time 3 {first} {second} a").stdout.lines()
    expect lines[2].starts_with(first) and lines[2].contains("keep despite haze")
    expect lines[3].starts_with(second) and lines[3].contains("-  haze")
  })
}

test "a trailed frame isn't taken back, even if it's too large to read as trailed" with scenarios {
  with_tool(() => {
    write_frame("a", 0, View { flux: 300_000.0 })
    write_frame("wind", 2, View { length: 5.0, flux: 300_000.0 })
    write_frame("large", 4, View { width: 9.0, length: 12.5, flux: 300_000.0 })
    expect line_for("large", run_command("--stars stars --radius 12 a large")).contains("trailing")

    result = run_command("--stars stars --radius 6 --search 8 --min-time 9 a wind large")
    expect line_for("wind", result).contains("-  trailing")
    expect line_for("large", result).contains("-  poor focus")
    expect not line_for("large", result).contains("trailing")
    expect result.stdout.ends_with("to trailing.\nStill 7m 00s short.\n")
  })
}

const dawn_night = embed "cases/dawn/"

test "dawn's frames are rejected from over a tenth saturated, and cost no other frame"
    with scenarios {
  expect_report(
    dawn_night,
    "{small} long.fits tenth.fits short.fits over.fits green.fits white.fits",
    """
      Frame          Start  Stars  Width  Elong  Sharp  Transp  Noise  Weight  Verdict
      long.fits   21:00:00    4/4   2.75   1.01   13.1    1.00    7.1    0.95  keep
      tenth.fits  21:02:05    4/4   2.74   1.02   13.1    1.00    6.9    1.00  keep
      short.fits  21:04:10    4/4   2.72   1.01   13.4    0.74    5.1    0.26  keep
      over.fits   21:05:15    0/4      -      -      -       -    5.2       -  bright sky (over a tenth of the pixels are saturated)
      green.fits  21:06:20    0/4      -      -      -       -    0.3       -  bright sky (over a tenth of the pixels are saturated)
      white.fits  21:07:25    0/4      -      -      -       -    0.3       -  bright sky (over a tenth of the pixels are saturated)

      Date (UTC)  From      To        Frames  Usable so far  Condition
      2027-01-06  21:00:00  21:05:10       3         5m 00s  usable      ##############################
                  21:05:15  21:08:25       3         5m 00s  bright sky  ..................

      Kept 3 of 6 frames. 5m 00s of 8m 00s is usable (62%).
      Lost 3m 00s (3 frames) to bright sky.

      """,
  )
}

test "three marks on one star are refused" with scenarios {
  expect_run(dawn_night, "--stars one.txt {small} long.fits", CommandResult {
    exit_code: 2,
    stderr: "skycull: one.txt: mark at least 3 stars\n",
  })
}

test "a star that's marked twice counts once" with scenarios {
  expect_run(dawn_night, "--stars twice.txt {small} long.fits", CommandResult {
    stdout: """
      Frame         Start  Stars  Width  Elong  Sharp  Transp  Noise  Weight  Verdict
      long.fits  21:00:00    4/4   2.75   1.01   13.1    1.00    7.1    1.00  keep

      Date (UTC)  From      To        Frames  Usable so far  Condition
      2027-01-06  21:00:00  21:02:00       1         2m 00s  usable     ##############################

      Kept 1 of 1 frame. 2m 00s of 2m 00s is usable (100%).

      """,
  })
}

const rays_night = embed "cases/rays/"

test "a jump with three cosmic rays doesn't give the stars" with scenarios {
  expect_run(rays_night, "--radius 8 --search 4 a.fits jump.fits b.fits", CommandResult {
    stdout: """
      Frame         Start  Stars  Width  Elong  Sharp  Transp  Noise  Weight  Verdict
      a.fits     21:00:00  12/12   2.73   1.01   13.2    1.00    5.3    0.84  keep
      jump.fits  21:01:05  12/12   2.74   1.02   13.1    0.75    4.9       -  doubled stars (13 pixels apart)
      b.fits     21:02:10  12/12   2.74   1.01   13.2    1.00    4.8    1.00  keep

      Date (UTC)  From      To        Frames  Usable so far  Condition
      2027-01-06  21:00:00  21:01:00       1         1m 00s  usable         ##############################
                  21:01:05  21:02:05       1         1m 00s  doubled stars  ..............................
                  21:02:10  21:03:10       1         2m 00s  usable         ##############################

      Kept 2 of 3 frames. 2m 00s of 3m 00s is usable (66%).
      Lost 1m 00s (1 frame) to doubled stars.

      """,
  })
}

const clumps_night = embed "cases/clumps/"

test "a jump doesn't give the stars, though every frame has three hot clumps" with scenarios {
  expect_run(
    clumps_night,
    "--max-stars 12 --radius 8 --search 4 a.fits b.fits jump.fits trail.fits cloud.fits",
    CommandResult {
      stdout: """
        Frame          Start  Stars  Width  Elong  Sharp  Transp  Noise  Weight  Verdict
        a.fits      21:00:00  12/12   2.74   1.01   13.2    1.00    5.1    0.91  keep
        b.fits      21:01:05  12/12   2.74   1.01   13.2    1.00    4.8    1.00  keep
        jump.fits   21:02:10  12/12   2.63   2.51    5.8    0.99    5.2       -  trailing (elongation 2.51 > 1.3)
        trail.fits  21:03:15  12/12   2.67   1.76    8.0    1.00    5.1       -  trailing (elongation 1.76 > 1.3)
        cloud.fits  21:04:20   0/12      -      -      -       -    5.1       -  cloud or lost stars (found 0 of 12)

        Date (UTC)  From      To        Frames  Usable so far  Condition
        2027-01-06  21:00:00  21:02:05       2         2m 00s  usable               ##############################
                    21:02:10  21:04:15       2         2m 00s  trailing             ..............................
                    21:04:20  21:05:20       1         2m 00s  cloud or lost stars  ...............

        Kept 2 of 5 frames. 2m 00s of 5m 00s is usable (40%).
        Lost 1m 00s (1 frame) to cloud or lost stars.
        Lost 2m 00s (2 frames) to trailing.

        """,
    },
  )
}

// The second images may be too faint to be shown, and the specks may be in the clear frame too.
test "whatever its jump and its specks, a frame is judged by a clear frame's stars" (seed: u32)
    with scenarios {
  set_time_limit(120s)
  var rng = random.new(seed)
  (width, light) = (2.0 + 1.5 * rng.float(), [0.2, 1.0][rng.below(2)])
  stars = synthetic.any_dozen(edit rng, width).map(star => star.moved(0.0, 0.0, light))
  radius = [8, 12, 16][rng.below(3)]
  distance = 3.0 * width + (2.0 * F64(radius) - 3.0 * width) * rng.float()
  (angle, share) = (6.3 * rng.float(), 0.2 + 0.6 * rng.float())
  images = stars.map(star => star.moved(0.0, 0.0, 1.0 - share))
    + stars.map(star => star.moved(distance, angle, share))

  var clear = synthetic.sky_for_dozen(seed).with_stars(stars)
  var jump = synthetic.sky_for_dozen(Int(seed) + 1).with_stars(images)
  is_hot = rng.chance(0.5)
  for (x, y) in [(70, 125), (118, 72), (30, 60), (172, 135), (170, 28)][..3 + rng.below(3)] {
    jump.add_speck(x, y)
    if is_hot { clear.add_speck(x, y) }
  }

  with_tool(() => {
    write_file("clear", clear.file())
    write_file("bumped", jump.file())
    expect run_command("--list-stars --radius {radius} --search 8 bumped clear").stdout
      .starts_with("[]\n# from clear\n")
  })
}

const blocked_night = embed "cases/blocked/"

test "a frame behind a roof or a wall has the noise of its open sky" with scenarios {
  expect_report(
    blocked_night,
    "{small} a.fits b.fits roof.fits wall.fits",
    """
      Frame         Start  Stars  Width  Elong  Sharp  Transp  Noise  Weight  Verdict
      a.fits     21:00:00  12/12   2.69   1.01   13.7    1.00   17.9    1.00  keep
      b.fits     21:01:05  12/12   2.69   1.01   13.7    1.00   17.9    1.00  keep
      roof.fits  21:02:10   8/12   2.69   1.01   13.7    1.00   17.9    1.00  keep
      wall.fits  21:03:15   9/12   2.69   1.01   13.7    1.00   17.9    1.00  keep

      Date (UTC)  From      To        Frames  Usable so far  Condition
      2027-01-06  21:00:00  21:04:15       4         4m 00s  usable     ##############################

      Kept 4 of 4 frames. 4m 00s of 4m 00s is usable (100%).

      """,
  )
}

const warm_night = embed "cases/warm/"

test "warm pixels and a clipped sky's bumps aren't the marked stars" with scenarios {
  expect_report(
    warm_night,
    "--radius 6 --search 30 a.fits b.fits cloud.fits black.fits",
    """
      Frame          Start  Stars  Width  Elong  Sharp  Transp  Noise  Weight  Verdict
      a.fits      21:00:00  12/12   3.25   1.02    9.3    1.00    5.0    0.98  keep
      b.fits      21:01:05  12/12   3.24   1.02    9.4    1.00    4.9    1.00  keep
      cloud.fits  21:02:10   0/12      -      -      -       -    5.1       -  cloud or lost stars (found 0 of 12)
      black.fits  21:03:15   0/12      -      -      -       -    0.3       -  cloud or lost stars (found 0 of 12); black pixels (share 0.72 > 0.1)

      Date (UTC)  From      To        Frames  Usable so far  Condition
      2027-01-06  21:00:00  21:02:05       2         2m 00s  usable               ##############################
                  21:02:10  21:04:15       2         2m 00s  cloud or lost stars  ..............................

      Kept 2 of 4 frames. 2m 00s of 4m 00s is usable (50%).
      Lost 2m 00s (2 frames) to cloud or lost stars.

      """,
  )
}

const rich_night = embed "cases/rich/"

test "a rich field that has moved past the search is lost" with scenarios {
  expect_report(
    rich_night,
    "--radius 6 --search 8 a.fits haze.fits far.fits",
    """
      Frame         Start  Stars  Width  Elong  Sharp  Transp  Noise  Weight  Verdict
      a.fits     21:00:00  12/12   2.69   1.01   13.7    1.07   12.0    1.00  keep
      haze.fits  21:01:05  12/12   2.68   1.02   13.7    0.37   12.3       -  haze (transparency 0.37 < 0.7)
      far.fits   21:02:10   0/12      -      -      -       -   12.7       -  cloud or lost stars (found 0 of 12)

      Date (UTC)  From      To        Frames  Usable so far  Condition
      2027-01-06  21:00:00  21:01:00       1         1m 00s  usable               ##############################
                  21:01:05  21:02:05       1         1m 00s  haze                 ..............................
                  21:02:10  21:03:10       1         1m 00s  cloud or lost stars  ..............................

      Kept 1 of 3 frames. 1m 00s of 3m 00s is usable (33%).
      Lost 1m 00s (1 frame) to cloud or lost stars.
      Lost 1m 00s (1 frame) to haze.

      """,
  )
}

// Returns the marks of these stars, each of which may be `error` pixels off along both axes.
fn marks_for(stars: [Spot], error: Int, edit rng: random.Rng) -> Text {
  var text = ""
  for star in stars {
    (x, y) = (rng.below(2 * error + 1) - error, rng.below(2 * error + 1) - error)
    text.add("{star.x + F64(x + 1)} {star.y + F64(y + 1)}\n")
  }

  text
}

// Other things that have over a fifth of their light may pass for the stars, as README.md says.
test "whatever a frame has in place of the marked stars, it's lost and changes no other" (seed: u32)
    with scenarios {
  set_time_limit(120s)
  var rng = random.new(seed)
  stars = synthetic.any_dozen(edit rng).map(star => star.moved(0.0, 0.0, 2.0))
  kind = rng.below(3)
  others = synthetic.faint_stars(if kind == 0 { 100 + rng.below(400) } else { 0 }, edit rng)
  var lost = synthetic.sky_for_dozen(seed).with_stars(others)
  (warm_share, offset) = (0.005 + 0.02 * rng.float(), u16(1000 + rng.below(12)))
  for edit pixel in lost.pixels {
    if kind == 1 and rng.chance(warm_share) { pixel += u16(500 + rng.below(2500)) }
    if kind == 2 { pixel = pixel.saturating_sub(offset) }
  }

  options = "--stars stars --radius {[6, 10, 16][rng.below(3)]} --search 30"
  with_tool(() => {
    write_file("stars", marks_for(stars, rng.below(3), edit rng))
    write_file("clear", synthetic.sky_for_dozen(seed).with_stars(stars).file())
    write_file("lost", lost.file())
    result = run_command("{options} clear lost")
    expect line_for("lost", result).contains("  cloud or lost stars (found 0 of 12)")
    expect line_for("clear", result) == line_for("clear", run_command("{options} clear"))
  })
}

test "a frame that shows the stars keeps its reason, however dim and roughly marked" (seed: u32)
    with scenarios {
  set_time_limit(120s)
  var rng = random.new(seed)
  stars = synthetic.any_dozen(edit rng).map(star => star.moved(0.0, 0.0, 3.0))
  all = stars + synthetic.faint_stars(rng.below(300), edit rng)
  (kind, angle, light) = (rng.below(5), 3.2 * rng.float(), [0.25, 0.6][rng.below(2)])
  spoiled = all.flat_map(star => {
    dim = Spot { ..star, angle, flux: light * star.flux }
    images: List<Spot> = match kind {
      0 => [dim]
      1 => [Spot { ..dim, width: 7.0, length: 7.0 }]
      2 => [Spot { ..dim, length: 8.0 }]
      3 => [Spot { ..dim, length: 25.0 }]
      else => [dim.moved(0.0, 0.0, 0.6), dim.moved(20.0, angle, 0.4)]
    }

    images
  })

  with_tool(() => {
    write_file("stars", marks_for(stars, rng.below(3), edit rng))
    write_file("clear", synthetic.sky_for_dozen(seed).with_stars(all).file())
    write_file("spoiled", synthetic.sky_for_dozen(seed).with_stars(spoiled).file())
    result = run_command("--stars stars --radius {[8, 12][rng.below(2)]} --search 8 clear spoiled")
    expect line_for("clear", result).ends_with("keep")
    expect line_for("spoiled", result)
      .contains(["haze", "poor focus", "trailing", "trailing", "doubled"][kind])
  })
}

const unreadable_night = embed "cases/unreadable/"

test "each unreadable file is listed last, with what's wrong with it" with scenarios {
  frames = "gone.fits a.fits short.fits float.fits ./a.fits untimed.fits stars.txt"
  expect_run(unreadable_night, "--stars stars.txt {small} {frames}", CommandResult {
    exit_code: 1,
    stdout: """
      Frame            Start  Stars  Width  Elong  Sharp  Transp  Noise  Weight  Verdict
      a.fits        21:00:00    6/6   2.71   1.02   13.4    1.00    7.7    1.00  keep
      gone.fits            -      -      -      -      -       -      -       -  unreadable (no such file or folder)
      short.fits           -      -      -      -      -       -      -       -  unreadable (the file is cut short)
      float.fits           -      -      -      -      -       -      -       -  unreadable (it isn't one plane of unscaled 16-bit pixels)
      untimed.fits         -      -      -      -      -       -      -       -  unreadable (its header has no EXPTIME)
      stars.txt            -      -      -      -      -       -      -       -  unreadable (it isn't a FITS file)

      Date (UTC)  From      To        Frames  Usable so far  Condition
      2027-01-06  21:00:00  21:01:00       1         1m 00s  usable     ##############################

      Kept 1 of 6 frames. 1m 00s of 1m 00s is usable (100%).
      Couldn't read 5 files.

      """,
    stderr: "skycull: 5 of the files couldn't be read\n",
  })
}

const limits_night = embed "cases/limits/"

test "a night is judged by the user's limits, and its timeline shows pauses and midnight"
    with scenarios {
  limits = "-e 1.5 --max-blur 2 --max-width 4.3 --min-transparency 0.5 --max-noise 2.5"
  frames = "a.fits oval.fits thin.fits moon.fits soft.fits b.fits wide.fits trail.fits"
  expect_report(
    limits_night,
    "{small} {limits} {frames}",
    """
      Frame          Start  Stars  Width  Elong  Sharp  Transp  Noise  Weight  Verdict
      a.fits      23:20:00    6/6   2.70   1.02   13.5    0.99    8.1    1.00  keep
      oval.fits   23:45:00    6/6   2.70   1.44    9.5    0.99    7.9    0.74  keep
      thin.fits   00:10:01    6/6   2.71   1.03   13.3    0.60    7.5    0.41  keep
      moon.fits   00:20:06    6/6   2.70   1.02   13.4    1.00   14.6    0.31  keep
      soft.fits   00:30:11    6/6   4.05   1.02    6.0    1.00    8.0    0.46  keep
      b.fits      00:40:16    6/6   2.72   1.02   13.3    1.00    8.2    0.97  keep
      wide.fits   00:50:21    6/6   4.64   1.02    4.6    0.99    7.8       -  poor focus (width 4.64 > 4.30)
      trail.fits  01:00:26    6/6   2.71   1.77    7.7    0.99    8.3       -  trailing (elongation 1.77 > 1.5)

      Date (UTC)  From      To        Frames  Usable so far  Condition
      2027-01-06  23:20:00  23:55:00       2        20m 00s  usable      ###############
      2027-01-07  00:10:01  00:50:16       4     1h 00m 00s  usable      ##############################
                  00:50:21  01:00:21       1     1h 00m 00s  poor focus  ........
                  01:00:26  01:10:26       1     1h 00m 00s  trailing    ........

      Kept 6 of 8 frames. 1h 00m 00s of 1h 20m 00s is usable (75%).
      Lost 10m 00s (1 frame) to poor focus.
      Lost 10m 00s (1 frame) to trailing.

      """,
  )
}

const saturated_night = embed "cases/saturated/"

test "a frame is kept with three unsaturated stars, and rejected with two" with scenarios {
  expect_report(
    saturated_night,
    "{small} --csv a.fits three.fits four.fits",
    """
      file,kept,weight,reason,start,seconds,filter,width,elongation,sharpness,transparency,noise,stars,saturated_stars,pixel_sum,saturated_pixels
      a.fits,yes,0.545091,,2027-01-06T21:00:00.000Z,60,,3.176,1.03,9.623,0.999,8.184,6,0,57917394,0
      three.fits,yes,1.000000,,2027-01-06T21:01:05.000Z,60,,2.822,1.02,12.311,0.991,6.783,3,3,57917762,5
      four.fits,no,,"saturated stars (4 of 6, so mark fainter ones)",2027-01-06T21:02:10.000Z,60,,,,,,8.603,2,4,57915298,8

      """,
  )
}

const large_night = embed "cases/large/"

test "stars that are longer than the radius are rejected, and aren't taken back" with scenarios {
  expect_report(
    large_night,
    "{small} --min-time 2 a.fits large.fits",
    """
      Frame          Start  Stars  Width  Elong  Sharp  Transp  Noise  Weight  Verdict
      a.fits      21:00:00    6/6   5.02   1.02    3.9    1.00    7.7    1.00  keep
      large.fits  21:01:05    6/6   5.62   1.20    2.6    0.97    8.4       -  large stars (length 6.7 > --radius 6)

      Date (UTC)  From      To        Frames  Usable so far  Condition
      2027-01-06  21:00:00  21:01:00       1         1m 00s  usable       ##############################
                  21:01:05  21:02:05       1         1m 00s  large stars  ..............................

      Kept 1 of 2 frames. 1m 00s of 2m 00s is usable (50%).
      Lost 1m 00s (1 frame) to large stars.
      Still 1m 00s short.

      """,
  )
}

const unchosen_night = embed "cases/unchosen/"

test "a black or an overexposed frame doesn't give the stars" with scenarios {
  arguments = "--list-stars {small} a.fits black.fits dawn.fits"
  expect_run(unchosen_night, arguments, CommandResult {
    stdout: "[]\n# from a.fits\n77 15\n19 16\n48 20\n79 46\n25 51\n53 56\n",
  })
}

test "a frame that's within a raised --max-black can give the stars" with scenarios {
  arguments = "--list-stars --max-black 0.2 {small} a.fits black.fits dawn.fits"
  expect_run(unchosen_night, arguments, CommandResult {
    stdout: "[]\n# from black.fits\n77 15\n19 16\n48 20\n79 46\n25 51\n53 56\n",
  })
}

const rough_night = embed "cases/rough/"

test "stars that line up with their marks are hazy, however dim" with scenarios {
  expect_report(
    rough_night,
    "{small} a.fits b.fits haze.fits dim.fits",
    """
      Frame         Start  Stars  Width  Elong  Sharp  Transp  Noise  Weight  Verdict
      a.fits     21:00:00    6/6   2.70   1.03   13.3    1.00    8.7    0.88  keep
      b.fits     21:01:05    6/6   2.71   1.02   13.4    1.00    8.2    1.00  keep
      haze.fits  21:02:10    6/6   2.72   1.02   13.3    0.25    8.1       -  haze (transparency 0.25 < 0.7)
      dim.fits   21:03:15    6/6   2.70   1.03   13.3    0.15    8.0       -  haze (transparency 0.15 < 0.7)

      Date (UTC)  From      To        Frames  Usable so far  Condition
      2027-01-06  21:00:00  21:02:05       2         2m 00s  usable     ##############################
                  21:02:10  21:04:15       2         2m 00s  haze       ..............................

      Kept 2 of 4 frames. 2m 00s of 4m 00s is usable (50%).
      Lost 2m 00s (2 frames) to haze.

      """,
  )
}

test "roughly marked stars are lost under a fifth of their light" with scenarios {
  frames = "a.fits b.fits haze.fits dim.fits"
  expect_run(rough_night, "--stars rough.txt {small} {frames}", CommandResult {
    stdout: """
      Frame         Start  Stars  Width  Elong  Sharp  Transp  Noise  Weight  Verdict
      a.fits     21:00:00    6/6   2.70   1.03   13.3    1.00    8.7    0.88  keep
      b.fits     21:01:05    6/6   2.71   1.02   13.4    1.00    8.2    1.00  keep
      haze.fits  21:02:10    6/6   2.72   1.02   13.3    0.25    8.1       -  haze (transparency 0.25 < 0.7)
      dim.fits   21:03:15    0/6      -      -      -       -    8.0       -  cloud or lost stars (found 0 of 6)

      Date (UTC)  From      To        Frames  Usable so far  Condition
      2027-01-06  21:00:00  21:02:05       2         2m 00s  usable               ##############################
                  21:02:10  21:03:10       1         2m 00s  haze                 ...............
                  21:03:15  21:04:15       1         2m 00s  cloud or lost stars  ...............

      Kept 2 of 4 frames. 2m 00s of 4m 00s is usable (50%).
      Lost 1m 00s (1 frame) to cloud or lost stars.
      Lost 1m 00s (1 frame) to haze.

      """,
  })
}
