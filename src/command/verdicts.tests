// Which frames are kept, why the others aren't, and how that's printed.
import csv
import server/scenarios { CommandResult, write_file }
import ../main { expect_report, line_for, skycull, small, with_tool, write_frame }
import ../synthetic { Spot, View, field }

const spoiled_night = embed "../cases/spoiled/"
const limits_night = embed "../cases/limits/"
const large_night = embed "../cases/large/"

test "reports a night in the order that it was taken" with scenarios {
  with_tool(() => {
    write_frame("good", 0)
    write_frame("drifted", 2, View { shift: 5.0, flux: 45_000.0 })
    write_frame("wind", 4, View { length: 5.0 })
    write_frame("soft", 6, View { width: 5.0, length: 5.0 })
    write_frame("haze", 8, View { flux: 25_000.0 })
    write_frame("cloud", 10, View { flux: 0.0 })
    write_frame("dawn", 12, View { noise: 25.0 })
    expect skycull("cloud dawn drifted good haze soft wind") == CommandResult {
      stdout: """
        Frame       Start  Stars  Width  Elong  Sharp  Transp  Noise  Weight  Verdict
        good     21:00:00    4/4   2.99   1.03   10.9    1.00   10.1    1.00  keep
        drifted  21:02:00    4/4   2.99   1.03   10.8    0.90    9.9    0.84  keep
        wind     21:04:00    4/4   3.01   1.68    6.6    1.00   10.0       -  trailing (elongation 1.68 > 1.3)
        soft     21:06:00    4/4   5.02   1.01    3.9    1.00   10.0       -  poor focus (width 5.02 > 4.18)
        haze     21:08:00    4/4   2.99   1.03   10.9    0.50   10.0       -  haze (transparency 0.50 < 0.7)
        cloud    21:10:00    0/4      -      -      -       -    9.9       -  cloud or lost stars (found 0 of 4)
        dawn     21:12:00    4/4   2.99   1.03   10.9    1.00   25.0       -  bright sky (noise 2.52 times the best > 1.5)

        Date (UTC)  From      To        Frames  Usable so far  Condition
        2027-01-06  21:00:00  21:04:00       2         4m 00s  usable               ##############################
                    21:04:00  21:06:00       1         4m 00s  trailing             ...............
                    21:06:00  21:08:00       1         4m 00s  poor focus           ...............
                    21:08:00  21:10:00       1         4m 00s  haze                 ...............
                    21:10:00  21:12:00       1         4m 00s  cloud or lost stars  ...............
                    21:12:00  21:14:00       1         4m 00s  bright sky           ...............

        Kept 2 of 7 frames. 4m 00s of 14m 00s is usable (28%).
        Lost 2m 00s (1 frame) to cloud or lost stars.
        Lost 2m 00s (1 frame) to poor focus.
        Lost 2m 00s (1 frame) to trailing.
        Lost 2m 00s (1 frame) to haze.
        Lost 2m 00s (1 frame) to bright sky.

        """,
    }
  })
}

test "each limit is the user's to set" with scenarios {
  (view, option) = each(
    (View { length: 4.2 }, "-e 1.5"),
    (View { width: 5.0, length: 5.0 }, "--max-blur 2"),
    (View { flux: 25_000.0 }, "--min-transparency 0.4"),
    (View { noise: 25.0 }, "--max-noise 3"),
  )

  with_tool(() => {
    write_frame("a", 0)
    write_frame("b", 2, view)
    expect not line_for("b", skycull("a b")).ends_with("keep")
    expect line_for("b", skycull("{option} a b")).ends_with("keep")
  })
}

test "a lone frame can fail a width or a saturation level" with scenarios {
  with_tool(() => {
    write_frame("a", 0)
    expect line_for("a", skycull("a")).ends_with("1.00  keep")
    expect line_for("a", skycull("--max-width 2.5 a")).contains("poor focus")
    expect line_for("a", skycull("--saturation 3000 a")).contains("saturated stars (4 of 4")
  })
}

test "frames that are just past the best light and the best noise are rejected" with scenarios {
  expect_report(
    spoiled_night,
    "{small} best.fits b.fits c.fits d.fits",
    """
      Frame         Start  Stars  Width  Elong  Sharp  Transp  Noise  Weight  Verdict
      best.fits  21:00:00    3/3   3.05   1.02   10.5    1.05    7.2    1.00  keep
      b.fits     21:01:05    3/3   3.03   1.04   10.4    0.87   11.2    0.28  keep
      c.fits     21:02:10    3/3   3.02   1.03   10.7    0.87   12.4       -  bright sky (noise 1.56 times the best > 1.5)
      d.fits     21:03:15    3/3   3.04   1.03   10.5    0.70    8.8       -  haze (transparency 0.697 < 0.7)

      Date (UTC)  From      To        Frames  Usable so far  Condition
      2027-01-06  21:00:00  21:02:05       2         2m 00s  usable      ##############################
                  21:02:10  21:03:10       1         2m 00s  bright sky  ...............
                  21:03:15  21:04:15       1         2m 00s  haze        ...............

      Kept 2 of 4 frames. 2m 00s of 4m 00s is usable (50%).
      Lost 1m 00s (1 frame) to haze.
      Lost 1m 00s (1 frame) to bright sky.

      """,
  )
}

test "a night is judged by the user's limits, and its timeline shows pauses and midnight"
    with scenarios {
  limits = "-e 1.5 --max-blur 2 --max-width 4.3 --min-transparency 0.5 --max-noise 2.5"
  frames = "a.fits oval.fits thin.fits moon.fits soft.fits b.fits wide.fits trail.fits"
  expect_report(
    limits_night,
    "{small} {limits} {frames}",
    """
      Frame          Start  Stars  Width  Elong  Sharp  Transp  Noise  Weight  Verdict
      a.fits      23:20:00    6/6   2.70   1.02   13.5    0.99    8.1    1.00  keep
      oval.fits   23:45:00    6/6   2.70   1.44    9.5    0.99    7.9    0.74  keep
      thin.fits   00:10:01    6/6   2.71   1.03   13.3    0.60    7.5    0.41  keep
      moon.fits   00:20:06    6/6   2.70   1.02   13.4    1.00   14.6    0.31  keep
      soft.fits   00:30:11    6/6   4.05   1.02    6.0    1.00    8.0    0.46  keep
      b.fits      00:40:16    6/6   2.72   1.02   13.3    1.00    8.2    0.97  keep
      wide.fits   00:50:21    6/6   4.64   1.02    4.6    0.99    7.8       -  poor focus (width 4.64 > 4.30)
      trail.fits  01:00:26    6/6   2.71   1.77    7.7    0.99    8.3       -  trailing (elongation 1.77 > 1.5)

      Date (UTC)  From      To        Frames  Usable so far  Condition
      2027-01-06  23:20:00  23:55:00       2        20m 00s  usable      ###############
      2027-01-07  00:10:01  00:50:16       4     1h 00m 00s  usable      ##############################
                  00:50:21  01:00:21       1     1h 00m 00s  poor focus  ........
                  01:00:26  01:10:26       1     1h 00m 00s  trailing    ........

      Kept 6 of 8 frames. 1h 00m 00s of 1h 20m 00s is usable (75%).
      Lost 10m 00s (1 frame) to poor focus.
      Lost 10m 00s (1 frame) to trailing.

      """,
  )
}

test "stars that are longer than the radius are rejected, and aren't taken back" with scenarios {
  expect_report(
    large_night,
    "{small} --min-time 2 a.fits large.fits",
    """
      Frame          Start  Stars  Width  Elong  Sharp  Transp  Noise  Weight  Verdict
      a.fits      21:00:00    6/6   5.02   1.02    3.9    1.00    7.7    1.00  keep
      large.fits  21:01:05    6/6   5.62   1.20    2.6    0.97    8.4       -  large stars (length 6.7 > --radius 6)

      Date (UTC)  From      To        Frames  Usable so far  Condition
      2027-01-06  21:00:00  21:01:00       1         1m 00s  usable       ##############################
                  21:01:05  21:02:05       1         1m 00s  large stars  ..............................

      Kept 1 of 2 frames. 1m 00s of 2m 00s is usable (50%).
      Lost 1m 00s (1 frame) to large stars.
      Still 1m 00s short.

      """,
  )
}

test "the CSV has a row for every file" with scenarios {
  with_tool(() => {
    write_frame("m31, 1", 0)
    write_frame("bad", 2, View { length: 5.0, flux: 25_000.0 })
    [names, good, bad, gone] =
      csv.rows(skycull("--csv gone bad 'm31, 1'").stdout, ',') else panic("expected four rows")
    expect names.size == 16 and [good.size, bad.size, gone.size] == [16, 16, 16]
    expect good[..7].join("|") == "m31, 1|yes|1.000000||2027-01-06T21:00:00.000Z|120|"
    expect good[12..].join("|") == "4|0|{field().pixels.sum(pixel => Int(pixel))}|0"
    expect bad[..3].join("|") == "bad|no|" and bad[3].starts_with("trailing (")
    expect bad[3].contains("); haze (")
    expect gone.join("|") == "gone|no||unreadable (no such file or folder)||||||||||||"
  })
}

test "the CSV counts saturated stars, and more saturated pixels than 16 bits hold" with scenarios {
  var picture = field()
  picture.add_star(Spot { x: 50.0, y: 47.4, flux: 3e6, width: 3.0, length: 3.0 })
  picture.pixels.grow_by(700 * picture.width, 65_535)
  picture.height += 700
  (sum, saturated) =
    (picture.pixels.sum(pixel => Int(pixel)), picture.pixels.count(pixel => pixel >= 65_000))

  with_tool(() => {
    write_file("a", picture.file())
    expect saturated > 70_000
    expect skycull("--csv a").stdout.ends_with(",3,1,{sum},{saturated}\n")
  })
}
