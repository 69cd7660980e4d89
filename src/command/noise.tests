// What does and doesn't make a frame's sky too noisy.
import server/scenarios { write_file }
import ../main { expect_report, line_for, skycull, small, with_tool, write_frame }
import ../synthetic { View, field }

const lengths_night = embed "../cases/lengths/"
const blocked_night = embed "../cases/blocked/"

test "short exposures aren't noisy beside long ones, but one is beside its fellows" with scenarios {
  expect_report(
    lengths_night,
    "{small} long1.fits long2.fits short1.fits short2.fits glow.fits",
    """
      Frame           Start  Stars  Width  Elong  Sharp  Transp  Noise  Weight  Verdict
      long1.fits   21:00:00    3/3   3.04   1.04   10.4    1.00   12.2    0.96  keep
      long2.fits   21:02:05    3/3   3.04   1.03   10.5    1.00   12.0    1.00  keep
      short1.fits  21:04:10    3/3   2.99   1.05   10.7    0.97    7.8    0.04  keep
      short2.fits  21:04:30    3/3   2.97   1.08   10.5    0.98    8.2    0.03  keep
      glow.fits    21:04:50    3/3   3.00   1.05   10.6    0.98   17.7       -  bright sky (noise 2.25 times the best > 1.5)

      Date (UTC)  From      To        Frames  Usable so far  Condition
      2027-01-06  21:00:00  21:04:45       4         4m 30s  usable      ##############################
                  21:04:50  21:05:05       1         4m 30s  bright sky  ..

      Kept 4 of 5 frames. 4m 30s of 4m 45s is usable (94%).
      Lost 15s (1 frame) to bright sky.

      """,
  )
}

test "a frame with a blank part doesn't make the others look noisy" with scenarios {
  var picture = field()
  picture.pixels[72 * picture.width..].fill(0)
  picture.pixels.grow_by(90 * picture.width, 0)
  picture.height += 90

  with_tool(() => {
    write_frame("whole", 0)
    write_file("blank", picture.file())
    for limit in ["0.1", "1"] {
      expect line_for("whole", skycull("--max-black {limit} whole blank")).ends_with("1.00  keep")
    }
  })
}

test "a 12-bit camera's quiet frames aren't told apart by their rounding" with scenarios {
  with_tool(() => {
    for i, offset in [u16(0), u16(8)] {
      var picture = field(View { noise: 5.0 })
      for edit pixel in picture.pixels { pixel = (pixel + offset) / 16 * 16 }
      write_file("f{i}", picture.file())
    }

    expect skycull("--max-noise 2 f0 f1").stdout.contains("Kept 2 of 2 frames")
  })
}

test "a frame behind a roof or a wall has the noise of its open sky" with scenarios {
  expect_report(
    blocked_night,
    "{small} a.fits b.fits roof.fits wall.fits",
    """
      Frame         Start  Stars  Width  Elong  Sharp  Transp  Noise  Weight  Verdict
      a.fits     21:00:00  12/12   2.69   1.01   13.7    1.00   17.9    1.00  keep
      b.fits     21:01:05  12/12   2.69   1.01   13.7    1.00   17.9    1.00  keep
      roof.fits  21:02:10   8/12   2.69   1.01   13.7    1.00   17.9    1.00  keep
      wall.fits  21:03:15   9/12   2.69   1.01   13.7    1.00   17.9    1.00  keep

      Date (UTC)  From      To        Frames  Usable so far  Condition
      2027-01-06  21:00:00  21:04:15       4         4m 00s  usable     ##############################

      Kept 4 of 4 frames. 4m 00s of 4m 00s is usable (100%).

      """,
  )
}
