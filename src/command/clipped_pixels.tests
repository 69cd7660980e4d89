// Saturated stars, and frames that are clipped at either end.
import server/scenarios { write_file }
import ../main { expect_report, line_for, skycull, small, with_tool, write_frame }
import ../synthetic { Spot, View, field }

const clipped_night = embed "../cases/clipped/"
const black_night = embed "../cases/black/"
const tenth_night = embed "../cases/tenth/"
const dawn_night = embed "../cases/dawn/"
const saturated_night = embed "../cases/saturated/"

type Sigmas = Int where -3 <= it <= 3
type BlankRows = Int where 0 <= it <= 20

test "round saturated stars don't hide that the others trailed" with scenarios {
  var picture = field(View { length: 5.0 })
  for x in [48.0, 80.0] {
    for y in [17.0, 65.0] {
      picture.add_star(Spot { x, y, flux: 3e6, width: 3.0, length: 3.0 })
    }
  }

  with_tool(() => {
    write_file("a", picture.file())
    write_file("stars", "19 21\n51 48\n22 62\n49 18\n81 18\n49 66\n81 66\n")
    line = line_for("a", skycull("a"))
    expect line.contains(" 3/7 ") and line.contains("trailing (elongation 1.6")
  })
}

test "stars that clip at 15,000 aren't scored" with scenarios {
  var picture = field(View { flux: 2e6 })
  for edit pixel in picture.pixels { pixel = min(pixel, 15_000) }

  with_tool(() => {
    write_file("a", picture.file())
    expect line_for("a", skycull("a")).ends_with("saturated stars (4 of 4, so mark fainter ones)")
  })
}

test "a frame is kept with three unsaturated stars, and rejected with two" with scenarios {
  expect_report(
    saturated_night,
    "{small} --csv a.fits three.fits four.fits",
    """
      file,kept,weight,reason,start,seconds,filter,width,elongation,sharpness,transparency,noise,stars,saturated_stars,pixel_sum,saturated_pixels
      a.fits,yes,0.545091,,2027-01-06T21:00:00.000Z,60,,3.176,1.03,9.623,0.999,8.184,6,0,57917394,0
      three.fits,yes,1.000000,,2027-01-06T21:01:05.000Z,60,,2.822,1.02,12.311,0.991,6.783,3,3,57917762,5
      four.fits,no,,"saturated stars (4 of 6, so mark fainter ones)",2027-01-06T21:02:10.000Z,60,,,,,,8.603,2,4,57915298,8

      """,
  )
}

test "dawn's frames are rejected from over a tenth saturated, and cost no other frame"
    with scenarios {
  expect_report(
    dawn_night,
    "{small} long.fits tenth.fits short.fits over.fits green.fits white.fits",
    """
      Frame          Start  Stars  Width  Elong  Sharp  Transp  Noise  Weight  Verdict
      long.fits   21:00:00    4/4   2.75   1.01   13.1    1.00    7.1    0.95  keep
      tenth.fits  21:02:05    4/4   2.74   1.02   13.1    1.00    6.9    1.00  keep
      short.fits  21:04:10    4/4   2.72   1.01   13.4    0.74    5.1    0.26  keep
      over.fits   21:05:15    0/4      -      -      -       -    5.2       -  bright sky (over a tenth of the pixels are saturated)
      green.fits  21:06:20    0/4      -      -      -       -    0.3       -  bright sky (over a tenth of the pixels are saturated)
      white.fits  21:07:25    0/4      -      -      -       -    0.3       -  bright sky (over a tenth of the pixels are saturated)

      Date (UTC)  From      To        Frames  Usable so far  Condition
      2027-01-06  21:00:00  21:05:10       3         5m 00s  usable      ##############################
                  21:05:15  21:08:25       3         5m 00s  bright sky  ..................

      Kept 3 of 6 frames. 5m 00s of 8m 00s is usable (62%).
      Lost 3m 00s (3 frames) to bright sky.

      """,
  )
}

test "a frame whose sky is clipped at 0 is rejected, and the others are kept" with scenarios {
  expect_report(
    clipped_night,
    "{small} a.fits b.fits clipped.fits",
    """
      Frame            Start  Stars  Width  Elong  Sharp  Transp  Noise  Weight  Verdict
      a.fits        21:00:00    3/3   3.04   1.02   10.6    0.99   10.9    0.75  keep
      b.fits        21:01:05    3/3   3.07   1.03   10.3    1.00    9.4    1.00  keep
      clipped.fits  21:02:10    3/3   3.03   1.03   10.6    1.00    1.7       -  black pixels (share 0.62 > 0.1)

      Date (UTC)  From      To        Frames  Usable so far  Condition
      2027-01-06  21:00:00  21:02:05       2         2m 00s  usable        ##############################
                  21:02:10  21:03:10       1         2m 00s  black pixels  ...............

      Kept 2 of 3 frames. 2m 00s of 3m 00s is usable (66%).
      Lost 1m 00s (1 frame) to black pixels.

      """,
  )
}

test "with --max-black 1, a clipped sky's noise counts like any other" with scenarios {
  expect_report(
    clipped_night,
    "{small} --max-black 1 a.fits b.fits clipped.fits",
    """
      Frame            Start  Stars  Width  Elong  Sharp  Transp  Noise  Weight  Verdict
      a.fits        21:00:00    3/3   3.04   1.02   10.6    0.99   10.9       -  bright sky (noise 3.37 times the best > 1.5)
      b.fits        21:01:05    3/3   3.07   1.03   10.3    1.00    9.4       -  bright sky (noise 2.91 times the best > 1.5)
      clipped.fits  21:02:10    3/3   3.03   1.03   10.6    1.00    1.7    1.00  keep

      Date (UTC)  From      To        Frames  Usable so far  Condition
      2027-01-06  21:00:00  21:02:05       2             0s  bright sky  ..............................
                  21:02:10  21:03:10       1         1m 00s  usable      ###############

      Kept 1 of 3 frames. 1m 00s of 3m 00s is usable (33%).
      Lost 2m 00s (2 frames) to bright sky.

      """,
  )
}

test "a black frame's sharp, bright stars don't set the standard" with scenarios {
  expect_report(
    black_night,
    "{small} a.fits b.fits black.fits",
    """
      Frame          Start  Stars  Width  Elong  Sharp  Transp  Noise  Weight  Verdict
      a.fits      21:00:00    4/4   3.88   1.03    6.4    1.01    9.3    1.00  keep
      b.fits      21:01:05    4/4   3.95   1.02    6.3    0.95   10.3    0.70  keep
      black.fits  21:02:10    4/4   2.43   1.01   16.8    1.62   10.6       -  black pixels (share 0.17 > 0.1)

      Date (UTC)  From      To        Frames  Usable so far  Condition
      2027-01-06  21:00:00  21:02:05       2         2m 00s  usable        ##############################
                  21:02:10  21:03:10       1         2m 00s  black pixels  ...............

      Kept 2 of 3 frames. 2m 00s of 3m 00s is usable (66%).
      Lost 1m 00s (1 frame) to black pixels.

      """,
  )
}

test "a frame with exactly a tenth of its pixels black is kept" with scenarios {
  expect_report(
    tenth_night,
    "{small} tenth.fits over.fits",
    """
      Frame          Start  Stars  Width  Elong  Sharp  Transp  Noise  Weight  Verdict
      tenth.fits  21:00:00    3/3   3.05   1.02   10.6    1.00   10.7    1.00  keep
      over.fits   21:01:05    3/3   3.05   1.03   10.4    1.00    9.3       -  black pixels (share 0.101 > 0.1)

      Date (UTC)  From      To        Frames  Usable so far  Condition
      2027-01-06  21:00:00  21:01:00       1         1m 00s  usable        ##############################
                  21:01:05  21:02:05       1         1m 00s  black pixels  ..............................

      Kept 1 of 2 frames. 1m 00s of 2m 00s is usable (50%).
      Lost 1m 00s (1 frame) to black pixels.

      """,
  )
}

// The sky is at 1,000 with a noise of 10, so this takes off anything from none of it to all of it.
test "however a frame got its black pixels, too many reject it and no other" (
  sigmas: Sigmas,
  blank_rows: BlankRows,
  is_signed: Bool,
) with scenarios {
  var picture = field()
  for edit pixel in picture.pixels { pixel = pixel.saturating_sub(u16(1000 + 7 * sigmas)) }
  picture.pixels.grow_by(blank_rows * picture.width, 0)
  picture.height += blank_rows
  is_black = 10 * picture.pixels.count(pixel => pixel == 0) > picture.pixels.size
  if is_signed {
    for edit pixel in picture.pixels { pixel += 32_768 }
  }

  with_tool(() => {
    write_frame("good", 2)
    write_file("dark", picture.file(if is_signed { ["BZERO   = 0"] } else { ["BZERO   = 32768"] }))
    result = skycull("good dark")
    expect line_for("good", result).ends_with(if is_black { "1.00  keep" } else { "keep" })
    expect line_for("dark", result).contains(if is_black { "-  black pixels (" } else { "keep" })
  })
}
