// Topping up a short night.
import server/scenarios { run_command, write_file }
import ../main { expect_report, line_for, skycull, small, with_tool, write_frame }
import ../synthetic { View }

const poor_night = embed "../cases/poor/"
const shortfalls_night = embed "../cases/shortfalls/"
const outweighed_night = embed "../cases/outweighed/"
const poor_frames = "a.fits haze.fits cloud.fits soft.fits jump.fits moon.fits b.fits"

test "a short night takes back its best rejected frame" with scenarios {
  expect_report(
    poor_night,
    "{small} --min-time 3 {poor_frames}",
    """
      Frame          Start  Stars  Width  Elong  Sharp  Transp  Noise  Weight  Verdict
      a.fits      21:00:00    4/4   2.60   1.01   14.6    1.00    5.2    0.93  keep
      haze.fits   21:01:05    4/4   2.59   1.02   14.6    0.56    5.2       -  haze (transparency 0.56 < 0.7)
      cloud.fits  21:02:10    0/4      -      -      -       -    5.0       -  cloud or lost stars (found 0 of 4)
      soft.fits   21:03:15    4/4   3.83   1.02    6.7    1.00    5.1    0.44  keep despite poor focus (width 3.83 > 3.63)
      jump.fits   21:04:20    4/4   2.59   1.02   14.6    0.75    4.8       -  doubled stars (16 pixels apart)
      moon.fits   21:05:25    4/4   2.59   1.01   14.7    0.64   10.9       -  haze (transparency 0.64 < 0.7); bright sky (noise 2.22 times the best > 1.5)
      b.fits      21:06:30    4/4   2.60   1.01   14.7    0.96    4.9    1.00  keep

      Date (UTC)  From      To        Frames  Usable so far  Condition
      2027-01-06  21:00:00  21:01:00       1         1m 00s  usable               ##############################
                  21:01:05  21:02:05       1         1m 00s  haze                 ..............................
                  21:02:10  21:03:10       1         1m 00s  cloud or lost stars  ..............................
                  21:03:15  21:04:15       1         2m 00s  usable               ##############################
                  21:04:20  21:05:20       1         2m 00s  doubled stars        ..............................
                  21:05:25  21:06:25       1         2m 00s  haze                 ..............................
                  21:06:30  21:07:30       1         3m 00s  usable               ##############################

      Kept 3 of 7 frames. 3m 00s of 7m 00s is usable (42%).
      Lost 1m 00s (1 frame) to cloud or lost stars.
      Lost 1m 00s (1 frame) to doubled stars.
      Lost 2m 00s (2 frames) to haze.
      Took back 1m 00s (1 frame).

      """,
  )
}

test "a night with just enough takes back nothing" with scenarios {
  expect_report(
    poor_night,
    "{small} --min-time 2 {poor_frames}",
    """
      Frame          Start  Stars  Width  Elong  Sharp  Transp  Noise  Weight  Verdict
      a.fits      21:00:00    4/4   2.60   1.01   14.6    1.00    5.2    0.93  keep
      haze.fits   21:01:05    4/4   2.59   1.02   14.6    0.56    5.2       -  haze (transparency 0.56 < 0.7)
      cloud.fits  21:02:10    0/4      -      -      -       -    5.0       -  cloud or lost stars (found 0 of 4)
      soft.fits   21:03:15    4/4   3.83   1.02    6.7    1.00    5.1       -  poor focus (width 3.83 > 3.63)
      jump.fits   21:04:20    4/4   2.59   1.02   14.6    0.75    4.8       -  doubled stars (16 pixels apart)
      moon.fits   21:05:25    4/4   2.59   1.01   14.7    0.64   10.9       -  haze (transparency 0.64 < 0.7); bright sky (noise 2.22 times the best > 1.5)
      b.fits      21:06:30    4/4   2.60   1.01   14.7    0.96    4.9    1.00  keep

      Date (UTC)  From      To        Frames  Usable so far  Condition
      2027-01-06  21:00:00  21:01:00       1         1m 00s  usable               ##############################
                  21:01:05  21:02:05       1         1m 00s  haze                 ..............................
                  21:02:10  21:03:10       1         1m 00s  cloud or lost stars  ..............................
                  21:03:15  21:04:15       1         1m 00s  poor focus           ..............................
                  21:04:20  21:05:20       1         1m 00s  doubled stars        ..............................
                  21:05:25  21:06:25       1         1m 00s  haze                 ..............................
                  21:06:30  21:07:30       1         2m 00s  usable               ##############################

      Kept 2 of 7 frames. 2m 00s of 7m 00s is usable (28%).
      Lost 1m 00s (1 frame) to cloud or lost stars.
      Lost 1m 00s (1 frame) to poor focus.
      Lost 1m 00s (1 frame) to doubled stars.
      Lost 2m 00s (2 frames) to haze.

      """,
  )
}

test "a night stays short once only useless frames are left" with scenarios {
  expect_report(
    poor_night,
    "{small} --min-time 10 {poor_frames}",
    """
      Frame          Start  Stars  Width  Elong  Sharp  Transp  Noise  Weight  Verdict
      a.fits      21:00:00    4/4   2.60   1.01   14.6    1.00    5.2    0.93  keep
      haze.fits   21:01:05    4/4   2.59   1.02   14.6    0.56    5.2    0.30  keep despite haze (transparency 0.56 < 0.7)
      cloud.fits  21:02:10    0/4      -      -      -       -    5.0       -  cloud or lost stars (found 0 of 4)
      soft.fits   21:03:15    4/4   3.83   1.02    6.7    1.00    5.1    0.44  keep despite poor focus (width 3.83 > 3.63)
      jump.fits   21:04:20    4/4   2.59   1.02   14.6    0.75    4.8       -  doubled stars (16 pixels apart)
      moon.fits   21:05:25    4/4   2.59   1.01   14.7    0.64   10.9    0.09  keep despite haze (transparency 0.64 < 0.7); bright sky (noise 2.22 times the best > 1.5)
      b.fits      21:06:30    4/4   2.60   1.01   14.7    0.96    4.9    1.00  keep

      Date (UTC)  From      To        Frames  Usable so far  Condition
      2027-01-06  21:00:00  21:02:05       2         2m 00s  usable               ##############################
                  21:02:10  21:03:10       1         2m 00s  cloud or lost stars  ...............
                  21:03:15  21:04:15       1         3m 00s  usable               ###############
                  21:04:20  21:05:20       1         3m 00s  doubled stars        ...............
                  21:05:25  21:07:30       2         5m 00s  usable               ##############################

      Kept 5 of 7 frames. 5m 00s of 7m 00s is usable (71%).
      Lost 1m 00s (1 frame) to cloud or lost stars.
      Lost 1m 00s (1 frame) to doubled stars.
      Took back 3m 00s (3 frames).
      Still 5m 00s short.

      """,
  )
}

test "in the CSV, a frame that's taken back is kept and has no reason" with scenarios {
  expect_report(
    poor_night,
    "{small} --min-time 4 --csv {poor_frames}",
    """
      file,kept,weight,reason,start,seconds,filter,width,elongation,sharpness,transparency,noise,stars,saturated_stars,pixel_sum,saturated_pixels
      a.fits,yes,0.925883,,2027-01-06T21:00:00.000Z,60,,2.602,1.01,14.620,1.000,5.238,4,0,57377402,0
      haze.fits,yes,0.298266,,2027-01-06T21:01:05.000Z,60,,2.592,1.02,14.587,0.561,5.176,4,0,57285649,0
      cloud.fits,no,,cloud or lost stars (found 0 of 4),2027-01-06T21:02:10.000Z,60,,,,,,5.040,0,0,57168932,0
      soft.fits,yes,0.441409,,2027-01-06T21:03:15.000Z,60,,3.831,1.02,6.679,1.000,5.129,4,0,57376982,0
      jump.fits,no,,doubled stars (16 pixels apart),2027-01-06T21:04:20.000Z,60,,2.589,1.02,14.627,0.751,4.826,4,0,57376832,0
      moon.fits,no,,haze (transparency 0.64 < 0.7); bright sky (noise 2.22 times the best > 1.5),2027-01-06T21:05:25.000Z,60,,2.593,1.01,14.730,0.636,10.895,4,0,57302317,0
      b.fits,yes,1.000000,,2027-01-06T21:06:30.000Z,60,,2.595,1.01,14.699,0.961,4.858,4,0,57369106,0

      """,
  )
}

test "each filter is topped up by itself, and a tie goes to the earlier" with scenarios {
  expect_report(
    shortfalls_night,
    "{small} --min-time 2 o1.fits l1.fits l2.fits l3.fits ha1.fits ha_z.fits ha_a.fits b1.fits",
    """
      Frame         Start  Stars  Width  Elong  Sharp  Transp  Noise  Weight  Verdict
      o1.fits    21:00:00    0/4      -      -      -       -    5.2       -  cloud or lost stars (found 0 of 4)
      l1.fits    21:01:05    4/4   2.59   1.02   14.6    1.01    5.2    1.00  keep
      l2.fits    21:02:10    4/4   2.59   1.02   14.6    0.96    5.0    0.95  keep
      l3.fits    21:03:15    4/4   2.61   1.01   14.6    0.61    5.1       -  haze (transparency 0.61 < 0.7)
      ha1.fits   21:04:20    4/4   2.60   1.02   14.5    1.11    4.8    1.00  keep
      ha_z.fits  21:05:25    4/4   2.59   1.03   14.5    0.55    5.0    0.23  keep despite haze (transparency 0.55 < 0.7)
      ha_a.fits  21:06:30    4/4   2.59   1.03   14.5    0.55    5.0       -  haze (transparency 0.55 < 0.7)
      b1.fits    21:07:35    4/4   2.60   1.01   14.6    1.00    5.3    1.00  keep

      Date (UTC)  From      To        Frames  Usable so far  Condition
      2027-01-06  21:00:00  21:01:00       1             0s  cloud or lost stars  ...............
                  21:01:05  21:03:10       2         2m 00s  usable               ##############################
                  21:03:15  21:04:15       1         2m 00s  haze                 ...............
                  21:04:20  21:06:25       2         4m 00s  usable               ##############################
                  21:06:30  21:07:30       1         4m 00s  haze                 ...............
                  21:07:35  21:08:35       1         5m 00s  usable               ###############

      Kept 5 of 8 frames. 5m 00s of 8m 00s is usable (62%).
      Lost 1m 00s (1 frame) to cloud or lost stars.
      Lost 2m 00s (2 frames) to haze.
      Took back 1m 00s (1 frame).
      Still 1m 00s short in B.
      Still 2m 00s short in OIII.

      """,
  )
}

test "a long frame that's taken back outweighs a sound one" with scenarios {
  expect_report(
    outweighed_night,
    "{small} --min-time 2 short.fits long.fits haze.fits",
    """
      Frame          Start  Stars  Width  Elong  Sharp  Transp  Noise  Weight  Verdict
      short.fits  21:00:00    4/4   2.60   1.01   14.6    1.00    5.2    0.54  keep
      long.fits   21:01:05    4/4   3.86   1.01    6.6    1.00   10.4    1.00  keep despite poor focus (width 3.86 > 3.65)
      haze.fits   21:05:10    4/4   2.61   1.01   14.5    0.60    5.0       -  haze (transparency 0.60 < 0.7)

      Date (UTC)  From      To        Frames  Usable so far  Condition
      2027-01-06  21:00:00  21:05:05       2         5m 00s  usable     ##############################
                  21:05:10  21:06:10       1         5m 00s  haze       ......

      Kept 2 of 3 frames. 5m 00s of 6m 00s is usable (83%).
      Lost 1m 00s (1 frame) to haze.
      Took back 4m 00s (1 frame).

      """,
  )
}

test "the shortfall comes last, and an unreadable file has none" with scenarios {
  with_tool(() => {
    write_frame("a", 0)
    write_file("tiny", synthetic.flat(40, 2, 0).file(["FILTER  = 'R'"]))
    expect skycull("--min-time 3 a tiny").stdout
      .ends_with("Couldn't read 1 file.\nStill 1m 00s short.\n")
    expect skycull("--min-time 3 tiny") == skycull("tiny")
  })
}

test "of two equal frames that began together, the one that's listed first is taken back"
    with scenarios {
  (first, second) = each(("x", "y"), ("y", "x"))
  with_tool(() => {
    write_frame("a", 0)
    for name in ["x", "y"] { write_frame(name, 2, View { flux: 25_000.0 }) }
    lines = skycull("--min-time 3 {first} {second} a").stdout.lines()
    expect lines[2].starts_with(first) and lines[2].contains("keep despite haze")
    expect lines[3].starts_with(second) and lines[3].contains("-  haze")
  })
}

test "a trailed frame isn't taken back, even if it's too large to read as trailed" with scenarios {
  with_tool(() => {
    write_frame("a", 0, View { flux: 300_000.0 })
    write_frame("wind", 2, View { length: 5.0, flux: 300_000.0 })
    write_frame("large", 4, View { width: 9.0, length: 12.5, flux: 300_000.0 })
    expect line_for("large", run_command("--stars stars --radius 12 a large")).contains("trailing")

    result = run_command("--stars stars --radius 6 --search 8 --min-time 9 a wind large")
    expect line_for("wind", result).contains("-  trailing")
    expect line_for("large", result).contains("-  poor focus")
    expect not line_for("large", result).contains("trailing")
    expect result.stdout.ends_with("to trailing.\nStill 7m 00s short.\n")
  })
}
