// Nights with several filters.
import server/scenarios { CommandResult }
import ../main { expect_run, small }

const filters_night = embed "../cases/filters/"
const filters_frames = "{small} ha1.fits ha2.fits l1.fits l2.fits o3.fits"

const filters_report = """
  Frame        Start  Stars  Width  Elong  Sharp  Transp  Noise  Weight  Verdict
  l1.fits   21:00:00    4/5   3.02   1.02   10.8    0.31   10.1       -  haze (transparency 0.31 < 0.7)
  l2.fits   21:01:05    5/5   3.04   1.02   10.6    1.08    9.3    1.00  keep
  ha1.fits  21:02:10    5/5   3.04   1.62    6.7    0.98   10.0       -  trailing (elongation 1.62 > 1.3)
  ha2.fits  21:03:15    5/5   3.04   1.70    6.4    1.00    9.6       -  trailing (elongation 1.70 > 1.3)
  o3.fits   21:04:20    0/0      -      -      -       -   10.8       -  lack of stars (none chosen or marked)

  Date (UTC)  From      To        Frames  Usable so far  Condition
  2027-01-06  21:00:00  21:01:00       1             0s  haze           ...............
              21:01:05  21:02:05       1         1m 00s  usable         ###############
              21:02:10  21:04:15       2         1m 00s  trailing       ..............................
              21:04:20  21:05:20       1         1m 00s  lack of stars  ...............

  Kept 1 of 5 frames. 1m 00s of 5m 00s is usable (20%).
  Lost 1m 00s (1 frame) to lack of stars.
  Lost 2m 00s (2 frames) to trailing.
  Lost 1m 00s (1 frame) to haze.

  """

test "each filter is judged by its own section of the marks" with scenarios {
  expect_run(filters_night, "--stars mine.txt {filters_frames}", CommandResult {
    stdout: filters_report,
  })
}

test "a section of two marks is refused" with scenarios {
  expect_run(filters_night, "--stars two.txt {filters_frames}", CommandResult {
    exit_code: 2,
    stderr: "skycull: two.txt: mark at least 3 stars for [Ha]\n",
  })
}

test "each filter gets its own stars, or none" with scenarios {
  expect_run(filters_night, "--list-stars {filters_frames}", CommandResult {
    stdout: """
      [Ha]
      # from ha1.fits
      76 14
      20 16
      47 20
      79 45
      30 48
      [L]
      # from l2.fits
      77 16
      21 18
      48 22
      31 50
      57 53
      [OIII]
      # none

      """,
  })
}

test "without marks, each filter is judged by the stars that were chosen for it" with scenarios {
  expect_run(filters_night, filters_frames, CommandResult { stdout: filters_report })
}
