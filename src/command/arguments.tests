// Mistakes in the options, and files that are unreadable or named twice.
import csv
import server/scenarios { CommandResult, run_command, write_file }
import ../main { expect_run, line_for, skycull, small, with_tool, write_frame }
import ../synthetic { field }

const unreadable_night = embed "../cases/unreadable/"

test "a mistake in the marks or the options stops the run" with scenarios {
  with_tool(() => {
    write_file("bad", "1 2\n3\n")
    write_file("empty", "# none yet\n")
    expect run_command("-s bad a") == CommandResult {
      exit_code: 2,
      stderr: "skycull: bad: line 2 isn't an x and a y, counted from 1\n",
    }

    expect run_command("-s empty a")
      == CommandResult { exit_code: 2, stderr: "skycull: empty: no star is marked\n" }
    expect run_command("-s gone a")
      == CommandResult { exit_code: 2, stderr: "skycull: gone: no such file or folder\n" }
    for option in ["-e 0.6", "-e nan", "--radius 3", "--min-transparency 70", "--saturation 0"] {
      expect run_command("-s stars {option} a").exit_code == 2
    }
  })
}

test "options that clash, or a count that's out of range, stop the run" with scenarios {
  (options, message) = each(
    ("--stars stars --list-stars", "--stars can't be used with --list-stars"),
    ("--stars stars --max-stars 30", "--stars can't be used with --max-stars"),
    ("--csv --list-stars", "--csv can't be used with --list-stars"),
    ("--max-stars 2", "from 3 to 200"),
    ("--max-stars 201", "from 3 to 200"),
  )

  with_tool(() => {
    result = run_command("{options} a")
    expect result.exit_code == 2 and result.stdout == "" and result.stderr.contains(message)
  })
}

test "--max-black is a share, from 0 to 1" with scenarios {
  with_tool(() => {
    result = skycull("--max-black {each("1.5", "-0.1")} a.fits")
    expect result.exit_code == 2 and result.stdout == "" and result.stderr.contains("from 0 to 1")
    expect skycull("--max-black nan a.fits").stderr.contains("has to be a number")
  })
}

test "--min-time is a whole number of minutes, from 1 to 100000" with scenarios {
  with_tool(() => {
    write_frame("a", 0)
    for minutes in ["0", "-1", "100001"] {
      result = run_command("--min-time {minutes} a")
      expect result.exit_code == 2 and result.stdout == ""
      expect result.stderr.contains("from 1 to 100000")
    }

    for minutes in ["1.5", "5m", "''"] { expect skycull("--min-time {minutes} a").exit_code == 2 }
    expect skycull("--min-time 1 a") == skycull("a")
    expect skycull("--min-time 100000 a")
      == CommandResult { stdout: "{skycull("a").stdout}Still 1666h 38m 00s short.\n" }
  })
}

test "an unreadable file is rejected, and the others are still judged" with scenarios {
  with_tool(() => {
    write_frame("a", 0)
    write_file("short", field().file()[..9000])
    result = skycull("gone a short stars")
    expect result.exit_code == 1 and result.stderr == "skycull: 3 of the files couldn't be read\n"
    expect line_for("a", result).ends_with("keep")
    expect result.stdout.ends_with(
      "Kept 1 of 4 frames. 2m 00s of 2m 00s is usable (100%).\nCouldn't read 3 files.\n"
    )
    expect skycull("gone").exit_code == 1
    expect line_for("gone", result).ends_with("unreadable (no such file or folder)")
    expect line_for("short", result).ends_with("unreadable (the file is cut short)")
    expect line_for("stars", result).ends_with("unreadable (it isn't a FITS file)")
  })
}

test "each unreadable file is listed last, with what's wrong with it" with scenarios {
  frames = "gone.fits a.fits short.fits float.fits ./a.fits untimed.fits stars.txt"
  expect_run(unreadable_night, "--stars stars.txt {small} {frames}", CommandResult {
    exit_code: 1,
    stdout: """
      Frame            Start  Stars  Width  Elong  Sharp  Transp  Noise  Weight  Verdict
      a.fits        21:00:00    6/6   2.71   1.02   13.4    1.00    7.7    1.00  keep
      gone.fits            -      -      -      -      -       -      -       -  unreadable (no such file or folder)
      short.fits           -      -      -      -      -       -      -       -  unreadable (the file is cut short)
      float.fits           -      -      -      -      -       -      -       -  unreadable (it isn't one plane of unscaled 16-bit pixels)
      untimed.fits         -      -      -      -      -       -      -       -  unreadable (its header has no EXPTIME)
      stars.txt            -      -      -      -      -       -      -       -  unreadable (it isn't a FITS file)

      Date (UTC)  From      To        Frames  Usable so far  Condition
      2027-01-06  21:00:00  21:01:00       1         1m 00s  usable     ##############################

      Kept 1 of 6 frames. 1m 00s of 1m 00s is usable (100%).
      Couldn't read 5 files.

      """,
    stderr: "skycull: 5 of the files couldn't be read\n",
  })
}

test "a file that's named twice counts once" with scenarios {
  with_tool(() => {
    write_frame("a", 0)
    expect skycull("a ./a a") == skycull("a")
  })
}

test "each of many files is listed once, however far apart its names are" with scenarios {
  names = List.filled_by(150, i => "f{i}")
  with_tool(() => {
    for i, name in names {
      write_file(
        name,
        synthetic.flat(4, 3, 9).file(if i % 7 == 0 { ["NAXIS   = 0"] } else { ["NAXIS   = 2"] }),
      )
    }

    arguments = names[..100] + names[30..40].map(name => "./{name}") + names[70..]
    rows = csv.rows(skycull("--csv {arguments.join(" ")}").stdout, ',')[1..]
    expect rows.map(row => row[0]).sorted() == names.sorted()
    expect rows.all(row => row[1] == "no" and not row[3].is_empty())
  })
}
