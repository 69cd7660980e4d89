// Lists of marks that the user wrote.
import server/scenarios { CommandResult, run_command, write_file }
import ../main { expect_run, line_for, skycull, small, with_tool, write_frame }

const dawn_night = embed "../cases/dawn/"

test "a list of one or two different marks is refused, and three are enough" with scenarios {
  with_tool(() => {
    write_frame("a.fits", 0)
    write_file("two.txt", each("13 15\n45 13\n13.1 15.2\n", "13 15\n45 13\n", "13 15\n"))
    expect run_command("--stars two.txt a.fits")
      == CommandResult { exit_code: 2, stderr: "skycull: two.txt: mark at least 3 stars\n" }

    write_file("stars", "19 21\n75 18\n51 48\n")
    expect line_for("a.fits", skycull("a.fits")).ends_with("keep")
  })
}

test "three marks on one star are refused" with scenarios {
  expect_run(dawn_night, "--stars one.txt {small} long.fits", CommandResult {
    exit_code: 2,
    stderr: "skycull: one.txt: mark at least 3 stars\n",
  })
}

test "a star that's marked twice counts once" with scenarios {
  expect_run(dawn_night, "--stars twice.txt {small} long.fits", CommandResult {
    stdout: """
      Frame         Start  Stars  Width  Elong  Sharp  Transp  Noise  Weight  Verdict
      long.fits  21:00:00    4/4   2.75   1.01   13.1    1.00    7.1    1.00  keep

      Date (UTC)  From      To        Frames  Usable so far  Condition
      2027-01-06  21:00:00  21:02:00       1         2m 00s  usable     ##############################

      Kept 1 of 1 frame. 2m 00s of 2m 00s is usable (100%).

      """,
  })
}

test "a list of marks with a repeated section is refused" with scenarios {
  expect_run([("twice", "[Ha]\n[L]\n[Ha]\n".bytes)], "--stars twice a", CommandResult {
    exit_code: 2,
    stderr: "skycull: twice: [Ha] has two sections\n",
  })
}
