// Which stars are chosen, and from which frame.
import random
import server/scenarios { CommandResult, run_command, write_file }
import ../main { expect_run, line_for, small, with_tool }
import ../synthetic { Spot, field }

const mixed_field = embed "../cases/field/"
const unchosen_night = embed "../cases/unchosen/"

// A frame that shows three fit stars and `extra` others, which are at its edge. It's cloudy if
// `extra` is none.
fn write_sky(name: Str, minute: Int, extra: Int?, filter: Str = "") {
  var picture = synthetic.sky(64, 48, 10.0, minute)
  if extra is some(count) {
    for (x, y) in [(14, 14), (47, 17), (27, 35), (3, 44), (60, 43)][..3 + count] {
      picture.add_star(Spot { x: F64(x), y: F64(y), flux: 5e4, width: 3.0, length: 3.0 })
    }
  }

  start = "DATE-OBS= '2027-01-06T21:{minute.zero_pad(2)}:00'"
  write_file(name, picture.file([start, "FILTER  = '{filter}'"]))
}

fn list_from(name: Str) -> Text { "[]\n# from {name}\n15 15\n48 18\n28 36\n" }

fn listed(arguments: Str) -> Text { run_command("--list-stars {small} {arguments}").stdout }

test "lists just the fit stars, or the highest of them" with scenarios {
  (option, points) =
    each(("", "31 17\n61 19\n141 49\n41 51\n169 53\n"), ("--max-stars 3", "61 19\n141 49\n41 51\n"))

  expect_run(mixed_field, "--list-stars {option} {small} field.fits", CommandResult {
    stdout: "[]\n# from field.fits\n{points}",
  })
}

test "uses the frame that shows the most stars, then the earliest, then the first name"
    with scenarios {
  with_tool(() => {
    write_sky("few", 0, 0)
    write_sky("a", 2, 1)
    write_sky("b", 1, 1)
    write_sky("C", 1, 1)
    write_sky("most", 3, 2)
    expect listed("few a b C most") == list_from("most")
    expect listed("few a b") == list_from("b")
    expect listed("few a b C") == list_from("C")
    expect listed("b ./b") == list_from("./b") and listed("./b b") == list_from("./b")
  })
}

test "tries 30 frames of a filter, and the rest only if none of those will do" with scenarios {
  // Of 59 frames, the even ones are tried first. An unreadable file takes no frame's place.
  names = List.filled_by(59, i => "f{i}")
  with_tool(() => {
    for i, name in names { write_sky(name, i, none) }
    write_file("tiny", synthetic.flat(40, 2, 0).file())
    all = "tiny {names.join(" ")}"
    expect listed(all) == "[]\n# none\n"

    write_sky("f7", 7, 0)
    write_sky("f57", 57, 2)
    expect listed(all) == list_from("f57")

    write_sky("f58", 58, 0)
    expect listed(all) == list_from("f58")
  })
}

test "a frame can give the stars if it's at --max-black, and not if it's past it" with scenarios {
  var picture = field()
  picture.pixels.grow_by(20 * picture.width, 0)
  picture.height += 20

  with_tool(() => {
    write_file("a", picture.file())
    expect listed("--max-black 0.199 a") == "[]\n# none\n"
    expect listed("--max-black 0.2 a") == "[]\n# from a\n75 18\n19 21\n51 48\n22 62\n"
  })
}

test "a frame can give the stars if it's a tenth saturated, and not if it's more" with scenarios {
  var picture = field()
  picture.pixels.append(synthetic.sky(100, 20, 10.0).pixels)
  picture.height += 20

  with_tool(() => {
    picture.pixels[9000..].fill(65_535)
    write_file("tenth", picture.file())
    picture.pixels[8999] = 65_535
    write_file("over", picture.file())
    expect listed("over") == "[]\n# none\n"
    expect listed("over tenth") == "[]\n# from tenth\n75 18\n19 21\n51 48\n22 62\n"
  })
}

test "a black or an overexposed frame doesn't give the stars" with scenarios {
  arguments = "--list-stars {small} a.fits black.fits dawn.fits"
  expect_run(unchosen_night, arguments, CommandResult {
    stdout: "[]\n# from a.fits\n77 15\n19 16\n48 20\n79 46\n25 51\n53 56\n",
  })
}

test "a frame that's within a raised --max-black can give the stars" with scenarios {
  arguments = "--list-stars --max-black 0.2 {small} a.fits black.fits dawn.fits"
  expect_run(unchosen_night, arguments, CommandResult {
    stdout: "[]\n# from black.fits\n77 15\n19 16\n48 20\n79 46\n25 51\n53 56\n",
  })
}

test "the list passes over unreadable files, and has the report's exit code" with scenarios {
  with_tool(() => {
    write_sky("a", 0, 0)
    write_file("tiny", synthetic.flat(40, 2, 0).file(["FILTER  = 'R'"]))
    expect run_command("--list-stars {small} gone a tiny stars") == CommandResult {
      exit_code: 1,
      stdout: list_from("a"),
      stderr: "skycull: 3 of the files couldn't be read\n",
    }

    expect run_command("--list-stars gone")
      == CommandResult { exit_code: 1, stderr: "skycull: 1 of the files couldn't be read\n" }
    expect run_command("gone") == run_command("--stars stars gone")
  })
}

test "a file's name can't add marks to the list" with scenarios {
  with_tool(() => {
    write_sky("a\n5 5", 0, 0)
    expect listed("'a\n5 5'") == list_from(`a\x0a5 5`)
  })
}

test "--min-time doesn't change the list of stars" with scenarios {
  with_tool(() => {
    write_sky("a", 0, 0)
    expect run_command("--list-stars {small} --min-time 9 a")
      == CommandResult { stdout: list_from("a") }
  })
}

test "any night is judged as its list would have it, and the files' order changes no choice" (
  seed: u32,
) with scenarios {
  set_time_limit(120s)
  var rng = random.new(seed), names = List.filled_by(1 + rng.below(6), i => "f{i}")
  with_tool(() => {
    for name in names {
      filter = ["", "", "Ha", "[OIII] #2"][rng.below(4)]
      if rng.chance(0.3) {
        write_file(name, synthetic.any_scene(rng.below(1 << 30)).picture.file())
      } else {
        write_sky(name, rng.below(2), [none, some(0), some(0), some(1)][rng.below(4)], filter)
      }
    }

    write_sky("sound", 1, 0)
    names.append(["sound", "./f0", "gone"])
    list = listed(names.join(" "))
    rng.shuffle(edit names)
    expect listed(names.join(" ")) == list

    write_file("list", list)
    arguments = "{small} {if rng.chance(0.5) { "--csv" } else { "" }} {names.join(" ")}"
    expect run_command(arguments) == run_command("--stars list {arguments}")

    // Each star is measured in the frame that it's from.
    for line in list.lines() {
      name = line.strip_prefix("# from ") else continue
      stars = line_for(name, run_command("--stars list {small} {name}")).words().get(2)
      expect stars is some(cell)
        and cell.cut('/') is (measured, some(marked))
        and measured == marked
        and marked != "0"
    }
  })
}
