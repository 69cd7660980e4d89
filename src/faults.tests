import ./nights { usual_limits }

const washed_out = Clipping { pixels: 100, saturated: 11, black: 0 }

fn percent_black(black: Int) -> Clipping { Clipping { pixels: 100, saturated: 0, black } }

fn scores_of(
  width: F64 = 2.0,
  elongation: F64 = 1.0,
  transparency: F64 = 1.0,
  jump: Int? = none,
) -> Scores {
  Scores {
    stars: Stars {
      sharpness: Sharpness { width, elongation },
      transparency,
      standard_width: 2.0,
      jump,
    },
    marked: 8,
    measured: 8,
    saturated: 0,
    noise_ratio: 1.0,
    clipping: percent_black(0),
  }
}

fn reasons(scores: Scores, limits: Limits = usual_limits) -> Text {
  find(scores, limits).map(fault => fault.reason()).join("; ")
}

test "a frame that's exactly at every limit is kept" {
  expect reasons(Scores {
    ..scores_of(3.0, 1.3, 0.7),
    noise_ratio: 1.5,
    clipping: percent_black(10),
  }) == ""
}

test "tells poor focus, trailing, haze and a bright sky apart" {
  expect reasons(scores_of(width: 3.01)) == "poor focus (width 3.01 > 3.00)"
  expect reasons(scores_of(elongation: 1.31)) == "trailing (elongation 1.31 > 1.3)"
  expect reasons(scores_of(transparency: 0.69)) == "haze (transparency 0.69 < 0.7)"
  expect reasons(Scores { ..scores_of(), noise_ratio: 1.51 })
    == "bright sky (noise 1.51 times the best > 1.5)"
}

test "a figure that's barely past its limit gets more digits" {
  expect reasons(scores_of(transparency: 0.698)) == "haze (transparency 0.698 < 0.7)"
  expect reasons(scores_of(width: 3.001)) == "poor focus (width 3.001 > 3.000)"
  expect reasons(Scores { ..scores_of(), noise_ratio: 1.504 })
    == "bright sky (noise 1.504 times the best > 1.5)"
  expect reasons(scores_of(elongation: 8.01), Limits { ..usual_limits, max_elongation: 10.0 })
    == "large stars (length 16.02 > --radius 16)"
}

type Thousandths = Int where 1 <= it <= 20_000
type Digits = Int where 0 <= it <= 15

test "the printed figures bear out the reason" (thousandths: Thousandths, digits: Digits) {
  (limit, radius) = (F64(thousandths) / 1000.0, 4 + thousandths % 252)
  factor = 1.0 + 0.9 * (0.1).powi(digits)
  (fault, value, bound) = each(
    (Fault.poor_focus(limit * factor, limit), limit * factor, limit),
    (Fault.trailing(limit * factor, limit), limit * factor, limit),
    (Fault.large_stars(F64(radius) * factor, radius), F64(radius) * factor, F64(radius)),
    (Fault.haze(limit / factor, limit), limit / factor, limit),
    (Fault.bright_sky(limit * factor, limit), limit * factor, limit),
    (Fault.black_pixels(limit * factor, limit), limit * factor, limit),
  )

  reason = fault.reason()
  [shown, shown_bound] = reason.trim_suffix(")").words().filter_map(word => word.to_float())
    else panic("expected two figures")
  expect (shown - value).abs() <= 0.0501 and (shown_bound - bound).abs() <= 0.00501
  expect if fault is :haze(_, _) {
    reason.contains(" < ") and shown < shown_bound
  } else {
    reason.contains(" > ") and shown > shown_bound
  }
}

test "lists every fault" {
  faults = find(Scores { ..scores_of(4.0, 2.0, 0.1), noise_ratio: 9.0 }, usual_limits)
  expect faults.map(fault => fault.condition()) == [:poor_focus, :trailing, :haze, :bright_sky]
}

test "doubled stars come after trailing, and aren't also called hazy" {
  expect reasons(scores_of(transparency: 0.5, jump: 22)) == "doubled stars (22 pixels apart)"
  expect find(Scores { ..scores_of(4.0, 2.0, 0.5, 22), noise_ratio: 9.0 }, usual_limits)
      .map(fault => fault.condition())
    == [:poor_focus, :trailing, :doubled_stars, :bright_sky]
  expect reasons(scores_of(elongation: 9.0, jump: 22), Limits {
    ..usual_limits,
    max_elongation: 10.0,
  }) == "doubled stars (22 pixels apart); large stars (length 18.0 > --radius 16)"
}

test "black pixels come last" {
  black = Scores { ..scores_of(transparency: 0.5), noise_ratio: none, clipping: percent_black(62) }
  expect reasons(black) == "haze (transparency 0.50 < 0.7); black pixels (share 0.62 > 0.1)"
  expect reasons(Scores { ..black, stars: none, measured: 0 })
    == "cloud or lost stars (found 0 of 8); black pixels (share 0.62 > 0.1)"
}

test "a width in pixels catches a night that was never in focus" {
  expect reasons(scores_of(), Limits { ..usual_limits, max_width: 1.9 })
    == "poor focus (width 2.00 > 1.90)"
}

test "stars that spill out of the radius aren't trusted" {
  long = scores_of(elongation: 9.0, transparency: 0.5)
  expect reasons(long) == "trailing (elongation 9.00 > 1.3)"
  expect reasons(long, Limits { ..usual_limits, max_elongation: 10.0 })
    == "large stars (length 18.0 > --radius 16)"
}

test "says why there were too few stars" {
  blank = Scores { ..scores_of(), stars: none, measured: 1 }
  expect reasons(Scores { ..blank, saturated: 1 }) == "cloud or lost stars (found 2 of 8)"
  expect reasons(Scores { ..blank, saturated: 7 })
    == "saturated stars (7 of 8, so mark fainter ones)"
  expect reasons(Scores { ..blank, clipping: washed_out })
    == "bright sky (over a tenth of the pixels are saturated)"
}

test "a frame with no marks lacks stars, in place of cloud" {
  unmarked = Scores { ..scores_of(), stars: none, marked: 0, measured: 0 }
  expect reasons(unmarked) == "lack of stars (none chosen or marked)"
  expect reasons(Scores { ..unmarked, noise_ratio: none, clipping: percent_black(62) })
    == "lack of stars (none chosen or marked); black pixels (share 0.62 > 0.1)"
  expect reasons(Scores { ..unmarked, clipping: washed_out })
    == "bright sky (over a tenth of the pixels are saturated)"
}
