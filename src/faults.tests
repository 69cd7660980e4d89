import ./nights { usual_limits }

fn scores_of(width: F64 = 2.0, elongation: F64 = 1.0, transparency: F64 = 1.0) -> Scores {
  Scores {
    stars: Stars { sharpness: Sharpness { width, elongation }, transparency, standard_width: 2.0 },
    marked: 8,
    measured: 8,
    saturated: 0,
    noise_ratio: 1.0,
    is_overexposed: false,
  }
}

fn reasons(scores: Scores, limits: Limits = usual_limits) -> Text {
  find(scores, limits).map(fault => fault.reason()).join("; ")
}

test "a frame that's exactly at every limit is kept" {
  expect reasons(Scores { ..scores_of(3.0, 1.3, 0.7), noise_ratio: 1.5 }) == ""
}

test "tells poor focus, trailing, haze and a bright sky apart" {
  expect reasons(scores_of(width: 3.01)) == "poor focus (width 3.01 > 3.00)"
  expect reasons(scores_of(elongation: 1.31)) == "trailing (elongation 1.31 > 1.3)"
  expect reasons(scores_of(transparency: 0.69)) == "haze (transparency 0.69 < 0.7)"
  expect reasons(Scores { ..scores_of(), noise_ratio: 1.51 })
    == "bright sky (noise 1.51 times the best > 1.5)"
}

test "lists every fault" {
  faults = find(Scores { ..scores_of(4.0, 2.0, 0.1), noise_ratio: 9.0 }, usual_limits)
  expect faults.map(fault => fault.condition()) == [:poor_focus, :trailing, :haze, :bright_sky]
}

test "a width in pixels catches a night that was never in focus" {
  expect reasons(scores_of(), Limits { ..usual_limits, max_width: 1.9 })
    == "poor focus (width 2.00 > 1.90)"
}

test "stars that spill out of the radius aren't trusted" {
  long = scores_of(elongation: 9.0, transparency: 0.5)
  expect reasons(long) == "trailing (elongation 9.00 > 1.3)"
  expect reasons(long, Limits { ..usual_limits, max_elongation: 10.0 })
    == "large stars (length 18.0 > --radius 16)"
}

test "says why there were too few stars" {
  blank = Scores { ..scores_of(), stars: none, measured: 1 }
  expect reasons(Scores { ..blank, saturated: 1 }) == "cloud or lost stars (found 2 of 8)"
  expect reasons(Scores { ..blank, saturated: 7 })
    == "saturated stars (7 of 8, so mark fainter ones)"
  expect reasons(Scores { ..blank, is_overexposed: true })
    == "bright sky (most pixels are saturated)"
}
