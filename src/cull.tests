import random
import ./nights { Weather, any_night, exposure_under, exposures_under, field_of, usual_limits }
import ./star { Shape, Star }
import ./stats { Stats }

// Judges these frames along with ten good ones, and returns each one's weight or first fault.
fn outcomes(weathers: [Weather], min_time: Duration = 0s) -> List<Text> {
  exposures = weathers.map(weather => exposure_under(weather)) + exposures_under(10)
  night = judge_night(exposures, usual_limits, min_time)
  night[..weathers.size].map(frame => match frame.verdict {
    :kept(weight, _) => weight.to_fixed(2)
    :rejected(found) => "{found[0].condition().label}"
  })
}

test "a weight falls with the square of dimming, noise and width" {
  expect outcomes([
    Weather {},
    Weather { flux: 800.0 },
    Weather { noise: 12.5 },
    Weather { width: 2.5 },
  ]) == ["1.00", "0.64", "0.64", "0.64"]
  expect outcomes([Weather { elongation: 1.25 }, Weather { seconds: 50 }]) == ["0.80", "0.50"]
}

test "a rejected frame doesn't lower the others' weights" {
  expect outcomes([Weather { width: 1.0, elongation: 1.5 }, Weather {}]) == ["trailing", "1.00"]
}

test "each filter has its own standard and its own best frame" {
  narrow = Weather { filter: "Ha", flux: 20.0, noise: 2.0 }
  expect outcomes([narrow, Weather {}, narrow, Weather { ..narrow, flux: 10.0 }])
    == ["1.00", "1.00", "1.00", "haze"]
}

test "a night of nothing but trails keeps nothing" {
  night = judge_night(exposures_under(each(0, 1, 5), Weather { elongation: 1.301 }), usual_limits)
  expect night.all(frame => frame.verdict is :rejected(_))
}

test "a frame that's over a tenth saturated is overexposed" {
  washed_out = exposure_under(Weather { saturated_pixels: each(11, 51, 100) })
  expect judge_night([washed_out], usual_limits)[0].verdict == :rejected([:overexposed])
}

type Step = Int where 0 <= it <= 3

data Draw {
  width: Step,
  elongation: Step,
  flux: Step,
  noise: Step,
  saturated: Step,
  black: Step,
  is_red: Bool,
}

fn exposure_from(draw: Draw) -> Exposure {
  exposure_under(Weather {
    width: 2.0 + 0.4 * F64(draw.width),
    elongation: 1.0 + 0.125 * F64(draw.elongation),
    flux: [1000.0, 900.0, 500.0, 0.0][draw.flux],
    noise: 10.0 + 2.0 * F64(draw.noise),
    filter: if draw.is_red { "R" } else { "" },
    saturated: draw.saturated,
    black_pixels: [0, 0, 10, 11][draw.black],
  })
}

test "weights are above 0 and reach 1, and the frames' order changes nothing" (draws: List<Draw>) {
  exposures = draws.map(draw => exposure_from(draw))
  night = judge_night(exposures, usual_limits)
  expect judge_night(exposures.reversed(), usual_limits).map(frame => (frame.scores, frame.verdict))
    == night.reversed().map(frame => (frame.scores, frame.verdict))
  for _, frames in night.group_by(frame => frame.exposure.filter) {
    weights = frames.filter_map(frame => if frame.verdict is :kept(w, _) { w } else { none })
    expect weights.all(weight => 0.0 < weight <= 1.0)
    expect weights.is_empty() or weights.any(weight => weight == 1.0)
  }
}

test "a black frame's noise changes no verdict or weight" (draws: List<(Draw, u16)>) {
  exposures = draws.map(((draw, _)) => exposure_from(draw))
  changed = draws.map(((draw, noise)) => {
    var exposure = exposure_from(draw)
    if exposure.stats.clipping.black > 10 { exposure.stats.noise = 0.3 + F64(noise) }
    exposure
  })

  expect judge_night(changed, usual_limits).map(frame => frame.verdict)
    == judge_night(exposures, usual_limits).map(frame => frame.verdict)
}

test "beside a sound frame, a black frame's stars change no other verdict" (draws: List<Draw>) {
  exposures = [exposure_under(), exposure_under(Weather { filter: "R" })]
    + draws.map(draw => exposure_from(draw))
  sound = exposures.filter(exposure => exposure.stats.clipping.black <= 10)
  expect judge_night(exposures, usual_limits)
      .filter(frame => frame.exposure.stats.clipping.black <= 10)
      .map(frame => (frame.scores, frame.verdict))
    == judge_night(sound, usual_limits).map(frame => (frame.scores, frame.verdict))
}

test "frames that are over a tenth saturated change nothing for the others" (seed: u32) {
  var rng = random.new(seed), exposures = any_night(seed)
  (share, min_time) = (rng.float(), nights.any_min_time(seed))
  for edit exposure in exposures {
    tenth = exposure.stats.clipping.pixels / 10
    if rng.chance(share) {
      exposure.stats.clipping.saturated =
        [tenth, tenth + 1, 4 * tenth, exposure.stats.clipping.pixels][rng.below(4)]
    }
  }

  others = exposures.filter(
    exposure => 10 * exposure.stats.clipping.saturated <= exposure.stats.clipping.pixels
  )
  expect judge_night(exposures, usual_limits, min_time)
      .filter(frame => frame.verdict != :rejected([:overexposed]))
      .map(frame => (frame.scores, frame.verdict))
    == judge_night(others, usual_limits, min_time).map(frame => (frame.scores, frame.verdict))
}

test "a black frame whose stars no other frame found has no transparency" {
  found =
    List.filled(3, Star.measured(Shape { x: 0.0, y: 0.0, width: 2.0, length: 2.0, flux: 9.0 }))
  lost = List.filled(3, Star.missing)
  exposures = [
    Exposure { ..exposure_under(), stars: field_of(found + lost) },
    Exposure { ..exposure_under(Weather { black_pixels: 50 }), stars: field_of(lost + found) },
  ]

  night = judge_night(exposures, usual_limits)
  expect night.map(frame => frame.verdict) == [:kept(1.0, []), :rejected([:black_pixels(0.5, 0.1)])]
  expect night[1].scores.stars is some(stars) and stars.transparency is none
}

test "a night of nothing but black frames says so of each" {
  night = judge_night(exposures_under(3, Weather { black_pixels: 100 }), usual_limits)
  expect night.all(frame => frame.verdict == :rejected([:black_pixels(1.0, 0.1)]))
}

// Each figure is the least or the most that a frame of 16-bit pixels can have.
fn extreme_exposure() -> Exposure {
  (width, flux) = (each(0.67, 255.0), each(1.0, 65_535.0 * 511.0 * 511.0))
  Exposure {
    ..exposure_under(),
    duration: each(1us, 24h),
    stats: Stats { ..exposure_under().stats, noise: each(0.28, 65_535.0) },
    stars: field_of([Star.measured(Shape { x: 0.0, y: 0.0, width, length: width, flux }); 3]),
  }
}

test "the most unlike frames still have weights" {
  limits = Limits {
    ..usual_limits,
    max_blur: 1e9,
    min_transparency: 0.0,
    max_noise: 1e99,
    radius: 255,
  }

  night = judge_night(List.filled(20, extreme_exposure()) + [extreme_exposure()], limits)
  expect night.all(frame => frame.verdict is :kept(weight, _) and 0.0 < weight <= 1.0)
}

test "the most unlike frames still have weights when they're taken back" {
  exposures = List.filled(20, extreme_exposure()) + [extreme_exposure()]
  night = judge_night(exposures, Limits { ..usual_limits, radius: 255 }, 1000h)
  expect night.all(frame => frame.verdict is :kept(weight, _) and 0.0 < weight <= 1.0)
}

test "soft, hazy and noisy frames are taken back by their weight" {
  weathers = [Weather { noise: 40.0 }, Weather { width: 4.0 }, Weather { flux: 600.0 }]
  expect outcomes(weathers, 1000s) == ["bright sky", "poor focus", "haze"]
  expect outcomes(weathers, 1001s) == ["bright sky", "poor focus", "0.36"]
  expect outcomes(weathers, 1200s) == ["bright sky", "0.25", "0.36"]
  expect outcomes(weathers, 1201s) == ["0.06", "0.25", "0.36"]
}

test "a frame that's taken back may be its filter's best, or its only one" {
  expect outcomes([Weather { flux: 500.0, seconds: 800 }, Weather {}], 1h) == ["1.00", "0.50"]

  exposures = [exposure_under(Weather { width: 3.0 })]
  expect judge_night(exposures, Limits { ..usual_limits, max_width: 2.5 }, 1m)[0].verdict
    == :kept(1.0, [:poor_focus(3.0, 2.5)])
}

test "a frame that's no use stays rejected, and a worse one is taken in its place" {
  hazy = Weather { flux: 600.0 }
  spoiled = each(
    exposure_under(Weather { flux: 0.0 }),
    exposure_under(Weather { saturated: 2 }),
    exposure_under(Weather { jump: 20 }),
    exposure_under(Weather { saturated_pixels: 11 }),
    exposure_under(Weather { saturated_pixels: 51 }),
    exposure_under(Weather { elongation: 1.31 }),
    exposure_under(Weather { ..hazy, elongation: 1.31 }),
    exposure_under(Weather { black_pixels: 11 }),
    exposure_under(Weather { ..hazy, black_pixels: 11 }),
    exposure_under(Weather { width: 16.1 }),
  )

  exposures = [spoiled, exposure_under(Weather { flux: 10.0 })] + exposures_under(10)
  night = judge_night(exposures, usual_limits, each(1100s, 9h))
  expect night[0].verdict is :rejected(_) and night[1].verdict is :kept(_, _)
  expect night[0].verdict == judge_night(exposures, usual_limits)[0].verdict
}

test "a frame that's exactly at the limits that still hold is taken back" {
  weathers = [Weather { flux: 500.0, elongation: 1.3, black_pixels: 10 }, Weather { width: 16.0 }]
  expect outcomes(weathers, 1h) == ["0.19", "0.02"]
}

fn kept_time(night: [Judged], filter: Str) -> Duration {
  kept = night.filter(frame => frame.exposure.filter == filter and frame.verdict is :kept(_, _))
  Duration.from_seconds(kept.sum(frame => frame.exposure.duration.seconds()))
}

test "topping up loses no frame, changes no score and leaves a full filter alone" (
  seed: u32,
  minutes: u8,
) {
  (exposures, min_time) = (any_night(seed), 1m * Int(minutes))
  before = judge_night(exposures, usual_limits)
  after = judge_night(exposures, usual_limits, min_time)
  for i, frame in before {
    expect after[i].scores == frame.scores and after[i].verdict.faults() == frame.verdict.faults()
    if frame.verdict is :kept(_, _) { expect after[i].verdict is :kept(_, []) }
    if kept_time(before, frame.exposure.filter) >= min_time {
      expect after[i].verdict == frame.verdict
    }
  }
}
