import ./nights { Weather, exposure_under, exposures_under, field_of }
import ./star { Shape, Star }

const hazy = Weather { flux: 500.0 }

fn standard_of(exposures: [Exposure]) -> Standard { Standard(exposures, max_black: 0.1) }

test "a mostly bad night is judged by its good part" {
  bad = Weather { width: 5.0, flux: 500.0, noise: 30.0 }
  standard = standard_of(exposures_under(17, bad) + exposures_under(4))
  expect standard.width == 2.0
  expect standard.transparency(exposure_under(bad)) == 0.5
  expect standard.noise_ratio(exposure_under(bad)) == 3.0
}

test "one freak frame doesn't set the standard" {
  freak = Weather { width: 1.0, flux: 9000.0, noise: 1.0 }
  standard = standard_of(exposures_under(20) + exposures_under(1, freak))
  expect standard.width == 2.0
  expect standard.transparency(exposure_under()) == 1.0
  expect standard.noise_ratio(exposure_under()) == 1.0
}

test "the best is the edge of the best tenth, in width, light and noise" {
  // Of 101 frames that each differ by a step, that's the eleventh best.
  standard = standard_of(List.filled_by(101, i => {
    step = F64(i * 37 % 101)
    exposure_under(Weather { width: 2.0 + step, flux: 1010.0 - step, noise: 10.0 + step })
  }))

  expect standard.width == 12.0
  expect standard.transparency(exposure_under(Weather { flux: 1000.0 })) == 1.0
  expect standard.noise_ratio(exposure_under(Weather { noise: 20.0 })) == 1.0
}

test "with no clear frame, the best noise is the edge of the best tenth of all" {
  night = List.filled_by(101, i => exposure_under(Weather { flux: 0.0, noise: 10.0 + F64(i) }))
  expect standard_of(night).noise_ratio(night[10]) == 1.0
}

test "a short exposure isn't hazy or quiet" {
  short = exposure_under(Weather { seconds: 25 })
  standard = standard_of(exposures_under(5) + [short])
  expect standard.transparency(short) == 1.0
  expect standard.noise_ratio(short) == 1.0
}

test "dark cloud doesn't make the clear sky look noisy" {
  cloud = Weather { flux: each(0.0, 300.0, 790.0), noise: 4.0 }
  expect standard_of(exposures_under(5) + exposures_under(5, cloud)).noise_ratio(exposure_under())
    == 1.0
}

test "a frame with four fifths of the light shows what noise is normal" {
  thin = Weather { flux: 800.0, noise: 5.0 }
  expect standard_of(exposures_under(5) + exposures_under(5, thin)).noise_ratio(exposure_under())
    == 2.0
}

test "transparency is that of the middle star, and a saturated or missing one has no say" {
  stars = [20_000.0, 100_000.0, 60_000.0].map(flux => {
    Star.measured(Shape { x: 0.0, y: 0.0, width: 2.0, length: 2.0, flux })
  })

  patchy = Exposure {
    ..exposure_under(),
    stars: field_of(stars + [each(Star.missing, Star.saturated(1.0))]),
  }

  expect standard_of(exposures_under(10) + [patchy]).transparency(patchy) == 0.6
}

test "stars that saturate in clear air still show haze" {
  clear = exposure_under(Weather { saturated: 4 })
  standard = standard_of(List.filled(5, clear) + exposures_under(5, hazy))
  expect standard.transparency(exposure_under(hazy)) == 0.5
  expect standard.transparency(clear) is none
}

test "a night with no stars has no standard width" {
  expect standard_of(exposures_under(3, Weather { flux: 0.0 })).width is none
}

test "a black frame has no say in the best noise, clear night or not" {
  (flux, black) = (each(0.0, 500.0, 1000.0), Weather { width: 1.0, noise: 0.3, black_pixels: 11 })
  standard = standard_of(exposures_under(2, Weather { flux }) + exposures_under(2, black))
  expect standard.noise_ratio(exposure_under(Weather { flux })) == 1.0
  expect standard.noise_ratio(exposure_under(black)) is none
}

test "a black frame has no say in the best width or light, unless only black ones have a width" {
  black = exposures_under(2, Weather { width: 1.0, flux: 2000.0, black_pixels: 11 })
  beside_sound = standard_of(black + exposures_under(1, Weather { black_pixels: 10 }))
  expect beside_sound.width == 2.0 and beside_sound.transparency(black[0]) == 2.0

  beside_cloud = standard_of(black + exposures_under(each(0, 2), Weather { flux: 0.0 }))
  expect beside_cloud.width == 1.0 and beside_cloud.transparency(black[0]) == 1.0
}

// Some of these are exactly 1.25 times another, and some are just over that.
const lengths = [15, 63, 64, 80, 100, 101, 125, 126]

type Length = Int where 0 <= it < 8
data Shot { length: Length, noise: u8, is_hazy: Bool, is_black: Bool }

test "a frame's noise is compared with just the frames near its length" (shots: List<Shot>) {
  // Over half of the night is clear frames of another length, which show what's hazy.
  exposures = exposures_under(shots.size + 1, Weather { seconds: 86_400 }) + shots.map(shot => {
    exposure_under(Weather {
      seconds: lengths[shot.length],
      noise: 1.0 + F64(shot.noise),
      flux: if shot.is_hazy { 500.0 } else { 1000.0 },
      black_pixels: if shot.is_black { 50 } else { 0 },
    })
  })

  standard = standard_of(exposures)
  for i, shot in shots {
    if shot.is_black { continue }
    ratio = standard.noise_ratio(exposures[shots.size + 1 + i])
    fellows = shots.filter(other => {
      (a, b) = (F64(lengths[shot.length]), F64(lengths[other.length]))
      max(a, b) <= 1.25 * min(a, b) and not other.is_black
    })

    clear = fellows.filter(other => not other.is_hazy)
    noises = (if clear.is_empty() { fellows } else { clear }).map(one => 1.0 + F64(one.noise))
    expect ratio is some(own)
      and (own * best_tenth(noises) / (1.0 + F64(shot.noise)) - 1.0).abs() < 1e-9
  }
}

fn best_tenth(values: [F64]) -> F64 {
  (in_order, at, tenths) =
    (values.sorted_by(value => value), (values.size - 1) / 10, (values.size - 1) % 10)
  if tenths == 0 { return in_order[at] }
  in_order[at] + (in_order[at + 1] - in_order[at]) * F64(tenths) / 10.0
}
