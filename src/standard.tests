import ./nights { Sky, exposure_under, exposures_under }
import ./star { Shape, Star }
import ./starfield { Starfield }

const hazy = Sky { flux: 500.0 }

fn standard_of(exposures: [Exposure]) -> Standard { Standard(exposures, max_black: 0.1) }

test "a mostly bad night is judged by its good part" {
  bad = Sky { width: 5.0, flux: 500.0, noise: 30.0 }
  standard = standard_of(exposures_under(17, bad) + exposures_under(4))
  expect standard.width == 2.0
  expect standard.transparency(exposure_under(bad)) == 0.5
  expect standard.noise_ratio(exposure_under(bad)) == 3.0
}

test "one freak frame doesn't set the standard" {
  freak = Sky { width: 1.0, flux: 9000.0, noise: 1.0 }
  standard = standard_of(exposures_under(20) + exposures_under(1, freak))
  expect standard.width == 2.0
  expect standard.transparency(exposure_under()) == 1.0
  expect standard.noise_ratio(exposure_under()) == 1.0
}

test "the best is the edge of the best tenth, in width, light and noise" {
  // Of 101 frames that each differ by a step, that's the eleventh best.
  standard = standard_of(List.filled_by(101, i => {
    step = F64(i * 37 % 101)
    exposure_under(Sky { width: 2.0 + step, flux: 1010.0 - step, noise: 10.0 + step })
  }))

  expect standard.width == 12.0
  expect standard.transparency(exposure_under(Sky { flux: 1000.0 })) == 1.0
  expect standard.noise_ratio(exposure_under(Sky { noise: 20.0 })) == 1.0
}

test "so is the best noise of a night with no clear frame" {
  night = List.filled_by(101, i => exposure_under(Sky { flux: 0.0, noise: 10.0 + F64(i) }))
  expect standard_of(night).noise_ratio(night[10]) == 1.0
}

test "a short exposure isn't hazy or quiet" {
  short = exposure_under(Sky { seconds: 25 })
  standard = standard_of(exposures_under(5) + [short])
  expect standard.transparency(short) == 1.0
  expect standard.noise_ratio(short) == 1.0
}

test "dark cloud doesn't make the clear sky look noisy" {
  cloud = Sky { flux: each(0.0, 300.0, 790.0), noise: 4.0 }
  expect standard_of(exposures_under(5) + exposures_under(5, cloud)).noise_ratio(exposure_under())
    == 1.0
}

test "a frame with four fifths of the light shows what noise is normal" {
  thin = Sky { flux: 800.0, noise: 5.0 }
  expect standard_of(exposures_under(5) + exposures_under(5, thin)).noise_ratio(exposure_under())
    == 2.0
}

test "transparency is that of the middle star, and a saturated or missing one has no say" {
  stars = [20_000.0, 100_000.0, 60_000.0].map(flux => {
    Star.measured(Shape { x: 0.0, y: 0.0, width: 2.0, length: 2.0, flux })
  })

  patchy = Exposure {
    ..exposure_under(),
    stars: Starfield(stars + [each(Star.missing, Star.saturated(1.0))]),
  }

  expect standard_of(exposures_under(10) + [patchy]).transparency(patchy) == 0.6
}

test "stars that saturate in clear air still show haze" {
  clear = exposure_under(Sky { saturated: 4 })
  standard = standard_of(List.filled(5, clear) + exposures_under(5, hazy))
  expect standard.transparency(exposure_under(hazy)) == 0.5
  expect standard.transparency(clear) is none
}

test "a night with no stars has no standard width" {
  expect standard_of(exposures_under(3, Sky { flux: 0.0 })).width is none
}

test "a black frame has no say in the best noise, clear night or not, but its stars count" {
  (flux, black) = (each(0.0, 500.0, 1000.0), Sky { width: 1.0, noise: 0.3, black_pixels: 11 })
  standard = standard_of(exposures_under(2, Sky { flux }) + exposures_under(2, black))
  expect standard.noise_ratio(exposure_under(Sky { flux })) == 1.0
  expect standard.noise_ratio(exposure_under(black)) is none
  expect standard.width == 1.0
  expect standard.transparency(exposure_under(hazy)) == 0.5
}
