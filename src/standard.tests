import ./nights { Sky, exposure_under, exposures_under }

const hazy = Sky { flux: 500.0 }

test "a mostly bad night is judged by its good part" {
  bad = Sky { width: 5.0, flux: 500.0, noise: 30.0 }
  standard = Standard(exposures_under(17, bad) + exposures_under(4))
  expect standard.width == 2.0
  expect standard.transparency(exposure_under(bad)) == 0.5
  expect standard.noise_ratio(exposure_under(bad)) == 3.0
}

test "one freak frame doesn't set the standard" {
  freak = Sky { width: 1.0, flux: 9000.0, noise: 1.0 }
  standard = Standard(exposures_under(20) + exposures_under(1, freak))
  expect standard.width == 2.0
  expect standard.transparency(exposure_under()) == 1.0
  expect standard.noise_ratio(exposure_under()) == 1.0
}

test "a short exposure isn't hazy or quiet" {
  short = exposure_under(Sky { seconds: 25 })
  standard = Standard(exposures_under(5) + [short])
  expect standard.transparency(short) == 1.0
  expect standard.noise_ratio(short) == 1.0
}

test "dark cloud doesn't make the clear sky look noisy" {
  cloud = Sky { flux: each(0.0, 300.0), noise: 4.0 }
  expect Standard(exposures_under(5) + exposures_under(5, cloud)).noise_ratio(exposure_under())
    == 1.0
}

test "stars that saturate in clear air still show haze" {
  clear = exposure_under(Sky { saturated: 4 })
  standard = Standard(List.filled(5, clear) + exposures_under(5, hazy))
  expect standard.transparency(exposure_under(hazy)) == 0.5
  expect standard.transparency(clear) is none
}

test "a night with no stars has no standard width" {
  expect Standard(exposures_under(3, Sky { flux: 0.0 })).width is none
}
