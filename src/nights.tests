// Makes measured exposures for the tests, without any pixels.
import random
import ./clipping { Clipping }
import ./exposure { Exposure }
import ./faults { Limits }
import ./star { Shape, Star }
import ./starfield { MarkedStars, Starfield }
import ./stats { Stats }

// `flux` is that of each star in a second, and `noise` is that of a 100-second exposure. Of
// the four stars, `saturated` are saturated. A frame has 100 pixels.
pub data Weather {
  width: F64 = 2.0,
  elongation: F64 = 1.0,
  flux: F64 = 1000.0,
  noise: F64 = 10.0,
  seconds: Int = 100,
  filter: Text = "",
  saturated: Int = 0,
  jump: Int? = none,
  saturated_pixels: Int = 0,
  black_pixels: Int = 0,
}

fn star_under(weather: Weather) -> Star {
  if weather.flux == 0.0 { return :missing }
  :measured(Shape {
    x: 0.0,
    y: 0.0,
    width: weather.width,
    length: weather.width * weather.elongation,
    flux: weather.flux * F64(weather.seconds),
  })
}

pub fn field_of(stars: [Star], is_lined_up: Bool = true, jump: Int? = none) -> Starfield {
  Starfield(MarkedStars { by_mark: stars, is_lined_up, jump })
}

pub fn exposure_under(weather: Weather = Weather {}) -> Exposure {
  var stars = List.filled(4, star_under(weather))
  stars[..weather.saturated].fill(Star.saturated(100_000.0))
  Exposure {
    name: "frame",
    start: Moment.epoch(),
    duration: Duration.from_seconds(weather.seconds),
    filter: weather.filter,
    stats: Stats {
      pixel_sum: 0,
      noise: weather.noise * (F64(weather.seconds) / 100.0).sqrt(),
      clipping: Clipping {
        pixels: 100,
        saturated: weather.saturated_pixels,
        black: weather.black_pixels,
      },
    },
    stars: field_of(stars, jump: weather.jump),
  }
}

pub fn exposures_under(count: Int, weather: Weather = Weather {}) -> List<Exposure> {
  List.filled(count, exposure_under(weather))
}

pub const usual_limits = Limits {
  max_elongation: 1.3,
  max_blur: 1.5,
  max_width: none,
  min_transparency: 0.7,
  max_noise: 1.5,
  max_black: 0.1,
  radius: 16,
}

// Half of the seeds give no least time.
pub fn any_min_time(seed: Int) -> Duration { [0s, 0s, 0s, 1m, 30m, 9h][seed % 6] }

// Draws frames of every verdict, in the order that they were taken. They may overlap, pause or pass
// midnight, and their totals are as large as a real camera's.
pub fn any_night(seed: Int) -> List<Exposure> {
  var rng = random.new(seed), start = Moment.epoch() + 23h, night = List<Exposure>()
  for i in 0..1 + rng.below(25) {
    weather = Weather {
      width: if rng.chance(0.1) { 2.0 + 15.0 * rng.float() } else { 2.0 + rng.float() },
      elongation: 1.0 + 0.35 * rng.float(),
      flux: if rng.chance(0.1) { 0.0 } else { 640.0 + 360.0 * rng.float() },
      noise: 10.0 + 6.0 * rng.float(),
      seconds: [1, 45, 120, 1800][rng.below(4)],
      filter: if rng.chance(0.2) { "R, wide" } else { "" },
      saturated: [0, 0, 0, 0, 1, 1, 2, 4][rng.below(8)],
    }

    start += [0s, 2m, 16m, 1h][rng.below(4)]
    var frame = Exposure { ..exposure_under(weather), name: "frame{i}", start }
    frame.stats.pixel_sum = rng.between(-1 << 45, 1 << 45)
    if rng.chance(0.1) { frame.stars.jump = rng.between(17, 50) }
    frame.stats.clipping = Clipping {
      pixels: 1 << 33,
      saturated: rng.below(if rng.chance(0.1) { 1 << 33 } else { 1 << 17 }),
      black: rng.below(if rng.chance(0.1) { 1 << 33 } else { 1 << 17 }),
    }

    night.push(frame)
  }

  night
}
