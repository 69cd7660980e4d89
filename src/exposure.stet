// Measures one exposure: its sky, and each of its marked stars.
import ./chance
import ./cutouts { Cutouts }
import ./doubles
import ./drift
import ./fits { Level }
import ./frame_file { FrameFile }
import ./image
import ./marks { Marks }
import ./patch { Patch, Radius }
import ./point { Point }
import ./rect { Rect, square_around }
import ./roof { Tiles }
import ./rounding { rounded }
import ./rows { Rows }
import ./sky_noise { Gaps }
import ./star { Shape, Star }
import ./starfield { Starfield }
import ./stats { Stats }
import ./survey { Survey }

// `saturation` is in ADU, and overrides whatever a frame says.
pub data Settings { radius: Radius, search: drift.Search, saturation: u16? }

pub data Exposure {
  name: Text,
  start: Moment,
  duration: Duration,
  filter: Text,
  stats: Stats,
  stars: Starfield,
  // Whether they lie just as their marks do, which chance matches don't.
  is_lined_up: Bool,
  // How many pixels apart the stars' two images are, if they're doubled.
  jump: Int?,
}

pub fn measure(path: Path, name: Str, marked: Marks, settings: Settings) -> Exposure {
  // If nothing changes the file meanwhile, its totals and its stars come from its own pixels.
  claim never uses files except [files.read]
  claim frame_file.open.calls.size == 1
  claim before frame_file.open(opened) { identical(opened, path) }
  claim if succeeds {
    any frame_file.open(_) returned frame {
      every contents: List<u8> {
        if frame.holds(contents) { is_exposure_of(frame, contents, settings, result) }
      }
    }
  }

  claim if succeeds {
    result.name == name and result.stars.stars.size == marked.for_filter(result.filter).size
  }

  frame = frame_file.open(path)
  header = frame.header
  found = examine(frame, marked.for_filter(header.filter), settings, rows.usual_band_bytes)
  exposure = Exposure {
    name,
    start: header.start,
    duration: header.exposure,
    filter: header.filter,
    stats: found.stats,
    stars: Starfield(found.stars),
    is_lined_up: found.is_lined_up,
    jump: found.jump,
  }

  prove every contents: List<u8> {
    if frame.holds(contents) { is_exposure_of(frame, contents, settings, exposure) }
  }

  exposure
}

// `stars` has one for each mark, in the marks' order.
pub data Findings { stats: Stats, stars: List<Star>, is_lined_up: Bool, jump: Int? }

// Reading the file takes most of the time, so all that's needed is taken from one sweep of it.
// `band_bytes` is about how much to read at a time, and changes no answer.
pub fn examine(frame: FrameFile, points: [Point], settings: Settings, band_bytes: Int) -> Findings {
  claim every contents: List<u8> {
    if succeeds and frame.holds(contents) { are_totals_of(frame, contents, settings, result.stats) }
  }

  claim every contents: List<u8> {
    if succeeds and frame.holds(contents) {
      every one in result.stars {
        is_star_of(frame, contents, settings, result.stats.noise, one)
      }
    }
  }

  claim if succeeds { result.stars.size == points.size }

  (header, bounds) = (frame.header, frame.bounds())
  var survey = Survey(header.zero, settings.saturation, header.saturation), gaps = Gaps()
  var tracker = drift.Tracker(points, bounds, settings.search), tiles = Tiles(bounds)
  var kept = Cutouts(bounds, settings.radius + patch.border, points.size)
  by_row = points.sorted_by(mark => mark.y)
  var wide = Cutouts(bounds, doubles.reach, points.size, room: 2 * cutouts.max_bytes)
  var latest = Rows(header.width, header.height, band_bytes)
  loop {
    invariant latest.is_intact() and latest.width == header.width and latest.height == header.height
    invariant latest.seen.size == 2 * header.width * latest.bottom
    invariant kept.seen == latest.seen and kept.frame == bounds
    invariant wide.seen == latest.seen and wide.frame == bounds
    invariant survey.levels == image.levels(latest.seen)
    invariant every contents: List<u8> {
      if frame.holds(contents) { latest.seen.is_prefix_of(frame.pixel_bytes(contents)) }
    }

    spec before = latest.seen
    if not frame.read_band(edit latest) { break }
    proof image.levels_join(before, latest.band())
    survey.add(latest.band())
    gaps.add(latest)
    tiles.add(latest)
    tracker.add(latest)
    guess = tracker.hunch.drift
    kept.add(latest, points, guess)
    wide.add(latest, doubles.watched(by_row, guess, settings.radius), guess)
  }

  prove every contents: List<u8> {
    if frame.holds(contents) { latest.seen == frame.pixel_bytes(contents) }
  }

  // An overexposed frame has no open sky.
  is_overexposed = survey.clipping().is_overexposed()
  noise = stats.noise_of(frame, if is_overexposed { none } else { tiles }, gaps)

  followed = tracker.follow(noise, settings.radius, part => {
    if kept.best_for(part) is none { frame.read(part, wide) } else { frame.read(part, kept) }
  })

  places = followed.map(moved => points.map(mark => moved.place(mark, bounds))) else []
  var stars = List.filled(points.size, Star.missing)
  var centers = List<Point>(), shapes = List<Shape>()
  for i, place in places {
    invariant stars.size == points.size
    invariant every contents: List<u8> {
      if frame.holds(contents) {
        every one in stars { is_star_of(frame, contents, settings, noise, one) }
      }
    }

    var last = place
    stars[i] = star_at(place, settings.radius, center => {
      last = center
      star_around(frame, kept, center, settings, noise, survey.saturation())
    })

    :measured(shape) = stars[i] else continue
    centers.push(last)
    (x, y) = (F64(last.x - place.x) + shape.x, F64(last.y - place.y) + shape.y)
    shapes.push(Shape { ..shape, x, y })
  }

  is_lined_up = chance.are_lined_up(shapes, settings.radius)
  is_chance = not is_lined_up
    and chance.are_commonplace(stars, places, bounds, settings.radius, center => {
      star_around(frame, wide, center, settings, noise, survey.saturation())
    })

  if is_chance {
    (stars, centers) = (List.filled(points.size, Star.missing), [])
  }

  finder = doubles.JumpFinder(bounds, Stats(survey, noise), doubles.long_jumps(settings.radius))
  jump = finder.jump_for_report(centers, part => frame.read(part, wide))

  Findings { stats: Stats(survey, noise), stars, is_lined_up, jump }
}

// Returns the center of the patch that a star is measured in, if its mark hasn't moved. It's none
// if the star is missing or saturated.
pub fn center_if_measured(
  frame: FrameFile,
  mark: Point,
  settings: Settings,
  noise: F64,
  saturation: Level,
) -> Point? {
  var last = mark
  found = star_at(mark, settings.radius, center => {
    last = center
    star_around(frame, cutouts.empty(frame.bounds()), center, settings, noise, saturation)
  })

  if found is :measured(_) { last } else { none }
}

fn star_around(
  frame: FrameFile,
  kept: Cutouts,
  center: Point,
  settings: Settings,
  noise: F64,
  saturation: Level,
) -> Star {
  proved require kept.frame.width == frame.header.width
  claim every contents: List<u8> {
    if succeeds
        and frame.holds(contents)
        and kept.seen == frame.pixel_bytes(contents)
        and saturation == saturation_of(frame, contents, settings) {
      is_star_of(frame, contents, settings, noise, result)
    }
  }

  square = square_around(center, settings.radius + patch.border)
  if not frame.bounds().contains(square) { return :missing }
  around = Patch { radius: settings.radius, pixels: frame.read(square, kept) }
  star.measure(around, noise, saturation)
}

// A star that's off center may be cut off by its patch, so it's measured again around its center.
fn star_at<E>(place: Point, radius: Radius, measure_around: fn(Point) -> Star fails E) -> Star {
  first = measure_around(place)
  :measured(shape) = first else return first
  (x, y) = (rounded(shape.x), rounded(shape.y))
  if max(x.abs(), y.abs()) <= radius / 8 { return first }
  measure_around(Point { x: place.x + x, y: place.y + y })
}

// The rest says what the claims above mean by a file's own pixels.

spec fn is_exposure_of(
  frame: FrameFile,
  contents: [u8],
  settings: Settings,
  exposure: Exposure,
) -> Bool {
  opaque

  (exposure.start, exposure.duration) == (frame.header.start, frame.header.exposure)
    and are_totals_of(frame, contents, settings, exposure.stats)
    and every one in exposure.stars.stars {
      is_star_of(frame, contents, settings, exposure.stats.noise, one)
    }
}

// Whether these are the sum of the file's pixels, in ADU, and how many are saturated and black.
spec fn are_totals_of(frame: FrameFile, contents: [u8], settings: Settings, found: Stats) -> Bool {
  levels = image.levels(frame.pixel_bytes(contents))
  levels.size == frame.header.width * frame.header.height
    and found.pixel_sum == levels.sum() - levels.size * frame.header.zero
    and found.clipping.pixels == levels.size
    and found.clipping.saturated
      == levels.count(level => level >= saturation_of(frame, contents, settings))
    and found.clipping.black == image.black_pixels(levels, frame.header.zero)
}

// Whether a star is missing, or is what some square of the file's own pixels shows at the frame's
// own saturation level.
spec fn is_star_of(
  frame: FrameFile,
  contents: [u8],
  settings: Settings,
  noise: F64,
  one: Star,
) -> Bool {
  opaque

  one is :missing or any square: Rect {
    any around: Patch {
      around.radius == settings.radius
        and is_square_of(frame, contents, square, around)
        and star.is_reading_of(one, around, noise, saturation_of(frame, contents, settings))
    }
  }
}

spec fn is_square_of(frame: FrameFile, contents: [u8], square: Rect, around: Patch) -> Bool {
  (width, side) = (frame.header.width, 2 * (around.radius + 4) + 1)
  square.width == side
    and square.height == side
    and 0 <= square.left <= width - side
    and 0 <= square.top <= frame.header.height - side
    and around.pixels == image.levels(image.crop(frame.pixel_bytes(contents), width, square, side))
}

spec fn saturation_of(frame: FrameFile, contents: [u8], settings: Settings) -> Int {
  levels = image.levels(frame.pixel_bytes(contents))
  image.saturation(levels, frame.header.zero, settings.saturation, frame.header.saturation)
}
