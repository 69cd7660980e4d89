// Measures one exposure: its sky, and each of its marked stars.
import ./chance
import ./cutouts { Cutouts }
import ./doubles
import ./drift
import ./frame_file { FrameFile }
import ./gauge { Gauge }
import ./image
import ./marks { Marks }
import ./own_pixels { are_totals_of, is_star_of }
import ./patch
import ./point { Point }
import ./roof { Tiles }
import ./rows { Rows }
import ./settings { Settings }
import ./sky_noise { Gaps }
import ./star { Star }
import ./starfield { Starfield }
import ./stats { Stats }
import ./survey { Survey }

pub data Exposure {
  name: Text,
  start: Moment,
  duration: Duration,
  filter: Text,
  stats: Stats,
  stars: Starfield,
  // Whether they lie just as their marks do, which chance matches don't.
  is_lined_up: Bool,
  // How many pixels apart the stars' two images are, if they're doubled.
  jump: Int?,
}

pub fn measure(path: Path, name: Str, marked: Marks, settings: Settings) -> Exposure {
  // If nothing changes the file meanwhile, its totals and its stars come from its own pixels.
  claim never uses files except [files.read]
  claim frame_file.open.calls.size == 1
  claim before frame_file.open(opened) { identical(opened, path) }
  claim if succeeds {
    any frame_file.open(_) returned frame {
      every contents: List<u8> {
        if frame.holds(contents) { is_exposure_of(frame, contents, settings, result) }
      }
    }
  }

  claim if succeeds {
    result.name == name and result.stars.stars.size == marked.for_filter(result.filter).size
  }

  frame = frame_file.open(path)
  header = frame.header
  found = examine(frame, marked.for_filter(header.filter), settings, rows.usual_band_bytes)
  exposure = Exposure {
    name,
    start: header.start,
    duration: header.exposure,
    filter: header.filter,
    stats: found.stats,
    stars: Starfield(found.stars),
    is_lined_up: found.is_lined_up,
    jump: found.jump,
  }

  prove every contents: List<u8> {
    if frame.holds(contents) { is_exposure_of(frame, contents, settings, exposure) }
  }

  exposure
}

// `stars` has one for each mark, in the marks' order.
pub data Findings { stats: Stats, stars: List<Star>, is_lined_up: Bool, jump: Int? }

// Reading the file takes most of the time, so all that's needed is taken from one sweep of it.
// `band_bytes` is about how much to read at a time, and changes no answer.
pub fn examine(frame: FrameFile, points: [Point], settings: Settings, band_bytes: Int) -> Findings {
  claim every contents: List<u8> {
    if succeeds and frame.holds(contents) { are_totals_of(frame, contents, settings, result.stats) }
  }

  claim every contents: List<u8> {
    if succeeds and frame.holds(contents) {
      every one in result.stars {
        is_star_of(frame, contents, settings, result.stats.noise, one)
      }
    }
  }

  claim if succeeds { result.stars.size == points.size }

  (header, bounds) = (frame.header, frame.bounds())
  var survey = Survey(header.zero, settings.saturation, header.saturation), gaps = Gaps()
  var tracker = drift.Tracker(points, bounds, settings.search), tiles = Tiles(bounds)
  var kept = Cutouts(bounds, settings.radius + patch.border, points.size)
  by_row = points.sorted_by(mark => mark.y)
  var wide = Cutouts(bounds, doubles.reach, points.size, room: 2 * cutouts.max_bytes)
  var latest = Rows(header.width, header.height, band_bytes)
  loop {
    invariant latest.is_intact() and latest.width == header.width and latest.height == header.height
    invariant latest.seen.size == 2 * header.width * latest.bottom
    invariant kept.seen == latest.seen and kept.frame == bounds
    invariant wide.seen == latest.seen and wide.frame == bounds
    invariant survey.levels == image.levels(latest.seen)
    invariant every contents: List<u8> {
      if frame.holds(contents) { latest.seen.is_prefix_of(frame.pixel_bytes(contents)) }
    }

    spec before = latest.seen
    if not frame.read_band(edit latest) { break }
    proof image.levels_join(before, latest.band())
    survey.add(latest.band())
    gaps.add(latest)
    tiles.add(latest)
    tracker.add(latest)
    guess = tracker.hunch.drift
    kept.add(latest, points, guess)
    wide.add(latest, doubles.watched(by_row, guess, settings.radius), guess)
  }

  prove every contents: List<u8> {
    if frame.holds(contents) { latest.seen == frame.pixel_bytes(contents) }
  }

  // An overexposed frame has no open sky.
  is_overexposed = survey.clipping().is_overexposed()
  noise = stats.noise_of(frame, if is_overexposed { none } else { tiles }, gaps)

  followed = tracker.follow(noise, settings.radius, part => {
    if kept.best_for(part) is none { frame.read(part, wide) } else { frame.read(part, kept) }
  })

  lost = Findings {
    stats: Stats(survey, noise),
    stars: List.filled(points.size, Star.missing),
    is_lined_up: false,
    jump: none,
  }

  moved = followed else return lost
  gauge = Gauge { frame, settings, noise, saturation: survey.saturation() }
  seen = points.map(mark => gauge.sight(moved.place(mark, bounds), kept))
  is_lined_up = chance.are_lined_up(seen, settings.radius)
  if not is_lined_up
      and chance.are_commonplace(seen, bounds, settings.radius, at => gauge.star_around(at, wide)) {
    return lost
  }

  stars = seen.map(one => one.star)
  centers = seen.filter_map(one => if one.star is :measured(_) { one.center } else { none })
  finder = doubles.JumpFinder(bounds, Stats(survey, noise), doubles.long_jumps(settings.radius))
  jump = finder.jump_for_report(centers, part => frame.read(part, wide))

  Findings { stats: Stats(survey, noise), stars, is_lined_up, jump }
}

spec fn is_exposure_of(
  frame: FrameFile,
  contents: [u8],
  settings: Settings,
  exposure: Exposure,
) -> Bool {
  opaque

  (exposure.start, exposure.duration) == (frame.header.start, frame.header.exposure)
    and are_totals_of(frame, contents, settings, exposure.stats)
    and every one in exposure.stars.stars {
      is_star_of(frame, contents, settings, exposure.stats.noise, one)
    }
}
