// Measures one exposure: its sky, and each of its marked stars.
import ./chance
import ./doubles { JumpFinder }
import ./frame_file { FrameFile }
import ./gauge { Gauge }
import ./marks { Marks }
import ./own_pixels { are_totals_of, is_star_of, saturation_of }
import ./point { Point }
import ./rows
import ./settings { Settings }
import ./starfield { MarkedStars, Starfield }
import ./stats { Stats }
import ./sweep { Sweep }

pub data Exposure {
  name: Text,
  start: Moment,
  duration: Duration,
  filter: Text,
  stats: Stats,
  stars: Starfield,
}

pub fn measure(path: Path, name: Str, marked: Marks, settings: Settings) -> Exposure {
  // If nothing changes the file meanwhile, its totals and its stars come from its own pixels.
  claim never uses files except [files.read]
  claim frame_file.open.calls.size == 1
  claim before frame_file.open(opened) { identical(opened, path) }
  claim if succeeds {
    any frame_file.open(_) returned frame {
      every contents: List<u8> {
        if frame.holds(contents) { is_exposure_of(frame, contents, settings, result) }
      }
    }
  }

  claim if succeeds {
    result.name == name and result.stars.stars.size == marked.for_filter(result.filter).size
  }

  frame = frame_file.open(path)
  header = frame.header
  found = examine(frame, marked.for_filter(header.filter), settings, rows.usual_band_bytes)
  exposure = Exposure {
    name,
    start: header.start,
    duration: header.exposure,
    filter: header.filter,
    stats: found.stats,
    stars: Starfield(found.stars),
  }

  prove every contents: List<u8> {
    if frame.holds(contents) { is_exposure_of(frame, contents, settings, exposure) }
  }

  exposure
}

// What a frame's pixels show, before its stars are cut down to a Starfield.
pub data Findings { stats: Stats, stars: MarkedStars }

// `band_bytes` is about how much to read at a time, and changes no answer.
pub fn examine(frame: FrameFile, points: [Point], settings: Settings, band_bytes: Int) -> Findings {
  claim every contents: List<u8> {
    if succeeds and frame.holds(contents) { are_totals_of(frame, contents, settings, result.stats) }
  }

  claim every contents: List<u8> {
    if succeeds and frame.holds(contents) {
      every one in result.stars.by_mark {
        is_star_of(frame, contents, settings, result.stats.noise, one)
      }
    }
  }

  claim if succeeds { result.stars.by_mark.size == points.size }

  swept = sweep.of(frame, points, settings, band_bytes)
  stars = find_stars(frame, swept, points, settings) else starfield.lost(points.size)
  Findings { stats: swept.stats, stars }
}

// Returns none if the field can't be followed, or if what's at the marks is there by chance.
fn find_stars(frame: FrameFile, swept: Sweep, points: [Point], settings: Settings) -> MarkedStars? {
  proved require swept.patches.frame == frame.bounds(), swept.windows.frame == frame.bounds()
  claim if succeeds and result is some(found) { found.by_mark.size == points.size }
  claim every contents: List<u8> {
    if succeeds
        and result is some(found)
        and frame.holds(contents)
        and swept.patches.seen == frame.pixel_bytes(contents)
        and swept.saturation == saturation_of(frame, contents, settings) {
      every one in found.by_mark {
        is_star_of(frame, contents, settings, swept.stats.noise, one)
      }
    }
  }

  (bounds, radius) = (frame.bounds(), settings.radius)
  moved = try swept.follow(frame, radius)
  gauge = Gauge { frame, settings, noise: swept.stats.noise, saturation: swept.saturation }
  seen = points.map(mark => gauge.sight(moved.place(mark, bounds), swept.patches))

  is_lined_up = chance.are_lined_up(seen, radius)
  if not is_lined_up
      and chance.are_commonplace(seen, bounds, radius, at => gauge.star_around(at, swept.windows)) {
    return none
  }

  centers = seen.filter_map(one => if one.star is :measured(_) { one.center } else { none })
  finder = JumpFinder(bounds, swept.stats, doubles.long_jumps(radius))
  jump = finder.jump_for_report(centers, part => frame.read(part, swept.windows))
  MarkedStars { by_mark: seen.map(one => one.star), is_lined_up, jump }
}

spec fn is_exposure_of(
  frame: FrameFile,
  contents: [u8],
  settings: Settings,
  exposure: Exposure,
) -> Bool {
  opaque

  (exposure.start, exposure.duration) == (frame.header.start, frame.header.exposure)
    and are_totals_of(frame, contents, settings, exposure.stats)
    and every one in exposure.stars.stars {
      is_star_of(frame, contents, settings, exposure.stats.noise, one)
    }
}
