// Reads a frame once, from top to bottom. That takes most of the time, so it gathers all that's
// needed to find and measure the marked stars.
import ./cutouts { Cutouts }
import ./doubles
import ./drift { Drift, Tracker }
import ./fits { Level }
import ./frame_file { FrameFile }
import ./image
import ./own_pixels { are_totals_of, saturation_of }
import ./patch { Radius }
import ./point { Point }
import ./roof { Tiles }
import ./rows { Rows }
import ./settings { Settings }
import ./sky_noise { Gaps }
import ./stats { Stats }
import ./survey { Survey }

pub type Sweep {
  pub readonly stats: Stats,
  pub readonly saturation: Level,
  // The pixels where the stars were guessed to be: each one's patch, and for some a wider window,
  // where a second image would be.
  pub readonly patches: Cutouts,
  pub readonly windows: Cutouts,
  tracker: Tracker,
}

// `band_bytes` is about how much to read at a time, and changes no answer.
pub fn of(frame: FrameFile, points: [Point], settings: Settings, band_bytes: Int) -> Sweep {
  claim if succeeds {
    result.patches.frame == frame.bounds() and result.windows.frame == frame.bounds()
  }

  claim every contents: List<u8> {
    if succeeds and frame.holds(contents) {
      are_totals_of(frame, contents, settings, result.stats)
        and result.saturation == saturation_of(frame, contents, settings)
        and result.patches.seen == frame.pixel_bytes(contents)
    }
  }

  (header, bounds) = (frame.header, frame.bounds())
  var survey = Survey(header.zero, settings.saturation, header.saturation), gaps = Gaps()
  var tracker = Tracker(points, bounds, settings.search), tiles = Tiles(bounds)
  var patches = Cutouts(bounds, settings.radius + patch.border, points.size)
  by_row = points.sorted_by(mark => mark.y)
  var windows = Cutouts(bounds, doubles.reach, points.size, room: 2 * cutouts.max_bytes)
  var latest = Rows(header.width, header.height, band_bytes)
  loop {
    invariant latest.is_intact() and latest.width == header.width and latest.height == header.height
    invariant latest.seen.size == 2 * header.width * latest.bottom
    invariant patches.seen == latest.seen and patches.frame == bounds
    invariant windows.seen == latest.seen and windows.frame == bounds
    invariant survey.levels == image.levels(latest.seen)
    invariant every contents: List<u8> {
      if frame.holds(contents) { latest.seen.is_prefix_of(frame.pixel_bytes(contents)) }
    }

    spec before = latest.seen
    if not frame.read_band(edit latest) { break }
    proof image.levels_join(before, latest.band())
    survey.add(latest.band())
    gaps.add(latest)
    tiles.add(latest)
    tracker.add(latest)
    guess = tracker.hunch.drift
    patches.add(latest, points, guess)
    windows.add(latest, doubles.watched(by_row, guess, settings.radius), guess)
  }

  prove every contents: List<u8> {
    if frame.holds(contents) { latest.seen == frame.pixel_bytes(contents) }
  }

  // An overexposed frame has no open sky.
  is_overexposed = survey.clipping().is_overexposed()
  noise = stats.noise_of(frame, if is_overexposed { none } else { tiles }, gaps)
  Sweep { stats: Stats(survey, noise), saturation: survey.saturation(), patches, windows, tracker }
}

// Returns where the stars have moved to, or none if too few of them can be found.
pub fn Sweep.follow(self, frame: FrameFile, radius: Radius) -> Drift? {
  proved require @patches.frame == frame.bounds(), @windows.frame == frame.bounds()

  @tracker.follow(@stats.noise, radius, part => {
    if @patches.best_for(part) is none {
      frame.read(part, @windows)
    } else {
      frame.read(part, @patches)
    }
  })
}
