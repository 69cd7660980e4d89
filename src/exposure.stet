// Measures one exposure: its sky, and each of its marked stars.
import ./cutouts { Cutouts }
import ./drift
import ./fits { Level }
import ./frame_file { FrameFile }
import ./marks { Point }
import ./patch { Patch, Radius }
import ./rect
import ./rows
import ./sky_noise { Gaps }
import ./star { Star }
import ./starfield { Starfield }
import ./survey { Survey }

// `saturation` is in ADU, and overrides whatever a frame says.
pub data Settings { marks: List<Point>, radius: Radius, search: drift.Search, saturation: u16? }

pub data Exposure {
  name: Text,
  start: Moment,
  duration: Duration,
  filter: Text,
  // The sum and the noise are in ADU.
  pixel_sum: Int,
  noise: F64,
  pixels: Int,
  saturated_pixels: Int,
  stars: Starfield,
}

pub fn measure(path: Path, name: Str, settings: Settings) -> Exposure {
  frame = frame_file.open(path)
  header = frame.header
  found = examine(frame, settings, rows.usual_band_bytes)
  Exposure {
    name,
    start: header.start,
    duration: header.exposure,
    filter: header.filter,
    pixel_sum: found.pixel_sum,
    noise: found.noise,
    pixels: header.width * header.height,
    saturated_pixels: found.saturated_pixels,
    stars: Starfield(found.stars),
  }
}

// `stars` has one for each mark, in the marks' order.
data Findings { pixel_sum: Int, noise: F64, saturated_pixels: Int, stars: List<Star> }

// Reading the file takes most of the time, so all that's needed is taken from one sweep of it.
// `band_bytes` is about how much to read at a time, and changes no answer.
fn examine(frame: FrameFile, settings: Settings, band_bytes: Int) -> Findings {
  (header, bounds) = (frame.header, frame.bounds())
  var survey = Survey(header.zero, settings.saturation else header.saturation), gaps = Gaps()
  var tracker = drift.Tracker(settings.marks, bounds, settings.search)
  var kept = Cutouts(bounds, settings.radius + patch.border, settings.marks.size)
  frame.sweep(band_bytes, latest => {
    survey.add(latest.band())
    gaps.add(latest)
    tracker.add(latest)
    kept.add(latest, settings.marks, tracker.hunch.drift)
  })

  noise = gaps.noise()
    else sky_noise.from_all_gaps(header.height, y => frame.read_row(y))
    else fail fits.Problem.too_small

  stars: List<Star> = match tracker.follow(noise, part => frame.read(part, kept)) {
    some(moved) => settings.marks.map(mark => {
      star_at(moved.place(mark, bounds), settings.radius, center => {
        square = rect.square_around(center, settings.radius + patch.border)
        if not bounds.contains(square) { return :missing }
        pixels = frame.read(square, kept)
        star.measure(Patch { radius: settings.radius, pixels }, noise, survey.saturation)
      })
    })
    none => settings.marks.map(_ => Star.missing)
  }

  pixel_sum = survey.sum - header.width * header.height * Int(header.zero)
  Findings { pixel_sum, noise, saturated_pixels: survey.saturated, stars }
}

// A star that's off center may be cut off by its patch, so it's measured again around its center.
fn star_at<E>(place: Point, radius: Radius, measure_around: fn(Point) -> Star fails E) -> Star {
  first = measure_around(place)
  :measured(shape) = first else return first
  (x, y) = (star.whole(shape.x), star.whole(shape.y))
  if max(x.abs(), y.abs()) <= radius / 8 { return first }
  measure_around(Point { x: place.x + x, y: place.y + y })
}
