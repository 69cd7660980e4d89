// Measures one exposure: its sky, and each of its marked stars.
import ./cutouts { Cutouts }
import ./drift
import ./fits { Level }
import ./frame_file { FrameFile }
import ./marks { Point }
import ./patch { Patch, Radius }
import ./rect
import ./rows
import ./sky_noise { Gaps }
import ./star { Star }
import ./survey { Survey }

// `saturation` is in ADU, and overrides whatever a frame says.
pub data Settings { marks: List<Point>, radius: Radius, search: drift.Search, saturation: u16? }

pub data Exposure {
  name: Text,
  start: Moment,
  duration: Duration,
  filter: Text,
  // The sum and the noise are in ADU.
  pixel_sum: Int,
  noise: F64,
  pixels: Int,
  saturated_pixels: Int,
  // There's one for each mark, in the marks' order.
  stars: List<Star>,
}

// `band_bytes` is about how much to read at a time, and changes no answer.
pub fn measure(
  path: Path,
  name: Str,
  settings: Settings,
  band_bytes: Int = rows.usual_band_bytes,
) -> Exposure {
  frame = frame_file.open(path)
  header = frame.header
  var found = Survey(header.zero, settings.saturation else header.saturation), gaps = Gaps()
  var tracker = drift.Tracker(settings.marks, frame.bounds(), settings.search)
  var kept = Cutouts(frame.bounds(), settings.radius + patch.border)
  frame.sweep(band_bytes, latest => {
    found.add(latest.band())
    gaps.add(latest)
    tracker.add(latest)
    kept.add(latest, settings.marks, tracker.hunch.drift)
  })

  noise = gaps.noise()
    else sky_noise.from_all_gaps(header.height, y => frame.read_row(y))
    else fail fits.Problem.too_small

  stars: List<Star> = match tracker.follow(noise, part => frame.read(part, kept)) {
    some(moved) => settings.marks.map(mark => {
      star_at(moved.place(mark, frame.bounds()), settings.radius, center => {
        square = rect.square_around(center, settings.radius + patch.border)
        if not frame.bounds().contains(square) { return :missing }
        pixels = frame.read(square, kept)
        star.measure(Patch { radius: settings.radius, pixels }, noise, found.saturation)
      })
    })
    none => settings.marks.map(_ => Star.missing)
  }

  pixels = header.width * header.height
  Exposure {
    name,
    start: header.start,
    duration: header.exposure,
    filter: header.filter,
    pixel_sum: found.sum - pixels * Int(header.zero),
    noise,
    pixels,
    saturated_pixels: found.saturated,
    stars,
  }
}

// A star that's off center may be cut off by its patch, so it's measured again around its center.
fn star_at<E>(place: Point, radius: Radius, measure_around: fn(Point) -> Star fails E) -> Star {
  first = measure_around(place)
  :measured(shape) = first else return first
  (x, y) = (star.whole(shape.x), star.whole(shape.y))
  if max(x.abs(), y.abs()) <= radius / 8 { return first }
  measure_around(Point { x: place.x + x, y: place.y + y })
}
