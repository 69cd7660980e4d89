// Measures one exposure: its sky, and each of its marked stars.
import ./drift
import ./fits { Level }
import ./frame_file { FrameFile }
import ./marks { Point }
import ./patch { Patch, Radius }
import ./star { Star }
import ./survey { Survey }

// `saturation` is in ADU, and overrides whatever a frame says.
pub data Settings { marks: List<Point>, radius: Radius, search: drift.Search, saturation: u16? }

pub data Exposure {
  name: Text,
  start: Moment,
  duration: Duration,
  filter: Text,
  // The sum and the noise are in ADU.
  pixel_sum: Int,
  noise: F64,
  pixels: Int,
  saturated_pixels: Int,
  // There's one for each mark, in the marks' order.
  stars: List<Star>,
}

pub fn measure(path: Path, name: Str, settings: Settings) -> Exposure {
  frame = frame_file.open(path)
  header = frame.header
  found = survey_frame(frame, settings.saturation else header.saturation)
  noise = found.noise() else fail fits.Problem.too_small

  places = drift.follow(settings.marks, frame.bounds(), settings.search, noise, part => {
    frame.read(part)
  })

  stars: List<Star> = match places {
    some(points) =>
      points.map(point => star_at(frame, point, settings.radius, noise, found.saturation))
    none => settings.marks.map(_ => Star.missing)
  }

  pixels = header.width * header.height
  Exposure {
    name,
    start: header.start,
    duration: header.exposure,
    filter: header.filter,
    pixel_sum: found.totals.sum - pixels * Int(header.zero),
    noise,
    pixels,
    saturated_pixels: found.totals.saturated,
    stars,
  }
}

// A 12-bit or 14-bit camera that's scaled to 16 bits clips a little short of 65,535.
const usual_saturation: Level = 65_000

// Where a camera of 8, 10, 12 or 14 bits clips, if its numbers aren't scaled.
const unscaled_ceilings = [255, 1023, 4095, 16_383]

// `saturation` is the level that the user or the header gave, in ADU.
fn survey_frame(frame: FrameFile, saturation: u16?) -> Survey {
  zero = frame.header.zero

  // A pixel at the top of the file's range is clipped, whatever level was given.
  if saturation is some(adu) { return frame.survey(adu.saturating_add(zero)) }

  first = frame.survey(usual_saturation)
  brightest = first.totals.brightest
  if unscaled_ceilings.has(Int(brightest) - Int(zero)) { frame.survey(brightest) } else { first }
}

// A star that's off center may be cut off by its patch, so it's measured again around its center.
fn star_at(frame: FrameFile, place: Point, radius: Radius, noise: F64, saturation: Level) -> Star {
  first = star_in_patch(frame, place, radius, noise, saturation)
  :measured(shape) = first else return first
  (x, y) = (star.whole(shape.x), star.whole(shape.y))
  if max(x.abs(), y.abs()) <= radius / 8 { return first }
  star_in_patch(frame, Point { x: place.x + x, y: place.y + y }, radius, noise, saturation)
}

fn star_in_patch(
  frame: FrameFile,
  center: Point,
  radius: Radius,
  noise: F64,
  saturation: Level,
) -> Star {
  square = drift.square_around(center, radius + patch.border)
  if not frame.bounds().contains(square) { return :missing }
  star.measure(Patch { radius, pixels: frame.read(square) }, noise, saturation)
}
