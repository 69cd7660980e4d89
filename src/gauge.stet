// Measures the star at a place in a frame's file.
import ./cutouts { Cutouts }
import ./fits { Level }
import ./frame_file { FrameFile }
import ./own_pixels { is_star_of, saturation_of }
import ./patch { Patch }
import ./point { Offset, Point }
import ./rounding { rounded }
import ./settings { Settings }
import ./star { Star }

// `noise` and `saturation` are the frame's own. In each method, `kept` only saves reading the file.
pub data Gauge { frame: read FrameFile, settings: Settings, noise: F64, saturation: Level }

// A star that was looked for at `place`, and was measured in the patch around `center`.
pub data Sighting { place: Point, center: Point, star: Star }

// How far the star is from where it was looked for. It's none if it's missing or saturated.
pub fn Sighting.offset(self) -> Offset? {
  :measured(shape) = @star else return none
  Offset { x: F64(@center.x - @place.x) + shape.x, y: F64(@center.y - @place.y) + shape.y }
}

// A star that's off center may be cut off by its patch, so it's measured again around its center.
pub fn Gauge.sight(self, place: Point, kept: Cutouts) -> Sighting {
  proved require kept.frame.width == @frame.header.width

  first = Sighting { place, center: place, star: @star_around(place, kept) }
  :measured(shape) = first.star else return first
  (x, y) = (rounded(shape.x), rounded(shape.y))
  if max(x.abs(), y.abs()) <= @settings.radius / 8 { return first }

  center = Point { x: place.x + x, y: place.y + y }
  Sighting { place, center, star: @star_around(center, kept) }
}

// Measures just the patch around `center`.
pub fn Gauge.star_around(self, center: Point, kept: Cutouts) -> Star {
  proved require kept.frame.width == @frame.header.width
  claim every contents: List<u8> {
    if succeeds
        and @frame.holds(contents)
        and kept.seen == @frame.pixel_bytes(contents)
        and @saturation == saturation_of(@frame, contents, @settings) {
      is_star_of(@frame, contents, @settings, @noise, result)
    }
  }

  square = patch.area_around(center, @settings.radius)
  if not @frame.bounds().contains(square) { return :missing }
  around = Patch { radius: @settings.radius, pixels: @frame.read(square, kept) }
  star.measure(around, @noise, @saturation)
}
