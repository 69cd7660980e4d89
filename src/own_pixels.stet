// What it means that a frame's figures come from its file's own pixels. Only claims use this, and
// the code that they judge mustn't share any of it.
import ./frame_file { FrameFile }
import ./image
import ./patch { Patch }
import ./rect { Rect }
import ./settings { Settings }
import ./star { Star }
import ./stats { Stats }

// Whether these are the sum of the file's pixels, in ADU, and how many are saturated and black.
pub spec fn are_totals_of(
  frame: FrameFile,
  contents: [u8],
  settings: Settings,
  found: Stats,
) -> Bool {
  levels = image.levels(frame.pixel_bytes(contents))
  levels.size == frame.header.width * frame.header.height
    and found.pixel_sum == levels.sum() - levels.size * frame.header.zero
    and found.clipping.pixels == levels.size
    and found.clipping.saturated
      == levels.count(level => level >= saturation_of(frame, contents, settings))
    and found.clipping.black == image.black_pixels(levels, frame.header.zero)
}

// Whether a star is missing, or is what some square of the file's own pixels shows at the frame's
// own saturation level.
pub spec fn is_star_of(
  frame: FrameFile,
  contents: [u8],
  settings: Settings,
  noise: F64,
  one: Star,
) -> Bool {
  opaque

  one is :missing or any square: Rect {
    any around: Patch {
      around.radius == settings.radius
        and is_square_of(frame, contents, square, around)
        and star.is_reading_of(one, around, noise, saturation_of(frame, contents, settings))
    }
  }
}

spec fn is_square_of(frame: FrameFile, contents: [u8], square: Rect, around: Patch) -> Bool {
  (width, side) = (frame.header.width, 2 * (around.radius + 4) + 1)
  square.width == side
    and square.height == side
    and 0 <= square.left <= width - side
    and 0 <= square.top <= frame.header.height - side
    and around.pixels == image.levels(image.crop(frame.pixel_bytes(contents), width, square, side))
}

pub spec fn saturation_of(frame: FrameFile, contents: [u8], settings: Settings) -> Int {
  levels = image.levels(frame.pixel_bytes(contents))
  image.saturation(levels, frame.header.zero, settings.saturation, frame.header.saturation)
}
