// A rectangle of pixels.
import ./point { Point }

pub data Rect { left: Int, top: Int, width: Int, height: Int }

// The first column and row past it.
pub fn Rect.right(self) -> Int { @left + @width }
pub fn Rect.bottom(self) -> Int { @top + @height }

pub fn square_around(center: Point, reach: Int) -> Rect {
  Rect {
    left: center.x - reach,
    top: center.y - reach,
    width: 2 * reach + 1,
    height: 2 * reach + 1,
  }
}

// Returns none if they have no pixel in common.
pub fn Rect.overlap(self, other: Rect) -> Rect? {
  (left, top) = (max(@left, other.left), max(@top, other.top))
  width = min(@right(), other.right()) - left
  height = min(@bottom(), other.bottom()) - top
  if width > 0 and height > 0 { Rect { left, top, width, height } } else { none }
}

pub fn Rect.contains(self, part: Rect) -> Bool { @overlap(part) == part }

pub fn Rect.has(self, point: Point) -> Bool {
  @left <= point.x < @right() and @top <= point.y < @bottom()
}
