// Pixels that can be looked up by their place in the frame. It holds either a part of the frame, or
// the latest rows of one that's being read.
import ./fits { Level }
import ./rect { Rect }
import ./rows { Rows, level_at }

// `starts` says where each row of the area is in `pixels`, which may be a ring.
pub type Canvas { pub readonly area: Rect, starts: List<Int>, pixels: List<Level> }

// `pixels` are those of `area`, row by row.
pub fn of(area: Rect, take pixels: List<Level>) -> Canvas {
  Canvas { area, starts: List.filled_by(area.height, y => y * area.width), pixels }
}

// It holds the last `held` rows that were added. Any more would crowd the processor's cache.
pub fn ring(frame: Rect, held: Int) -> Canvas {
  Canvas {
    area: frame,
    starts: List.filled_by(frame.height, y => y % held * frame.width),
    pixels: List.filled(frame.width * min(held, frame.height), 0),
  }
}

pub simd fn Canvas.add(edit self, rows: Rows) {
  for y in rows.top..rows.bottom {
    (start, bytes) = (@start_of(y), rows.row(y))
    edit row = @pixels[start..][..bytes.size / 2]
    for x in 0..bytes.size / 2 { row[x] = level_at(bytes, 2 * x) }
  }
}

pub inline fn Canvas.at(self, x: Int, y: Int) -> Level { @pixels[@start_of(y) + x - @area.left] }

pub inline fn Canvas.run(self, x: Int, y: Int, size: Int) -> [Level] {
  @pixels[@start_of(y) + x - @area.left..][..size]
}

pub fn Canvas.crop(self, part: Rect) -> List<Level> {
  var pixels = List<Level>()
  pixels.reserve_exact(part.width * part.height)
  for y in part.top..part.bottom() { pixels.extend(@run(part.left, y, part.width)) }
  pixels
}

inline fn Canvas.start_of(self, y: Int) -> Int { @starts[y - @area.top] }
