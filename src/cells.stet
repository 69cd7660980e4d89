// The light in each cell of a part of a frame, and which of those cells vote for being a star.
import ./fits { Level }
import ./rect { Rect }

// `sums` has the cells of `part`, and those within twice `apart` of it, row by row.
pub type Cells { part: Rect, apart: Int, sums: List<i32> }

// `read` returns a part of the frame, row by row. Beyond its edge, the outer cells are repeated.
pub fn around<E>(
  part: Rect,
  apart: Int,
  frame: Rect,
  read: fn(Rect) -> List<Level> fails E,
) -> Cells {
  wanted = Rect {
    left: part.left - 2 * apart,
    top: part.top - 2 * apart,
    width: part.width + 4 * apart + 1,
    height: part.height + 4 * apart + 1,
  }

  found = wanted.overlap(frame) else panic("the part's cells are in the frame")
  Cells { part, apart, sums: sums_of(read(found), found, wanted) }
}

// Both rectangles are of pixels, so each has a column and a row more than it has of cells.
simd fn sums_of(pixels: [Level], found: Rect, wanted: Rect) -> List<i32> {
  (width, size, first) = (wanted.width - 1, found.width - 1, found.left - wanted.left)
  var sums = List.filled(width * (wanted.height - 1), i32(0))
  for y in 0..wanted.height - 1 {
    top = (wanted.top + y - found.top).clamp(0, found.height - 2)
    upper = pixels[top * found.width..][..size + 1]
    lower = pixels[(top + 1) * found.width..][..size + 1]
    edit row = sums.chunk(y, width)
    edit inner = row[first..][..size]
    for x in 0..size {
      inner[x] = i32(upper[x]) + i32(upper[x + 1]) + i32(lower[x]) + i32(lower[x + 1])
    }

    (leftmost, rightmost) = (row[first], row[first + size - 1])
    row[..first].fill(leftmost)
    row[first + size..].fill(rightmost)
  }

  sums
}

// Adds a vote for each cell that's above its column's threshold, and that rises by more than its
// column's `least` along its row or its column. `strip` is some whole rows of the part, and a row
// of votes is `stride` long.
pub simd fn Cells.vote(
  self,
  strip: Rect,
  thresholds: [i32],
  least: [i32],
  edit votes: [u8],
  stride: Int,
) {
  require thresholds.size == @part.width, least.size == @part.width

  (size, width) = (thresholds.size, @part.width + 4 * @apart)
  for y in 0..strip.height {
    start = (strip.top - @part.top + y + 2 * @apart) * width + 2 * @apart
    (own, across, down) = (@sums[start..][..size], @apart, @apart * width)
    (a, b) = (@sums[start - 2 * across..][..size], @sums[start - across..][..size])
    (c, d) = (@sums[start + across..][..size], @sums[start + 2 * across..][..size])
    (e, f) = (@sums[start - 2 * down..][..size], @sums[start - down..][..size])
    (g, h) = (@sums[start + down..][..size], @sums[start + 2 * down..][..size])
    edit row = votes[y * stride..][..size]
    for x in 0..size {
      rise =
        own[x] -% min(glow_between(a[x], b[x], c[x], d[x]), glow_between(e[x], f[x], g[x], h[x]))

      // There are only a dozen voters.
      row[x] = row[x] +% u8((own[x] > thresholds[x]) & (rise > least[x]))
    }
  }
}

pub fn Cells.any_rises_by(self, least: i32) -> Bool {
  size = @part.width
  var votes = List.filled(size * @part.height, u8(0))
  @vote(@part, List.filled(size, i32.min_value()), List.filled(size, least), edit votes, size)
  votes.has(1)
}

// Of five cells that are evenly spaced in a line, returns the most that smooth glow could give the
// middle one. A valley is under the mean of its neighbors, and a crest or an edge is under the
// straight line that one side leads to. Cells are under 2^18, so nothing wraps.
pub inline fn glow_between(far_before: i32, before: i32, after: i32, far_after: i32) -> i32 {
  max((before +% after) >> 1, max(2 *% before -% far_before, 2 *% after -% far_after))
}
