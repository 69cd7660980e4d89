// Why the ring of two bands gives back the rows that were read into it.
part of rows

// Whether `band_rows` is a power of two, and `top` is a multiple of it.
spec fn is_aligned(top: Row, band_rows: Row) -> Bool {
  band_rows > 0 and band_rows & (band_rows - 1) == 0 and top & (band_rows - 1) == 0
}

// Bands take turns in the ring's two halves.
proof fn bands_alternate(top: Row, next: Row, band_rows: Row) {
  require is_aligned(top, band_rows), next == top + band_rows
  claim is_aligned(next, band_rows) by bits
  claim next & band_rows == band_rows - (top & band_rows) by bits
}

proof fn place_in_ring(top: Row, band_rows: Row, y: Row) {
  require is_aligned(top, band_rows)
  claim top & band_rows == 0 or top & band_rows == band_rows by bits
  claim top == 0 or top >= band_rows by bits
  claim if top <= y < top + band_rows {
    y & (2 * band_rows - 1) == (top & band_rows) + y - top
  } by bits

  claim if top - band_rows <= y < top {
    y & (2 * band_rows - 1) == 2 * band_rows - (top & band_rows) + y - top
  } by bits
}

// Two runs that are equal are equal in each part.
proof fn part_of_run(a: [u8], a_at: Int, b: [u8], b_at: Int, size: Int, skip: Int, count: Int) {
  require a_at >= 0, b_at >= 0, b_at + size <= b.size, 0 <= skip, 0 < count, skip + count <= size
  require image.run(a, a_at, size) == image.run(b, b_at, size)
  claim image.run(a, a_at + skip, count) == image.run(b, b_at + skip, count)
}

proof fn row_is_held(rows: Rows, y: Row) {
  require rows.is_intact(), rows.top - rows.band_rows <= y < rows.bottom

  spec row_size = 2 * rows.width
  claim image.run(rows.bytes, row_size * (y & (2 * rows.band_rows - 1)), row_size)
    == image.run(rows.seen, row_size * y, row_size)

  place_in_ring(rows.top, rows.band_rows, y)
  newest = rows.top & rows.band_rows
  (slot, first, count) = if y >= rows.top {
    (newest, rows.top, rows.bottom - rows.top)
  } else {
    (rows.band_rows - newest, rows.top - rows.band_rows, rows.band_rows)
  }

  part_of_run(
    rows.bytes,
    row_size * slot,
    rows.seen,
    row_size * first,
    row_size * count,
    row_size * (y - first),
    row_size,
  )
}

// Reading the next band into its half leaves the band before it alone.
proof fn stays_intact(before: Rows, after: Rows, start: Int, size: Int) {
  require before.is_intact(), before.bottom < before.height
  require after.width == before.width,
    after.height == before.height,
    after.band_rows == before.band_rows
  require after.top == before.bottom, after.bottom == min(after.top + after.band_rows, after.height)
  require start == 2 * after.width * (after.top & (2 * after.band_rows - 1))
  require size == 2 * after.width * (after.bottom - after.top)
  require 0 <= start,
    0 <= size,
    start + size <= after.bytes.size,
    after.bytes.size == before.bytes.size
  require after.bytes[..start] == before.bytes[..start],
    after.bytes[start + size..] == before.bytes[start + size..]
  require after.seen == before.seen + after.bytes[start..start + size]
  claim after.is_intact()

  (row_size, band_rows) = (2 * after.width, after.band_rows)
  if before.bottom > 0 {
    bands_alternate(before.top, after.top, band_rows)
    (other, whole) = (row_size * (before.top & band_rows), row_size * band_rows)
    place_in_ring(after.top, band_rows, after.top)
    prove other + whole <= start or start + size <= other
    prove image.run(after.bytes, other, whole) == image.run(before.bytes, other, whole)
  }
}
