// The latest rows of a frame that's being read from top to bottom, a band of rows at a time.
part proofs/rows

import ./fits { Extent, Level }
import ./image

// A band of about this many bytes is still in the processor's cache when it's looked at, and is
// large enough that the calls to read it cost little.
pub const usual_band_bytes = 128 * 1024

// This many rows above the newest band are always still held.
pub const rows_kept = 8

type Row = Int where 0 <= it < 1 << 31

// `bytes` is a ring of two bands, as they are in the file. The newest is from `top` to `bottom`.
pub type Rows {
  pub readonly width: Extent,
  pub readonly height: Extent,
  pub readonly top: Row = 0,
  pub readonly bottom: Row = 0,
  pub readonly band_rows: Row,
  bytes: List<u8>,
  // Every byte that has been read so far.
  pub readonly seen: ProofOnly<List<u8>> = proof_only([]),
}

// Whether the ring has the last two bands that were read. Only a failed read can make this false.
pub spec fn Rows.is_intact(self) -> Bool {
  opaque

  (row_size, slot) = (2 * @width, @top & @band_rows)
  is_aligned(@top, @band_rows)
    and (@bottom == min(@top + @band_rows, @height) or (@top == 0 and @bottom == 0))
    and @top <= @bottom
    and @seen.size == row_size * @bottom
    and image.run(@bytes, row_size * slot, row_size * (@bottom - @top))
      == image.run(@seen, row_size * @top, row_size * (@bottom - @top))
    and (@top == 0
      or image.run(@bytes, row_size * (@band_rows - slot), row_size * @band_rows)
        == image.run(@seen, row_size * (@top - @band_rows), row_size * @band_rows))
}

pub fn Rows.new(width: Extent, height: Extent, band_bytes: Int) -> Rows {
  claim result.is_intact() and result.seen.size == 0 and result.bottom == 0
  claim result.width == width and result.height == height

  var band_rows = rows_kept
  while 4 * band_rows * width <= band_bytes { band_rows *= 2 }

  Rows { width, height, band_rows, bytes: List.filled(2 * width * min(2 * band_rows, height), 0) }
}

// Has `read` fill in the next band, given its first row. Returns false at the end of the frame.
pub fn Rows.advance<E>(edit self, read: fn(Int, edit [u8]) fails E) -> Bool {
  claim if succeeds and (old self).is_intact() {
    @is_intact() and @seen.size == 2 * @width * @bottom
  }

  claim @width == old @width and @height == old @height
  claim if succeeds and not result { @seen == old @seen and @bottom == @height }
  claim if succeeds and result { @seen == old @seen + @band() }

  if @bottom == @height { return false }
  spec before = self
  (@top, @bottom) = (@bottom, min(@bottom + @band_rows, @height))
  (top, start, size) = (@top, @start_of(@top), 2 * @width * (@bottom - @top))
  read(top, edit @bytes[start..][..size])
  @seen = proof_only(@seen + @bytes[start..][..size])
  prove if before.is_intact() { @is_intact() } by { stays_intact(before, self, start, size) }
  true
}

pub fn Rows.band(self) -> [u8] { @bytes[@start_of(@top)..][..2 * @width * (@bottom - @top)] }

pub fn Rows.first_held(self) -> Int { max(@top - @band_rows, 0) }

pub inline fn Rows.row(self, y: Int) -> [u8] {
  require @first_held() <= y < @bottom
  claim if @is_intact() { result == image.run(@seen, 2 * @width * y, 2 * @width) }

  prove if @is_intact() {
    image.run(@bytes, 2 * @width * (y & (2 * @band_rows - 1)), 2 * @width)
      == image.run(@seen, 2 * @width * y, 2 * @width)
  } by {
    row_is_held(self, y)
  }

  @bytes[@start_of(y)..][..2 * @width]
}

// Returns the same columns of `n` rows, with fewer tests than `row` would take for each.
pub inline fn Rows.parts<n>(self, left: Int, top: Int, width: Int) -> [[u8]; n] {
  require @first_held() <= top <= @bottom - n, 0 <= left <= @width, 0 <= width <= @width - left

  var start = @start_of(top) + 2 * left, parts = [@bytes[..2 * width]; n]
  for i in 0..n {
    parts[i] = @bytes[start..][..2 * width]
    start += 2 * @width
    if start >= @bytes.size { start -= @bytes.size }
  }

  parts
}

// `band_rows` is a power of two.
inline fn Rows.start_of(self, y: Int) -> Int { 2 * @width * (y & (2 * @band_rows - 1)) }

pub inline fn level_at(bytes: [u8], at: Int) -> Level {
  require 0 <= at, at + 2 <= bytes.size
  claim if at % 2 == 0 { result == image.level(bytes, at / 2) }

  bytes.load_be16(at) ^ 0x8000
}
