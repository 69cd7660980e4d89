// An exposure on disk. It's read a piece at a time, so a whole frame is never in memory.
import io
import ./cutouts { Cutouts }
import ./fits
import ./image
import ./rect { Rect }
import ./rows { Rows }

pub type FrameFile { file: io.File, pixels_at: Size, pub readonly header: fits.Header }

// Whether every read of the file has agreed with `contents`, as it will if nothing changes it.
pub spec fn FrameFile.holds(self, contents: [u8]) -> Bool { io.holds(@file.name, contents) }

// The part of the file's contents that has its pixels.
pub spec fn FrameFile.pixel_bytes(self, contents: [u8]) -> [u8] {
  image.run(contents, @pixels_at, 2 * @header.width * @header.height)
}

pub fn open(path: Path) -> FrameFile {
  claim if succeeds { result.file.name == path.display() }

  file = io.open(path)
  var cards = fits.Cards(), block = [u8(0); fits.block_size], at = 0
  loop {
    size = file.read_at(at, edit block)
    at += size
    if cards.add_block(block[..size]) { break }
  }

  // This comes before any buffer is sized by the header's numbers.
  header = cards.header()
  if (file.size() - at) / 2 < header.width * header.height { fail fits.Problem.cut_short }

  // The noise comes from pixels that are two rows apart.
  if header.height < 3 { fail fits.Problem.too_small }

  FrameFile { file, pixels_at: at, header }
}

// Reads the next band of rows into `latest`, and returns false if there's none.
pub fn FrameFile.read_band(self, edit latest: Rows) -> Bool {
  proved require latest.is_intact(), latest.width == @header.width, latest.height == @header.height
  claim latest.width == @header.width and latest.height == @header.height
  claim if succeeds {
    latest.is_intact() and latest.seen.size == 2 * latest.width * latest.bottom
  }

  claim if succeeds and result { latest.seen == old latest.seen + latest.band() }
  claim if succeeds and not result {
    latest.seen == old latest.seen and latest.bottom == latest.height
  }

  claim every contents: List<u8> {
    if succeeds and @holds(contents) and (old latest.seen).is_prefix_of(@pixel_bytes(contents)) {
      latest.seen.is_prefix_of(@pixel_bytes(contents))
    }
  }

  latest.advance((y, edit band) => @read_pixels(0, y, edit band))
}

// Returns a row as it is in the file.
pub fn FrameFile.read_row(self, y: Int) -> List<u8> {
  var bytes = List.filled(2 * @header.width, u8(0))
  @read_pixels(0, y, edit bytes)
  bytes
}

pub fn FrameFile.bounds(self) -> Rect {
  Rect { left: 0, top: 0, width: @header.width, height: @header.height }
}

// Returns the pixels of a part of the frame, row by row. It only reads what `cutouts` lacks.
pub fn FrameFile.read(self, part: Rect, cutouts: Cutouts) -> List<fits.Level> {
  require @bounds().contains(part)
  proved require cutouts.frame.width == @header.width
  claim every contents: List<u8> {
    if succeeds and @holds(contents) and cutouts.seen == @pixel_bytes(contents) {
      result == image.levels(image.crop(cutouts.seen, @header.width, part, part.height))
    }
  }

  (row_size, kept) = (2 * part.width, cutouts.best_for(part))
  var bytes = List.filled(row_size * part.height, u8(0))
  for y in part.top..part.bottom() {
    invariant every contents: List<u8> {
      if @holds(contents) and cutouts.seen == @pixel_bytes(contents) {
        bytes[..row_size * (y - part.top)]
          == image.crop(cutouts.seen, @header.width, part, y - part.top)
      }
    }

    edit row = bytes.chunk(y - part.top, row_size)
    if kept is some(cutout) and cutout.area.top <= y < cutout.area.bottom() {
      row.copy_from(cutout.row(y)[2 * (part.left - cutout.area.left)..][..row_size])
      proof cutout.row_is_true(cutouts.seen, @header.width, y)
    } else {
      @read_pixels(part.left, y, edit row)
    }
  }

  levels_of(bytes)
}

pub fn FrameFile.read_part(self, part: Rect) -> List<fits.Level> {
  @read(part, cutouts.empty(@bounds()))
}

simd fn levels_of(bytes: [u8]) -> List<fits.Level> {
  claim result == image.levels(bytes)

  List.filled_by(bytes.size / 2, i => rows.level_at(bytes, 2 * i))
}

fn FrameFile.read_pixels(self, x: Int, y: Int, edit into: [u8]) {
  claim every contents: List<u8> {
    if succeeds and @holds(contents) {
      into == image.run(contents, @pixels_at + 2 * (y * @header.width + x), into.size)
    }
  }

  size = @file.read_at(@pixels_at + 2 * (y * @header.width + x), edit into)
  if size < into.size { fail fits.Problem.cut_short }
}
