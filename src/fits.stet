// Reads the header of a FITS file, the format that astronomy cameras write.
//
// A header is a run of 80-byte cards in blocks of 2,880 bytes, and stops at a card named END. The
// pixels start at the next block, row by row, as big-endian signed 16-bit numbers.
must not panic

import time

pub const block_size = 2880
const card_size = 80

// A pixel as the program holds it: the file's signed number plus 32,768, so that 0 is the darkest.
pub type Level = u16

// The level that stands for 0 ADU, which is 32,768 if the camera's numbers are signed.
pub type Zero = Level where it == 0 or it == 32_768

// FITS tools keep an axis in a signed 32-bit number.
pub type Extent = Int where 1 <= it < 1 << 31

pub data Header {
  width: Extent,
  height: Extent,
  zero: Zero,
  // The SATURATE card, in ADU.
  saturation: u16?,
  start: Moment,
  exposure: Duration,
  // This is empty if the header names no filter.
  filter: Text,
}

pub type Problem = not_fits | cut_short | unsupported | too_small | missing(Text) | invalid(Text)

pub fn Problem.message(self) -> Text {
  match self {
    :not_fits => "it isn't a FITS file"
    :cut_short => "the file is cut short"
    :unsupported => "it isn't one plane of unscaled 16-bit pixels"
    :too_small => "it's too small to show the sky's noise"
    :missing(keyword) => "its header has no {keyword}"
    :invalid(keyword) => "its header has an invalid {keyword}"
  }
}

// The values of the cards that have been read so far, by keyword.
pub type Cards { values: Map<Text, Text> }

pub fn Cards.new() -> Cards { Cards { values: Map() } }

// Adds the header's next block, and returns true if that was its last.
pub fn Cards.add_block(edit self, block: [u8]) -> Bool {
  claim never panics

  if @values.is_empty() and not block.starts_with("SIMPLE  =") { fail Problem.not_fits }
  if block.size < block_size { fail Problem.cut_short }

  for card in block.chunks(card_size) {
    keyword = card.first_items(8).trim()
    if keyword == "END".bytes { return true }
    if card.slice(8, card.size) is some(rest) and rest.strip_prefix("=") is some(field) {
      @values[keyword.utf8_lossy()] = value_of(field).utf8_lossy()
    }
  }

  false
}

// Returns a card's value without its quotes or its comment. Inside quotes, '' stands for '.
fn value_of(field: [u8]) -> List<u8> {
  quoted = field.trim().strip_prefix("'") else return copy field.cut('/').0.trim()
  var value = List<u8>(), is_after_quote = false
  for byte in quoted {
    if is_after_quote and byte != '\'' { break }
    is_after_quote = byte == '\'' and not is_after_quote
    if not is_after_quote { value.push(byte) }
  }

  copy value.trim()
}

pub fn Cards.header(self) -> Header {
  claim never panics

  axes = @required("NAXIS")
  is_one_plane = axes == 2.0 or (axes == 3.0 and @required("NAXIS3") == 1.0)
  if not is_one_plane or @required("BITPIX") != 16.0 or (@number("BSCALE") else 1.0) != 1.0 {
    fail Problem.unsupported
  }

  offset = @number("BZERO") else 0.0
  if offset != 0.0 and offset != 32768.0 { fail Problem.unsupported }

  Header {
    width: @extent("NAXIS1"),
    height: @extent("NAXIS2"),
    zero: if offset == 0.0 { 32768 } else { 0 },
    saturation: @saturation(),
    start: @start(),
    exposure: @exposure(),
    filter: @values.get("FILTER") else "",
  }
}

fn Cards.number(self, keyword: Str) -> F64? {
  text = try @values.get(keyword)
  if text.is_empty() { return none }

  // FITS allows Fortran's D for an exponent.
  number = text.replace("D", "E").to_float() else fail Problem.invalid(keyword)
  number
}

fn Cards.required(self, keyword: Str) -> F64 { @number(keyword) else fail Problem.missing(keyword) }

fn Cards.extent(self, keyword: Str) -> Extent {
  text = @values.get(keyword) else fail Problem.missing(keyword)
  number = text.to_int() else fail Problem.invalid(keyword)
  Extent.of(number) else fail Problem.invalid(keyword)
}

// A level that 16 bits can't reach says nothing about where these pixels clip.
fn Cards.saturation(self) -> u16? {
  adu = try @number("SATURATE")
  u16.of(try adu.ceil().to_int(1, 65535))
}

// FITS times are in UTC and have no offset. Older programs put the time of day in its own card.
fn Cards.start(self) -> Moment {
  date = @values.get("DATE-OBS") else fail Problem.missing("DATE-OBS")
  stamp = if date.has('T') {
    "{date}"
  } else {
    time_of_day = @values.get("TIME-OBS") else fail Problem.missing("time of day in DATE-OBS")
    "{date}T{time_of_day}"
  }

  time.parse(stamp) else time.parse("{stamp}Z") else fail Problem.invalid("DATE-OBS")
}

// No night lasts longer than a day.
fn Cards.exposure(self) -> Duration {
  seconds = @number("EXPTIME") else @number("EXPOSURE") else fail Problem.missing("EXPTIME")
  exposure = Duration.from_float_seconds(seconds) else fail Problem.invalid("EXPTIME")
  if not (0s < exposure <= 24h) { fail Problem.invalid("EXPTIME") }
  exposure
}
