import ./synthetic { header_bytes, usual_cards }

fn parse(bytes: [u8]) -> Header {
  var cards = Cards()
  for block in bytes.chunks(block_size) {
    if cards.add_block(block) { return cards.header() }
  }

  fail Problem.cut_short
}

fn header_with(cards: [Text]) -> Header {
  size: List<Text> = ["NAXIS1  = 640", "NAXIS2  = 480"]
  parse(header_bytes(usual_cards + size + cards))
}

test "reads a camera's header" {
  header = header_with(["FILTER  = 'Ha 7nm  ' / name", "SATURATE= 16383.", "COMMENT it's clear"])
  expect (header.width, header.height, header.zero) == (640, 480, 0)
  expect header.start == time.parse("2027-01-06T21:00:00Z")
  expect header.exposure == 2m
  expect header.filter == "Ha 7nm"
  expect header.saturation == 16383
}

test "reads other ways to write a header" {
  expect header_with(["BZERO   = 0"]).zero == 32768
  expect header_with(["BZERO   = 3.2768D4"]).zero == 0
  expect header_with(["NAXIS   = 3", "NAXIS3  = 1"]).width == 640
  expect header_with(["EXPTIME =", "EXPOSURE= 0.5"]).exposure == 500ms
  expect header_with(["FILTER  = 'r''/i' / Sloan"]).filter == "r'/i"
  expect header_with(["SATURATE= 1e6"]).saturation is none
  expect header_with(["DATE-OBS= '2027-01-07'", "TIME-OBS= '01:02:03'"]).start
    == time.parse("2027-01-07T01:02:03Z")
}

test "a header may fill several blocks" (comments: u8) {
  cards = List.filled_by(comments, i => "COMMENT END {i}")
  expect header_with(cards + ["FILTER  = 'L'"]).filter == "L"
}

test "a header that can't be used says why" {
  expect parse("\u{89}PNG") fails :not_fits
  expect parse("SIMPLE  =    T") fails :cut_short
  expect header_with([
    each("BITPIX  = -32", "NAXIS   = 0", "BSCALE  = 2", "BZERO   = 100"),
  ]) fails :unsupported
  expect header_with(["NAXIS   = 3", "NAXIS3  = 3"]) fails :unsupported
  expect header_with([each("NAXIS1  = 0", "NAXIS1  = -4", "NAXIS1  = 99999999999")]) fails :invalid(
    "NAXIS1"
  )
  expect header_with(["EXPTIME ="]) fails :missing("EXPTIME")
  expect header_with([
    each("EXPTIME = 0", "EXPTIME = -1", "EXPTIME = 86401", "EXPTIME = 1e300", "EXPTIME = NaN"),
  ]) fails :invalid("EXPTIME")
  expect header_with(["DATE-OBS= '2027-02-30T00:00:00'"]) fails :invalid("DATE-OBS")
}
