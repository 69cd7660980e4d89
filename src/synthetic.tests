// Makes FITS files for the tests.

pub const usual_cards: List<Text> = [
  "BITPIX  =                   16 / bits per pixel",
  "NAXIS   =                    2",
  "BZERO   =                32768",
  "DATE-OBS= '2027-01-06T21:00:00.000' / UTC",
  "EXPTIME =                120.0",
]

// A later card replaces an earlier one of the same name.
pub fn header_bytes(cards: [Text]) -> List<u8> {
  var text = "SIMPLE  =                    T".pad_end(80)
  for card in cards { text.add(card.pad_end(80)) }
  text.add("END")
  text.pad_end(text.size.round_up(2880)).into_bytes()
}

pub data Picture { width: Int, height: Int, pixels: List<u16> }

pub fn flat(width: Int, height: Int, level: u16) -> Picture {
  Picture { width, height, pixels: List.filled(width * height, level) }
}

pub fn Picture.pixel_bytes(self) -> List<u8> {
  var bytes = List<u8>()
  for pixel in @pixels { bytes.put_be16(pixel ^ 0x8000) }
  bytes
}

pub fn Picture.file(self, cards: [Text] = []) -> List<u8> {
  size: List<Text> = ["NAXIS1  = {@width}", "NAXIS2  = {@height}"]
  header_bytes(usual_cards + size + cards) + @pixel_bytes()
}

pub fn Picture.at(self, x: Int, y: Int) -> Int { @pixels[y * @width + x] }

// What a sensor records for this much light.
pub fn exposed(light: F64) -> u16 { u16(light.round().to_int_clamped(0, 65535)) }
