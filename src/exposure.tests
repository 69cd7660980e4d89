import random
import system { FakeDisk }
import ./fits
import ./plain
import ./rounding { rounded }
import ./star { Shape, Star }
import ./synthetic { Picture, Spot, View, field }

with Fs, Disk, FileInfo, FileControl = FakeDisk.new()

fn measure_file(file: [u8], saturation: u16? = none) -> Findings {
  Fs.files["a.fits"] = file
  marked = marks.parse(synthetic.marks_text)
  examine(
    frame_file.open("a.fits"),
    marked.for_filter(""),
    Settings { radius: 10, search: 15, saturation },
    rows.usual_band_bytes,
  )
}

fn kinds(exposure: Findings) -> Text {
  letters = exposure.stars.by_mark.map(one => match one {
    :measured(_) => "m"
    :saturated(_) => "s"
    :missing => "-"
  })

  letters.join("")
}

// The field, with its third star bright enough to clip at `ceiling`.
fn clipped_field(ceiling: u16) -> Picture {
  var picture = field(View { flux: 15_000.0 })
  picture.add_star(Spot { x: 50.0, y: 47.4, flux: 2e6, width: 3.0, length: 3.0 })
  for edit pixel in picture.pixels { pixel = min(pixel, ceiling) }
  picture
}

test "measures the sky and the stars of a frame that has drifted" {
  picture = field(View { shift: 7.0 })
  exposure = measure_file(picture.file())
  expect exposure.stats.pixel_sum == picture.pixels.sum(pixel => Int(pixel))
  expect (exposure.stats.noise - 10.0).abs() < 1.0
  expect kinds(exposure) == "mmmm"
  expect exposure.stars.by_mark.all(
    one => one is :measured(shape) and (shape.width - 3.0).abs() < 0.1
  )
}

test "a star at the frame's edge is missing, and so is every star under cloud" {
  expect kinds(measure_file(field(View { shift: -6.0 }).file())) == "-mmm"
  expect kinds(measure_file(field(View { flux: 0.0 }).file())) == "----"
}

test "a star that's off its mark is measured whole" {
  var picture = field(View { flux: 0.0 })
  for (x, y) in [(18.0, 20.0), (74.0, 17.0), (57.0, 47.0), (21.0, 61.0)] {
    picture.add_star(Spot { x, y, flux: 100_000.0, width: 3.0, length: 6.0 })
  }

  expect measure_file(picture.file()).stars.by_mark[2] is :measured(shape)
    and (shape.length - 6.0).abs() < 0.1
}

test "finds where a camera clips" {
  ceiling: u16 = each(4095, 16_383, 65_520, 65_535)
  picture = clipped_field(ceiling)
  exposure = measure_file(picture.file())
  expect kinds(exposure) == "mmsm"
  expect exposure.stats.clipping.saturated
    == picture.pixels.count(pixel => pixel >= min(ceiling, 65_000))
}

type Ceiling = u16 where it >= 4000

// A header may give the top of the file's range, though the camera clips below it.
test "wherever a camera clips, a clipped star has no shape and the others do" (
  ceiling: Ceiling,
  is_signed: Bool,
  has_card: Bool,
) {
  var picture = clipped_field(if is_signed { min(ceiling, 32_767) } else { ceiling })
  top = picture.pixels.max() else panic("it has pixels")
  clipped = picture.pixels.count(pixel => pixel == top)
  var cards: List<Text> = if has_card { ["SATURATE= 65535"] } else { [] }
  if is_signed {
    cards.push("BZERO   = 0")
    for edit pixel in picture.pixels { pixel += 32_768 }
  }

  exposure = measure_file(picture.file(cards))
  expect kinds(exposure) == "mmsm" and exposure.stats.clipping.saturated >= clipped
}

test "the brightest star isn't saturated if nothing clips" (flux: u16) {
  expect_unclipped(field(View { flux: 15_000.0 + 8.0 * F64(flux) }))
}

test "the brightest star is saturated if it peaks just where a 12-bit camera would clip" {
  picture = field(View { flux: 31_568.0 })
  expect picture.pixels.max() == 4095
  expect_unclipped(picture)
}

fn expect_unclipped(picture: Picture) {
  exposure = measure_file(picture.file())
  if picture.pixels.max() is some(4095 | 16_383) {
    expect kinds(exposure) == "smmm" and exposure.stats.clipping.saturated == 1
  } else {
    expect kinds(exposure) == "mmmm" and exposure.stats.clipping.saturated == 0
  }
}

test "the user's saturation level comes before the header's" {
  file = clipped_field(30_000).file(["SATURATE= 30000"])
  expect kinds(measure_file(file)) == "mmsm"
  expect kinds(measure_file(file, 30_001)) == "mmmm"
  expect kinds(measure_file(file, 1500)) == "ssss"
}

test "signed pixels are counted in their own ADU" {
  picture = clipped_field(32_767)
  signed = Picture { ..picture, pixels: picture.pixels.map(pixel => pixel + 32_768) }
  exposure = measure_file(signed.file(["BZERO   = 0"]), each(none, some(u16(60_000))))
  expect exposure.stats.pixel_sum == picture.pixels.sum(pixel => Int(pixel))
  expect kinds(exposure) == "mmsm"
}

test "a frame that's cut short or tiny isn't measured" {
  file = field().file()
  expect measure_file(file[..each(100, 2880, file.size - 1)]) fails fits.Problem.cut_short
  expect measure_file(field()
    .file(["NAXIS1  = 2000000000", "NAXIS2  = 2000000000"])) fails fits.Problem.cut_short
  expect measure_file(synthetic.flat(40, 2, 0).file()) fails fits.Problem.too_small
}

fn expect_plain_answers(seed: Int) { _ = plain_findings(synthetic.any_scene(seed), seed) }

// Returns the program's findings, once it has checked them against the plain version.
fn plain_findings(scene: synthetic.Scene, seed: Int) -> Findings? {
  (picture, is_signed) = (scene.picture, seed % 3 == 0)
  saturation: u16? = if seed % 5 == 0 { 3000 } else { none }
  Fs.files["a.fits"] = picture.file(if is_signed { ["BZERO   = 0"] } else { ["BZERO   = 32768"] })
  settings = Settings { radius: scene.radius, search: scene.search, saturation }
  noise = plain.noise_of(picture) else {
    expect measure(
      "a.fits",
      "a",
      marks.parse(synthetic.marks_text),
      settings,
    ) fails fits.Problem.too_small
    return none
  }

  zero: u16 = if is_signed { 32_768 } else { 0 }
  level = plain.saturation_of(picture, zero, saturation)
  exposure = examine(frame_file.open("a.fits"), scene.marks, settings, band_bytes: seed % 7 * 2000)
  expect exposure.stats.noise == noise
  expect exposure.stats.pixel_sum == picture.pixels.sum(pixel => Int(pixel) - zero)
  expect exposure.stats.clipping.saturated == picture.pixels.count(pixel => pixel >= level)
  expect exposure.stats.clipping.black == plain.black_pixels_of(picture, zero)

  var stars = List.filled(scene.marks.size, Star.missing), centers = List<Point>()
  var moves = List<(Shape, Point)>()
  places = plain.follow(picture, scene.marks, scene.search, scene.radius, noise) else []
  for i, place in places {
    center = plain.center_of(picture, place, scene.radius, noise, level)
    stars[i] = plain.star_around(picture, center, scene.radius, noise, level)
    :measured(shape) = stars[i] else continue
    centers.push(center)
    moves.push((shape, Point { x: center.x - place.x, y: center.y - place.y }))
  }

  is_lined_up = plain.are_lined_up(moves, scene.radius)
  if not is_lined_up and plain.are_commonplace(picture, stars, places, scene.radius, noise, level) {
    stars.fill(Star.missing)
    centers.clear()
  }

  expect exposure.stars.is_lined_up == is_lined_up
  expect exposure.stars.by_mark == stars
  expect exposure.stars.jump == plain.jump_of(picture, centers, scene.radius, noise, zero)
  exposure
}

test "a generated frame measures exactly as in the plain version" (seed: u32) {
  set_time_limit(120s)
  expect_plain_answers(seed)
}

test "each of a fixed set of frames measures exactly as in the plain version" {
  set_time_limit(120s)
  expect_plain_answers(each(0..150))
}

// The marks are in a crowd of faint stars, with this share of their own stars' usual light.
fn crowd(seed: Int, count: Int, light: F64, radius: Int) -> synthetic.Scene {
  var rng = random.new(seed)
  stars = synthetic.any_dozen(edit rng).map(one => one.moved(0.0, 0.0, light))
  picture = synthetic.sky_for_dozen(seed).with_stars(stars + synthetic.faint_stars(count, edit rng))
  points = stars.map(one => Point { x: rounded(one.x), y: rounded(one.y) })
  synthetic.Scene { picture, marks: points, radius, search: 20 }
}

test "a crowd measures as in the plain version, however bright the marked stars" (seed: u32) {
  set_time_limit(120s)
  var rng = random.new(seed)
  light = [0.0, 0.03, 0.1, 1.0][rng.below(4)]
  _ = plain_findings(crowd(seed, 100 + rng.below(500), light, 4 + rng.below(9)), seed)
}

test "a dense crowd without the marked stars is lost, with no other frame to go by" {
  found = plain_findings(crowd(each(0..10), 500, 0.0, 8), 1) else panic("it has three rows")
  expect kinds(found) == "-".repeat(12) and found.stars.jump is none
}

test "a clear frame is read just once" {
  (is_flipped, dx, dy) = (each(false, true), each(-13, 0, 6), each(-9, 14))

  // Evenly spaced stars would match themselves upside down, and look nearly doubled.
  stars = List.filled_by(16, i => Point { x: 35 + i * i * i * 37 % 89, y: 35 + 11 * i })
  var picture = synthetic.sky(160, 240, 10.0)
  for mark in stars {
    (x, y) = if is_flipped { (159 - mark.x, 239 - mark.y) } else { (mark.x, mark.y) }
    picture.add_star(Spot { x: F64(x + dx), y: F64(y + dy), flux: 9e4, width: 3.0, length: 3.0 })
  }

  Fs.files["a.fits"] = picture.file()
  settings = Settings { radius: 8, search: 15, saturation: none }
  expect kinds(examine(frame_file.open("a.fits"), stars, settings, band_bytes: 32 * 2 * 160))
    == "m".repeat(16)

  // That's the header, and each band of 32 rows.
  expect Disk.read_at_yielding.calls.size == 1 + 8
}
