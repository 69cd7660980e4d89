import random
import system { FakeDisk }
import ./census
import ./exposure
import ./frame_file
import ./marks
import ./plain
import ./settings { Settings }
import ./synthetic { Picture, Spot }

with Fs, Disk, FileInfo, FileControl = FakeDisk.new()

// The light of 150 stars in 480 by 400 pixels, with no noise yet.
fn starlit(edit rng: random.Rng) -> Picture {
  var light = synthetic.flat(480, 400, [u16(80), 600, 5000][rng.below(3)])
  width = 2.0 + 3.0 * rng.float()
  for _ in 0..150 {
    (x, y, flux) = (480.0 * rng.float(), 400.0 * rng.float(), 2e4 + 4e4 * rng.float())
    light.add_star(Spot { x, y, flux, width, length: width })
  }

  light
}

// The choice of stars has to read the same noise as the report.
fn noise_in(picture: Picture) -> F64 {
  Fs.files["a.fits"] = picture.file()
  (frame, marked) = (frame_file.open("a.fits"), marks.parse(synthetic.marks_text))
  settings = Settings { radius: 10, search: 15, saturation: none }
  noise =
    exposure.examine(frame, marked.for_filter(""), settings, rows.usual_band_bytes).stats.noise
  expect census.of(frame, settings, 0).stats.noise == noise
  noise
}

// The roof hides from a tenth to three quarters of the frame, and may have hot pixels on it.
test "a roof on any side, with a hard edge or a soft one, leaves the noise as it was" (seed: u32) {
  set_time_limit(120s)
  var rng = random.new(seed)
  (light, angle) = (starlit(edit rng), 0.7854 * F64(rng.below(8)))
  (edge, softness) = (250.0 * rng.float() - 150.0, [0.001, 40.0][rng.below(2)])
  var blocked = light.recorded(edit rng, (x, y) => {
    height = (x - 240.0) * angle.cos() + (y - 200.0) * angle.sin() - edge
    (0.5 + height / softness).clamp(0.0, 1.0)
  })

  for _ in 0..[0, 100, 2000][rng.below(3)] {
    blocked.pixels[rng.below(480 * 400)] = u16(9000 + rng.below(9000))
  }

  whole = plain.noise_of(light.recorded(edit rng, (_, _) => 1.0)) else panic("it has three rows")
  expect (noise_in(blocked) / whole - 1.0).abs() < 0.08
}

test "a nebula, a slope or vignetting isn't taken for a roof" (seed: u32) {
  set_time_limit(120s)
  var rng = random.new(seed), light = starlit(edit rng)
  (kind, strength) = (rng.below(3), rng.float())
  nebula = synthetic.any_nebula(edit rng, 240.0, 200.0, 60.0 + 200.0 * rng.float(), 6e3 * strength)
  light.add_glow((x, y) => [nebula.at(x, y), 4.0 * strength * (x + y), 0.0][kind])
  picture = light.recorded(edit rng, (x, y) => {
    outward = (x - 240.0).hypot(y - 200.0) / 313.0
    if kind == 2 { 1.0 - 0.8 * strength * outward * outward } else { 1.0 }
  })

  expect noise_in(picture) == plain.noise_of(picture)
}
