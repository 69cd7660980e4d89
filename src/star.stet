// Measures one star's shape and brightness.
import ./fits { Level }
import ./moments { Light }
import ./patch { Patch }
import ./rounding { rounded }

// A star's light, in ADU.
pub type Flux = F64 where it > 0.0

// `width` and `length` are the full widths at half maximum along the short and the long axis, in
// pixels. `x` and `y` are the star's offset from the center of its patch.
pub data Shape { x: F64, y: F64, width: F64, length: F64, flux: Flux }

pub fn Shape.elongation(self) -> F64 { @length / @width }

// A saturated star has no shape, because its flat top makes it look wider and rounder than it is.
// It holds the flux that was recorded, which is less than the true one.
pub type Star = measured(Shape) | saturated(Flux) | missing

pub fn Star.flux(self) -> F64? {
  match self {
    :measured(shape) => shape.flux
    :saturated(at_least) => at_least
    :missing => none
  }
}

// Only the light above this share of a star's peak is weighed. So a star's shape doesn't depend on
// its brightness, and haze isn't mistaken for a change of focus.
const floor_share = 0.125

// The floor has to be this many standard deviations above the sky, or noise would be weighed too.
const min_floor_sigmas = 4.0

pub fn min_floor(noise: F64) -> F64 { min_floor_sigmas * patch.smoothed_noise_gain * noise }

// How much of a Gaussian star's variance is left in the light above the floor.
const variance_share = variance_share_above(floor_share)

pub fn variance_share_above(share: F64) -> F64 {
  depth = -share.ln()
  1.0 - share * depth * depth / 2.0 / (1.0 - share * (1.0 + depth))
}

pub const fwhm_per_sigma = (8.0 * (2.0).ln()).sqrt()

// No star is recorded as smaller than one pixel, whose variance this is.
const pixel_variance = 1.0 / 12.0

// Flux is summed out to this many lengths from the center. Any further adds mostly noise.
const flux_reach = 1.5

// `noise` is the standard deviation of a pixel of sky.
pub fn measure(patch: Patch, noise: F64, saturation: Level) -> Star {
  claim if patch.pixels.any(pixel => pixel >= saturation) { result is not :measured(_) }
  claim if result is :saturated(_) { patch.pixels.any(pixel => pixel >= saturation) }
  claim (result is :missing) == (shape_in(patch, noise) is none)
  claim result is :missing or is_reading_of(result, patch, noise, saturation)

  shape = shape_in(patch, noise) else return :missing
  if patch.count_saturated(saturation) > 0 { :saturated(shape.flux) } else { :measured(shape) }
}

// Whether a star that was found is what these pixels show. It has a shape only if none is
// saturated.
pub spec fn is_reading_of(star: Star, patch: Patch, noise: F64, saturation: Int) -> Bool {
  if patch.pixels.any(pixel => pixel >= saturation) { return star is :saturated(_) }
  star is :measured(shape) and identical(shape_in(patch, noise), some(shape))
}

// Returns none if there's nothing bright enough to measure.
fn shape_in(square: Patch, noise: F64) -> Shape? {
  side = square.side()
  light = square.light(noise)
  smooth = patch.smoothed(light, side)
  top = patch.brightest(smooth, side, smooth.size / 2, square.radius)
  floor = i32(rounded(floor_share * peak(smooth, side, top)))
  if F64(floor) <= min_floor(noise) { return none }

  ellipse = moments.above(smooth, side, square.radius, floor).ellipse()
  length = fwhm(ellipse.major)

  (x, y) = (rounded(ellipse.x), rounded(ellipse.y))
  room = square.radius - max(x.abs(), y.abs())
  reach = min(rounded(flux_reach * length), room)
  flux = patch.sum_around(light, side, light.size / 2 + y * side + x, reach)
  if flux <= 0 { return none }

  Shape { x: ellipse.x, y: ellipse.y, width: fwhm(ellipse.minor), length, flux: F64(flux) }
}

// A sharp star's peak may fall between pixels, and be a fifth higher than any of them.
pub fn peak(light: [Light], side: Int, at: Int) -> F64 {
  F64(light[at]) * peak_gain(light[at - 1], light[at], light[at + 1])
    * peak_gain(light[at - side], light[at], light[at + side])
}

// Returns how many times higher than `top` the Gaussian through three pixels in a line rises.
fn peak_gain(before: Light, top: Light, after: Light) -> F64 {
  // Even the sharpest star is a third as bright one pixel away, once it's smoothed.
  if min(before, after) <= max(top / 4, 0) or max(before, after) > top or before == after {
    return 1.0
  }

  (left, right) = ((F64(top) / F64(before)).ln(), (F64(top) / F64(after)).ln())
  ((left - right) * (left - right) / (8.0 * (left + right))).exp()
}

fn fwhm(variance_above_floor: F64) -> F64 {
  variance = variance_above_floor / variance_share - patch.smoothing_variance
  fwhm_per_sigma * max(variance, pixel_variance).sqrt()
}
