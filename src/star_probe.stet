// Tells whether a part of a frame has any star in it. That's far quicker than finding them, as
// sources.stet does.
import ./cells
import ./fits { Level }
import ./ranks
import ./rect { Rect }

// A pixel is compared with those that are this far away and twice as far, which have its color.
const apart = 6

// How far beyond the part its pixels are needed.
pub const reach = 2 * apart + 1

const star_sigmas = 4.0

// A star is a pixel that rises above any glow, along with the four beside it. Hot pixels and their
// clumps are too small for that. `pixels` is a window that's `width` wide, with `part` in it.
pub simd fn has_star(pixels: [Level], width: Int, part: Rect, noise: F64, max_sky: F64) -> Bool {
  height = pixels.size / width
  inner = Rect { left: reach, top: reach, width: width - 2 * reach, height: height - 2 * reach }
  area = part.overlap(inner) else return false
  least = (star_sigmas * noise).ceil().to_int() else panic("16-bit pixels have finite noise")
  for y in area.top..area.bottom() {
    start = y * width + area.left
    if highest_bump(pixels, width, start, area.width) <= least { continue }

    for at in start..start + area.width {
      if [0, -1, 1, -width, width].all(step => rise(pixels, width, at + step) > least)
          and sky_around(pixels, width, at) < max_sky {
        return true
      }
    }
  }

  false
}

// None of the `size` pixels from `start` on rises by more than this. Most rows are all sky.
inline fn highest_bump(pixels: [Level], width: Int, start: Int, size: Int) -> u16 {
  (own, down) = (pixels[start..][..size], apart * width)
  (a, b) = (pixels[start - apart..][..size], pixels[start + apart..][..size])
  (c, d) = (pixels[start - down..][..size], pixels[start + down..][..size])
  var most: u16 = 0
  for x in 0..size {
    most = max(most, own[x].saturating_sub(min(min(a[x], b[x]), min(c[x], d[x]))))
  }

  most
}

inline fn rise(pixels: [Level], width: Int, at: Int) -> i32 {
  i32(pixels[at]) - min(glow_at(pixels, at, apart), glow_at(pixels, at, apart * width))
}

inline fn glow_at(pixels: [Level], at: Int, step: Int) -> i32 {
  cells.glow_between(
    pixels[at - 2 * step],
    pixels[at - step],
    pixels[at + step],
    pixels[at + 2 * step],
  )
}

// The median of a cell on each side.
fn sky_around(pixels: [Level], width: Int, at: Int) -> F64 {
  sums = [-1, 1, -width, width].map(side => {
    u32([0, 1, width, width + 1].sum(step => Int(pixels[at + 2 * apart * side + step])))
  })

  F64(ranks.median(sums)) / 4.0
}
