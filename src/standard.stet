// What the night could do at its best, through one filter. Each frame is compared with that.
import sorted
import ./clipping { is_over_a_tenth_saturated, share_at_zero }
import ./exposure { Exposure }

// "At its best" is the edge of the best tenth, so that one freak frame doesn't set the standard.
const best_share = 0.1

// Under a dark sky, cloud lowers the noise, so only frames this clear show what's normal.
const clear_transparency = 0.8

pub type Standard {
  // This is none if no frame with a say had enough stars.
  pub readonly width: F64?,
  // Each marked star's flux in a second, if it was ever seen.
  flux_rates: List<F64?>,
  // A frame with a larger share of black pixels has no noise that can be compared.
  pub readonly max_black: F64,
  // The best noise in a second, for each length in microseconds that the other frames have.
  noise_rates: Map<Int, F64>,
}

// Filters pass different amounts of light, so frames are only compared within one.
pub fn by_filter(exposures: [Exposure], max_black: F64) -> Map<Text, Standard> {
  claim every _, best in result { identical(best.max_black, max_black) }

  var standards = Map<Text, Standard>()
  for filter, members in exposures.group_by(exposure => exposure.filter) {
    standards[filter] = Standard(members, max_black)
  }

  standards
}

fn Standard.new(exposures: [Exposure], max_black: F64) -> Standard {
  require exposures.size > 0

  setters = standard_setters(exposures, max_black)
  widths = setters.filter_map(i => exposures[i].stars.sharpness?.width)
  flux_rates = List.filled_by(exposures[0].stars.marked(), mark => {
    quantile(setters.filter_map(i => flux_rate(exposures[i], mark)), 1.0 - best_share)
  })

  noise_rates = best_by_length(noises_of(exposures, flux_rates, max_black))
  Standard { width: quantile(widths, best_share), flux_rates, max_black, noise_rates }
}

// Returns the positions of the frames that have a say in the best width and light. The bumps of a
// clipped sky can pass for stars, so a black frame only counts if no other has a width. An
// overexposed one never does.
fn standard_setters(exposures: [Exposure], max_black: F64) -> List<Int> {
  claim every i in 0..exposures.size {
    result.has(i)
      == (not is_over_a_tenth_saturated(exposures[i].stats.clipping)
        and (share_at_zero(exposures[i].stats.clipping) <= max_black or every other in exposures {
          other.stars.sharpness is none
            or not (share_at_zero(other.stats.clipping) <= max_black)
            or is_over_a_tenth_saturated(other.stats.clipping)
        }))
  }

  has_sound_width = exposures.any(one => {
    not one.stats.clipping.is_clipped(max_black) and one.stars.sharpness is not none
  })

  List.filled_by(exposures.size, i => i).filter(i => {
    counts = exposures[i].stats.clipping
    if has_sound_width { not counts.is_clipped(max_black) } else { not counts.is_overexposed() }
  })
}

// The share of their best light that the frame's measured stars have. It's none if there are none,
// or if only frames that have no say recorded them.
pub fn Standard.transparency(self, exposure: Exposure) -> F64? {
  transparency_by(@flux_rates, exposure)
}

// The share that each of those stars has.
pub fn Standard.shares_of_light(self, exposure: Exposure) -> List<F64> {
  shares_by(@flux_rates, exposure)
}

// How many times as noisy as a clear, dark sky the frame is, for its length of exposure. It's none
// if the frame has too many black or saturated pixels.
pub fn Standard.noise_ratio(self, exposure: Exposure) -> F64? {
  own = try noise_rate_of(exposure, @max_black)
  best = @noise_rates.get(exposure.duration.micros()) else panic("the frame is one of the night's")
  own / best
}

fn transparency_by(flux_rates: [F64?], exposure: Exposure) -> F64? {
  quantile(shares_by(flux_rates, exposure), 0.5)
}

fn shares_by(flux_rates: [F64?], exposure: Exposure) -> List<F64> {
  var shares = List<F64>()
  for mark in 0..exposure.stars.marked() {
    if exposure.stars.measured_flux(mark) is some(flux) and flux_rates[mark] is some(best) {
      shares.push(flux / exposure.duration.float_seconds() / best)
    }
  }

  shares
}

// A saturated star's flux counts here, though it's too low. Otherwise a star that saturates in
// clear air would only be known from hazy frames, and would show them as clear.
fn flux_rate(exposure: Exposure, mark: Int) -> F64? {
  (try exposure.stars.recorded_flux(mark)) / exposure.duration.float_seconds()
}

// A frame's length in microseconds, and its noise in a second.
data Noise { length: Int, rate: F64, is_clear: Bool }

fn noises_of(exposures: [Exposure], flux_rates: [F64?], max_black: F64) -> List<Noise> {
  // Each is that of a frame that's within the limits of black and of saturated pixels.
  claim every noise in result {
    any exposure in exposures {
      share_at_zero(exposure.stats.clipping) <= max_black
        and not is_over_a_tenth_saturated(exposure.stats.clipping)
        and noise.length == exposure.duration.micros()
        and identical(noise.rate, exposure.stats.noise / exposure.duration.float_seconds().sqrt())
    }
  }

  exposures.filter_map(exposure => Noise {
    length: exposure.duration.micros(),
    rate: try noise_rate_of(exposure, max_black),
    is_clear: transparency_by(flux_rates, exposure) is some(share) and share >= clear_transparency,
  })
}

// The camera's own noise doesn't grow with the time, so a frame is only compared with its fellows:
// those where the longer of the two is at most 5/4 of the shorter. It's one of them itself.
fn best_by_length(take noises: List<Noise>) -> Map<Int, F64> {
  noises.sort_by_int(noise => noise.length)

  // Lengths may differ by a hair from frame to frame, and then most have the same fellows.
  var by_length = Map<Int, F64>(), by_fellows = Map<(Int, Int), F64>()
  for noise in noises {
    first = noises.partition_point(other => 5 * other.length < 4 * noise.length)
    end = noises.partition_point(other => 4 * other.length <= 5 * noise.length)
    by_length[noise.length] =
      by_fellows.get_or_insert_by((first, end), () => best_rate(noises[first..end]))
  }

  by_length
}

fn best_rate(fellows: [Noise]) -> F64 {
  clear_rates = fellows.filter_map(noise => if noise.is_clear { noise.rate } else { none })
  quantile(clear_rates, best_share)
    else quantile(fellows.map(noise => noise.rate), best_share)
    else panic("a frame is its own fellow")
}

// The sky's noise grows with the square root of the time. A sky that's clipped at either end hides
// its noise.
fn noise_rate_of(exposure: Exposure, max_black: F64) -> F64? {
  if exposure.stats.clipping.is_clipped(max_black) { return none }
  exposure.stats.noise / exposure.duration.float_seconds().sqrt()
}

fn quantile(values: [F64], share: F64) -> F64? { (try sorted.quantiles(values, [share]))[0] }
