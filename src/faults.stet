// Decides what's wrong with a frame. A frame with no fault is kept.
import ./clipping { Clipping, is_over_a_tenth_saturated, share_at_zero }
import ./figures { apart_from }
import ./patch { Radius }
import ./sharpness { Sharpness }

pub type Ratio = F64 where it >= 1.0, "has to be 1 or more"
pub type Share = F64 where 0.0 <= it <= 1.0, "has to be from 0 to 1"
pub type Width = F64 where it > 0.0, "has to be more than 0"

// `max_blur` and `max_noise` are multiples of the night's standard, and `max_width` is in pixels.
pub data Limits {
  max_elongation: Ratio,
  max_blur: Ratio,
  max_width: Width?,
  min_transparency: Share,
  max_noise: Ratio,
  max_black: Share,
  radius: Radius,
}

// What a frame's stars show, and the width that the night's best frames have. `jump` is how many
// pixels apart their two images are, if they're doubled. Only a black or an overexposed frame can
// lack a `transparency`.
pub data Stars { sharpness: Sharpness, transparency: F64?, standard_width: F64, jump: Int? }

// `measured` and `saturated` count stars, and `stars` is none if too few were measured.
// `noise_ratio` is none if too many pixels are black or saturated, which hides the noise.
pub data Scores {
  stars: Stars?,
  marked: Int,
  measured: Int,
  saturated: Int,
  noise_ratio: F64?,
  clipping: Clipping,
}

pub type Fault =
  | overexposed
  | no_marks
  | few_stars(found: Int, marked: Int)
  | saturated_stars(saturated: Int, marked: Int)
  | poor_focus(width: F64, limit: F64)
  | trailing(elongation: F64, limit: F64)
  | doubled_stars(apart: Int)
  | large_stars(length: F64, radius: Int)
  | haze(transparency: F64, limit: F64)
  | bright_sky(noise_ratio: F64, limit: F64)
  | black_pixels(share: F64, limit: F64)

// Returns every fault of a frame, with the likeliest cause of the others first.
pub fn find(scores: Scores, limits: Limits) -> List<Fault> {
  claim result.is_empty() == is_within(scores, limits)
  claim every fault in result { is_true_of(fault, scores, limits) }
  claim is_over_a_tenth_saturated(scores.clipping) or are_all_listed(result, scores, limits)

  if scores.clipping.is_overexposed() { return [:overexposed] }

  var faults: List<Fault> = match scores.stars {
    some(stars) => star_faults(stars, limits)
    none => [why_too_few_stars(scores)]
  }

  if scores.noise_ratio is some(ratio) and not (ratio <= limits.max_noise) {
    faults.push(:bright_sky(ratio, limits.max_noise))
  }

  if scores.clipping.is_too_black(limits.max_black) {
    faults.push(:black_pixels(scores.clipping.black_share(), limits.max_black))
  }

  faults
}

// Whether a frame may be stacked when its filter is short of time. The limits of elongation and of
// black pixels hold even then, and stars that spill out of the radius can't show their elongation.
pub fn may_be_kept(scores: Scores, limits: Limits) -> Bool {
  scores.stars is some(stars)
    and stars.jump is none
    and not scores.clipping.is_clipped(limits.max_black)
    and stars.sharpness.elongation <= limits.max_elongation
    and stars.sharpness.length() <= F64(limits.radius)
}

pub spec fn is_within(scores: Scores, limits: Limits) -> Bool {
  scores.stars is some(stars)
    and stars.sharpness.elongation <= limits.max_elongation
    and stars.sharpness.width <= stars.standard_width * limits.max_blur
    and (if limits.max_width is some(most) { stars.sharpness.width <= most } else { true })
    and stars.sharpness.length() <= F64(limits.radius)
    and stars.jump is none
    and (if stars.transparency is some(share) { share >= limits.min_transparency } else { true })
    and (if scores.noise_ratio is some(ratio) { ratio <= limits.max_noise } else { true })
    and share_at_zero(scores.clipping) <= limits.max_black
    and not is_over_a_tenth_saturated(scores.clipping)
}

// Whether a fault quotes the frame's own figure and the user's own limit, and the figure is past
// it.
pub spec fn is_true_of(fault: Fault, scores: Scores, limits: Limits) -> Bool {
  seen = scores.measured + scores.saturated
  match fault {
    :overexposed => is_over_a_tenth_saturated(scores.clipping)
    :no_marks => scores.stars is none and scores.marked == 0
    :few_stars(found, marked) => {
      scores.stars is none
        and found == seen
        and marked == scores.marked
        and seen < 3
        and marked != 0
    }
    :saturated_stars(count, marked) => {
      scores.stars is none
        and count == scores.saturated
        and marked == scores.marked
        and seen >= 3
        and marked != 0
    }
    :poor_focus(width, limit) => {
      scores.stars is some(stars)
        and identical(width, stars.sharpness.width)
        and (limits.max_width == limit or identical(limit, stars.standard_width * limits.max_blur))
        and not (width <= limit)
    }
    :trailing(elongation, limit) => {
      scores.stars is some(stars)
        and identical((elongation, limit), (stars.sharpness.elongation, limits.max_elongation))
        and not (elongation <= limit)
    }
    :doubled_stars(apart) => scores.stars is some(stars) and stars.jump == apart
    :large_stars(length, radius) => {
      scores.stars is some(stars)
        and identical(length, stars.sharpness.width * stars.sharpness.elongation)
        and radius == limits.radius
        and not (length <= F64(radius))
    }
    :haze(share, limit) => {
      scores.stars is some(stars)
        and stars.transparency is some(own)
        and identical((share, limit), (own, limits.min_transparency))
        and not (share >= limit)
        and stars.jump is none
    }
    :bright_sky(ratio, limit) => {
      scores.noise_ratio is some(own)
        and identical((ratio, limit), (own, limits.max_noise))
        and not (ratio <= limit)
    }
    :black_pixels(share, limit) => {
      identical((share, limit), (share_at_zero(scores.clipping), limits.max_black))
        and not (share <= limit)
    }
  }
}

// Whether each limit that's passed has its fault. Doubled stars and those past the radius can't
// show haze.
pub spec fn are_all_listed(found: [Fault], scores: Scores, limits: Limits) -> Bool {
  is_noisy = scores.noise_ratio is some(ratio) and ratio > limits.max_noise
  is_black = share_at_zero(scores.clipping) > limits.max_black
  if is_noisy and not found.any(fault => fault is :bright_sky(_, _)) { return false }
  if is_black and not found.any(fault => fault is :black_pixels(_, _)) { return false }

  stars = scores.stars
    else return found.any(fault => fault is :no_marks | :few_stars(_, _) | :saturated_stars(_, _))
  (width, elongation) = (stars.sharpness.width, stars.sharpness.elongation)
  is_soft = width > stars.standard_width * limits.max_blur
    or (limits.max_width is some(most) and width > most)
  is_dim = stars.transparency is some(share)
    and share < limits.min_transparency
    and width * elongation <= F64(limits.radius)
    and stars.jump is none
  (not is_soft or found.any(fault => fault is :poor_focus(_, _)))
    and (stars.jump is none or found.any(fault => fault is :doubled_stars(_)))
    and (not is_dim or found.any(fault => fault is :haze(_, _)))
    and (not (elongation > limits.max_elongation) or found.any(fault => fault is :trailing(_, _)))
}

// Trailing stretches a star along one axis, poor focus widens even its short axis, and haze dims it
// and leaves its shape alone. Each test is written so that a NaN would fail it.
fn star_faults(stars: Stars, limits: Limits) -> List<Fault> {
  var faults = List<Fault>()
  (width, elongation) = (stars.sharpness.width, stars.sharpness.elongation)
  blur_limit = stars.standard_width * limits.max_blur
  if limits.max_width is some(most) and not (width <= most) {
    faults.push(:poor_focus(width, most))
  } else if not (width <= blur_limit) {
    faults.push(:poor_focus(width, blur_limit))
  }

  if not (elongation <= limits.max_elongation) {
    faults.push(:trailing(elongation, limits.max_elongation))
  }

  is_misshapen = not faults.is_empty()
  if stars.jump is some(apart) { faults.push(:doubled_stars(apart)) }

  // A star that spills out of its patch looks rounder and dimmer than it is. So it can't show that
  // a frame is within the elongation limit, or that it's hazy. A doubled one looks dimmer too.
  if not (stars.sharpness.length() <= F64(limits.radius)) {
    if not is_misshapen {
      faults.push(:large_stars(stars.sharpness.length(), limits.radius))
    }
  } else if stars.jump is none
      and stars.transparency is some(share)
      and not (share >= limits.min_transparency) {
    faults.push(:haze(share, limits.min_transparency))
  }

  faults
}

fn why_too_few_stars(scores: Scores) -> Fault {
  if scores.marked == 0 { return :no_marks }

  found = scores.measured + scores.saturated
  if found >= sharpness.stars_needed {
    :saturated_stars(scores.saturated, scores.marked)
  } else {
    :few_stars(found, scores.marked)
  }
}

pub table Condition | label: Str {
  usable            | "usable"
  no_marks          | "lack of stars"
  few_stars         | "cloud or lost stars"
  saturated_stars   | "saturated stars"
  poor_focus        | "poor focus"
  trailing          | "trailing"
  doubled_stars     | "doubled stars"
  large_stars       | "large stars"
  haze              | "haze"
  bright_sky        | "bright sky"
  black_pixels      | "black pixels"
}

pub fn Fault.condition(self) -> Condition {
  claim result != :usable

  match self {
    :overexposed | :bright_sky(_, _) => :bright_sky
    :no_marks => :no_marks
    :few_stars(_, _) => :few_stars
    :saturated_stars(_, _) => :saturated_stars
    :poor_focus(_, _) => :poor_focus
    :trailing(_, _) => :trailing
    :doubled_stars(_) => :doubled_stars
    :large_stars(_, _) => :large_stars
    :haze(_, _) => :haze
    :black_pixels(_, _) => :black_pixels
  }
}

pub fn Fault.reason(self) -> Text {
  claim not result.is_empty()

  evidence = match self {
    :overexposed => "over a tenth of the pixels are saturated"
    :no_marks => "none chosen or marked"
    :few_stars(found, marked) => "found {found} of {marked}"
    :saturated_stars(count, marked) => "{count} of {marked}, so mark fainter ones"
    :poor_focus(width, limit) => {
      "width {apart_from(width, limit, 2)} > {apart_from(limit, width, 2)}"
    }
    :trailing(elongation, limit) => "elongation {apart_from(elongation, limit, 2)} > {limit}"
    :doubled_stars(apart) => "{apart} pixels apart"
    :large_stars(length, radius) => {
      "length {apart_from(length, F64(radius), 1)} > --radius {radius}"
    }
    :haze(share, limit) => "transparency {apart_from(share, limit, 2)} < {limit}"
    :bright_sky(ratio, limit) => "noise {apart_from(ratio, limit, 2)} times the best > {limit}"
    :black_pixels(share, limit) => "share {apart_from(share, limit, 2)} > {limit}"
  }

  "{@condition().label} ({evidence})"
}
