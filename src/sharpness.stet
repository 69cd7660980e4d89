// Sums up the shapes of a frame's stars.
import ./star { Shape, Star }

// The width, in pixels, and the elongation are medians, so one double star doesn't spoil a frame.
pub data Sharpness { width: F64, elongation: F64 }

pub fn Sharpness.length(self) -> F64 { @width * @elongation }

// How many stars would fit in 100 pixels. It's also how concentrated their light is.
pub fn Sharpness.score(self) -> F64 { 100.0 / (@width * @length()) }

// With three stars, the median can ignore one.
pub const stars_needed = 3

// `stars` has one for each mark. Returns none if too few of them were measured.
pub fn of(stars: [Star]) -> Sharpness? {
  claim (result is none) == are_too_few(stars)

  // A frame is never rounder than its stars' median.
  claim if result is some(frame) { are_most_within(stars, frame.elongation) }

  shapes = shapes_of(stars)
  if shapes.size < stars_needed { return none }
  summary = try summarize(shapes)
  proof counts_agree(stars, summary.elongation)
  summary
}

proof fn counts_agree(stars: [Star], limit: F64) {
  claim shapes_of(stars).count(shape => shape.length / shape.width > limit)
    == stars.count(star => star is :measured(shape) and shape.length / shape.width > limit)
}

// Whether under three stars were measured.
pub spec fn are_too_few(stars: [Star]) -> Bool { stars.count(star => star is :measured(_)) < 3 }

// Whether fewer than half of the measured stars are more elongated than `limit`.
pub spec fn are_most_within(stars: [Star], limit: F64) -> Bool {
  2 * stars.count(star => star is :measured(shape) and shape.length / shape.width > limit)
    < stars.count(star => star is :measured(_))
}

// A frame is exactly as sharp as it would be if its saturated stars weren't there at all.
pub proof fn saturated_stars_never_count(stars: [Star], without: [Star]) {
  require without.size == stars.size
  require every i in 0..stars.size {
    if stars[i] is :saturated(_) { without[i] is :missing } else { identical(without[i], stars[i]) }
  }

  claim identical(of(stars), of(without))

  prove identical(shapes_of(stars), shapes_of(without))
}

fn shapes_of(stars: [Star]) -> List<Shape> {
  stars.filter_map(star => if star is :measured(shape) { shape } else { none })
}

// The elongation is rounded up, so that the figure that's printed is the one that's judged.
fn summarize(shapes: [Shape]) -> Sharpness? {
  claim if result is some(frame) {
    2 * shapes.count(shape => shape.length / shape.width > frame.elongation) < shapes.size
  }

  width = try upper_median(shapes.map(shape => shape.width))
  elongation = try upper_median(shapes.map(shape => shape.elongation()))
  prove shapes.count(shape => shape.length / shape.width > rounded_up(elongation))
    <= shapes.count(shape => shape.length / shape.width > elongation)
  Sharpness { width, elongation: rounded_up(elongation) }
}

// Returns the first hundredth that isn't below `ratio`. The product's ceiling would be one too low
// or too high wherever the product itself was rounded.
fn rounded_up(ratio: F64) -> F64 {
  claim result >= ratio or ratio.is_nan()
  claim if 1.0 <= ratio <= 1e6 { result - ratio <= 0.010001 }

  hundredths = (ratio * 100.0).round()
  if hundredths / 100.0 >= ratio { return hundredths / 100.0 }
  max((hundredths + 1.0) / 100.0, ratio)  // A huge ratio has no hundredths.
}

// Of two middle values, this is the worse, so a frame never looks better than half of its stars.
fn upper_median(values: [F64]) -> F64? {
  claim if result is some(median) { 2 * values.count(value => value > median) < values.size }
  claim if result is some(median) { 2 * values.count(value => value < median) <= values.size }

  values.sorted_by(value => value).get(values.size / 2)
}
