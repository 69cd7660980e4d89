// Sums up the shapes of a frame's stars.
import ./star { Shape, Star }

// The width, in pixels, and the elongation are medians, so one double star doesn't spoil a frame.
pub data Sharpness { width: F64, elongation: F64 }

pub fn Sharpness.length(self) -> F64 { @width * @elongation }

// How many stars would fit in 100 pixels. It's also how concentrated their light is.
pub fn Sharpness.score(self) -> F64 { 100.0 / (@width * @length()) }

// With three stars, the median can ignore one.
pub fn stars_needed(marked: Int) -> Int { min(marked, 3) }

// `stars` has one for each mark. Returns none if too few of them were measured.
pub fn of(stars: [Star]) -> Sharpness? {
  shapes = shapes_of(stars)
  if shapes.size < stars_needed(stars.size) { return none }
  summarize(shapes)
}

// A frame is exactly as sharp as it would be if its saturated stars weren't there at all.
pub proof fn saturated_stars_never_count(stars: [Star], without: [Star]) {
  require without.size == stars.size
  require every i in 0..stars.size {
    if stars[i] is :saturated(_) { without[i] is :missing } else { identical(without[i], stars[i]) }
  }

  claim identical(of(stars), of(without))
}

fn shapes_of(stars: [Star]) -> List<Shape> {
  stars.filter_map(star => if star is :measured(shape) { shape } else { none })
}

// The elongation is rounded up, so that the figure that's printed is the one that's judged.
fn summarize(shapes: [Shape]) -> Sharpness? {
  width = try upper_median(shapes.map(shape => shape.width))
  elongation = try upper_median(shapes.map(shape => shape.elongation()))
  Sharpness { width, elongation: (elongation * 100.0).ceil() / 100.0 }
}

// Of two middle values, this is the worse, so a frame never looks better than half of its stars.
fn upper_median(values: [F64]) -> F64? { values.sorted_by(value => value).get(values.size / 2) }
