// A frame's marked stars, taken together.
import ./sharpness { Sharpness }
import ./star { Star }

pub data MarkedStars {
  by_mark: List<Star>,
  // Whether they lie just as their marks do, which chance matches don't.
  is_lined_up: Bool,
  // How many pixels apart their two images are, if they're doubled.
  jump: Int?,
}

// Those of a frame that shows none of this many marks.
pub fn lost(marked: Int) -> MarkedStars {
  MarkedStars { by_mark: List.filled(marked, Star.missing), is_lined_up: false, jump: none }
}

// What's kept of them until the night is judged. It's a sixth of the size of their shapes.
pub type Starfield {
  pub is_lined_up: Bool,
  pub jump: Int?,
  // This is none if too few stars were measured.
  pub readonly sharpness: Sharpness?,
  // There's one for each mark. It's negative if the star is saturated, and 0 if it's missing.
  fluxes: List<F64>,
  // What it was made from, so that claims about a frame can speak of its stars.
  pub readonly stars: ProofOnly<List<Star>>,
}
  claim @fluxes.size == @stars.size
  claim @fluxes.count(flux => flux > 0.0) == @stars.count(star => star is :measured(_))
  claim @fluxes.count(flux => flux < 0.0) == @stars.count(star => star is :saturated(_))
  claim (@sharpness is none) == sharpness.are_too_few(@stars)
  claim if @sharpness is some(frame) { sharpness.are_most_within(@stars, frame.elongation) }

pub fn Starfield.new(found: MarkedStars) -> Starfield {
  claim identical(result.stars, found.by_mark)
  claim identical(result.sharpness, sharpness.of(found.by_mark))

  stars = found.by_mark
  fluxes = stars.map(star => match star {
    :measured(shape) => shape.flux
    :saturated(at_least) => -at_least
    :missing => 0.0
  })

  Starfield {
    is_lined_up: found.is_lined_up,
    jump: found.jump,
    sharpness: sharpness.of(stars),
    fluxes,
    stars: proof_only(stars),
  }
}

pub fn Starfield.marked(self) -> Int { @fluxes.size }
pub fn Starfield.measured(self) -> Int { @fluxes.count(flux => flux > 0.0) }
pub fn Starfield.saturated(self) -> Int { @fluxes.count(flux => flux < 0.0) }

// Returns none if the star is missing or saturated.
pub fn Starfield.measured_flux(self, mark: Int) -> F64? {
  if @fluxes[mark] > 0.0 { @fluxes[mark] } else { none }
}

// Returns none if the star is missing. A saturated star's is less than its true flux.
pub fn Starfield.recorded_flux(self, mark: Int) -> F64? {
  if @fluxes[mark] != 0.0 { @fluxes[mark].abs() } else { none }
}

test "tells measured, saturated and missing stars apart" {
  shape = star.Shape { x: 0.0, y: 0.0, width: 2.0, length: 2.0, flux: 7.0 }
  by_mark: List<Star> = [:missing, :measured(shape), :saturated(9.0), :saturated(1.0)]
  field = Starfield(MarkedStars { by_mark, is_lined_up: false, jump: none })
  expect (field.marked(), field.measured(), field.saturated()) == (4, 1, 2)
  expect [0, 1, 2].map(mark => field.measured_flux(mark)) == [none, 7.0, none]
  expect [0, 1, 2].map(mark => field.recorded_flux(mark)) == [none, 7.0, 9.0]
}
